fn stem(at: Size) -> Site { :member(MemberId { ride: :carousel, at }) }

// well - 0 - 1 - 2, and lake - 3.
fn two_vines() -> Vines {
  var vines = Vines()
  vines.grow_trunk(:well)
  vines.grow_trunk(:lake)
  vines.reach(:trunk(:well), stem(0))
  vines.reach(stem(0), stem(1))
  vines.reach(stem(1), stem(2))
  vines.reach(:trunk(:lake), stem(3))
  vines
}

test "a cut withers everything beyond it, and nothing else" {
  var vines = two_vines()
  expect vines.sever([stem(0)]) == [stem(1), stem(2)]
  expect vines.stems.keys() == [:trunk(:well), :trunk(:lake), stem(3)]
}

test "a graft feeds stems backward, from another root" {
  var vines = two_vines()
  vines.reach(stem(2), stem(3))
  expect vines.sever([:trunk(:well)]) == []
  expect vines.sever([stem(2)]) == [stem(0), stem(1)]
}

test "a ring of stems can't feed itself" {
  var vines = two_vines()
  vines.reach(stem(2), stem(0))
  expect vines.withered_by([stem(1)]) == []
  expect vines.withered_by([:trunk(:well)]) == [stem(0), stem(1), stem(2)]
}

test "a stem that grows back doesn't inherit the old one's joins" {
  var vines = two_vines()
  _ = vines.sever([stem(1)])
  vines.reach(stem(3), stem(1))
  expect vines.withered_by([stem(3)]) == [stem(1)]
}

test "a stem that grows back isn't joined to one beyond it, which a graft kept alive" {
  var vines = two_vines()
  vines.reach(stem(2), stem(3))
  _ = vines.sever([stem(1)])
  vines.reach(stem(0), stem(1))
  expect vines.withered_by([:trunk(:well)]) == [stem(0), stem(1)]
}

test "a stem thickens up to the limit" {
  var vines = two_vines()
  for _ in 0..10 { vines.thicken(stem(0)) }
  expect vines.stems[stem(0)] == 6 and vines.stems[stem(1)] == 1
}
