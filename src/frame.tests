// A beam on two posts.
fn arch(beam: Size, left: Size, right: Size) -> Frame {
  Frame([
    Member { kind: :beam, rests_on: [1, 2], wood: Wood.weathered(beam) },
    Member { kind: :post, rests_on: [], wood: Wood.weathered(left) },
    Member { kind: :post, rests_on: [], wood: Wood.weathered(right) },
  ])
}

pub fn swap_wood(edit frame: Frame, at: Size, wood: Wood) { frame.members[at].wood = wood }

test "a beam's load is shared between its posts" {
  expect arch(9, 9, 9).loads_at_rest(Map()) == [6, 5, 5]
  expect arch(9, 9, 9).loads_to_open() == [10, 7, 7]
}

test "a vine relieves its own member and all that's under it" {
  expect arch(9, 9, 9).loads_at_rest(Map.of_pairs([(0, 4)])) == [2, 3, 3]
  expect arch(9, 9, 9).loads_at_rest(Map.of_pairs([(1, 4)])) == [6, 1, 5]
}

test "an odd load is rounded up, and a strong vine doesn't lift its neighbors" {
  expect arch(9, 9, 9).loads_at_rest(Map.of_pairs([(0, 1)])) == [5, 5, 5]
  expect arch(9, 9, 9).loads_at_rest(Map.of_pairs([(0, 50)])) == [0, 2, 2]
}

test "a frame stands unaided only if every member can carry its share of the riders" {
  expect arch(10, 7, 7).stands_unaided()
  expect not arch(9, 7, 7).stands_unaided()
  expect not arch(10, 7, 6).stands_unaided()
}

fn standing(frame: Frame) -> List<Bool> { frame.members.map(member => member.is_standing()) }

fn fall(member: Size, load: Size, strength: Size, dragged_down: List<Size> = []) -> Fall {
  Fall { collapse: Collapse { member, load, strength }, dragged_down }
}

test "a member that carries exactly its strength holds" {
  var frame = arch(6, 5, 5)
  expect frame.settle(Map()) == []
  expect frame == arch(6, 5, 5)
}

test "a beam hangs on by one post if that's strong enough" {
  var frame = arch(6, 4, 8)
  expect frame.settle(Map()) == [fall(member: 1, load: 5, strength: 4)]
  expect standing(frame) == [true, false, true]
  expect not frame.stands_unaided()
}

test "one snapped post can overload the other, and bring the beam down" {
  var frame = arch(6, 4, 7)
  second = fall(member: 2, load: 8, strength: 7, dragged_down: [0])
  expect frame.settle(Map()) == [fall(member: 1, load: 5, strength: 4), second]
  expect standing(frame) == [false, false, false]
  expect frame.members[0].fell_in == second.collapse
}

test "a vine holds up a frame that would fall without it" {
  var frame = arch(6, 4, 7)
  expect frame.settle(Map.of_pairs([(1, 1)])) == []
}

test "a beam that snaps first spares the posts under it" {
  var frame = arch(5, 2, 2)
  expect frame.settle(Map()) == [fall(member: 0, load: 6, strength: 5)]
  expect standing(frame) == [false, true, true]
}

test "a member sags when it's within a hundredweight of snapping" {
  expect arch(8, 6, 5).sagging(Map()) == [1, 2]
  expect arch(0, 9, 9).sagging(Map.of_pairs([(0, 6)])) == []
}

test "a prop takes weight off its member and those below, and counts toward opening" {
  var frame = arch(4, 4, 4)
  frame.prop(0)
  expect frame.loads_to_open() == [4, 4, 4]
  expect frame.stands_unaided()
}

test "a fallen frame is rebuilt from the ground up" {
  var frame = arch(10, 4, 7)
  frame.prop(0)
  frame.rot(1, weakens: true)
  frame.rebuild(0, 10)
  expect frame.settle(Map())[0] == fall(member: 1, load: 5, strength: 3)
  expect not frame.can_support(0)

  for at in [2, 1, 0] { frame.rebuild(at, 10) }
  expect frame.stands_unaided()
}
