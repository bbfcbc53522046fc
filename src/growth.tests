import random

fn frames_of_strength(strength: Size) -> Frames {
  Map.of(Ride.all, ride => (ride, Frame(ride.members(_ => strength))))
}

fn reach_from(frames: Frames, site: Site) -> List<Text> {
  within_reach(frames, site).map(id => id.label())
}

test "a stem reaches what it touches, and leaps to the next ride from an edge" {
  frames = frames_of_strength(99)
  expect reach_from(frames, :trunk(:well)) == ["C6", "C7", "C8"]
  expect reach_from(frames, :member(MemberId { ride: :swingboats, at: 2 })) == ["S1"]
  expect reach_from(frames, :member(MemberId { ride: :swingboats, at: 4 })) == ["S2", "C2", "C6"]
  expect reach_from(frames, :member(MemberId { ride: :carousel, at: 3 })) == ["C2", "C6", "C7"]
}

test "vines don't climb what has fallen" {
  var frames = frames_of_strength(0)
  _ = frames[:carousel].settle(Map())
  expect reach_from(frames, :trunk(:well)) == []
}

test "growth reports just the new stems, and loses none" (seed: u32) {
  frames = frames_of_strength(99)
  var vines = Vines(), rng = random.new(seed)
  for _ in 0..25 {
    before = vines.stems.keys()
    sprouted = grow(edit vines, frames, edit rng)
    expect vines.stems.keys() == before + sprouted
  }
}

test "left alone, vines cover the whole park" {
  frames = frames_of_strength(99)
  var vines = Vines(), rng = random.new(1)
  for _ in 0..300 { _ = grow(edit vines, frames, edit rng) }
  for ride in Ride.all { expect grips_on(vines, ride).size == ride.shape().size }
}
