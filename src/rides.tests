test "the Carousel's upper posts stand on its lower beams" {
  supports = Ride.carousel.members(_ => 0).map(member => member.rests_on)
  expect supports == [[1, 2], [3], [4], [5, 6], [6, 7], [], [], []]
}

test "only the lowest posts stand on the ground, and every beam has two posts" {
  ride = each(Ride.all)
  shape = ride.shape()
  for at, member in Frame(ride.members(_ => 0)).members {
    is_lowest_post = member.kind == :post and shape[at].tier == ride.tiers().size - 1
    expect member.rests_on.is_empty() == is_lowest_post
    if member.kind == :beam { expect member.rests_on.size == 2 }
  }
}

expect Ride.swingboats.member_ids().map(id => id.label()) == ["S1", "S2", "S3", "S4", "S5"]

test "new timber is enough to open any ride" { expect each(Ride.all).as_built().stands_unaided() }

expect all_members.size == 52 and Set.of(all_members.map(id => id.label())).size == 52
