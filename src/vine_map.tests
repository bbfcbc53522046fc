import ./rides { MemberId }

fn stem(number: Size) -> Site { :member(MemberId { ride: :carousel, at: number - 1 }) }

test "every stem and every join is on the map" {
  var network = Vines()
  network.grow_trunk(:well)
  network.grow_trunk(:lake)
  network.reach(:trunk(:well), stem(7))
  network.reach(:trunk(:well), stem(8))
  network.reach(:trunk(:lake), stem(6))
  for (source, next) in [(7, 4), (7, 5), (4, 2), (2, 1), (4, 6)] {
    network.reach(stem(Size(source)), stem(Size(next)))
  }

  expect draw(network).join("\n") == """
    THE VINES, from their roots outward
      well-+-C7-+-C4-C2-C1
           |    `-C5
           `-C8
      lake-C6
      railway (cut, for now)
      Grafts, which carry sap both ways: C4=C6
    """
}
