// A beam on two posts.
fn arch(beam: Size, left: Size, right: Size) -> Frame {
  Frame([
    Member { kind: :beam, rests_on: [1, 2], strength: beam },
    Member { kind: :post, rests_on: [], strength: left },
    Member { kind: :post, rests_on: [], strength: right },
  ])
}

test "a beam's load is shared between its posts" {
  expect arch(9, 9, 9).loads_at_rest(Map()) == [6, 5, 5]
  expect arch(9, 9, 9).loads_to_open() == [10, 7, 7]
}

test "a vine relieves its own member and all that's under it" {
  expect arch(9, 9, 9).loads_at_rest(Map.of_pairs([(0, 4)])) == [2, 3, 3]
  expect arch(9, 9, 9).loads_at_rest(Map.of_pairs([(1, 4)])) == [6, 1, 5]
}

test "an odd load is rounded up, and a strong vine doesn't lift its neighbors" {
  expect arch(9, 9, 9).loads_at_rest(Map.of_pairs([(0, 1)])) == [5, 5, 5]
  expect arch(9, 9, 9).loads_at_rest(Map.of_pairs([(0, 50)])) == [0, 2, 2]
}

test "a frame stands unaided only if every member can carry its share of the riders" {
  expect arch(10, 7, 7).stands_unaided()
  expect not arch(9, 7, 7).stands_unaided()
  expect not arch(10, 7, 6).stands_unaided()
}
