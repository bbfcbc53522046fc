import ./park { season_weeks }

test "the foreman's advice reopens the park in par" {
  Inheritance { park: start, par } = inherit(u64(each(0..8)))
  var park = copy start
  foreman.play_out(edit park)
  expect park.ending() == :reopened and park.week == par + 1 and par <= season_weeks
}

test "the parks that players have reported are still dealt" {
  seed = u64(each(7, 9, 84, 109, 140, 153, 198, 203, 813, 11033))
  dealt = inherit(seed).park
  first_draw = Park(random.stream(seed, 0))
  expect dealt.frames == first_draw.frames and dealt.vines == first_draw.vines
}
