import ./vines { Root }

test "the foreman's advice reopens the park in par" {
  Inheritance { park: start, par } = inherit(u64(each(0..8)))
  var game = copy start
  play_out(edit game)
  expect game.ending() == :reopened and game.week == par + 1 and par <= park.season_weeks
}

// If this fails after a change to the prices or the vines, the game has lost its point.
test "care usually wins, and hacking through the trunks usually loses" {
  set_time_limit(120s)
  var careful_wins = 0, reckless_wins = 0
  for seed in 0..20 {
    var careful = Park(random.new(seed))
    var reckless = copy careful
    for root in Root.all { _ = reckless.carry_out(:cut(:trunk(root))) }
    play_out(edit careful)
    play_out(edit reckless)
    if careful.ending() == :reopened { careful_wins += 1 }
    if reckless.ending() == :reopened { reckless_wins += 1 }
  }

  expect careful_wins >= 18 and reckless_wins <= 3
}

test "the parks that players have reported are still dealt" {
  seed = u64(each(7, 9, 198, 203))
  dealt = inherit(seed).park
  first_draw = Park(random.stream(seed, 0))
  expect dealt.frames == first_draw.frames and dealt.vines == first_draw.vines
}
