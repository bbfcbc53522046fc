import ./frame { Collapse }
import ./rides { all_members }

fn swing_report(edit park: Park) -> RideReport { park.end_week().rides[0] }

test "opening every ride in one week wins, even with a vine on a post" {
  var park = small_park(sound)
  expect park.ending() is none
  expect park.end_week().takings == 20 + 25 + 30 + 35 + 45 + 60
  expect (park.week, park.cash, park.days_left) == (2, 415, 6)
  expect park.ending() == :reopened
}

test "a ride that only carries its riders with a vine's help stays shut" {
  var park = small_park([10, 10, 7, 12, 6])
  expect swing_report(edit park).verdict == :too_weak
  expect not park.is_open(:swingboats) and park.ending() is none
}

test "a prop can open a ride, but puts some visitors off" {
  var park = small_park([10, 10, 7, 12, 6])
  _ = park.carry_out(:prop(swing(5)))
  expect swing_report(edit park).verdict == :open(23)
}

test "a vine on a beam keeps a sound ride shut" {
  var park = small_park(sound)
  park.vines.reach(on_swing(5), on_swing(2))
  expect swing_report(edit park).verdict == :blocked([swing(2)])
}

test "a post sags under a vine, and snaps when a cut elsewhere withers it" {
  var held = small_park([10, 10, 7, 12, 4])
  var cut = copy held
  report = swing_report(edit held)
  expect report.falls == [] and report.sagging == [swing(5)]

  _ = cut.carry_out(:cut(:trunk(:well)))
  expect swing_report(edit cut) == RideReport {
    ride: :swingboats,
    verdict: :has_fallen_members,
    falls: [Fall { collapse: Collapse { member: 4, load: 5, strength: 4 }, dragged_down: [] }],
    sagging: [swing(4)],
  }
}

test "a report says which snap brought down each member" {
  var park = small_park([10, 10, 4, 10, 20])
  falls = swing_report(edit park).falls
  expect falls.map(fall => (fall.collapse.member, fall.dragged_down)) == [(2, []), (3, [0])]
}

test "a fall tears the stem on it, and withers what that fed" {
  var park = small_park([10, 10, 7, 12, 2])
  park.vines.reach(on_swing(5), on_swing(2))
  expect park.end_week().withered == [on_swing(2)]
  expect not park.vines.has(on_swing(5)) and park.vines.has(carousel_post)
}

test "only wood under a vine rots" (seed: u32) {
  var park = Park(random.new(seed))
  before = copy park
  _ = park.end_week()
  for id in all_members {
    lost = before.member(id).wood.strength - park.member(id).wood.strength
    expect lost == 0 or (lost == 1 and before.vines.has(:member(id)))
  }
}

test "the season ends after its last week" {
  var park = Park(random.new(1))
  for _ in 0..season_weeks {
    expect park.ending() is none
    _ = park.end_week()
  }

  expect park.ending() == :out_of_time
}
