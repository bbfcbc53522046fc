import ./frame { Collapse }
import ./reports/takings_report
import ./rides { all_members }
import ./wood { Wood }

pub fn swing(number: Size) -> MemberId { MemberId { ride: :swingboats, at: number - 1 } }
fn on_swing(number: Size) -> Site { :member(swing(number)) }

pub const carousel_post = Site.member(MemberId { ride: :carousel, at: 5 })

// The Swingboats have these strengths, and the other rides are as good as new. One thin vine runs
// from the well to C6, and from there to S5.
//
//     +--S1--+--S2--+
//     S3     S4     S5
pub fn small_park(strengths: [Size]) -> Park {
  var frames = Map.of(Ride.all, ride => (ride, ride.as_built())), network = Vines()
  frames[:swingboats] = Frame(Ride.swingboats.members(at => strengths[at]))
  network.grow_trunk(:well)
  network.reach(:trunk(:well), carousel_post)
  network.reach(carousel_post, on_swing(5))
  Park { frames, vines: network, rng: random.new(0) }
}

pub fn with_purse(park: Park, cash: Size, days_left: Size) -> Park {
  Park { ..park, cash, days_left }
}

pub fn without_vines(park: Park) -> Park { Park { ..park, vines: Vines() } }

pub fn rot(edit park: Park, id: MemberId, weakens: Bool) {
  park.frames[id.ride].rot(id.at, weakens)
}

pub fn swap_wood(edit park: Park, id: MemberId, wood: Wood) {
  frame.swap_wood(edit park.frames[id.ride], id.at, wood)
}

pub const sound: List<Size> = [10, 10, 7, 12, 7]

test "a cut on one ride withers a vine on another" {
  var park = small_park(sound)
  expect park.carry_out(:cut(carousel_post)) == [on_swing(5)]
  expect (park.cash, park.days_left) == (200, 5)
  expect park.carry_out(:cut(on_swing(5))) fails :no_stem(_)
}

test "a thick stem takes two days" {
  var park = small_park(sound)
  for _ in 0..3 { park.vines.thicken(carousel_post) }
  expect park.job_for(:cut(carousel_post)).days == 1
  park.vines.thicken(carousel_post)
  expect park.job_for(:cut(carousel_post)).days == 2
}

test "an inspection reveals one ride, and isn't sold twice" {
  var park = small_park(sound)
  _ = park.carry_out(:inspect(:swingboats))
  expect park.frames[:swingboats].members.map(member => member.wood.survey?.at_least else 0)
    == sound
  expect park.frames[:carousel].members.all(member => member.wood.survey is none)
  expect park.carry_out(:inspect(:swingboats)) fails :nothing_to_learn(_)
  expect (park.cash, park.days_left) == (185, 5)
}

test "a prop goes in under a vine, but new timber needs it cut first" {
  var park = small_park(sound)
  _ = park.carry_out(:prop(swing(5)))
  expect park.carry_out(:prop(swing(5))) fails :has_prop(_)
  expect park.carry_out(:timber(swing(5))) fails :vine_in_the_way(_)

  _ = park.carry_out(:cut(on_swing(5)))
  _ = park.carry_out(:timber(swing(5)))
  expect park.member(swing(5)).wood.strength == 12 and not park.member(swing(5)).is_propped
  expect (park.cash, park.days_left) == (135, 2)
}

test "what's down can't be propped, or built on" {
  var park = small_park([9, 9, 0, 0, 0])
  _ = park.frames[:swingboats].settle(Map())
  expect park.carry_out(:prop(swing(3))) fails :is_down(_)
  expect park.carry_out(:timber(swing(1))) fails :nothing_to_rest_on(_)
  _ = park.carry_out(:timber(swing(3)))
  _ = park.carry_out(:timber(swing(1)))
  expect (park.cash, park.days_left) == (20, 0)
}

test "the last dollar and the last day can be spent, and no more" {
  var park = Park { ..small_park(sound), cash: 15, days_left: 1 }
  expect park.carry_out(:timber(swing(1))) fails :too_few_days(:timber)
  _ = park.carry_out(:prop(swing(1)))
  expect (park.cash, park.days_left) == (0, 0)

  park.days_left = 6
  expect park.carry_out(:prop(swing(2))) fails :too_little_cash(:prop)
}

fn swing_report(edit park: Park) -> RideReport { park.end_week().rides[0] }

test "opening every ride in one week wins, even with a vine on a post" {
  var park = small_park(sound)
  expect park.ending() is none
  expect park.end_week().takings == 20 + 25 + 30 + 35 + 45 + 60
  expect (park.week, park.cash, park.days_left) == (2, 415, 6)
  expect park.ending() == :reopened
}

test "a ride that only carries its riders with a vine's help stays shut" {
  var park = small_park([10, 10, 7, 12, 6])
  expect swing_report(edit park).verdict == :too_weak
  expect not park.is_open(:swingboats) and park.ending() is none
}

test "a prop can open a ride, but puts some visitors off" {
  var park = small_park([10, 10, 7, 12, 6])
  _ = park.carry_out(:prop(swing(5)))
  expect swing_report(edit park).verdict == :open(23)
}

test "a vine on a beam keeps a sound ride shut" {
  var park = small_park(sound)
  park.vines.reach(on_swing(5), on_swing(2))
  expect swing_report(edit park).verdict == :blocked([swing(2)])
}

test "a post sags under a vine, and snaps when a cut elsewhere withers it" {
  var held = small_park([10, 10, 7, 12, 4])
  var cut = copy held
  report = swing_report(edit held)
  expect report.falls == [] and report.sagging == [swing(5)]

  _ = cut.carry_out(:cut(:trunk(:well)))
  expect swing_report(edit cut) == RideReport {
    ride: :swingboats,
    verdict: :has_fallen_members,
    falls: [Fall { collapse: Collapse { member: 4, load: 5, strength: 4 }, dragged_down: [] }],
    sagging: [swing(4)],
  }
}

test "a report says which snap brought down each member" {
  var park = small_park([10, 10, 4, 10, 20])
  falls = swing_report(edit park).falls
  expect falls.map(fall => (fall.collapse.member, fall.dragged_down)) == [(2, []), (3, [0])]
}

test "a fall tears the stem on it, and withers what that fed" {
  var park = small_park([10, 10, 7, 12, 2])
  park.vines.reach(on_swing(5), on_swing(2))
  expect park.end_week().withered == [on_swing(2)]
  expect not park.vines.has(on_swing(5)) and park.vines.has(carousel_post)
}

test "only wood under a vine rots" (seed: u32) {
  var park = Park(random.new(seed))
  before = copy park
  _ = park.end_week()
  for id in all_members {
    lost = before.member(id).wood.strength - park.member(id).wood.strength
    expect lost == 0 or (lost == 1 and before.vines.has(:member(id)))
  }
}

test "the season ends after its last week" {
  var park = Park(random.new(1))
  for _ in 0..season_weeks {
    expect park.ending() is none
    _ = park.end_week()
  }

  expect park.ending() == :out_of_time
}

test "the takings name every ride that's in doubt on one line, in the board's order" {
  expect takings_report.describe(small_park(sound)).last()
    == "In doubt: Swingboats, Carousel, Helter-skelter, Big Wheel, Roller Coaster"
}
