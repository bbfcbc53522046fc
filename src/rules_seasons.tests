// Plays whole games at random, and checks each step against a plain reading of the rules.
import random
import ./frame { Collapse }
import ./park { Order, Park, WeekReport }
import ./reports/order_report
import ./reports/week_report
import ./rides { MemberId, Ride, all_members }
import ./screens
import ./testing/plain
import ./testing/reading { unwrapped }
import ./testing/seasons { Skill, mixed_season }
import ./vines { Site }

fn check_order(edit park: Park, order: Order) {
  before = copy park
  _ = park.carry_out(order) catch _ {
    expect (park.cash, park.days_left) == (before.cash, before.days_left)
    expect park.frames == before.frames and park.vines == before.vines
    return
  }

  expect (before.cash - park.cash, before.days_left - park.days_left) == plain.price(before, order)
  expect Set.of(park.vines.stems.keys()) == plain.rooted(before.vines, site => order == :cut(site))
  expect fallen(park) == fallen(before).filter(id => order != :timber(id))
}

fn fallen(park: Park) -> List<MemberId> {
  all_members.filter(id => park.member(id).fell_in is not none)
}

// The printed report gives each snap with its figures, and what came down with it, in order.
fn check_printed_falls(before: Park, report: WeekReport) {
  var expected = List<Text>()
  for news in report.rides {
    for fall in news.falls {
      Collapse { member, load, strength } = fall.collapse
      name = "{news.ride.letter}{member + 1}"
      expected.push("{name} SNAPPED: it carried {load}, and its strength was {strength}")
      names = fall.dragged_down.map(at => "{news.ride.letter}{at + 1}")
      if not names.is_empty() { expected.push("and down with it came {names.join(" ")}") }
    }
  }

  // A long list of fallen members goes on at column 42.
  text = week_report.describe(before, report).join("\n")
  printed = unwrapped(text, 42).map(line => "{line.trim()}")
  expect printed.filter(line => line.contains("SNAPPED") or line.contains("down with")) == expected
}

// It also says which rides took visitors, and names each stem that withered.
fn check_printed_news(before: Park, report: WeekReport) {
  printed = week_report.describe(before, report)
  for ride in Ride.all {
    lines = printed.filter(line => line.starts_with("  {ride.title}  "))
    expect lines.map(line => line.ends_with(" visitors")) == [plain.week(before, ride).opens]
  }

  named = printed
    .filter(line => Ride.all.any(ride => line.starts_with("    {ride.title}: ")))
    .flat_map(line => line.cut(':').1?.words().map(word => "{word}") else [])
  expect named.sorted() == report.withered.map(site => site.label()).sorted()
}

fn check_week(edit park: Park) -> WeekReport {
  before = copy park
  report = park.end_week()
  expect report.rides.map(news => news.ride) == Ride.all
  check_printed_falls(before, report)
  check_printed_news(before, report)

  var takings = 20
  for news in report.rides {
    ride = news.ride
    members = before.frames[ride].members
    ids = ride.member_ids()

    expected = plain.week(before, ride)
    expect news.falls == expected.falls and news.sagging == expected.sagging
    expect ids.map(id => park.member(id).fell_in) == expected.fell_in

    // The report accounts for each member that fell, once.
    fell = ids.filter(id => members[id.at].fell_in is none and park.member(id).fell_in is not none)
    reported = news.falls.flat_map(fall => fall.dragged_down + [fall.collapse.member])
    expect reported.sorted() == fell.map(id => id.at)

    expect park.is_open(ride) == expected.opens
    if expected.opens {
      takings += ride.visitors - 2 * members.count(member => member.is_propped)
    }
  }

  expect park.cash == before.cash + takings
  survivors =
    plain.rooted(before.vines, site => site is :member(id) and park.member(id).fell_in is not none)
  expect Set.of(park.vines.stems.keys()) == survivors.union(Set.of(report.sprouted))
  expect not report.sprouted.any(site => survivors.has(site))

  wreckage = fallen(park).map(id => Site.member(id))
  expect not wreckage.any(site => park.vines.has(site))
  expect report.withered
    == before.vines.stems.keys().filter(site => not survivors.has(site) and not wreckage.has(site))

  report
}

test "a whole season follows the rules" (seed: u32, skill: Skill) {
  set_time_limit(120s)
  for turn in mixed_season(seed, skill) {
    var park = copy turn.park
    if turn.order is some(order) {
      check_order(edit park, order)
    } else {
      _ = check_week(edit park)
    }
  }
}

// Most random weeks are quiet. With every trunk cut, one snap leads to another.
test "a week in which several members of a ride snap follows the rules" {
  var most_snaps = 0, dragged_by_later_snaps = 0
  for seed in 0..40 {
    var park = Park(random.new(seed))
    for root in vines.Root.all { check_order(edit park, :cut(:trunk(root))) }
    for news in check_week(edit park).rides {
      most_snaps = max(most_snaps, news.falls.size)
      for at, fall in news.falls {
        if at > 0 { dragged_by_later_snaps += fall.dragged_down.size }
      }
    }
  }

  expect most_snaps >= 4 and dragged_by_later_snaps >= 10
}

fn check_order_is_worth_it(park: Park, order: Order) {
  if order is :timber(id) {
    is_pointless = plain.is_as_good_as_new(park, id) and not park.vines.has(:member(id))
    reply = park.refusal(order).map(reason => order_report.refusal(reason))
    expect (reply == "{id.label()} is already as strong as new timber.") == is_pointless
  }

  var after = copy park
  _ = after.carry_out(order) catch _ { return }
  expect after.vines != park.vines
    or Ride.all.any(ride => screens.look(after, ride) != screens.look(park, ride))
}

test "whatever is paid for shows, even if it's ordered twice, and useful timber is still sold" (
  seed: u32,
) {
  set_time_limit(120s)
  var rng = random.new(seed), given = List<Order>()
  for turn in mixed_season(seed, :clueless, orders_per_week: 3) {
    order = turn.order else continue
    given.push(order)
    check_order_is_worth_it(turn.park, order)

    later = turn.outcome()
    check_order_is_worth_it(later, order)
    check_order_is_worth_it(later, given[rng.below(given.size)])
  }
}
