// Plays whole games at random, and checks each step against a plain reading of the rules.
import random
import ./foreman
import ./frame { Collapse, Fall, Member }
import ./park { Order, Park, WeekReport, swap_wood }
import ./reports
import ./rides { MemberId, Ride, all_members }
import ./screens
import ./testing/reading { unwrapped }
import ./vines { Site, Vines }
import ./wood { Wood }

// Those of the stems that still lead back to a trunk, by spreading out from the trunks.
fn rooted(network: Vines, is_gone: fn(Site) -> Bool) -> Set<Site> {
  living = network.stems.keys().filter(site => not is_gone(site))
  var reached = living.filter(site => site is :trunk(_)), done = 0
  while done < reached.size {
    for (a, b) in network.joins {
      if a == reached[done] and living.has(b) { reached.push_unique(b) }
      if b == reached[done] and living.has(a) { reached.push_unique(a) }
    }

    done += 1
  }

  Set.of(reached)
}

// What each member carries. Weight is handed down from the top.
fn plain_loads(members: [Member], beam_weight: Int, help: fn(Size) -> Int) -> List<Int> {
  var received = List.filled(members.size, 0), loads = List.filled(members.size, 0)
  for at, member in members {
    if member.fell_in is not none { continue }
    own = if member.kind == :beam { beam_weight } else { 2 }
    loads[at] = max(own + received[at] - help(at) - if member.is_propped { 6 } else { 0 }, 0)

    supports = member.rests_on.filter(below => members[below].fell_in is none)
    for below in supports {
      received[below] += (loads[at] + supports.size - 1) / supports.size
    }
  }

  loads
}

// The first member that can't bear its load, and that load.
fn weakest_link(members: [Member], beam_weight: Int, help: fn(Size) -> Int) -> (Int, Int)? {
  for at, load in plain_loads(members, beam_weight, help) {
    if load > members[at].wood.strength { return (at, load) }
  }

  none
}

// Snaps one member at a time, and drops whatever is then left in the air.
fn plain_settle(ride: Ride, edit members: List<Member>, network: Vines) -> List<Fall> {
  ids = ride.member_ids()
  grip_on = ids.map(id => network.stems.get(:member(id)) else 0)
  var falls = List<Fall>()
  while weakest_link(members, 6, at => grip_on[at]) is some((at, load)) {
    collapse = Collapse { member: Size(at), load: Size(load), strength: members[at].wood.strength }
    members[at].fell_in = collapse
    var dropped = List<Size>()
    while ids.find_where(id => is_in_the_air(members, members[id.at])) is some(loose) {
      members[loose].fell_in = collapse
      dropped.push(loose)
    }

    falls.push(Fall { collapse, dragged_down: dropped.sorted() })
  }

  falls
}

fn is_in_the_air(members: [Member], member: Member) -> Bool {
  member.fell_in is none
    and not member.rests_on.is_empty()
    and member.rests_on.all(below => members[below].fell_in is not none)
}

// All that the end of a week may tell the player about a ride's wood.
pub data Outcome {
  falls: List<Fall>,
  fell_in: List<Collapse?>,
  sagging: List<MemberId>,
  opens: Bool,
}

pub fn plain_week(park: Park, ride: Ride) -> Outcome {
  var members = copy park.frames[ride].members
  ids = ride.member_ids()
  opens = weakest_link(members, 10, _ => 0) is none and ids.all(id => {
    members[id.at].fell_in is none
      and (members[id.at].kind == :post or not park.vines.has(:member(id)))
  })

  falls = plain_settle(ride, edit members, park.vines)
  loads = plain_loads(members, 6, at => park.vines.stems.get(:member(ids[at])) else 0)
  sagging = ids.filter(id => loads[id.at] > 0 and members[id.at].wood.strength - loads[id.at] <= 1)
  Outcome { falls, fell_in: members.map(member => member.fell_in), sagging, opens }
}

// The "load now" of every member in the park.
pub fn loads_now(park: Park) -> Map<MemberId, Int> {
  var loads = Map<MemberId, Int>()
  for ride, frame in park.frames {
    grip_on = ride.member_ids().map(id => park.vines.stems.get(:member(id)) else 0)
    for at, load in plain_loads(frame.members, 6, at => grip_on[at]) {
      loads[MemberId { ride, at }] = load
    }
  }

  loads
}

// What each member would have to carry with riders aboard, once all that's down was rebuilt.
pub fn loads_once_rebuilt(park: Park, ride: Ride) -> List<Int> {
  var frame = copy park.frames[ride]
  for at in reverse 0..frame.members.size {
    if not frame.members[at].is_standing() and frame.can_support(at) { frame.rebuild(at, 0) }
  }

  plain_loads(frame.members, 10, _ => 0)
}

// The most that a member is known to bear, from a survey or from its ride's openings.
pub fn can_bear(park: Park, id: MemberId) -> Int {
  max(park.member(id).wood.survey?.at_least else 0, wood.load_borne(park.member(id).wood))
}

pub fn price(park: Park, order: Order) -> (Int, Int) {
  match order {
    :inspect(_) | :prop(_) => (15, 1)
    :cut(site) => (0, if park.vines.stems[site] >= 5 { 2 } else { 1 })
    :timber(id) => if park.member(id).fell_in is none { (50, 2) } else { (90, 3) }
  }
}

fn check_order(edit park: Park, order: Order) {
  before = copy park
  _ = park.carry_out(order) catch _ {
    expect (park.cash, park.days_left) == (before.cash, before.days_left)
    expect park.frames == before.frames and park.vines == before.vines
    return
  }

  expect (before.cash - park.cash, before.days_left - park.days_left) == price(before, order)
  expect Set.of(park.vines.stems.keys()) == rooted(before.vines, site => order == :cut(site))
  expect fallen(park) == fallen(before).filter(id => order != :timber(id))
}

fn fallen(park: Park) -> List<MemberId> {
  all_members.filter(id => park.member(id).fell_in is not none)
}

// The printed report gives each snap with its figures, and what came down with it, in order.
fn check_printed_falls(before: Park, report: WeekReport) {
  var expected = List<Text>()
  for news in report.rides {
    for fall in news.falls {
      Collapse { member, load, strength } = fall.collapse
      name = "{news.ride.letter}{member + 1}"
      expected.push("{name} SNAPPED: it carried {load}, and its strength was {strength}")
      names = fall.dragged_down.map(at => "{news.ride.letter}{at + 1}")
      if not names.is_empty() { expected.push("and down with it came {names.join(" ")}") }
    }
  }

  // A long list of fallen members goes on at column 42.
  text = reports.week(before, report).join("\n")
  printed = unwrapped(text, 42).map(line => "{line.trim()}")
  expect printed.filter(line => line.contains("SNAPPED") or line.contains("down with")) == expected
}

// It also says which rides took visitors, and names each stem that withered.
fn check_printed_news(before: Park, report: WeekReport) {
  printed = reports.week(before, report)
  for ride in Ride.all {
    lines = printed.filter(line => line.starts_with("  {ride.title}  "))
    expect lines.map(line => line.ends_with(" visitors")) == [plain_week(before, ride).opens]
  }

  named = printed
    .filter(line => Ride.all.any(ride => line.starts_with("    {ride.title}: ")))
    .flat_map(line => line.cut(':').1?.words().map(word => "{word}") else [])
  expect named.sorted() == report.withered.map(site => site.label()).sorted()
}

fn check_week(edit park: Park) -> WeekReport {
  before = copy park
  report = park.end_week()
  expect report.rides.map(news => news.ride) == Ride.all
  check_printed_falls(before, report)
  check_printed_news(before, report)

  var takings = 20
  for news in report.rides {
    ride = news.ride
    members = before.frames[ride].members
    ids = ride.member_ids()

    expected = plain_week(before, ride)
    expect news.falls == expected.falls and news.sagging == expected.sagging
    expect ids.map(id => park.member(id).fell_in) == expected.fell_in

    // The report accounts for each member that fell, once.
    fell = ids.filter(id => members[id.at].fell_in is none and park.member(id).fell_in is not none)
    reported = news.falls.flat_map(fall => fall.dragged_down + [fall.collapse.member])
    expect reported.sorted() == fell.map(id => id.at)

    expect park.is_open(ride) == expected.opens
    if expected.opens {
      takings += ride.visitors - 2 * members.count(member => member.is_propped)
    }
  }

  expect park.cash == before.cash + takings
  survivors =
    rooted(before.vines, site => site is :member(id) and park.member(id).fell_in is not none)
  expect Set.of(park.vines.stems.keys()) == survivors.union(Set.of(report.sprouted))
  expect not report.sprouted.any(site => survivors.has(site))

  wreckage = fallen(park).map(id => Site.member(id))
  expect not wreckage.any(site => park.vines.has(site))
  expect report.withered
    == before.vines.stems.keys().filter(site => not survivors.has(site) and not wreckage.has(site))

  report
}

pub fn random_order(park: Park, edit rng: random.Rng) -> Order {
  id = all_members[rng.below(all_members.size)]
  sites = park.vines.stems.keys() + [Site.member(id)]
  orders: List<Order> = [
    :inspect(id.ride),
    :prop(id),
    :timber(id),
    :cut(sites[rng.below(sites.size)]),
  ]
  orders[rng.below(4)]
}

// Some of its wood snaps at a touch and the rest holds, which leaves frames lopsided.
pub fn patchy_park(seed: u32, edit rng: random.Rng) -> Park {
  var park = Park(random.new(seed))
  for id in all_members {
    swap_wood(edit park, id, Wood.weathered(if rng.chance(0.2) { 4 } else { 40 }))
  }

  park
}

// The foreman gets rides open, and the random orders knock them down.
test "a whole season follows the rules" (seed: u32, skill: u8) {
  set_time_limit(120s)
  var park = Park(random.new(seed)), rng = random.new(seed)
  while park.ending() is none {
    for _ in 0..6 {
      advice = if rng.below(4) < skill % 4 { foreman.next_order(park) } else { none }
      check_order(edit park, advice else random_order(park, edit rng))
    }

    _ = check_week(edit park)
  }
}

// Most random weeks are quiet. With every trunk cut, one snap leads to another.
test "so does a week in which several members of a ride snap" {
  var most_snaps = 0, dragged_by_later_snaps = 0
  for seed in 0..40 {
    var park = Park(random.new(seed))
    for root in vines.Root.all { check_order(edit park, :cut(:trunk(root))) }
    for news in check_week(edit park).rides {
      most_snaps = max(most_snaps, news.falls.size)
      for at, fall in news.falls {
        if at > 0 { dragged_by_later_snaps += fall.dragged_down.size }
      }
    }
  }

  expect most_snaps >= 4 and dragged_by_later_snaps >= 10
}

// Follows the foreman until he says next. A player could have begun to at any of his hints, so a
// member that's then at risk has to carry no more than it did at each of them.
fn check_hints(edit park: Park) {
  var earlier = List<Map<MemberId, Int>>()
  while foreman.next_order(park) is some(order) {
    earlier.push(loads_now(park))
    _ = park.carry_out(order)
  }

  for id, load in loads_now(park) {
    is_at_risk = load > can_bear(park, id)
    if is_at_risk {
      expect earlier.map(loads => loads[id]).all(was => load <= was)
    }
  }
}

test "wherever he takes over, the foreman adds no load to what he leaves at risk" (
  seed: u32,
  meddling: u8,
) {
  set_time_limit(120s)
  var park = Park(random.new(seed)), rng = random.new(seed)
  while park.ending() is none {
    for _ in 0..rng.below(Int(meddling % 7) + 1) {
      _ = park.carry_out(random_order(park, edit rng)) catch _ { continue }
    }

    check_hints(edit park)
    _ = park.end_week()
  }
}

// The strength of new timber is 5 more than its place needs with riders aboard and no props.
fn is_as_good_as_new(park: Park, id: MemberId) -> Bool {
  member = park.member(id)
  needed = plain_loads(id.ride.members(_ => 0), 10, _ => 0)[id.at]
  member.fell_in is none
    and not member.is_propped
    and (member.wood.survey?.at_least else 0) >= needed + 5
}

fn check_order_is_worth_it(park: Park, order: Order) {
  if order is :timber(id) {
    is_pointless = is_as_good_as_new(park, id) and not park.vines.has(:member(id))
    reply = park.refusal(order).map(reason => reports.refusal(reason))
    expect (reply == "{id.label()} is already as strong as new timber.") == is_pointless
  }

  var after = copy park
  _ = after.carry_out(order) catch _ { return }
  expect after.vines != park.vines
    or Ride.all.any(ride => screens.look(after, ride) != screens.look(park, ride))
}

test "whatever is paid for shows, even if it's ordered twice, and useful timber is still sold" (
  seed: u32,
) {
  set_time_limit(120s)
  var park = Park(random.new(seed)), rng = random.new(seed), given = List<Order>()
  while park.ending() is none {
    for _ in 0..3 {
      given.push(random_order(park, edit rng))
      order = given[given.size - 1]
      check_order_is_worth_it(park, order)
      _ = park.carry_out(order) catch _ { [] }
      check_order_is_worth_it(park, order)
      check_order_is_worth_it(park, given[rng.below(given.size)])
    }

    _ = park.end_week()
  }
}
