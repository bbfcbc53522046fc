// Plays whole games at random, and checks each step against a plain reading of the rules.
import random
import ./foreman
import ./frame { Member }
import ./park { Order, Park }
import ./rides { MemberId, Ride }
import ./vines { Site, Vines }

// Those of the stems that still lead back to a trunk, by spreading out from the trunks.
fn rooted(network: Vines, is_gone: fn(Site) -> Bool) -> Set<Site> {
  living = network.stems.keys().filter(site => not is_gone(site))
  var reached = living.filter(site => site is :trunk(_)), done = 0
  while done < reached.size {
    for (a, b) in network.joins {
      if a == reached[done] and living.has(b) { reached.push_unique(b) }
      if b == reached[done] and living.has(a) { reached.push_unique(a) }
    }

    done += 1
  }

  Set.of(reached)
}

// What each member carries. Weight is handed down from the top.
fn plain_loads(members: [Member], beam_weight: Int, help: fn(Size) -> Int) -> List<Int> {
  var received = List.filled(members.size, 0), loads = List.filled(members.size, 0)
  for at, member in members {
    if member.fell_in is not none { continue }
    own = if member.kind == :beam { beam_weight } else { 2 }
    loads[at] = max(own + received[at] - help(at) - if member.is_propped { 6 } else { 0 }, 0)

    supports = member.rests_on.filter(below => members[below].fell_in is none)
    for below in supports {
      received[below] += (loads[at] + supports.size - 1) / supports.size
    }
  }

  loads
}

// The first member that can't bear its load, and that load.
fn weakest_link(members: [Member], beam_weight: Int, help: fn(Size) -> Int) -> (Int, Int)? {
  for at, load in plain_loads(members, beam_weight, help) {
    if load > members[at].wood.strength { return (at, load) }
  }

  none
}

// The "load now" of every member in the park.
pub fn loads_now(game: Park) -> Map<MemberId, Int> {
  var loads = Map<MemberId, Int>()
  for ride, frame in game.frames {
    grip_on = ride.member_ids().map(id => game.vines.stems.get(:member(id)) else 0)
    for at, load in plain_loads(frame.members, 6, at => grip_on[at]) {
      loads[MemberId { ride, at }] = load
    }
  }

  loads
}

fn price(game: Park, order: Order) -> (Int, Int) {
  match order {
    :inspect(_) | :prop(_) => (15, 1)
    :cut(site) => (0, if game.vines.stems[site] >= 5 { 2 } else { 1 })
    :timber(id) => if game.member(id).fell_in is none { (50, 2) } else { (90, 3) }
  }
}

fn check_order(edit game: Park, order: Order) {
  before = copy game
  _ = game.carry_out(order) catch _ {
    expect (game.cash, game.days_left) == (before.cash, before.days_left)
    expect game.frames == before.frames and game.vines == before.vines
    return
  }

  expect (before.cash - game.cash, before.days_left - game.days_left) == price(before, order)
  expect Set.of(game.vines.stems.keys()) == rooted(before.vines, site => order == :cut(site))
}

fn check_week(edit game: Park) {
  before = copy game
  report = game.end_week()
  var takings = 20
  for news in report.rides {
    ride = news.ride
    members = before.frames[ride].members
    ids = ride.member_ids()

    first_snap = weakest_link(members, 6, at => before.vines.stems.get(:member(ids[at])) else 0)
    expect news.falls.first().map(fall => (Int(fall.collapse.member), Int(fall.collapse.load)))
      == first_snap

    // The report accounts for each member that fell, once.
    fell = ids.filter(id => members[id.at].fell_in is none and game.member(id).fell_in is not none)
    reported =
      news.falls.flat_map(fall => fall.dragged_down.map(id => id.at) + [fall.collapse.member])
    expect reported.sorted() == fell.map(id => id.at)

    is_fit = weakest_link(members, 10, _ => 0) is none and ids.all(id => {
      members[id.at].fell_in is none
        and (members[id.at].kind == :post or not before.vines.has(:member(id)))
    })

    expect game.is_open(ride) == is_fit
    if is_fit {
      takings += ride.visitors - 2 * members.count(member => member.is_propped)
    }
  }

  expect game.cash == before.cash + takings
  survivors =
    rooted(before.vines, site => site is :member(id) and game.member(id).fell_in is not none)
  expect Set.of(game.vines.stems.keys()) == survivors.union(Set.of(report.sprouted))
}

pub fn random_order(game: Park, edit rng: random.Rng) -> Order {
  ids = Ride.all.flat_map(ride => ride.member_ids())
  id = ids[rng.below(ids.size)]
  sites = game.vines.stems.keys() + [Site.member(id)]
  orders: List<Order> = [
    :inspect(id.ride),
    :prop(id),
    :timber(id),
    :cut(sites[rng.below(sites.size)]),
  ]
  orders[rng.below(4)]
}

// The foreman gets rides open, and the random orders knock them down.
test "a whole season follows the rules" (seed: u32, skill: u8) {
  set_time_limit(120s)
  var game = Park(random.new(seed)), rng = random.new(seed)
  while game.ending() is none {
    for _ in 0..6 {
      advice = if rng.below(4) < skill % 4 { foreman.next_order(game) } else { none }
      check_order(edit game, advice else random_order(game, edit rng))
    }

    check_week(edit game)
  }
}

// Follows the foreman until he says next. A player could have begun to at any of his hints, so a
// member that's then at risk has to carry no more than it did at each of them.
fn check_hints(edit game: Park) {
  var earlier = List<Map<MemberId, Int>>()
  while foreman.next_order(game) is some(order) {
    earlier.push(loads_now(game))
    _ = game.carry_out(order)
  }

  for id, load in loads_now(game) {
    is_at_risk = load > (game.member(id).wood.survey?.at_least else 0)
    if is_at_risk {
      expect earlier.map(loads => loads[id]).all(was => load <= was)
    }
  }
}

test "wherever he takes over, the foreman adds no load to what he leaves at risk" (
  seed: u32,
  meddling: u8,
) {
  set_time_limit(120s)
  var game = Park(random.new(seed)), rng = random.new(seed)
  while game.ending() is none {
    for _ in 0..rng.below(Int(meddling % 7) + 1) {
      _ = game.carry_out(random_order(game, edit rng)) catch _ { continue }
    }

    check_hints(edit game)
    _ = game.end_week()
  }
}
