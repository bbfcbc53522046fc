// Plays whole games at random, and checks each step against a plain reading of the rules.
import random
import ./foreman
import ./frame { Member }
import ./park { Order, Park }
import ./rides { MemberId, Ride }
import ./vines { Site, Vines }

// Those of the stems that still lead back to a trunk, by spreading out from the trunks.
fn rooted(network: Vines, is_gone: fn(Site) -> Bool) -> Set<Site> {
  living = network.stems.keys().filter(site => not is_gone(site))
  var reached = living.filter(site => site is :trunk(_)), done = 0
  while done < reached.size {
    for (a, b) in network.joins {
      if a == reached[done] and living.has(b) { reached.push_unique(b) }
      if b == reached[done] and living.has(a) { reached.push_unique(a) }
    }

    done += 1
  }

  Set.of(reached)
}

// The first member that can't bear its load, and that load. Weight is handed down from the top.
fn weakest_link(members: [Member], beam_weight: Int, help: fn(Size) -> Int) -> (Int, Int)? {
  var received = List.filled(members.size, 0)
  for at, member in members {
    if member.fell_in is not none { continue }
    own = if member.kind == :beam { beam_weight } else { 2 }
    load = max(own + received[at] - help(at) - if member.is_propped { 6 } else { 0 }, 0)
    if load > member.wood.strength { return (at, load) }

    supports = member.rests_on.filter(below => members[below].fell_in is none)
    for below in supports {
      received[below] += (load + supports.size - 1) / supports.size
    }
  }

  none
}

fn price(game: Park, order: Order) -> (Int, Int) {
  match order {
    :inspect(_) | :prop(_) => (15, 1)
    :cut(site) => (0, if game.vines.stems[site] >= 5 { 2 } else { 1 })
    :timber(id) => if game.member(id).fell_in is none { (50, 2) } else { (90, 3) }
  }
}

fn check_order(edit game: Park, order: Order) {
  before = copy game
  _ = game.carry_out(order) catch _ {
    expect (game.cash, game.days_left) == (before.cash, before.days_left)
    expect game.frames == before.frames and game.vines == before.vines
    return
  }

  expect (before.cash - game.cash, before.days_left - game.days_left) == price(before, order)
  expect Set.of(game.vines.stems.keys()) == rooted(before.vines, site => order == :cut(site))
}

fn check_week(edit game: Park) {
  before = copy game
  report = game.end_week()
  var takings = 20
  for news in report.rides {
    ride = news.ride
    members = before.frames[ride].members
    ids = ride.member_ids()

    first_snap = weakest_link(members, 6, at => before.vines.stems.get(:member(ids[at])) else 0)
    expect news.falls.first().map(fall => (Int(fall.collapse.member), Int(fall.collapse.load)))
      == first_snap

    // The report accounts for each member that fell, once.
    fell = ids.filter(id => members[id.at].fell_in is none and game.member(id).fell_in is not none)
    reported =
      news.falls.flat_map(fall => fall.dragged_down.map(id => id.at) + [fall.collapse.member])
    expect reported.sorted() == fell.map(id => id.at)

    is_fit = weakest_link(members, 10, _ => 0) is none and ids.all(id => {
      members[id.at].fell_in is none
        and (members[id.at].kind == :post or not before.vines.has(:member(id)))
    })

    expect game.is_open(ride) == is_fit
    if is_fit {
      takings += ride.visitors - 2 * members.count(member => member.is_propped)
    }
  }

  expect game.cash == before.cash + takings
  survivors =
    rooted(before.vines, site => site is :member(id) and game.member(id).fell_in is not none)
  expect Set.of(game.vines.stems.keys()) == survivors.union(Set.of(report.sprouted))
}

// The foreman gets rides open, and the random orders knock them down.
test "a whole season follows the rules" (seed: u32, skill: u8) {
  set_time_limit(120s)
  var game = Park(random.new(seed)), rng = random.new(seed)
  ids = Ride.all.flat_map(ride => ride.member_ids())
  while game.ending() is none {
    for _ in 0..6 {
      id = ids[rng.below(ids.size)]
      sites = game.vines.stems.keys() + [Site.member(id)]
      orders: List<Order> = [
        :inspect(id.ride),
        :prop(id),
        :timber(id),
        :cut(sites[rng.below(sites.size)]),
      ]
      advice = if rng.below(4) < skill % 4 { foreman.next_order(game) } else { none }
      check_order(edit game, advice else orders[rng.below(4)])
    }

    check_week(edit game)
  }
}
