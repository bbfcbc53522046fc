// A slow, plain reading of the rules, for tests to compare the game with. It has its own figures
// and its own sums, so that one slip can't change both.
import ../frame { Collapse, Fall, Member }
import ../park { Order, Park }
import ../rides { MemberId, Ride }
import ../vines { Site, Vines }
import ../wood { load_borne }

// Those of the stems that still lead back to a trunk, by spreading out from the trunks.
pub fn rooted(network: Vines, is_gone: fn(Site) -> Bool) -> Set<Site> {
  living = network.stems.keys().filter(site => not is_gone(site))
  var reached = living.filter(site => site is :trunk(_)), done = 0
  while done < reached.size {
    for (a, b) in network.joins {
      if a == reached[done] and living.has(b) { reached.push_unique(b) }
      if b == reached[done] and living.has(a) { reached.push_unique(a) }
    }

    done += 1
  }

  Set.of(reached)
}

// What each member carries. Weight is handed down from the top.
fn carried(members: [Member], beam_weight: Int, help: fn(Size) -> Int) -> List<Int> {
  var received = List.filled(members.size, 0), loads = List.filled(members.size, 0)
  for at, member in members {
    if member.fell_in is not none { continue }
    own = if member.kind == :beam { beam_weight } else { 2 }
    loads[at] = max(own + received[at] - help(at) - if member.is_propped { 6 } else { 0 }, 0)

    supports = member.rests_on.filter(below => members[below].fell_in is none)
    for below in supports {
      received[below] += (loads[at] + supports.size - 1) / supports.size
    }
  }

  loads
}

// The first member that can't bear its load, and that load.
fn weakest_link(members: [Member], beam_weight: Int, help: fn(Size) -> Int) -> (Int, Int)? {
  for at, load in carried(members, beam_weight, help) {
    if load > members[at].wood.strength { return (at, load) }
  }

  none
}

// Snaps one member at a time, and drops whatever is then left in the air.
fn settle(ride: Ride, edit members: List<Member>, network: Vines) -> List<Fall> {
  ids = ride.member_ids()
  grip_on = ids.map(id => network.stems.get(:member(id)) else 0)
  var falls = List<Fall>()
  while weakest_link(members, 6, at => grip_on[at]) is some((at, load)) {
    collapse = Collapse { member: Size(at), load: Size(load), strength: members[at].wood.strength }
    members[at].fell_in = collapse
    var dropped = List<Size>()
    while ids.find_where(id => is_in_the_air(members, members[id.at])) is some(loose) {
      members[loose].fell_in = collapse
      dropped.push(loose)
    }

    falls.push(Fall { collapse, dragged_down: dropped.sorted() })
  }

  falls
}

fn is_in_the_air(members: [Member], member: Member) -> Bool {
  member.fell_in is none
    and not member.rests_on.is_empty()
    and member.rests_on.all(below => members[below].fell_in is not none)
}

// All that the end of a week may tell the player about a ride's wood.
pub data Outcome {
  falls: List<Fall>,
  fell_in: List<Collapse?>,
  sagging: List<MemberId>,
  opens: Bool,
}

// What would happen to the ride if the week ended now.
pub fn week(park: Park, ride: Ride) -> Outcome {
  var members = copy park.frames[ride].members
  ids = ride.member_ids()
  opens = weakest_link(members, 10, _ => 0) is none and ids.all(id => {
    members[id.at].fell_in is none
      and (members[id.at].kind == :post or not park.vines.has(:member(id)))
  })

  falls = settle(ride, edit members, park.vines)
  loads = carried(members, 6, at => park.vines.stems.get(:member(ids[at])) else 0)
  sagging = ids.filter(id => loads[id.at] > 0 and members[id.at].wood.strength - loads[id.at] <= 1)
  Outcome { falls, fell_in: members.map(member => member.fell_in), sagging, opens }
}

// The "load now" of every member in the park.
pub fn loads_now(park: Park) -> Map<MemberId, Int> {
  var loads = Map<MemberId, Int>()
  for ride, frame in park.frames {
    grip_on = ride.member_ids().map(id => park.vines.stems.get(:member(id)) else 0)
    for at, load in carried(frame.members, 6, at => grip_on[at]) {
      loads[MemberId { ride, at }] = load
    }
  }

  loads
}

// What each member would have to carry with riders aboard, once all that's down was rebuilt.
pub fn loads_once_rebuilt(park: Park, ride: Ride) -> List<Int> {
  var frame = copy park.frames[ride]
  for at in reverse 0..frame.members.size {
    if not frame.members[at].is_standing() and frame.can_support(at) { frame.rebuild(at, 0) }
  }

  carried(frame.members, 10, _ => 0)
}

// The most that a member is known to bear, from a survey or from its ride's openings.
pub fn can_bear(park: Park, id: MemberId) -> Int {
  max(park.member(id).wood.survey?.at_least else 0, load_borne(park.member(id).wood))
}

// The dollars and the days.
pub fn price(park: Park, order: Order) -> (Int, Int) {
  match order {
    :inspect(_) | :prop(_) => (15, 1)
    :cut(site) => (0, if park.vines.stems[site] >= 5 { 2 } else { 1 })
    :timber(id) => if park.member(id).fell_in is none { (50, 2) } else { (90, 3) }
  }
}

// The strength of new timber is 5 more than its place needs with riders aboard and no props.
pub fn is_as_good_as_new(park: Park, id: MemberId) -> Bool {
  member = park.member(id)
  needed = carried(id.ride.members(_ => 0), 10, _ => 0)[id.at]
  member.fell_in is none
    and not member.is_propped
    and (member.wood.survey?.at_least else 0) >= needed + 5
}

// What can be said of a ride's loads from its surveys and its openings.
pub fn warnings(park: Park, ride: Ride, loads: Map<MemberId, Int>) -> List<Text> {
  in_doubt = ride.member_ids().filter(id => loads[id] > can_bear(park, id))
  var lines = List<Text>()
  for id in in_doubt {
    survey = park.member(id).wood.survey else continue
    word = if loads[id] > survey.at_most { "DANGER" } else { "Risky" }
    low = if survey.at_least < survey.at_most { "{survey.at_least}-" } else { "" }
    lines.push(
      "{word}: {id.label()} has to carry {loads[id]}, and its strength is {low}{survey.at_most}."
    )
  }

  if in_doubt.any(id => park.member(id).wood.survey is none) {
    lines.push("Risky: nobody has inspected the {ride.title}.")
  }

  if lines.is_empty() { ["The {ride.title} will hold."] } else { lines }
}
