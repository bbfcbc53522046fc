// The foreman is a careful but unimaginative player, who knows just what a real one would.
import random
import ./frame { Grips, load_on, prop_capacity }
import ./growth
import ./park { Job, Order, Park, days_per_week }
import ./plan
import ./rides { MemberId, Ride }
import ./vines { Site }

part proofs/foreman

// The next thing to do this week, or none if it's time to end the week.
pub fn next_order(park: Park) -> Order? {
  // No hint takes a ride out of the takings, or costs it a visitor.
  claim if result is some(order) and plan.after_order(park, order) is some(after) {
    every ride: Ride {
      if park.sure_visitors(ride) is some(visitors) { after.sure_visitors(ride) == visitors }
    }
  }

  // Nothing is spent on a ride that's sure to open, and a sure win is taken at once.
  claim every ride: Ride {
    if park.is_sure_to_open(ride) {
      result != :inspect(ride) and not (result is some(:prop(id) | :timber(id)) and id.ride == ride)
    }
  }

  claim if Ride.all.all(ride => park.is_sure_to_open(ride)) { result is none }

  rides = Ride.all.filter(ride => not park.is_sure_to_open(ride))
  if rides.is_empty() { return none }

  // These are his priorities, most urgent first. Within each, he takes the rides in the board's
  // order.
  order = try (first_safe_step(park, rides.filter_map(ride => rescue(park, ride)))
    else first_safe_step(park, rides.filter_map(ride => inspection_of_sag(park, ride)))
    else step_toward_clearing_vines(park)
    else first_safe_step(park, rides.filter_map(ride => step_toward_opening(park, ride))))

  proof sure_rides_stay_sure(park, order)
  order
}

// Shores up a surveyed member that may snap this week.
fn rescue(park: Park, ride: Ride) -> Order? {
  claim park.is_sure_to_open(ride) or spares_sure_rides(park, result)

  loads = park.loads_now(ride)
  id = try ride.member_ids().first_where(id => {
    park.member(id).wood.survey is not none and is_at_risk(park, id, loads[id.at])
  })

  strengthen(park, id, loads[id.at])
}

// A sag is the only warning that wood of unknown strength gives before it snaps.
fn inspection_of_sag(park: Park, ride: Ride) -> Order? {
  claim park.is_sure_to_open(ride) or spares_sure_rides(park, result)

  has_unknown_sag = park.sagged.any(id => id.ride == ride and park.member(id).wood.survey is none)
  if has_unknown_sag { :inspect(ride) } else { none }
}

fn step_toward_clearing_vines(park: Park) -> Order? {
  claim spares_sure_rides(park, result)

  safe_step_toward(park, :cut(try best_safe_cut(park)))
}

// The cut that clears the most stems without putting anything at risk, if it clears several.
fn best_safe_cut(park: Park) -> Site? {
  cuts = park.vines.stems.keys()
    .map(site => (site, park.vines.withered_by([site]).size))
    .filter(((site, cleared)) => cleared >= 2 and exposed_by_cut(park, site) is none)
  (site, _) = try cuts.max_by(((_, cleared)) => cleared)
  site
}

// Rebuilds what's down from the ground up, then strengthens what's weak, and then clears the beams.
fn step_toward_opening(park: Park, ride: Ride) -> Order? {
  claim park.is_sure_to_open(ride) or spares_sure_rides(park, result)

  frame = park.frames[ride]
  ids = ride.member_ids()
  if ids.last_where(id => not park.member(id).is_standing()) is some(id) { return :timber(id) }

  loads = frame.loads_to_open()
  weak = ids.first_where(id => is_at_risk(park, id, loads[id.at]))
  if weak is some(id) { return strengthen(park, id, loads[id.at]) }
  cut_with_care(park, :member(try growth.blocked_beams(park.vines, ride, frame).last()))
}

// Each week under a vine widens the range of a member's strength by 1, but wood rots in fewer than
// half of those weeks. So the wider the range, the likelier it is that a new inspection would show
// that the member needs no work. Up to this width, he'd rather spend the day on the work itself.
// The figure is a matter of judgment, and changing it changes pars, and so which parks are dealt.
const widest_trusted_range = 2

// The next thing to do for a member that's at risk under this load.
fn strengthen(park: Park, id: MemberId, load: Size) -> Order? {
  claim park.is_sure_to_open(id.ride) or spares_sure_rides(park, result)

  member = park.member(id)
  survey = member.wood.survey else return :inspect(id.ride)
  least = member.wood.least_strength()
  is_stale = survey.at_most - least > widest_trusted_range
  if is_stale and load <= survey.at_most { return :inspect(id.ride) }
  if not member.is_propped and load - least <= prop_capacity { return :prop(id) }

  if park.is_as_strong_as_new(id) { return none }
  if park.vines.has(:member(id)) { cut_with_care(park, :member(id)) } else { :timber(id) }
}

// Makes the cut once whatever leans on the stem has been inspected and propped.
fn cut_with_care(park: Park, site: Site) -> Order? {
  claim spares_sure_rides(park, result)

  id = exposed_by_cut(park, site) else return :cut(site)
  if park.member(id).wood.survey is none { return :inspect(id.ride) }
  if not park.member(id).is_propped { return :prop(id) }

  // It will need new timber before the week is out.
  can_replace =
    park.days_left >= Job.thick_cut.days + Job.timber.days and park.cash >= Job.timber.dollars
  if can_replace { :cut(site) } else { none }
}

// A safe step toward the first of the goals that has one.
fn first_safe_step(park: Park, goals: [Order]) -> Order? {
  proved require every goal in goals { not is_work_on_sure_ride(park, goal) }
  claim spares_sure_rides(park, result)

  for goal in goals {
    if safe_step_toward(park, goal) is some(order) { return order }
  }

  none
}

// The goal itself if it's safe, or else an order that strengthens what it would leave at risk.
fn safe_step_toward(park: Park, goal: Order) -> Order? {
  proved require not is_work_on_sure_ride(park, goal)
  claim spares_sure_rides(park, result)

  var order = goal, tried = List<Order>()
  while park.refusal(order) is none and not tried.has(order) {
    tried.push(order)
    (id, load) = beyond_mending(park, order) else return order
    order = try strengthen(park, id, load)
  }

  none
}

// Whether the load is more than the least that the member's strength is known to be.
fn is_at_risk(park: Park, id: MemberId, load: Size) -> Bool {
  not park.member(id).wood.is_known_to_bear(load)
}

// The highest member that might snap if the stem were cut.
fn exposed_by_cut(park: Park, site: Site) -> MemberId? {
  claim if result is some(id) { not park.is_sure_to_open(id.ride) }

  var left = copy park.vines
  _ = left.sever([site])
  for ride in Ride.all {
    grips = growth.grips_on(left, ride)
    if grips == park.grips_on(ride) { continue }

    proof sure_ride_is_never_at_risk(park, ride, grips)
    loads = park.frames[ride].loads_at_rest(grips)
    for id in ride.member_ids() {
      if is_at_risk(park, id, loads[id.at]) { return id }
    }
  }

  none
}

// A member that the order would put at risk, and its load, unless his own next hints mend that
// within the week. He has no memory, so he rehearses those hints to learn what they'd be.
//
// The rehearsal can stop once the risk is gone. Each later hint passes this same test, and no order
// lowers a known strength, so the risk can't come back.
fn beyond_mending(park: Park, first: Order) -> (MemberId, Size)? {
  proved require not is_work_on_sure_ride(park, first)
  claim if result is some((id, _)) { not park.is_sure_to_open(id.ride) }

  var trial = copy park, order = first
  loop {
    invariant every ride: Ride {
      if park.is_sure_to_open(ride) { trial.is_sure_to_open(ride) }
    }

    proof sure_rides_stay_sure(trial, order)
    obey(edit trial, order)
    risk = try newly_burdened(park, trial)
    order = next_order(trial) else return risk

    // To rehearse an inspection would show him strengths that the player hasn't learned.
    if order is :inspect(_) { return risk }
  }
}

// A member that's at risk `after` and carries more than it did `before`, and its load.
fn newly_burdened(before: Park, after: Park) -> (MemberId, Size)? {
  claim if result is some((id, _)) { not after.is_sure_to_open(id.ride) }

  for ride in Ride.all {
    proof sure_ride_is_never_at_risk(after, ride, after.grips_on(ride))
    loads_before = before.loads_now(ride)
    for at, load in after.loads_now(ride) {
      id = MemberId { ride, at }
      if load > loads_before[at] and is_at_risk(after, id, load) { return (id, load) }
    }
  }

  none
}

// With this much in hand, he can't be said to be saving up.
const ample_cash = 180

// Whether only a lack of ideas, and not of days or money, could make him end the week now.
pub fn has_no_excuse(park: Park) -> Bool {
  park.days_left == days_per_week and park.cash >= ample_cash
}

// Follows his own advice until the game is over.
pub fn play_out(edit park: Park) {
  while park.ending() is none {
    while next_order(park) is some(order) { obey(edit park, order) }
    _ = park.end_week()
  }
}

fn obey(edit park: Park, order: Order) {
  claim plan.after_order(old park, order) is some(after) and identical(park, after)

  _ = park.carry_out(order) catch _ { panic("the foreman only gives orders that are allowed") }
}
