// Why the foreman leaves alone the rides that are sure to open.
part of foreman

spec fn is_work_on_sure_ride(park: Park, order: Order) -> Bool {
  match order {
    :inspect(ride) => park.is_sure_to_open(ride)
    :prop(id) | :timber(id) => park.is_sure_to_open(id.ride)
    :cut(_) => false  // A ride that's sure to open needs no vine.
  }
}

spec fn spares_sure_rides(park: Park, advice: Order?) -> Bool {
  not (advice is some(order) and is_work_on_sure_ride(park, order))
}

// Its wood is known to bear its load to open, and no vines or lack of them can make a load heavier.
proof fn sure_ride_is_never_at_risk(park: Park, ride: Ride, grips: Grips) {
  spec members = park.frames[ride].members
  claim if park.is_sure_to_open(ride) {
    every at, member in members {
      load_on(members, grips, false, at) <= member.wood.least_strength()
    }
  }

  prove every at in 0..members.size {
    load_on(members, grips, false, at) <= load_on(members, Map(), true, at)
  } by {
    frame.opening_is_heaviest(members, grips, at, at)
  }
}

// Any other order leaves a sure ride's frame alone, and can only take vines off it.
proof fn sure_rides_stay_sure(park: Park, order: Order) {
  require not is_work_on_sure_ride(park, order)
  claim if plan.after_order(park, order) is some(after) {
    every ride: Ride {
      if park.sure_visitors(ride) is some(visitors) { after.sure_visitors(ride) == visitors }
    }
  }

  after = plan.after_order(park, order) else return
  prove every ride: Ride {
    if park.is_sure_to_open(ride) { after.frames[ride] == park.frames[ride] }
  }

  prove every site: Site {
    if after.vines.has(site) { park.vines.has(site) }
  }
}
