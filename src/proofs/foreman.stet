// Why the foreman leaves alone the rides that are sure to open.
part of foreman

spec fn is_work_on_sure_ride(park: Park, order: Order) -> Bool {
  match order {
    :inspect(ride) => park.is_sure_to_open(ride)
    :prop(id) | :timber(id) => park.is_sure_to_open(id.ride)
    :cut(_) => false  // A ride that's sure to open needs no vine.
  }
}

// Any other order leaves a sure ride's frame alone, and can only take vines off it.
proof fn sure_rides_stay_sure(park: Park, order: Order) {
  require not is_work_on_sure_ride(park, order)
  claim if plan.after_order(park, order) is some(after) {
    every ride: Ride {
      if park.sure_visitors(ride) is some(visitors) { after.sure_visitors(ride) == visitors }
    }
  }

  after = plan.after_order(park, order) else return
  prove every ride: Ride {
    if park.is_sure_to_open(ride) { after.frames[ride] == park.frames[ride] }
  }

  prove every site: Site {
    if after.vines.has(site) { park.vines.has(site) }
  }
}
