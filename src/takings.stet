// What the player can tell of the week's takings before it ends.
part of park

// A ride's visitors if the week ends now, or none unless the player can be sure that it will open.
// The verdict alone would give away hidden strengths.
pub fn Park.sure_visitors(self, ride: Ride) -> Size? {
  claim if result is not none { is_ready(ride, @frames[ride].members, @vines) }

  // A ride that's ready isn't left out if its surveys show that it's strong enough.
  claim if is_ready(ride, @frames[ride].members, @vines)
      and is_surveyed_as_sound(@frames[ride].members) {
    result is not none
  }

  if not @frames[ride].is_known_to_bear_riders() { return none }
  if verdict_on(ride, @frames[ride], @vines) is :open(visitors) { visitors } else { none }
}

pub fn Park.is_sure_to_open(self, ride: Ride) -> Bool { @sure_visitors(ride) is not none }

// Whether the player can't tell if the ride will open when the week ends.
pub fn Park.is_in_doubt(self, ride: Ride) -> Bool {
  // A ride that's going to open is either counted or in doubt, and never both.
  claim if is_ready(ride, @frames[ride].members, @vines) { result != @is_sure_to_open(ride) }

  frame = @frames[ride]
  not @is_sure_to_open(ride)
    and visible_fault(ride, frame, @vines) is none
    and not frame.is_known_to_be_too_weak()
}

// The least that comes in if the week ends now.
pub fn Park.sure_takings(self) -> Size {
  gate_money + Ride.all.sum(ride => @sure_visitors(ride) else 0)
}
