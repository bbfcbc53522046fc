// What the player is told of the harm that work does, whether it's done, traced or planned.
import ../growth { Frames }
import ../outlook { Outlook }
import ../park { Park }
import ../rides { MemberId, Ride }
import ../screens { labels }
import ../vines { Site, Vines }

// A line for each ride that has any of the sites.
pub fn by_ride(sites: [Site]) -> List<Text> {
  Ride.all.filter_map(ride => {
    ids = ride.member_ids().filter(id => sites.has(:member(id)))
    if ids.is_empty() { none } else { "  {ride.title}: {labels(ids)}" }
  })
}

pub fn withering(sites: [Site]) -> List<Text> {
  if sites.is_empty() {
    ["Nothing else withers."]
  } else {
    ["These stems wither:"] + by_ride(sites)
  }
}

// What a cut withers, and what's known of the rides that lose its help. A cut changes no frame, so
// this serves for one that's only traced too. `left` is the vines without the stems that it kills.
pub fn effects_of_cut(frames: Frames, left: Vines, cut: Site, withered: [Site]) -> List<Text> {
  var lines = withering(withered)
  for ride in Ride.all {
    if ride.member_ids().any(id => cut == :member(id) or withered.has(:member(id))) {
      lines.append(strain(ride, outlook.of_frame(ride, frames[ride], left)))
    }
  }

  lines
}

// What's known of the ride, if new timber is overloaded or has raised the load on another member,
// and a warning if the ride is no longer sure to open.
pub fn effects_of_timber(before: Park, after: Park, id: MemberId) -> List<Text> {
  loads_before = before.loads_now(id.ride)
  outlooks = outlook.of_ride(after, id.ride)
  adds_load = outlooks.any(other => other.id != id and other.load_now > loads_before[other.id.at])
  is_overloaded = outlooks[id.at].concerns().has(:overloaded)
  var lines = if adds_load or is_overloaded { strain(id.ride, outlooks) } else { [] }
  if before.is_sure_to_open(id.ride) and not after.is_sure_to_open(id.ride) {
    lines.push("Warning: you can no longer count on the {id.ride.title} opening.")
    lines.append(screens.board_rows(after, id.ride))
  }

  lines
}

// What's known of whether the ride can bear its loads now.
pub fn strain(ride: Ride, outlooks: [Outlook]) -> List<Text> {
  var lines = List<Text>(), is_unknown = false
  for outlook in outlooks {
    figures = "{outlook.id.label()} has to carry {outlook.load_now}, and its strength is {outlook.known_strength()}"
    match outlook.forecast_now() {
      :snaps => lines.push("DANGER: {figures}.")
      :may_snap => lines.push("Risky: {figures}.")
      :unknown => is_unknown = true
      :holds => {}
    }
  }

  if is_unknown { lines.push("Risky: nobody has inspected the {ride.title}.") }
  if lines.is_empty() { lines.push("The {ride.title} will hold.") }
  lines
}
