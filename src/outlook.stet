// What the player can work out about each member, from plain sight, surveys and openings.
import ./frame { Frame, Member }
import ./growth
import ./park { Park }
import ./rides { MemberId, Ride }
import ./vines { Vines }
import ./wood { Forecast }

pub data Outlook { id: MemberId, member: Member, grip: Size?, load_now: Size, load_to_open: Size }

pub fn of_ride(park: Park, ride: Ride) -> List<Outlook> {
  of_frame(ride, park.frames[ride], park.vines)
}

// The same for a frame among other vines, such as those that a cut would leave.
pub fn of_frame(ride: Ride, frame: Frame, vines: Vines) -> List<Outlook> {
  grips = growth.grips_on(vines, ride)
  loads_now = frame.loads_at_rest(grips)

  // A ride can only open once it's whole, so those loads are worked out as if it were.
  whole = Frame(frame.members.map(member => Member { ..member, fell_in: none }))
  loads_to_open = whole.loads_to_open()
  ride.member_ids().map(id => Outlook {
    id,
    member: frame.members[id.at],
    grip: grips.get(id.at),
    load_now: loads_now[id.at],
    load_to_open: loads_to_open[id.at],
  })
}

pub fn Outlook.forecast_now(self) -> Forecast { @member.wood.forecast(@load_now) }

// What's wrong with a member, from the most urgent down.
pub table Concern   | words: Str {
  overloaded        | "OVERLOADED"
  may_be_overloaded | "may be overloaded"
  down              | "down"
  blocked           | "blocked by vine"
  too_weak          | "too weak to open"
  may_be_too_weak   | "may be too weak to open"
  not_inspected     | "not inspected"
}

pub fn Outlook.concerns(self) -> List<Concern> {
  if not @member.is_standing() { return [:down] }

  var concerns = List<Concern>()
  match @forecast_now() {
    :snaps => concerns.push(:overloaded)
    :may_snap => concerns.push(:may_be_overloaded)
    :holds | :unknown => {}
  }

  if @member.kind == :beam and @grip is not none { concerns.push(:blocked) }
  match @member.wood.forecast(@load_to_open) {
    :snaps => concerns.push(:too_weak)
    :may_snap => concerns.push(:may_be_too_weak)
    :unknown => concerns.push(:not_inspected)
    :holds => {}
  }

  concerns
}

pub fn Outlook.known_strength(self) -> Text {
  survey = @member.wood.survey else return "?"
  if survey.at_least == survey.at_most { return "{survey.at_most}" }
  "{survey.at_least}-{survey.at_most}"
}
