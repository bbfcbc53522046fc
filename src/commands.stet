// Turns a line that the player typed into a command.
import ./park { Order }
import ./rides { MemberId, Ride }
import ./vines { Root, Site }

pub type Command =
  | order(Order)
  | board
  | look(Ride)
  | vines
  | trace(Site)
  | hint
  | next
  | help
  | quit

pub table Mistake | message: Str {
  unknown_command | "That's not a command. Type help to see them."
  extra_words     | "That command is just the one word."
  no_ride         | "Name one ride, by its name or its letter: S, C, H, W or R."
  no_member       | "Name one post or beam of a ride, such as C4."
  no_site         | "Name one stem by the member it's on, such as C4, or a trunk: well, lake or railway."
}

pub fn parse(line: Str) -> Command {
  lower = line.lower_ascii()
  words = lower.words().list()
  [verb, ..] = words else fail Mistake.unknown_command
  target = words[1..].join(" ")
  match verb {
    "inspect" => :order(:inspect(parse_ride(target)))
    "cut" => :order(:cut(parse_site(target)))
    "prop" => :order(:prop(find_member(target) else fail Mistake.no_member))
    "timber" => :order(:timber(find_member(target) else fail Mistake.no_member))
    "park" => alone(:board, target)
    "look" => if target.is_empty() { :board } else { :look(parse_ride(target)) }
    "vines" => alone(:vines, target)
    "trace" => :trace(parse_site(target))
    "hint" => alone(:hint, target)
    "next" => alone(:next, target)
    "help" | "?" => alone(:help, target)
    "quit" => alone(:quit, target)
    else => fail Mistake.unknown_command
  }
}

// The line that gives an order.
pub fn spell(order: Order) -> Text {
  match order {
    :inspect(ride) => "inspect {ride.letter}"
    :cut(site) => "cut {site.label()}"
    :prop(id) => "prop {id.label()}"
    :timber(id) => "timber {id.label()}"
  }
}

fn alone(command: Command, target: Str) -> Command {
  if not target.is_empty() { fail Mistake.extra_words }
  command
}

fn parse_ride(name: Str) -> Ride {
  Ride.all.first_where(ride => {
    names: List<Text> = [ride.letter, ride.title, ride.title.replace("-", " "), ride.name]
    names.any(known => known.equals_no_case_ascii(name))
  }) else fail Mistake.no_ride
}

fn parse_site(name: Str) -> Site {
  if Root.from_name(name) is some(root) { return :trunk(root) }
  :member(find_member(name) else fail Mistake.no_site)
}

fn find_member(name: Str) -> MemberId? {
  ids = Ride.all.flat_map(ride => ride.member_ids())
  ids.first_where(id => id.label().equals_no_case_ascii(name))
}
