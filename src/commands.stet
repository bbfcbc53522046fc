// Turns a line that the player typed into a command.
import ./park { Order }
import ./rides { MemberId, Ride, all_members }
import ./vines { Root, Site }

pub type Command =
  | order(Order)
  | board
  | look(Ride)
  | vines
  | trace(Site)
  | takings
  | hint
  | plan(PlanCommand)
  | go
  | next
  | help
  | quit

pub type PlanCommand = show | add(List<Order>) | look(Ride) | takings | drop(number: Int) | clear

pub table Mistake | message: Str {
  unknown_command | "That's not a command. Type help to see them."
  extra_words     | "That command is just the one word."
  no_ride         | "Name one ride, by its name or its letter: S, C, H, W or R."
  no_member       | "Name one post or beam of a ride, such as C4."
  no_site         | "Name one stem by the member it's on, such as C4, or a trunk: well, lake or railway."
  no_step         | "Plan cuts, props or timber, with commas between, such as: plan prop S2, cut C6"
  no_number       | "Name one step by its number, such as: plan drop 2"
  after_takings   | "That command is just the two words: plan takings"
}

pub fn parse(line: Str) -> Command {
  (verb, target) = verb_and_target(line.lower_ascii())
  match verb {
    "park" => alone(:board, target)
    "look" => if target.is_empty() { :board } else { :look(parse_ride(target)) }
    "vines" => alone(:vines, target)
    "trace" => :trace(parse_site(target))
    "takings" => alone(:takings, target)
    "hint" => alone(:hint, target)
    "plan" => :plan(parse_plan(target))
    "go" => alone(:go, target)
    "next" => alone(:next, target)
    "help" | "?" => alone(:help, target)
    "quit" => alone(:quit, target)
    else => :order(parse_order(verb, target) else fail Mistake.unknown_command)
  }
}

// The first word, and the rest with one space between each.
fn verb_and_target(text: Str) -> (Text, Text) {
  words = text.words().list()
  [verb, ..] = words else return ("", "")
  (verb, words[1..].join(" "))
}

// Returns none if the verb isn't that of an order.
fn parse_order(verb: Str, target: Str) -> Order? {
  match verb {
    "inspect" => :inspect(parse_ride(target))
    "cut" => :cut(parse_site(target))
    "prop" => :prop(find_member(target) else fail Mistake.no_member)
    "timber" => :timber(find_member(target) else fail Mistake.no_member)
    else => none
  }
}

// Reads what follows the word "plan".
fn parse_plan(text: Str) -> PlanCommand {
  (verb, target) = verb_and_target(text)
  match verb {
    "" => :show
    "look" => :look(parse_ride(target))
    "takings" => if target.is_empty() { :takings } else { fail Mistake.after_takings }
    "drop" => :drop(target.to_int() else fail Mistake.no_number)
    "clear" if target.is_empty() => :clear
    else => :add(text.split(',').map(step => parse_step(step)))
  }
}

fn parse_step(text: Str) -> Order {
  (verb, target) = verb_and_target(text)
  parse_order(verb, target) else fail Mistake.no_step
}

// The line that gives an order.
pub fn spell(order: Order) -> Text {
  match order {
    :inspect(ride) => "inspect {ride.letter}"
    :cut(site) => "cut {site.label()}"
    :prop(id) => "prop {id.label()}"
    :timber(id) => "timber {id.label()}"
  }
}

fn alone(command: Command, target: Str) -> Command {
  if not target.is_empty() { fail Mistake.extra_words }
  command
}

fn parse_ride(name: Str) -> Ride {
  Ride.all.first_where(ride => {
    names: List<Text> = [ride.letter, ride.title, ride.title.replace("-", " "), ride.name]
    names.any(known => known.equals_no_case_ascii(name))
  }) else fail Mistake.no_ride
}

fn parse_site(name: Str) -> Site {
  if Root.from_name(name) is some(root) { return :trunk(root) }
  :member(find_member(name) else fail Mistake.no_site)
}

fn find_member(name: Str) -> MemberId? {
  all_members.first_where(id => id.label().equals_no_case_ascii(name))
}
