import ./testing/typing { after, follow_hints, hinted_line, say }

pub fn playing(take park: Park) -> Session { Session { seed: 0, park, par: 0 } }

pub fn park_in(session: Session) -> read Park { session.park }

test "a player who types every hint wins in par, however much they look around" {
  var session = Session(u64(each(0..4))), reply = ""
  while not session.is_over() {
    _ = say(edit session, "park; look r; vines; trace lake; help")
    line = hinted_line(edit session)
    reply = say(edit session, line)
  }

  expect reply.lines().has("THE FAIRGROUND IS OPEN!")
  expect reply.lines().last() == "That's just what the foreman had reckoned on."
}

test "any park that's dealt stands through an idle week, and its hints win in par" (seed: u64) {
  set_time_limit(120s)
  var session = Session(seed), idle = copy session.park
  expect idle.end_week().rides.all(report => report.falls.is_empty())

  while not session.is_over() { _ = follow_hints(edit session) }
  expect session.park.ending() == :reopened and session.park.week - 1 == session.par
  expect session.par <= 20
}

test "timber that would change nothing is refused, until there's a prop to take away" {
  var session = Session(7)
  expect say(edit session, "timber S1; timber S1") == "S1 is already as strong as new timber."
  expect say(edit session, "park").lines()[0].ends_with("$150 and 4 days of work left")
  expect say(edit session, "prop S1; timber S1").lines().last()
    == "You have $85 and 1 day of work left."
}

test "that goes by the strength on screen, after any vine, and before the days and the money" {
  (lines, reply) = each(
    ("timber S3", "The crew fits new timber at S3, of strength 12."),
    ("inspect S; timber S3", "S3 is already as strong as new timber."),
    ("inspect C; timber C4", "There's a vine around C4. Cut that first."),
    ("timber S1; timber S3; timber C1; timber S1", "S1 is already as strong as new timber."),
  )
  var session = Session(7)
  expect say(edit session, lines).lines()[0] == reply
}

test "the Helter-skelter can be named without its hyphen" {
  var spelled = Session(7), lettered = Session(7)
  expect say(edit spelled, "look Helter Skelter") == say(edit lettered, "look H")
  expect say(edit spelled, "inspect helter skelter") == say(edit lettered, "inspect H")
  expect say(edit spelled, "look helter")
    == "Name one ride, by its name or its letter: S, C, H, W or R."
}

test "a question mark asks for help" {
  var session = after(7, "cut lake; cut railway; cut well")
  expect say(edit session, "?") == say(edit session, "help")
}
