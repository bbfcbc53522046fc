import ./testing/typing { follow_hints, hinted_line, say }

pub fn playing(take park: Park) -> Session { Session { seed: 0, park, par: 0 } }

pub fn park_in(session: Session) -> read Park { session.park }

test "a player who types every hint wins in par, however much they look around" {
  var session = Session(u64(each(0..4))), reply = ""
  while not session.is_over() {
    _ = say(edit session, "park; look r; vines; trace lake; help")
    line = hinted_line(edit session)
    reply = say(edit session, line)
  }

  expect reply.lines().has("THE FAIRGROUND IS OPEN!")
  expect reply.lines().last() == "That's just what the foreman had reckoned on."
}

test "any park that's dealt stands through an idle week, and its hints win in par" (seed: u64) {
  set_time_limit(120s)
  var session = Session(seed), idle = copy session.park
  expect idle.end_week().rides.all(report => report.falls.is_empty())

  while not session.is_over() { _ = follow_hints(edit session) }
  expect session.park.ending() == :reopened and session.park.week - 1 == session.par
  expect session.par <= 20
}

test "the Helter-skelter can be named without its hyphen" {
  var spelled = Session(7), lettered = Session(7)
  expect say(edit spelled, "look Helter Skelter") == say(edit lettered, "look H")
  expect say(edit spelled, "inspect helter skelter") == say(edit lettered, "inspect H")
  expect say(edit spelled, "look helter")
    == "Name one ride, by its name or its letter: S, C, H, W or R."
}
