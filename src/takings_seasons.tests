// Asks for the takings all through random seasons. Each reply is checked against a plain model,
// and against what the week would really pay.
import ./rides { Ride }
import ./session { playing }
import ./testing/notebook { Notebook, notebooks_for }
import ./testing/plain
import ./testing/reading { too_wide }
import ./testing/seasons { lucky_season }
import ./testing/typing { say }

fn Notebook.is_in_doubt(self, ride: Ride) -> Bool {
  loads = plain.loads_once_rebuilt(@park, ride)
  not @is_set_to_open(ride) and ride.member_ids().all(id => {
    member = @park.member(id)
    member.is_standing()
      and (member.kind == :post or not @park.vines.has(:member(id)))
      and not (member.wood.survey is some(survey) and loads[id.at] > survey.at_most)
  })
}

fn Notebook.takings(self) -> Text {
  var lines: List<Text> = ["TAKINGS FOR WEEK {@park.week}"], total = 20
  for ride in Ride.all.filter(ride => @is_set_to_open(ride)) {
    dollars = ride.visitors - 2 * ride.member_ids().count(id => @park.member(id).is_propped)
    lines.push("  {ride.title.pad_end(16)}${dollars}")
    total += dollars
  }

  lines.push("  Sightseers      $20")
  lines.push("That's ${total}, which brings you to ${@park.cash + total}.")
  in_doubt = Ride.all.filter(ride => @is_in_doubt(ride)).map(ride => ride.title)
  if not in_doubt.is_empty() { lines.push("In doubt: {in_doubt.join(", ")}") }
  lines.join("\n")
}

// The money that a reply says the player would have.
fn promised_cash(reply: Str) -> Int {
  reply.cut_last('$').1?.cut('.').0.to_int() else panic("its last figure is a sum")
}

// How often a ride had a row thanks to an opening, and how often one that would open had none.
type Tally { learned: Int = 0, withheld: Int = 0 }

fn check_season(seed: u32) -> Tally {
  turns = lucky_season(seed, :clueless)
  var session = playing(turns[0].park), never_asks = playing(turns[0].park), tally = Tally {}
  for at, notebook in notebooks_for(turns) {
    reply = say(edit session, "takings")
    expect reply == notebook.takings()
    expect too_wide(reply) == []

    var ended = copy notebook.park
    _ = ended.end_week()
    expect ended.cash >= promised_cash(reply)

    // No ride opens that the reply didn't name.
    expect Ride.all.all(ride => not ended.is_open(ride) or reply.contains(ride.title))
    if ended.cash > promised_cash(reply) { tally.withheld += 1 }
    if reply != (Notebook { park: notebook.park }).takings() { tally.learned += 1 }

    line = turns[at].line()
    expect say(edit session, line) == say(edit never_asks, line)
  }

  tally
}

test "takings names all that may open, counts what's known to, is always paid, and changes nothing" (
  seed: u32,
) {
  set_time_limit(120s)
  _ = check_season(seed)
}

test "lucky seasons have rides that are known from openings, and rides that open unforeseen" {
  set_time_limit(120s)
  tallies = List.filled_by(4, seed => check_season(u32(seed)))
  expect tallies.sum(tally => tally.learned) >= 20 and tallies.sum(tally => tally.withheld) >= 20
}
