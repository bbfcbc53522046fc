// Checks that the screens and the hints are the same, whatever strengths the wood is hiding.
import random
import ./foreman
import ./park { Park, carousel_post, rot, small_park, sound, swing, with_purse }
import ./reports/order_report
import ./reports/takings_report
import ./rides { all_members }
import ./screens
import ./testing/typing { reply_in }
import ./vines { Root }

fn all_that_is_free(park: Park) -> List<Text> {
  screens.board(park)
    + screens.look(park, :swingboats)
    + order_report.preview_of_cut(park, carousel_post)
    + takings_report.describe(park)
    + [reply_in(park, "hint")]
}

test "no screen or hint gives away the strength of wood that hasn't been inspected" (
  strengths: [u8; 5],
) {
  hidden = small_park(strengths.map(strength => Size(strength % 16)))
  expect all_that_is_free(hidden) == all_that_is_free(small_park(sound))
}

test "no screen or hint gives away whether wood has rotted since it was inspected" {
  var spared = small_park(sound)
  _ = spared.carry_out(:inspect(:swingboats))
  var rotted = copy spared
  rot(edit spared, swing(5), weakens: false)
  rot(edit rotted, swing(5), weakens: true)
  expect all_that_is_free(rotted) == all_that_is_free(spared)
}

// Two parks that look the same to the player, though all the wood in the second is weaker.
fn twins(park: Park) -> (Park, Park) {
  var spared = copy park, rotted = copy park
  for id in all_members {
    for _ in 0..if park.member(id).wood.survey is none { 20 } else { 1 } {
      rot(edit spared, id, weakens: false)
      rot(edit rotted, id, weakens: true)
    }
  }

  (spared, rotted)
}

// The wreckage has him weigh orders that would load wood that nobody has inspected.
test "the foreman sees no hidden strength when he thinks ahead" (seed: u32, root: Root) {
  set_time_limit(120s)
  var park = with_purse(Park(random.new(seed)), cash: 1000, days_left: 6)
  _ = park.carry_out(:cut(:trunk(root)))
  for _ in 0..4 {
    _ = park.end_week()
    loop {
      (spared, rotted) = twins(park)
      expect reply_in(rotted, "hint") == reply_in(spared, "hint")
      _ = park.carry_out(foreman.next_order(park) else break)
    }
  }
}
