import ./park { season_weeks }
import ./testing/plain
import ./testing/seasons { Meddling, meddled_season }
import ./vines { Root }

// If this fails after a change to the prices or the vines, the game has lost its point.
test "care usually wins, and hacking through the trunks usually loses" {
  set_time_limit(120s)
  var careful_wins = 0, reckless_wins = 0
  for seed in 0..20 {
    var careful = Park(random.new(seed))
    var reckless = copy careful
    for root in Root.all { _ = reckless.carry_out(:cut(:trunk(root))) }
    play_out(edit careful)
    play_out(edit reckless)
    if careful.ending() == :reopened { careful_wins += 1 }
    if reckless.ending() == :reopened { reckless_wins += 1 }
  }

  expect careful_wins >= 18 and reckless_wins <= 3
}

// The first ride on the board with a member that's marked as sagged and has "?" for its strength,
// of those that the takings don't count.
fn ride_with_unknown_sag(park: Park) -> Ride? {
  Ride.all.first_where(
    ride => not park.is_sure_to_open(ride) and ride.member_ids().any(id => {
      park.sagged.has(id) and park.member(id).is_standing() and park.member(id).wood.survey is none
    })
  )
}

// Whether the order could help to make the member safe. It has to be work on the member's ride, or
// on one whose vines depend on that ride's, and new timber has to be better than what it replaces.
fn could_help(park: Park, order: Order, weak: MemberId) -> Bool {
  ride = match order {
    :inspect(inspected) => inspected
    :prop(id) | :timber(id) | :cut(:member(id)) => id.ride
    :cut(:trunk(_)) => return false
  }

  if order is :timber(id)
      and park.member(id).wood.survey?.at_least == ride.as_built().members[id.at].wood.strength {
    return false
  }

  fed_from_there = park.vines.withered_by(weak.ride.member_ids().map(id => Site.member(id)))
  ride == weak.ride or fed_from_there.any(site => site is :member(id) and id.ride == ride)
}

fn is_rescue(park: Park, order: Order) -> Bool {
  plain.loads_now(park).any((id, load) => {
    park.member(id).wood.survey is not none
      and load > plain.can_bear(park, id)
      and could_help(park, order, id)
  })
}

test "wherever he takes over, only a rescue comes before inspecting unknown wood that sagged" (
  seed: u32,
  meddling: Meddling,
) {
  set_time_limit(120s)
  for turn in meddled_season(seed, meddling, most_idle_weeks: 7) {
    can_inspect = turn.park.days_left >= 1 and turn.park.cash >= 15
    if turn.is_hint and can_inspect and ride_with_unknown_sag(turn.park) is some(ride) {
      expect turn.order == :inspect(ride)
        or (turn.order is some(hint) and is_rescue(turn.park, hint))
    }
  }
}
