// Checks the foreman's hints all through random seasons.
import ./foreman
import ./park { Order, Park }
import ./rides { MemberId, Ride }
import ./testing/notebook { Notebook, notebooks_for }
import ./testing/plain
import ./testing/seasons { Meddling, Skill, lucky_season, meddled_season }
import ./vines { Site }

// A player could have begun to follow him at any of his hints, so a member that's at risk when he
// says next has to carry no more than it did at each of them.
test "wherever he takes over, the foreman adds no load to what he leaves at risk" (
  seed: u32,
  meddling: Meddling,
) {
  set_time_limit(120s)
  var earlier = List<Map<MemberId, Int>>()
  for turn in meddled_season(seed, meddling) {
    if not turn.is_hint { continue }
    if turn.order is not none {
      earlier.push(plain.loads_now(turn.park))
      continue
    }

    for id, load in plain.loads_now(turn.park) {
      is_at_risk = load > plain.can_bear(turn.park, id)
      if is_at_risk {
        expect earlier.map(loads => loads[id]).all(was => load <= was)
      }
    }

    earlier.clear()
  }
}

// The first ride on the board with a member that's marked as sagged and has "?" for its strength,
// of those that the takings don't count.
fn ride_with_unknown_sag(park: Park) -> Ride? {
  Ride.all.first_where(
    ride => not park.is_sure_to_open(ride) and ride.member_ids().any(id => {
      park.sagged.has(id) and park.member(id).is_standing() and park.member(id).wood.survey is none
    })
  )
}

// Whether the order could help to make the member safe. It has to be work on the member's ride, or
// on one whose vines depend on that ride's, and new timber has to be better than what it replaces.
fn could_help(park: Park, order: Order, weak: MemberId) -> Bool {
  ride = match order {
    :inspect(inspected) => inspected
    :prop(id) | :timber(id) | :cut(:member(id)) => id.ride
    :cut(:trunk(_)) => return false
  }

  if order is :timber(id)
      and park.member(id).wood.survey?.at_least == ride.as_built().members[id.at].wood.strength {
    return false
  }

  fed_from_there = park.vines.withered_by(weak.ride.member_ids().map(id => Site.member(id)))
  ride == weak.ride or fed_from_there.any(site => site is :member(id) and id.ride == ride)
}

fn is_rescue(park: Park, order: Order) -> Bool {
  plain.loads_now(park).any((id, load) => {
    park.member(id).wood.survey is not none
      and load > plain.can_bear(park, id)
      and could_help(park, order, id)
  })
}

test "wherever the foreman takes over, he puts only a rescue before inspecting an unknown sag" (
  seed: u32,
  meddling: Meddling,
) {
  set_time_limit(120s)
  for turn in meddled_season(seed, meddling, most_idle_weeks: 7) {
    can_inspect = turn.park.days_left >= 1 and turn.park.cash >= 15
    if turn.is_hint and can_inspect and ride_with_unknown_sag(turn.park) is some(ride) {
      expect turn.order == :inspect(ride)
        or (turn.order is some(hint) and is_rescue(turn.park, hint))
    }
  }
}

fn Notebook.check_hint(self) {
  hint = foreman.next_order(@park) else return
  counted = Ride.all.filter(ride => @is_set_to_open(ride))
  expect counted != Ride.all

  // Wood that's known to be sound needs no work, even while a vine blocks its ride.
  match hint {
    :prop(id) | :timber(id) => expect not @is_known_to_be_sound(id.ride)
    :inspect(ride) => {
      expect not counted.has(ride)
      if @is_known_to_be_sound(ride) { expect @park.sagged.any(id => id.ride == ride) }
    }
    :cut(_) => {}
  }

  var after = copy self
  after.play(hint)
  expect counted.all(ride => after.is_set_to_open(ride))
}

test "no hint spends on wood that's known to be sound, loses a sure ride or delays a sure win" (
  seed: u32,
  skill: Skill,
) {
  set_time_limit(120s)
  for notebook in notebooks_for(lucky_season(seed, skill)) { notebook.check_hint() }
}
