// Makes the park that the player inherits.
import random { Rng }
import ./frame { Frame }
import ./growth { Frames, grips_on }
import ./rides { Ride }
import ./vines { Root, Vines, max_grip }

pub data Ruin { frames: Frames, vines: Vines }

// The vines put out this many shoots, and stop spreading on a ride once they cover this much of it.
const shoots = 300
const covered_percent = 65

// The chance that a shoot that meets another stem grafts to it.
const graft_chance = 0.03

// The chance that a member under a vine has rotted until it leans on the vines.
const rotten_chance = 0.6

// No member starts any closer to snapping than this, which gives the player a few weeks.
const starting_margin = 3

// Draws parks until it finds one in which every ride is blocked, and would fall without its vines.
pub fn generate(edit rng: Rng) -> Ruin {
  claim result.frames.keys() == Ride.all
  claim every _, frame in result.frames { frame.members.all(member => member.is_standing()) }

  loop {
    vines = overgrow(edit rng)
    frames = Map.of(Ride.all, ride => (ride, decay(ride, vines, edit rng)))
    is_tangled = frames.all((ride, frame) => {
      not growth.blocked_beams(vines, ride, frame).is_empty() and falls_without_vines(frame)
    })

    if is_tangled { return Ruin { frames, vines } }
  }
}

// Weekly growth would smother the rides near the roots before it reached the others, so this
// spreads the vines more evenly.
fn overgrow(edit rng: Rng) -> Vines {
  frames = Map.of(Ride.all, ride => (ride, ride.as_built()))
  var vines = Vines()
  for root in Root.all {
    vines.grow_trunk(root)
    for _ in 1..max_grip { vines.thicken(:trunk(root)) }
  }

  for _ in 0..shoots {
    source = rng.choice(vines.stems.keys()) else panic("the trunks are there")
    id = rng.choice(growth.within_reach(frames, source)) else panic("a whole frame has no gaps")
    if vines.has(:member(id)) {
      if rng.chance(graft_chance) { vines.reach(source, :member(id)) }
    } else if has_room(id.ride, vines) {
      vines.reach(source, :member(id))
      for _ in 0..rng.between(1, 4) { vines.thicken(:member(id)) }
    }
  }

  vines
}

fn has_room(ride: Ride, vines: Vines) -> Bool {
  grips_on(vines, ride).size * 100 < ride.shape().size * covered_percent
}

fn decay(ride: Ride, vines: Vines, edit rng: Rng) -> Frame {
  as_built = ride.as_built()
  grips = grips_on(vines, ride)
  at_rest = as_built.loads_at_rest(grips)
  to_open = as_built.loads_to_open()
  Frame(ride.members(at => {
    least = at_rest[at] + starting_margin
    if grips.has(at) and rng.chance(rotten_chance) {
      rng.between(least, max(least, to_open[at] - 1))
    } else {
      rng.between(max(least, to_open[at]), as_built.members[at].wood.strength)
    }
  }))
}

fn falls_without_vines(frame: Frame) -> Bool {
  var bare = copy frame
  not bare.settle(Map()).is_empty()
}

test "every ride starts out standing, blocked, and held up by its vines" (seed: u32) {
  var rng = random.new(seed)
  ruin = generate(edit rng)
  for ride in Ride.all {
    var frame = copy ruin.frames[ride]
    expect frame.settle(grips_on(ruin.vines, ride)) == []
    expect frame.members.all(member => member.is_standing() and member.wood.survey is none)
    expect ruin.vines.stems.any((site, _) => {
      site is :member(id) and id.ride == ride and frame.members[id.at].kind == :beam
    })

    expect frame.settle(Map()) != []
  }
}
