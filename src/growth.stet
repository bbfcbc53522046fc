// Where vines can spread, and how they grow in a week.
import random { Rng }
import ./frame { Frame, Grips, Member }
import ./rides { MemberId, Piece, Ride }
import ./vines { Root, Site, Vines }

pub type Frames = Map<Ride, Frame>

// Each is the chance of that happening to a stem, or to a bare root, in a week.
const spread_chance = 0.3
const thicken_chance = 0.2
const regrow_chance = 0.25

// The chance that a stem that spreads onto another one grafts to it.
const graft_chance = 0.06

// The rides whose lowest posts a root's trunk can climb.
fn rides_near(root: Root) -> List<Ride> {
  match root {
    :well => [:carousel]
    :lake => [:helter_skelter, :wheel]
    :railway => [:coaster]
  }
}

pub spec fn is_on_wreckage(frames: Frames, site: Site) -> Bool {
  site is :member(id)
    and frames.get(id.ride) is some(frame)
    and id.at < frame.members.size
    and not frame.members[id.at].is_standing()
}

// The standing members that a stem could spread to.
pub fn within_reach(frames: Frames, site: Site) -> List<MemberId> {
  claim every id in result { not is_on_wreckage(frames, :member(id)) }

  nearby = match site {
    :trunk(root) => rides_near(root).flat_map(ride => {
      ride.member_ids().filter(id => frames[ride].members[id.at].rests_on.is_empty())
    })
    :member(id) => touching(frames[id.ride], id) + across_the_gap(id)
  }

  nearby.filter(id => frames[id.ride].members[id.at].is_standing())
}

fn touching(frame: Frame, id: MemberId) -> List<MemberId> {
  id.ride.member_ids().filter(other => {
    frame.members[id.at].rests_on.has(other.at) or frame.members[other.at].rests_on.has(id.at)
  })
}

// From a post on the edge of its ride, a stem can leap to the near side of the next ride.
fn across_the_gap(id: MemberId) -> List<MemberId> {
  var reached = List<MemberId>()
  for side in Side.all {
    neighbor = Ride.all.get(Int(id.ride) + side.step) else continue
    if edge_posts(id.ride, side).has(id) { reached.extend(edge_posts(neighbor, side.opposite())) }
  }

  reached
}

table Side | step: Int {
  west     | -1
  east     | 1
}

fn Side.opposite(self) -> Side {
  if self == :west { :east } else { :west }
}

// The outermost post of each tier.
fn edge_posts(ride: Ride, side: Side) -> List<MemberId> {
  shape = ride.shape()
  ride.member_ids().filter(id => {
    piece = shape[id.at]
    piece.kind == :post and not shape.any(other => {
      other.tier == piece.tier and (other.left - piece.left) * side.step > 0
    })
  })
}

// Whether every stem from `before` is still alive, and the new ones are just those in `sprouted`.
pub spec fn has_sprouted(before: Vines, after: Vines, sprouted: [Site]) -> Bool {
  every site: Site {
    after.stems.has(site) == (before.stems.has(site) or sprouted.has(site))
      and not (before.stems.has(site) and sprouted.has(site))
  }
}

// Grows the vines for a week, and returns the sites that have a new stem.
pub fn grow(edit vines: Vines, frames: Frames, edit rng: Rng) -> List<Site> {
  claim has_sprouted(old vines, vines, result)
  claim every site in result { not is_on_wreckage(frames, site) }

  var sprouted = List<Site>()
  for site in vines.stems.keys() {
    invariant has_sprouted(old vines, vines, sprouted)

    if rng.chance(thicken_chance) { vines.thicken(site) }
    if not rng.chance(spread_chance) { continue }

    target = Site.member(rng.choice(within_reach(frames, site)) else continue)
    if not vines.has(target) {
      vines.reach(site, target)
      sprouted.push(target)
    } else if rng.chance(graft_chance) {
      vines.reach(site, target)
    }
  }

  for root in Root.all {
    invariant has_sprouted(old vines, vines, sprouted)

    if not vines.has(:trunk(root)) and rng.chance(regrow_chance) {
      vines.grow_trunk(root)
      sprouted.push(:trunk(root))
    }
  }

  sprouted
}

// How the vines hold up one ride.
pub fn grips_on(vines: Vines, ride: Ride) -> Grips {
  claim every at: Size {
    result.get(at) == vines.stems.get(:member(MemberId { ride, at }))
  }

  var grips = Grips()
  for site, grip in vines.stems {
    invariant every at: Size {
      stem = Site.member(MemberId { ride, at })
      grips.get(at) == if _rest.has(stem) { none } else { vines.stems.get(stem) }
    }

    if site is :member(id) and id.ride == ride { grips[id.at] = grip }
  }

  grips
}

// The riders use the beams, so a vine on one is in their way.
pub spec fn is_blocked(vines: Vines, members: [Member], id: MemberId) -> Bool {
  id.at < members.size and members[id.at].kind == :beam and vines.stems.has(:member(id))
}

pub fn blocked_beams(vines: Vines, ride: Ride, frame: Frame) -> List<MemberId> {
  claim every id: MemberId {
    result.has(id) == (id.ride == ride and is_blocked(vines, frame.members, id))
  }

  var beams = List<MemberId>()
  for at, member in frame.members {
    id = MemberId { ride, at }
    if member.kind == :beam and vines.has(:member(id)) { beams.push(id) }
  }

  beams
}
