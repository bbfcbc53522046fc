// A ride's frame of posts and beams, and how weight flows through it to the ground.
//
// Every weight is in hundredweight. Members are numbered from the top down, so a member only rests
// on later ones.
import ./wood { Wood }

// The riders are on the beams.
pub table Kind | weight: Size | riders: Size {
  post         | 2            | 0
  beam         | 6            | 4
}

pub const prop_capacity = 6

// How much weight a vine can take off each member that it's wound around, by the member's index.
pub type Grips = Map<Int, Size>

// A member that snapped, and the figures at that moment.
pub data Collapse { member: Size, load: Size, strength: Size } where load > strength

// A member that snapped, and the others that it left with nothing to rest on, from the top down.
pub data Fall { collapse: Collapse, dragged_down: List<Size> }

pub data Member {
  kind: Kind,
  rests_on: List<Size>,  // This is empty for a post that stands on the ground.
  wood: Wood,
  is_propped: Bool = false,
  fell_in: Collapse? = none,
}

pub fn Member.is_standing(self) -> Bool { @fell_in is none }

// The member once it's down. Its prop is lost with it.
fn Member.fallen(self, collapse: Collapse) -> Member {
  Member { ..self, fell_in: collapse, is_propped: false }
}

pub type Frame { pub readonly members: List<Member> }
  claim runs_downward(@members)
  // Nothing is left hanging in the air.
  claim every member in @members {
    if member.is_standing() { has_footing(@members, member) }
  }
  // A prop goes down with its member, so no figure can count on it afterward.
  claim every member in @members { member.is_standing() or not member.is_propped }

fn runs_downward(members: [Member]) -> Bool {
  every at in 0..members.size { members[at].rests_on.all(below => at < below < members.size) }
}

fn has_footing(members: [Member], member: Member) -> Bool {
  member.rests_on.is_empty()
    or member.rests_on.any(below => below < members.size and members[below].is_standing())
}

pub fn Frame.new(take members: List<Member>) -> Frame {
  require runs_downward(members) and members.all(member => member.is_standing())

  Frame { members }
}

// What a member's wood carries: its own weight, its riders and its share of all that rests on it,
// less what its prop and its vine take.
pub spec fn load_on(members: [Member], grips: Grips, has_riders: Bool, at: Int) -> Int {
  claim result >= 0
  decreases (max(at, 0), 1)

  if not 0 <= at < members.size or not members[at].is_standing() { return 0 }
  member = members[at]
  from_above = borne_from(members, grips, has_riders, at, at)
  own = member.kind.weight + if has_riders { member.kind.riders } else { 0 }
  help = (grips.get(at) else 0) + if member.is_propped { prop_capacity } else { 0 }
  max(own + from_above - help, 0)
}

// What the first `count` members pass down to the one at `below`.
spec fn borne_from(
  members: [Member],
  grips: Grips,
  has_riders: Bool,
  below: Int,
  count: Int,
) -> Int {
  decreases (max(count, 0), 0)

  if count <= 0 { return 0 }
  above = count - 1
  borne_from(members, grips, has_riders, below, above)
    + passed_down(members, above, below, load_on(members, grips, has_riders, above))
}

// A member's load is shared equally, rounding up, among its supports that still stand.
spec fn passed_down(members: [Member], above: Int, below: Int, load: Int) -> Int {
  if not 0 <= above < members.size or not members[above].rests_on.any(at => at == below) {
    return 0
  }

  supports = members[above].rests_on.count(at => at < members.size and members[at].is_standing())
  if supports == 0 { 0 } else { load.ceil_div(supports) }
}

fn Frame.standing_supports(self, member: Member) -> Size {
  member.rests_on.count(at => @members[at].is_standing())
}

fn Frame.share(self, above: Size, below: Size, load: Size) -> Size {
  claim result == passed_down(@members, above, below, load)

  if not @members[above].rests_on.has(below) { return 0 }
  load.ceil_div(@standing_supports(@members[above]))
}

fn Frame.loads(self, grips: Grips, has_riders: Bool) -> List<Size> {
  claim result.size == @members.size
  claim every at in 0..result.size { result[at] == load_on(@members, grips, has_riders, at) }

  var loads = List<Size>()
  for at, member in @members {
    invariant loads.size == at
    invariant every done in 0..at { loads[done] == load_on(@members, grips, has_riders, done) }

    if not member.is_standing() {
      loads.push(0)
      continue
    }

    var from_above = 0
    for above in 0..at {
      invariant from_above == borne_from(@members, grips, has_riders, at, above)

      from_above += @share(above, at, loads[above])
    }

    var load = member.kind.weight + from_above - (grips.get(at) else 0)
    if has_riders { load += member.kind.riders }
    if member.is_propped { load -= prop_capacity }
    loads.push(max(load, 0))
  }

  loads
}

// Whether the frame is whole, and would carry its riders if every vine were gone.
pub spec fn needs_no_vines(members: [Member]) -> Bool {
  every at in 0..members.size {
    members[at].is_standing() and load_on(members, Map(), true, at) <= members[at].wood.strength
  }
}

pub fn Frame.stands_unaided(self) -> Bool {
  claim result == needs_no_vines(@members)

  loads = @loads_to_open()
  every at in 0..@members.size {
    @members[at].is_standing() and loads[at] <= @members[at].wood.strength
  }
}

// Whether each member's load to open is within the least strength that its survey allows.
pub spec fn is_surveyed_as_sound(members: [Member]) -> Bool {
  every at in 0..members.size {
    members[at].wood.survey is some(survey) and load_on(members, Map(), true, at) <= survey.at_least
  }
}

// Whether the player can tell that no member is too weak for the ride to open.
pub fn Frame.is_known_to_bear_riders(self) -> Bool {
  loads = @loads_to_open()
  every at in 0..@members.size { @members[at].wood.is_known_to_bear(loads[at]) }
}

// Whether the player can tell that some member is too weak for the ride to open.
pub fn Frame.is_known_to_be_too_weak(self) -> Bool {
  loads = @loads_to_open()
  any at in 0..@members.size { @members[at].wood.forecast(loads[at]) == :snaps }
}

// What each member carries while the ride is empty, and vines help.
pub fn Frame.loads_at_rest(self, grips: Grips) -> List<Size> { @loads(grips, has_riders: false) }

// What each member has to carry for the ride to open: its riders too, and with no help from vines.
pub fn Frame.loads_to_open(self) -> List<Size> { @loads(Map(), has_riders: true) }

pub spec fn is_overloaded(members: [Member], grips: Grips, at: Int) -> Bool {
  0 <= at < members.size and load_on(members, grips, false, at) > members[at].wood.strength
}

// Whether a member that stood `before` is down `after` for a good reason: it either snapped or lost
// all its supports, in a collapse that began with a member carrying more than its strength.
pub spec fn is_traced(before: [Member], after: [Member], at: Int) -> Bool {
  0 <= at < before.size
    and after.size == before.size
    and before[at].is_standing()
    and after[at].fell_in is some(collapse)
    and after[at] == Member { ..before[at], fell_in: collapse, is_propped: false }
    and collapse.member < before.size
    and before[collapse.member].is_standing()
    and after[collapse.member].fell_in == collapse
    and collapse.load > before[collapse.member].wood.strength
    and (at == collapse.member or not has_footing(after, after[at]))
}

// Whether the collapse is that of the first overloaded member, with its real load and strength.
pub spec fn is_next_to_snap(members: [Member], grips: Grips, collapse: Collapse) -> Bool {
  is_overloaded(members, grips, collapse.member)
    and collapse.load == load_on(members, grips, false, collapse.member)
    and collapse.strength == members[collapse.member].wood.strength
    and every at in 0..collapse.member { not is_overloaded(members, grips, at) }
}

// Whether the member needs supports, and they're all down.
pub spec fn has_lost_supports(members: [Member], at: Size) -> Bool {
  at < members.size and members[at].rests_on.size > 0 and every below in members[at].rests_on {
    below >= members.size or not members[below].is_standing()
  }
}

pub spec fn is_named(fall: Fall, at: Int) -> Bool {
  at == fall.collapse.member or fall.dragged_down.any(other => other == at)
}

// The frame as a reader of the report would picture it, with just the members that it names down.
pub spec fn after_fall(members: [Member], fall: Fall) -> [Member] {
  claim result.size == members.size

  range_list(0, members.size).map(at => {
    if is_named(fall, at) {
      Member { ..members[at], fell_in: fall.collapse, is_propped: false }
    } else {
      members[at]
    }
  })
}

pub spec fn after_falls(members: [Member], falls: [Fall]) -> [Member] {
  claim result.size == members.size
  claim every at, member in result {
    if member.is_standing() { member == members[at] }
  }

  last = falls.last() else return members
  after_fall(after_falls(members, falls[..falls.size - 1]), last)
}

// Whether the snap is real, and each member that it's said to drag down stood until then, and is
// left with nothing to rest on.
pub spec fn is_true_fall(members: [Member], grips: Grips, fall: Fall) -> Bool {
  is_next_to_snap(members, grips, fall.collapse) and every at in fall.dragged_down {
    at < fall.collapse.member
      and members[at].is_standing()
      and has_lost_supports(after_fall(members, fall), at)
  }
}

// Whether each fall is true of the frame that the earlier ones left, and none is still to come.
pub spec fn is_true_account(members: [Member], grips: Grips, falls: [Fall]) -> Bool {
  (every at, fall in falls { is_true_fall(after_falls(members, falls[..at]), grips, fall) })
    and every at in 0..members.size { not is_overloaded(after_falls(members, falls), grips, at) }
}

// Whether the same members are down in both, each from the same snap.
pub spec fn has_same_wreckage(members: [Member], others: [Member]) -> Bool {
  members.size == others.size
    and every at in 0..members.size { members[at].fell_in == others[at].fell_in }
}

// Snaps the highest overloaded member, if there is one, and drops all that it alone held up.
fn Frame.snap_next(edit self, grips: Grips) -> Fall? {
  claim @members.size == (old @members).size
  claim match result {
    none => self == old self
      and every at in 0..@members.size { not is_overloaded(@members, grips, at) }
    some(fall) =>
      is_true_fall(old @members, grips, fall) and @members == after_fall(old @members, fall)
  }

  claim every at in 0..@members.size {
    @members[at] == (old @members)[at]
      or (is_traced(old @members, @members, at) and @members[at].fell_in == result?.collapse)
  }

  collapse = try @first_overload(grips)
  @members[collapse.member] = @members[collapse.member].fallen(collapse)
  var dragged_down = List<Size>()
  for at in reverse 0..collapse.member {
    invariant @members.size == (old @members).size
    invariant every other in 0..@members.size {
      @members[other]
        == if other == collapse.member or dragged_down.has(other) {
          (old @members)[other].fallen(collapse)
        } else {
          (old @members)[other]
        }
    }

    invariant every other in dragged_down {
      at <= other < collapse.member
        and (old @members)[other].is_standing()
        and has_lost_supports(@members, other)
    }

    if @members[at].is_standing() and not has_footing(@members, @members[at]) {
      @members[at] = @members[at].fallen(collapse)
      dragged_down.insert(0, at)
    }
  }

  prove @members == after_fall(old @members, Fall { collapse, dragged_down })
  Fall { collapse, dragged_down }
}

fn Frame.first_overload(self, grips: Grips) -> Collapse? {
  claim match result {
    none => every at in 0..@members.size { not is_overloaded(@members, grips, at) }
    some(collapse) => is_next_to_snap(@members, grips, collapse)
  }

  for at, load in @loads_at_rest(grips) {
    strength = @members[at].wood.strength
    if load > strength { return Collapse { member: at, load, strength } }
  }

  none
}

// Lets overloaded members snap, one at a time, until what's left can stand. Each collapse shifts
// weight onto other members, which may snap in turn.
pub fn Frame.settle(edit self, grips: Grips) -> List<Fall> {
  claim is_true_account(old @members, grips, result)
  claim @members == after_falls(old @members, result)
  claim @members.size == (old @members).size
  claim every at in 0..@members.size { not is_overloaded(@members, grips, at) }
  claim every at in 0..@members.size {
    @members[at] == (old @members)[at]
      or (is_traced(old @members, @members, at)
        and result.any(fall => @members[at].fell_in == fall.collapse))
  }

  claim self == old self or any at in 0..@members.size { is_overloaded(old @members, grips, at) }

  // A frame that's fit for visitors never collapses, whatever happens to the vines.
  claim if needs_no_vines(old @members) { self == old self }

  prove every at in 0..@members.size {
    load_on(@members, grips, false, at) <= load_on(@members, Map(), true, at)
  } by {
    opening_is_heaviest(@members, grips, at, at)
  }

  var falls = List<Fall>()
  while @snap_next(grips) is some(fall) {
    invariant @members == after_falls(old @members, falls)

    // A later fall can't make an earlier one untrue, since each is judged as of its own moment.
    invariant every at, earlier in falls {
      is_true_fall(after_falls(old @members, falls[..at]), grips, earlier)
    }

    falls.push(fall)
  }

  falls
}

// The members that are within this much of snapping sag, for all to see.
pub const sag_margin = 1

pub fn Frame.sagging(self, grips: Grips) -> List<Size> {
  var sagging = List<Size>()
  for at, load in @loads_at_rest(grips) {
    if load > 0 and load >= @members[at].wood.strength - sag_margin { sagging.push(at) }
  }

  sagging
}

pub fn Frame.inspect(edit self) {
  claim @members.size == (old @members).size
  claim every at, member in old @members {
    @members[at] == Member { ..member, wood: member.wood.inspected() }
  }

  for at in 0..@members.size { @members[at].wood = @members[at].wood.inspected() }
}

// Records what an opening shows: that each member can bear its load to open.
pub fn Frame.note_opening(edit self) {
  proved require needs_no_vines(@members)

  for at, load in @loads_to_open() { @members[at].wood = @members[at].wood.after_bearing(load) }
}

pub fn Frame.rot(edit self, at: Size, weakens: Bool) {
  @members[at].wood = @members[at].wood.after_week_of_rot(weakens)
}

pub fn Frame.prop(edit self, at: Size) {
  proved require @members[at].is_standing()

  @members[at].is_propped = true
}

// Whether the member has the ground, or a standing member, to rest on.
pub fn Frame.can_support(self, at: Size) -> Bool { has_footing(@members, @members[at]) }

// Puts new timber in a member's place, whether it's standing or down. Its prop is taken away.
pub fn Frame.rebuild(edit self, at: Size, strength: Size) {
  proved require @can_support(at)

  edit member = @members[at]
  member.wood = Wood.weathered(strength).inspected()
  member.is_propped = false
  member.fell_in = none
}

// No member ever carries more than it does with riders aboard and no vines.
pub proof fn opening_is_heaviest(members: [Member], grips: Grips, below: Int, count: Int) {
  require 0 <= count <= members.size
  claim borne_from(members, grips, false, below, count)
    <= borne_from(members, Map(), true, below, count)
  decreases count

  if count > 0 {
    opening_is_heaviest(members, grips, below, count - 1)
    opening_is_heaviest(members, grips, count - 1, count - 1)
  }
}
