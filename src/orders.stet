// What the crew can be told to do. Work is done at once, but frames only settle when the week ends.
part of park

pub type Order = inspect(Ride) | cut(Site) | prop(MemberId) | timber(MemberId)

pub table Job | dollars: Size | days: Size {
  inspection  | 15            | 1
  thin_cut    | 0             | 1
  thick_cut   | 0             | 2
  prop        | 15            | 1
  timber      | 50            | 2
  rebuilding  | 90            | 3
}

// A stem with at least this much grip is a thick one.
pub const thick_grip = 5

pub type Refusal =
  | nothing_to_learn(Ride)
  | no_stem(Site)
  | is_down(MemberId)
  | has_prop(MemberId)
  | vine_in_the_way(MemberId)
  | nothing_to_rest_on(MemberId)
  | as_strong_as_new(MemberId)
  | too_few_days(Job)
  | too_little_cash(Job)

pub fn Park.job_for(self, order: Order) -> Job {
  match order {
    :inspect(_) => :inspection
    :cut(site) if @vines.stems.get(site) is some(grip) and grip >= thick_grip => :thick_cut
    :cut(_) => :thin_cut
    :prop(_) => :prop
    :timber(id) if @member(id).is_standing() => :timber
    :timber(_) => :rebuilding
  }
}

// Why the order makes no sense, however much time and money there is.
fn Park.obstacle(self, order: Order) -> Refusal? {
  match order {
    :inspect(ride) if @frames[ride].members.all(member => has_nothing_to_reveal(member)) =>
      :nothing_to_learn(ride)
    :cut(site) if not @vines.has(site) => :no_stem(site)
    :prop(id) if not @member(id).is_standing() => :is_down(id)
    :prop(id) if @member(id).is_propped => :has_prop(id)
    :timber(id) if @vines.has(:member(id)) => :vine_in_the_way(id)
    :timber(id) if not @frames[id.ride].can_support(id.at) => :nothing_to_rest_on(id)
    :timber(id) if not @member(id).is_propped and @is_as_strong_as_new(id) => :as_strong_as_new(id)
    :inspect(_) | :cut(_) | :prop(_) | :timber(_) => none
  }
}

// Whether an inspection would add nothing: the member is down, or its exact strength is known.
fn has_nothing_to_reveal(member: Member) -> Bool {
  not member.is_standing()
    or (member.wood.survey is some(survey) and survey.at_least == survey.at_most)
}

// Whether the member stands, and the low end of its strength on screen is at least new timber's.
pub fn Park.is_as_strong_as_new(self, id: MemberId) -> Bool {
  member = @member(id)
  member.is_standing()
    and member.wood.survey is some(survey)
    and survey.at_least >= id.strength_when_new()
}

pub fn Park.refusal(self, order: Order) -> Refusal? {
  if @obstacle(order) is some(reason) { return reason }
  job = @job_for(order)
  if job.days > @days_left { return :too_few_days(job) }
  if job.dollars > @cash { return :too_little_cash(job) }
  none
}

// Whether a member is as an order should leave it: the work is done, and nothing else has changed.
pub spec fn is_as_ordered(order: Order, id: MemberId, before: Member, after: Member) -> Bool {
  strength = after.wood.strength
  is_surveyed = after.wood.survey == Survey { at_least: strength, at_most: strength }
  if order == :inspect(id.ride) {
    is_surveyed
      and strength == before.wood.strength
      and after == Member { ..before, wood: after.wood }
  } else if order == :prop(id) {
    after == Member { ..before, is_propped: true }
  } else if order == :timber(id) {
    is_surveyed and after == Member { ..before, wood: after.wood, is_propped: false, fell_in: none }
  } else {
    after == before
  }
}

// Returns the stems that wither as a result.
pub fn Park.carry_out(edit self, order: Order) -> List<Site> {
  spec price = (old self).job_for(order)
  claim fails == ((old self).refusal(order) is not none)
  claim if fails { identical(self, old self) }
  claim if succeeds {
    @cash == old @cash - price.dollars and @days_left == old @days_left - price.days
  }

  // Timber that's paid for always makes a difference that the player can see.
  claim if succeeds and order is :timber(id) {
    was = (old @frames)[id.ride].members[id.at]
    not was.is_standing()
      or was.is_propped
      or (was.wood.survey?.at_least else -1) < @frames[id.ride].members[id.at].wood.strength
  }

  // A cut leaves just the stems that still have a root, and no other order harms a vine.
  claim if succeeds and order is :cut(cut) {
    every site: Site {
      @vines.has(site) == vines.is_fed(old @vines.stems, old @vines.joins, [cut], site)
    }
  }

  claim order is :cut(_) or identical(@vines, old @vines)

  claim if succeeds {
    every ride, frame in old @frames {
      members = @frames[ride].members
      members.size == frame.members.size and every at, before in frame.members {
        is_as_ordered(order, MemberId { ride, at }, before, members[at])
      }
    }
  }

  if @refusal(order) is some(reason) { fail reason }
  job = @job_for(order)
  @cash -= job.dollars
  @days_left -= job.days
  match order {
    :inspect(ride) => @frames[ride].inspect()
    :cut(site) => return @vines.sever([site])
    :prop(id) => @frames[id.ride].prop(id.at)
    :timber(id) => {
      @frames[id.ride].rebuild(id.at, id.strength_when_new())
      @sagged.retain(other => other != id)
    }
  }

  []
}
