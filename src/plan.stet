// Orders that the player has lined up, but not yet given. They're only ever tried on a copy of the
// park, by the same code that carries out real ones.
import ./park { Job, Order, Park, Refusal }
import ./vines { Site }

pub type Plan { pub readonly steps: List<Order> = [] }
  claim every step in @steps { step is not :inspect(_) }

pub fn Plan.new() -> Plan { Plan {} }

// A claim can't edit a park, so this gives the order to a copy.
pub fn after_order(park: Park, order: Order) -> Park? {
  var after = copy park
  _ = after.carry_out(order) catch _ { return none }
  after
}

// The park once the orders have been given one by one, or none if any is refused.
pub spec fn after_orders(park: Park, orders: [Order]) -> Park? {
  last = orders.last() else return park
  after_order(try after_orders(park, orders[..orders.size - 1]), last)
}

pub spec fn can_be_done(park: Park, orders: [Order]) -> Bool {
  after_orders(park, orders) is not none
}

// If all the orders can be done, so can the first few.
pub proof fn start_can_be_done(park: Park, orders: [Order], count: Int) {
  require 0 <= count <= orders.size
  claim if can_be_done(park, orders) { can_be_done(park, orders[..count]) }
  decreases orders.size

  if count < orders.size { start_can_be_done(park, orders[..orders.size - 1], count) }
}

// What a plan would come to.
pub data Rehearsal {
  park: Park,
  jobs: List<Job> = [],  // What each step would be charged as.
  withered: List<Site> = [],
}

pub fn Plan.rehearse(self, park: Park) -> Rehearsal {
  claim after_orders(park, @steps) is some(after) and identical(result.park, after)

  var rehearsal = Rehearsal { park }
  for at, step in @steps {
    invariant after_orders(park, @steps[..at]) is some(after) and identical(rehearsal.park, after)

    rehearsal.jobs.push(rehearsal.park.job_for(step))
    withered = rehearsal.park.carry_out(step) catch _ {
      panic("a plan is judged again whenever the park changes")
    }

    rehearsal.withered.append(withered)
  }

  rehearsal
}

// Trying an inspection would give away strengths for nothing.
pub type Objection = is_inspection | refused(Refusal)
pub data BadStep { step: Order, objection: Objection }

// Adds all of the steps, or none.
pub fn Plan.add(edit self, park: Park, steps: [Order]) {
  claim succeeds
    == (can_be_done(park, old @steps + steps) and not steps.any(step => step is :inspect(_)))
  claim @steps == if succeeds { old @steps + steps } else { old @steps }
  claim can_be_done(park, @steps)

  var trial = @rehearse(park).park
  for at, step in steps {
    invariant after_orders(park, @steps + steps[..at]) is some(after) and identical(trial, after)

    proof start_can_be_done(park, @steps + steps, @steps.size + at + 1)
    if step is :inspect(_) { fail BadStep { step, objection: :is_inspection } }
    _ = trial.carry_out(step) catch reason { fail BadStep { step, objection: :refused(reason) } }
  }

  @steps.extend(steps)
}

// Removes the step at `index`, and returns the others that can't be done without it.
pub fn Plan.drop(edit self, park: Park, index: Size) -> List<Order> {
  require index < @steps.size

  _ = @steps.remove(index)
  @judge_again(park, done_at: none)
}

// Brings the plan up to date with a park where the order has just been done, and returns the steps
// that go.
pub fn Plan.catch_up(edit self, park: Park, done: Order) -> List<Order> {
  @judge_again(park, done_at: @steps.find(done))
}

fn Plan.judge_again(edit self, park: Park, done_at: Size?) -> List<Order> {
  claim can_be_done(park, @steps)

  var trial = copy park, kept = List<Order>(), dropped = List<Order>()
  for at, step in @steps {
    invariant after_orders(park, kept) is some(after) and identical(trial, after)

    if at == done_at or trial.refusal(step) is not none {
      dropped.push(step)
    } else {
      _ = trial.carry_out(step) catch _ { panic("it had no refusal") }
      kept.push(step)
    }
  }

  @steps = kept
  dropped
}
