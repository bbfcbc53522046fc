// Orders that the player has lined up, but not yet given. They're only ever tried on a copy of the
// park, by the same code that carries out real ones.
import ./park { Job, Order, Park, Refusal }
import ./vines { Site }

pub type Plan { pub readonly steps: List<Order> = [] }

pub fn Plan.new() -> Plan { Plan {} }

// What a plan would come to.
pub data Rehearsal {
  park: Park,
  jobs: List<Job> = [],  // What each step would be charged as.
  withered: List<Site> = [],
}

pub fn Plan.rehearse(self, park: Park) -> Rehearsal {
  var rehearsal = Rehearsal { park }
  for step in @steps {
    rehearsal.jobs.push(rehearsal.park.job_for(step))
    withered = rehearsal.park.carry_out(step) catch _ {
      panic("a plan is judged again whenever the park changes")
    }

    rehearsal.withered.append(withered)
  }

  rehearsal
}

// Trying an inspection would give away strengths for nothing.
pub type Objection = is_inspection | refused(Refusal)
pub data BadStep { step: Order, objection: Objection }

// Adds all of the steps, or none.
pub fn Plan.add(edit self, park: Park, steps: [Order]) {
  var trial = @rehearse(park).park
  for step in steps {
    if step is :inspect(_) { fail BadStep { step, objection: :is_inspection } }
    _ = trial.carry_out(step) catch reason { fail BadStep { step, objection: :refused(reason) } }
  }

  @steps.extend(steps)
}

// Removes the step at `index`, and returns the others that can't be done without it.
pub fn Plan.drop(edit self, park: Park, index: Size) -> List<Order> {
  require index < @steps.size

  _ = @steps.remove(index)
  @judge_again(park, done_at: none)
}

// Brings the plan up to date with a park where the order has just been done, and returns the steps
// that go.
pub fn Plan.catch_up(edit self, park: Park, done: Order) -> List<Order> {
  @judge_again(park, done_at: @steps.find(done))
}

fn Plan.judge_again(edit self, park: Park, done_at: Size?) -> List<Order> {
  var trial = copy park, kept = List<Order>(), dropped = List<Order>()
  for at, step in @steps {
    if at == done_at or trial.refusal(step) is not none {
      dropped.push(step)
    } else {
      _ = trial.carry_out(step) catch _ { panic("it had no refusal") }
      kept.push(step)
    }
  }

  @steps = kept
  dropped
}
