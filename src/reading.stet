// Asks both services about a train, and sees whether they agree.
import tasks
import ./composition
import ./journey { Disagreement, Journey }
import ./plan { Plan }
import ./services { Services }
import ./stderr

const max_reads = 3
const pause = 1s

// A failure is why the last read gave no composition.
pub type Reading =
  | agreed(Journey)
  | disagreed(Plan, Disagreement, services.Failure?)
  | plan_only(Plan, services.Failure)

pub fn Reading.plan(self) -> read Plan {
  match self {
    :agreed(journey) => journey.plan
    :disagreed(plan, _, _) | :plan_only(plan, _) => plan
  }
}

pub fn Reading.failure(self) -> services.Failure? {
  match self {
    :agreed(_) => none
    :disagreed(_, _, failure) => failure
    :plan_only(_, failure) => failure
  }
}

type Answer = given(composition.Composition) | failed(services.Failure)

// One service usually hears of a change a moment before the other, so if they disagree we wait and
// read again. We read both, since either may have moved on in the meantime.
pub fn read_until_agreed(sources: Services, train: u32) -> Reading {
  // No plan is passed off as sound once either service has told of a newer revision.
  claim if succeeds and result is not :disagreed(_, _, _) {
    every Services.plan returned given { given.revision <= result.plan().revision }
      and every Services.composition returned given { given.revision <= result.plan().revision }
  }

  var newest = Int.min_value()
  var latest = read_both(sources, train, edit newest)
  for _ in 1..max_reads {
    if latest is not :disagreed(_, _, _) or tasks.sleep(pause) is not :woke { break }

    // If the planner is down now, its last plan still stands. If it has withdrawn it, it doesn't.
    latest = read_both(sources, train, edit newest) catch services.Failure(:unusable(why)) {
      stderr.print("can't reread the plan: {why}")
      break
    }
  }

  latest
}

// Only fails if there's no plan, since a plan alone is still worth telling. `newest` is the highest
// revision that either service has given so far.
fn read_both(sources: Services, train: u32, edit newest: Int) -> Reading {
  (plan, answer) = tasks.all(
    () => sources.plan(train),
    () => Answer.given(sources.composition(train)) catch failure { Answer.failed(failure) },
  )

  newest = max(newest, plan.revision)
  if answer is :given(listed) { newest = max(newest, listed.revision) }

  reading = match answer {
    :given(listed) => Reading.agreed(journey.follow(plan, listed)) catch disagreement {
      return :disagreed(plan, disagreement, none)
    }
    :failed(failure) => Reading.plan_only(plan, failure)
  }

  // A service that goes down, or falls back to an old revision, doesn't undo the change it told of.
  if plan.revision < newest {
    return :disagreed(plan, :superseded(plan: plan.revision, newest: newest), reading.failure())
  }

  reading
}
