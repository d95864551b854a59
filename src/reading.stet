// Asks both services about a train, and sees whether they agree.
import tasks
import ./journey { Disagreement, Journey }
import ./plan { Plan }
import ./services { Services }
import ./composition

pub type Reading =
  | agreed(Journey)
  | disagreed(Plan, Disagreement)
  | plan_only(Plan, services.Failure)

pub fn Reading.plan(self) -> read Plan {
  match self {
    :agreed(journey) => journey.plan
    :disagreed(plan, _) | :plan_only(plan, _) => plan
  }
}

type Answer = given(composition.Composition) | failed(services.Failure)

// Only fails if there's no plan, since a plan alone is still worth telling.
pub fn read_both(sources: Services, train: u32) -> Reading {
  (plan, answer) = tasks.all(
    () => sources.plan(train),
    () => Answer.given(sources.composition(train)) catch failure { Answer.failed(failure) },
  )

  match answer {
    :given(listed) => Reading.agreed(journey.follow(plan, listed)) catch disagreement {
      Reading.disagreed(plan, disagreement)
    }
    :failed(failure) => :plan_only(plan, failure)
  }
}
