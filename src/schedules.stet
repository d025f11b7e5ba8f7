// Checks a tour that has been cut into outings. The code that cuts it isn't trusted.
import ./budgets { Budget }
import ./surveys { Status }
import ./tours { Step }
import ./towns { Town }

pub data Outing { steps: List<Step> }

pub fn Outing.meters(self, town: Town) -> Int { town.meters_of(@steps.map(step => step.leg)) }

// Its time, rounded up.
pub fn Outing.minutes(self, town: Town, budget: Budget) -> Int {
  inspecting = tours.meters_for(town, @steps, :inspect)
  budget.minutes_for(inspecting, @meters(town) - inspecting)
}

// Only `Schedule.of` makes one.
pub type Schedule { pub readonly outings: List<Outing>, pub readonly meters: Int }

// Returns none unless each outing is a legal round trip that fits, and together they inspect just
// the due streets, once each.
pub fn Schedule.of(town: Town, budget: Budget, statuses: [Status], outings: [Outing]) -> Schedule? {
  require statuses.size == town.streets.size

  var inspections = List.filled(statuses.size, 0)
  for outing in outings {
    if not tours.is_round_trip(town, outing.steps.map(step => step.leg)) { return none }
    if outing.minutes(town, budget) > budget.minutes { return none }
    for step in outing.steps {
      if step.purpose is :inspect { inspections[step.leg.street] += 1 }
    }
  }

  for street, status in statuses {
    if inspections[street] != if status is :due { 1 } else { 0 } { return none }
  }

  Schedule { outings, meters: outings.sum(outing => outing.meters(town)) }
}
