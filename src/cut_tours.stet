// Checks a tour that has been cut into outings. The code that cuts it isn't trusted.
import ./budgets { Budget }
import ./rules
import ./surveys { Status }
import ./tours { Step }
import ./towns { Town }

pub data Outing { steps: List<Step> }

pub fn Outing.meters(self, town: Town) -> Int {
  claim result == rules.length(town, tours.legs_of(@steps))

  town.meters_of(@steps.map(step => step.leg))
}

// Its time, rounded up.
pub fn Outing.minutes(self, town: Town, budget: Budget) -> Int {
  inspecting = tours.meters_for(town, @steps, :inspect)
  budget.minutes_for(inspecting, @meters(town) - inspecting)
}

fn Outing.is_allowed(self, town: Town, budget: Budget) -> Bool {
  claim result == is_allowed(town, budget, self)

  tours.is_round_trip(town, @steps.map(step => step.leg))
    and @minutes(town, budget) <= budget.minutes
}

// A tour whose outings have passed the check. Only `CutTour.of` makes one.
pub type CutTour { pub readonly outings: List<Outing>, pub readonly meters: Int }

// Whether an outing is a legal round trip, whose exact time is within the budget.
pub spec fn is_allowed(town: Town, budget: Budget, outing: Outing) -> Bool {
  inspecting = tours.length_for(town, outing.steps, :inspect)
  legs = tours.legs_of(outing.steps)
  rules.is_round_trip(town, legs)
    and rules.is_in_time(budget, inspecting, rules.length(town, legs) - inspecting)
}

// So a street that doesn't fit alone is in no outing that's allowed.
pub proof fn each_inspection_fits_alone(town: Town, budget: Budget, outing: Outing, index: Size) {
  require is_allowed(town, budget, outing)
  require index < outing.steps.size and outing.steps[index].purpose is :inspect
  claim rules.fits_alone(town, budget, tours.legs_of(outing.steps), index)
}

pub spec fn inspection_count(outings: [Outing], street: Int) -> Int {
  outings.sum(outing => tours.inspection_count(outing.steps, street))
}

pub spec fn length(town: Town, outings: [Outing]) -> Int {
  outings.sum(outing => rules.length(town, tours.legs_of(outing.steps)))
}

// Whether each outing is allowed, and together they inspect just the due streets, once each.
pub spec fn is_valid(town: Town, budget: Budget, statuses: [Status], outings: [Outing]) -> Bool {
  outings.all(outing => is_allowed(town, budget, outing)) and every street in 0..statuses.size {
    inspection_count(outings, street) == if statuses[street] is :due { 1 } else { 0 }
  }
}

// Returns none if the outings break a rule.
pub fn CutTour.of(town: Town, budget: Budget, statuses: [Status], outings: [Outing]) -> CutTour? {
  require statuses.size == town.streets.size

  claim (result is not none) == is_valid(town, budget, statuses, outings)
  claim if result is some(cut_tour) {
    cut_tour.outings == outings and cut_tour.meters == length(town, outings)
  }

  var inspections = List.filled(statuses.size, 0)
  for done, outing in outings {
    invariant every street in 0..statuses.size {
      inspections[street] == inspection_count(outings[..done], street)
    }

    if not outing.is_allowed(town, budget) { return none }
    for taken, step in outing.steps {
      invariant every street in 0..statuses.size {
        inspections[street]
          == inspection_count(outings[..done], street)
            + tours.inspection_count(outing.steps[..taken], street)
      }

      if step.purpose is :inspect { inspections[step.leg.street] += 1 }
    }
  }

  for street, status in statuses {
    if inspections[street] != if status is :due { 1 } else { 0 } { return none }
  }

  CutTour { outings, meters: outings.sum(outing => outing.meters(town)) }
}
