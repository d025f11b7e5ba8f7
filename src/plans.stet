// Has both planners propose a tour, and chooses between them.
import ./balanced_tour
import ./old_module { Pathfinder }
import ./rules
import ./surveys { Status }
import ./tours { Tour }
import ./towns { Leg, Town }

pub type Planner = nearest_first | balanced

// A planner's tour is none if it broke a rule.
pub data Plan {
  statuses: List<Status>,
  nearest_first: Tour?,
  balanced: Tour?,
  winner: Planner,
  tour: Tour,
}

// Returns none if both planners broke a rule, which takes a bug in each.
pub fn make(town: Town) -> Plan? {
  claim if result is some(plan) { rules.is_round_trip(town, tours.legs_of(plan.tour.steps)) }

  // No listed street is missed, or inspected twice, if any legal round trip goes along it.
  claim if result is some(plan) {
    every trip: List<Leg> {
      if rules.is_round_trip(town, trip) {
        every leg in trip {
          tours.inspection_count(plan.tour.steps, leg.street)
            == if town.streets[leg.street].is_listed { 1 } else { 0 }
        }
      }
    }
  }

  // Each listed street is either inspected or marked as unreachable, and never both.
  claim if result is some(plan) {
    plan.statuses.size == town.streets.size and every street in 0..town.streets.size {
      is_missed =
        town.streets[street].is_listed and tours.inspection_count(plan.tour.steps, street) == 0
      is_missed == (plan.statuses[street] is :unreachable(_))
    }
  }

  statuses = surveys.survey(town)
  var pathfinder = Pathfinder.open(town)
  old_legs = pathfinder.nearest_first_tour(town.station)
  new_legs = balanced_tour.plan(town, surveys.due_legs(statuses), edit pathfinder)
  choose(town, statuses, old_legs, new_legs)
}

// Chooses the shorter valid tour. A tie goes to the balanced one.
fn choose(town: Town, statuses: [Status], old_legs: [Leg], new_legs: [Leg]) -> Plan? {
  require statuses.size == town.streets.size

  spec is_old_valid = tours.is_valid(town, statuses, old_legs)
  spec is_new_valid = tours.is_valid(town, statuses, new_legs)
  claim (result is not none) == (is_old_valid or is_new_valid)
  claim if result is some(plan) {
    legs = tours.legs_of(plan.tour.steps)
    tours.is_valid(town, statuses, legs)
      and legs == (if plan.winner is :balanced { new_legs } else { old_legs })
      and (not is_old_valid or rules.length(town, legs) <= rules.length(town, old_legs))
      and (not is_new_valid or rules.length(town, legs) <= rules.length(town, new_legs))
  }

  nearest_first = Tour.of(town, statuses, old_legs)
  balanced = Tour.of(town, statuses, new_legs)
  if balanced is some(tour) and not (nearest_first is some(rival) and rival.meters < tour.meters) {
    return Plan { statuses, nearest_first, balanced, winner: :balanced, tour }
  }

  Plan { statuses, nearest_first, balanced, winner: :nearest_first, tour: try nearest_first }
}
