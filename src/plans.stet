// Has both planners propose a tour, and chooses between them.
import ./balanced_tour
import ./old_module { Pathfinder }
import ./rules
import ./surveys { Status }
import ./tours { Tour }
import ./towns { Leg, Town }

pub type Planner = nearest_first | balanced

// T is a Tour, or with --minutes a CutTour. A planner's is none if it broke a rule.
pub data Plan<T> {
  statuses: List<Status>,
  nearest_first: T?,
  balanced: T?,
  winner: Planner,
  tour: T,
}

// Returns none if both planners broke a rule, which takes a bug in each.
pub fn make(town: Town) -> Plan<Tour>? {
  claim if result is some(plan) { rules.is_round_trip(town, tours.legs_of(plan.tour.steps)) }

  // No listed street is missed, or inspected twice, if any legal round trip goes along it.
  claim if result is some(plan) {
    every trip: List<Leg> {
      if rules.is_round_trip(town, trip) {
        every leg in trip {
          tours.inspection_count(plan.tour.steps, leg.street)
            == if town.streets[leg.street].is_listed { 1 } else { 0 }
        }
      }
    }
  }

  // Each listed street is either inspected or marked as unreachable, and never both.
  claim if result is some(plan) {
    plan.statuses.size == town.streets.size and every street in 0..town.streets.size {
      is_missed =
        town.streets[street].is_listed and tours.inspection_count(plan.tour.steps, street) == 0
      is_missed == (plan.statuses[street] is :unreachable(_))
    }
  }

  // Each planner is asked once, about this town.
  claim Pathfinder.nearest_first_tour.calls.size == 1 and balanced_tour.plan.calls.size == 1
  claim before Pathfinder.open(mapped) { mapped == town }
  claim before Pathfinder.nearest_first_tour(_, station) { station == town.station }
  claim before balanced_tour.plan(planned, due, _) {
    planned == town and due == surveys.due_legs(surveys.survey(town))
  }

  // The plan compares just what they proposed, and there's no plan only if both fail the check.
  claim every Pathfinder.nearest_first_tour(_, _) returned nearest_first_legs {
    every balanced_tour.plan(_, _, _) returned balanced_legs {
      is_choice(town, surveys.survey(town), nearest_first_legs, balanced_legs, result)
    }
  }

  // The volunteers never drive further than a proposal that keeps the rules would have taken them.
  claim every Pathfinder.nearest_first_tour(_, _) returned legs {
    if result is some(plan) { is_no_worse(town, plan, legs) }
  }

  claim every balanced_tour.plan(_, _, _) returned legs {
    if result is some(plan) { is_no_worse(town, plan, legs) }
  }

  statuses = surveys.survey(town)
  var pathfinder = Pathfinder.open(town)
  nearest_first_legs = pathfinder.nearest_first_tour(town.station)
  balanced_legs = balanced_tour.plan(town, surveys.due_legs(statuses), edit pathfinder)
  nearest_first = Tour.of(town, statuses, nearest_first_legs)
  balanced = Tour.of(town, statuses, balanced_legs)
  choose(statuses, nearest_first, balanced, is_shorter)
}

fn is_shorter(a: Tour, b: Tour) -> Bool { a.meters < b.meters }

// Chooses the better valid tour. If neither beats the other, that's the balanced one.
pub fn choose<T: Copy>(
  statuses: [Status],
  nearest_first: T?,
  balanced: T?,
  beats: fn(T, T) -> Bool,
) -> Plan<T>? {
  if balanced is some(tour) and not (nearest_first is some(rival) and beats(rival, tour)) {
    return Plan { statuses, nearest_first, balanced, winner: :balanced, tour }
  }

  Plan { statuses, nearest_first, balanced, winner: :nearest_first, tour: try nearest_first }
}

// Whether a plan files each proposal under its own planner, and follows the shorter valid one.
spec fn is_choice(
  town: Town,
  statuses: [Status],
  nearest_first_legs: [Leg],
  balanced_legs: [Leg],
  choice: Plan<Tour>?,
) -> Bool {
  is_nearest_first_valid = tours.is_valid(town, statuses, nearest_first_legs)
  is_balanced_valid = tours.is_valid(town, statuses, balanced_legs)
  plan = choice else return not is_nearest_first_valid and not is_balanced_valid
  is_nearest_first_shorter =
    rules.length(town, nearest_first_legs) < rules.length(town, balanced_legs)
  does_nearest_first_win =
    is_nearest_first_valid and (is_nearest_first_shorter or not is_balanced_valid)

  plan.statuses == statuses
    and is_checked_proposal(town, statuses, nearest_first_legs, plan.nearest_first)
    and is_checked_proposal(town, statuses, balanced_legs, plan.balanced)
    and (plan.winner is :nearest_first) == does_nearest_first_win
    and plan.tour == if does_nearest_first_win { plan.nearest_first } else { plan.balanced }
}

// Whether `checked` has exactly these legs and their length, or is none because they're invalid.
spec fn is_checked_proposal(town: Town, statuses: [Status], legs: [Leg], checked: Tour?) -> Bool {
  tour = checked else return not tours.is_valid(town, statuses, legs)
  tours.is_valid(town, statuses, legs)
    and tours.legs_of(tour.steps) == legs
    and tour.meters == rules.length(town, legs)
    and tours.are_first_passes_marked(tour.steps)
}

spec fn is_no_worse(town: Town, plan: Plan<Tour>, legs: [Leg]) -> Bool {
  not rules.is_tour(town, legs)
    or rules.length(town, tours.legs_of(plan.tour.steps)) <= rules.length(town, legs)
}
