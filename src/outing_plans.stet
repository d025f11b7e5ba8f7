// Makes the plan for --minutes. It sets aside the streets that fit in no outing (far_streets), has
// both tours planned for the rest (plans), cuts each into outings (cuts), checks those (cut_tours)
// and chooses between the two.
import ./budgets { Budget }
import ./cut_tours { CutTour }
import ./cuts
import ./far_streets
import ./plans { Plan }
import ./rules
import ./station_drives { StationDrives }
import ./surveys { Status }
import ./tours { Tour }
import ./towns { Leg, Street, Town }

// Returns none if neither tour is valid once it's cut, which takes a bug.
pub fn make(town: Town, budget: Budget) -> Plan<CutTour>? {
  // Every outing is a legal drive from the station and back, and none takes too long.
  claim if result is some(plan) {
    plan.tour.outings.all(outing => cut_tours.is_allowed(town, budget, outing))
  }

  // No listed street is missed, or inspected twice, if any legal round trip could inspect it in
  // time.
  claim if result is some(plan) {
    every trip: List<Leg> {
      every index, leg in trip {
        if rules.fits_alone(town, budget, trip, index) and town.streets[leg.street].is_listed {
          cut_tours.inspection_count(plan.tour.outings, leg.street) == 1
        }
      }
    }
  }

  // Each listed street is either inspected once or marked as out of reach, and no other is either.
  claim if result is some(plan) {
    plan.statuses.size == town.streets.size and every street in 0..town.streets.size {
      marks = if plan.statuses[street] is :unreachable(_) { 1 } else { 0 }
      cut_tours.inspection_count(plan.tour.outings, street) + marks
        == if town.streets[street].is_listed { 1 } else { 0 }
    }
  }

  // The tours are planned once, for this town with only the streets that fit listed.
  claim plans.make.calls.size == 1
  claim before plans.make(planned) {
    any far_streets.survey(_, _, _) returned statuses { lists_only_due(town, statuses, planned) }
  }

  // Each valid tour is cut, and the plan compares just what came of that.
  claim before cut(in_town, within, _, checklist, _) {
    in_town == town
      and within == budget
      and any far_streets.survey(_, _, _) returned statuses { statuses == checklist }
  }

  claim any plans.make(_) returned uncut {
    if uncut is some(whole) {
      any cut(_, _, _, _, nearest_first_tour) returned nearest_first {
        nearest_first_tour == whole.nearest_first
          and any cut(_, _, _, _, balanced_tour) returned balanced {
            balanced_tour == whole.balanced and is_choice(nearest_first, balanced, result)
          }
      }
    } else {
      result is none
    }
  }

  // The volunteers never drive further than they would have on a cut tour that keeps the rules.
  claim every cuts.outings(_, _, _, _) returned outings {
    if result is some(plan) and cut_tours.is_valid(town, budget, plan.statuses, outings) {
      cut_tours.length(town, plan.tour.outings) <= cut_tours.length(town, outings)
    }
  }

  drives = StationDrives.of(town)
  statuses = far_streets.survey(town, budget, drives)
  uncut = try plans.make(with_only_due_listed(town, statuses))
  nearest_first = cut(town, budget, drives, statuses, uncut.nearest_first)
  balanced = cut(town, budget, drives, statuses, uncut.balanced)
  plans.choose(statuses, nearest_first, balanced, beats)
}

fn with_only_due_listed(take town: Town, statuses: [Status]) -> Town {
  require statuses.size == town.streets.size

  claim lists_only_due(old town, statuses, result)

  for street, status in statuses { town.streets[street].is_listed = status is :due }
  town
}

fn cut(
  town: Town,
  budget: Budget,
  drives: StationDrives,
  statuses: [Status],
  tour: Tour?,
) -> CutTour? {
  claim cuts.outings.calls.size == if tour is none { 0 } else { 1 }
  claim before cuts.outings(in_town, within, _, whole) {
    in_town == town and within == budget and tour == whole
  }

  claim if tour is none { result is none }
  claim every cuts.outings(_, _, _, _) returned outings {
    if result is some(cut_tour) {
      cut_tour.outings == outings and cut_tour.meters == cut_tours.length(town, outings)
    } else {
      not cut_tours.is_valid(town, budget, statuses, outings)
    }
  }

  CutTour.of(town, budget, statuses, cuts.outings(town, budget, drives, try tour))
}

// The shorter is the better, and of two that are equally long, the one with fewer outings.
fn beats(a: CutTour, b: CutTour) -> Bool { (a.meters, a.outings.size) < (b.meters, b.outings.size) }

// Whether `planned` is the same town, but lists just the streets that are due.
spec fn lists_only_due(town: Town, statuses: [Status], planned: Town) -> Bool {
  planned.junctions == town.junctions
    and planned.station == town.station
    and planned.truck_width == town.truck_width
    and planned.streets.size == town.streets.size == statuses.size
    and every i, street in town.streets {
      planned.streets[i] == Street { ..street, is_listed: statuses[i] is :due }
    }
}

// Whether a plan files each cut tour under its own planner, and follows the better valid one.
spec fn is_choice(nearest_first: CutTour?, balanced: CutTour?, choice: Plan<CutTour>?) -> Bool {
  plan = choice else return nearest_first is none and balanced is none
  does_nearest_first_win = match (nearest_first, balanced) {
    (some(first), some(second)) if first.meters != second.meters => first.meters < second.meters
    (some(first), some(second)) => first.outings.size < second.outings.size
    else => balanced is none
  }

  plan.nearest_first == nearest_first
    and plan.balanced == balanced
    and (plan.winner is :nearest_first) == does_nearest_first_win
    and plan.tour == if does_nearest_first_win { nearest_first } else { balanced }
}
