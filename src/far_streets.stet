// Finds the listed streets that don't fit even in an outing of their own.
import ./budgets { Budget }
import ./rules
import ./station_drives { StationDrives }
import ./surveys { Status }
import ./towns { Leg, Town }

// Returns the status of each of the town's streets. One that's too far isn't due.
pub fn survey(town: Town, budget: Budget, drives: StationDrives) -> List<Status> {
  proved require drives.are_unbeaten(town)

  claim result.size == town.streets.size
  claim every i in 0..result.size { (result[i] is :unlisted) == not town.streets[i].is_listed }

  // A street is given up only if no legal round trip at all could inspect it in time.
  claim every trip: List<Leg> {
    every index, leg in trip {
      if rules.fits_alone(town, budget, trip, index) { result[leg.street] is not :unreachable(_) }
    }
  }

  var statuses = surveys.survey(town)
  for street, edit status in statuses {
    if status is not :due { continue }
    both_ways = [Leg { street }, Leg { street, is_reversed: true }]
    quickest = both_ways.filter_map(leg => minutes_alone(town, budget, drives, leg)).min()
      else panic("a due street is on a round trip")
    if quickest > budget.minutes { status = :unreachable(:too_far(quickest)) }
  }

  statuses
}

// Whether an outing that inspects just this leg, in its direction, is legal and fits.
pub fn fits_alone(town: Town, budget: Budget, drives: StationDrives, leg: Leg) -> Bool {
  minutes_alone(town, budget, drives, leg) is some(minutes) and minutes <= budget.minutes
}

fn minutes_alone(town: Town, budget: Budget, drives: StationDrives, leg: Leg) -> Int? {
  if not town.allows(leg) { return none }
  out = try drives.meters_out(town.start_of(leg))
  home = try drives.meters_home(town.end_of(leg))
  budget.minutes_for(town.streets[leg.street].meters, out + home)
}
