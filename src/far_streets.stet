// Finds the listed streets that don't fit even in an outing of their own.
import ./budgets { Budget }
import ./station_drives { StationDrives }
import ./surveys { Status }
import ./towns { Leg, Town }

// Returns the status of each of the town's streets. One that's too far isn't due.
pub fn survey(town: Town, budget: Budget, drives: StationDrives) -> List<Status> {
  var statuses = surveys.survey(town)
  for street, edit status in statuses {
    if status is not :due { continue }
    both_ways = [Leg { street }, Leg { street, is_reversed: true }]
    quickest = both_ways.filter_map(leg => minutes_alone(town, budget, drives, leg)).min()
      else panic("a due street is on a round trip")
    if quickest > budget.minutes { status = :unreachable(:too_far(quickest)) }
  }

  statuses
}

// Whether an outing that inspects just this leg, in its direction, is legal and fits.
pub fn fits_alone(town: Town, budget: Budget, drives: StationDrives, leg: Leg) -> Bool {
  minutes_alone(town, budget, drives, leg) is some(minutes) and minutes <= budget.minutes
}

fn minutes_alone(town: Town, budget: Budget, drives: StationDrives, leg: Leg) -> Int? {
  if not town.allows(leg) { return none }
  out = try drives.meters_out(town.start_of(leg))
  home = try drives.meters_home(town.end_of(leg))
  budget.minutes_for(town.streets[leg.street].meters, out + home)
}
