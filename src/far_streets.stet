// Finds the listed streets that don't fit even in an outing of their own.
import ./budgets { Budget }
import ./rules
import ./station_drives { StationDrives }
import ./surveys { Status }
import ./towns { Leg, Town }

// Returns the status of each of the town's streets. One that's too far isn't due.
pub fn survey(town: Town, budget: Budget, drives: StationDrives) -> List<Status> {
  proved require drives.are_unbeaten(town)

  claim result.size == town.streets.size
  claim every i in 0..result.size { (result[i] is :unlisted) == not town.streets[i].is_listed }

  // A street is given up only if no legal round trip at all could inspect it in time.
  claim every trip: List<Leg> {
    every index, leg in trip {
      if rules.fits_alone(town, budget, trip, index) { result[leg.street] is not :unreachable(_) }
    }
  }

  // A trip that's in time is no quicker than the shortest drives, so those are in time too.
  prove every trip: List<Leg> {
    every index, leg in trip {
      if rules.fits_alone(town, budget, trip, index) { is_near(town, budget, drives, leg) }
    }
  }

  List.filled_by(town.streets.size, street => status_of(town, budget, drives, street))
}

fn status_of(town: Town, budget: Budget, drives: StationDrives, street: Size) -> Status {
  claim every leg in towns.legs_along(street) {
    if is_near(town, budget, drives, leg) { result is not :unreachable(_) }
  }

  status = surveys.status_of(town, drives, street)
  if status is not :due { return status }
  quickest = towns.legs_along(street)
      .filter_map(leg => minutes_alone(town, budget, drives, leg))
      .min()
    else panic("a due street is on a round trip")
  if quickest > budget.minutes { :unreachable(:too_far(quickest)) } else { :due }
}

// Whether an outing that inspects just this leg, in its direction, is legal and fits.
pub fn fits_alone(town: Town, budget: Budget, drives: StationDrives, leg: Leg) -> Bool {
  minutes_alone(town, budget, drives, leg) is some(minutes) and minutes <= budget.minutes
}

fn minutes_alone(town: Town, budget: Budget, drives: StationDrives, leg: Leg) -> Int? {
  if not town.allows(leg) { return none }
  out = try drives.meters_out(town.start_of(leg))
  home = try drives.meters_home(town.end_of(leg))
  budget.minutes_for(town.streets[leg.street].meters, out + home)
}

// Whether a leg is legal, and fits with the shortest drives to it and home from it. The last two
// lines are for a reversed leg, whose street is surveyed in its forward direction.
spec fn is_near(town: Town, budget: Budget, drives: StationDrives, leg: Leg) -> Bool {
  rules.is_legal(town, leg)
    and drives.meters_out(town.start_of(leg)) is some(out)
    and drives.meters_home(town.end_of(leg)) is some(home)
    and rules.is_in_time(budget, rules.leg_length(town, leg), out + home)
    and drives.meters_out(town.end_of(leg)) is not none
    and drives.meters_home(town.start_of(leg)) is not none
}
