// Sorts the listed streets into those that a tour has to inspect, and those that no tour can.
import ./rules
import ./station_drives { StationDrives }
import ./towns { Leg, Town }

pub type Status = unlisted | due | unreachable(Obstacle)
pub type Obstacle = closed | too_narrow | no_way_there | no_way_back | too_far(minutes_needed: Int)

// Returns the status of each of the town's streets.
pub fn survey(town: Town) -> List<Status> {
  claim result.size == town.streets.size
  claim every i in 0..result.size { (result[i] is :unlisted) == not town.streets[i].is_listed }

  // A street is given up only if no legal round trip at all goes along it.
  claim every trip: List<Leg> {
    if rules.is_round_trip(town, trip) {
      every leg in trip { result[leg.street] is not :unreachable(_) }
    }
  }

  drives = StationDrives.of(town)
  List.filled_by(town.streets.size, street => status_of(town, drives, street))
}

pub fn status_of(town: Town, drives: StationDrives, index: Size) -> Status {
  street = town.streets[index]
  if not street.is_listed { return :unlisted }
  if street.is_closed { return :unreachable(:closed) }
  if not town.has_room_in(street) { return :unreachable(:too_narrow) }

  // The ends of a two-way street lead to each other, so one direction settles both.
  if drives.meters_out(street.from) is none { return :unreachable(:no_way_there) }
  if drives.meters_home(street.to) is none { return :unreachable(:no_way_back) }
  :due
}

// A legal leg along each due street.
pub fn due_legs(statuses: [Status]) -> List<Leg> {
  var legs = List<Leg>()
  for street, status in statuses {
    if status is :due { legs.push(Leg { street }) }
  }

  legs
}
