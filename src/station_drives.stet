// The shortest legal drives from the station to every junction, and back. They say which streets
// are in reach and which are too far, and each outing begins and ends with one. The library's
// searches aren't trusted, so their answers are checked on every run.
import graph
import ./rules
import ./towns { Leg, Town }

// Each edge of a path is an index into `legs`.
pub type StationDrives { legs: List<Leg>, out: graph.ShortestPaths, home: graph.ShortestPaths }

pub fn StationDrives.of(town: Town) -> StationDrives {
  claim result.are_unbeaten(town)

  legs = town.legal_legs()
  links = legs.map(leg => (Int(town.start_of(leg)), Int(town.end_of(leg))))
  lengths = legs.map(leg => u32(town.streets[leg.street].meters))
  roads = graph.Network.from_edges(town.junctions.size, links) else panic("a town fits in a graph")
  drives = StationDrives {
    out: roads.shortest_paths([town.station], lengths),
    home: roads.reversed().shortest_paths([town.station], lengths),
    legs,
  }

  if not drives.pass_check(town) { panic("a search missed a shorter drive") }
  prove every trip: List<Leg> { drives.are_within(town, trip) } by {
    no_shortcut(town, drives, trip)
  }

  drives
}

// These two are none if there's no such drive.
pub fn StationDrives.meters_out(self, to: Size) -> Int? { @out.cost(to) }
pub fn StationDrives.meters_home(self, from: Size) -> Int? { @home.cost(from) }

pub fn StationDrives.drive_out(self, to: Size) -> List<Leg>? {
  @out.path(to).map(path => path.edges.map(edge => @legs[edge]))
}

pub fn StationDrives.drive_home(self, from: Size) -> List<Leg>? {
  @home.path(from).map(path => path.edges.reversed().map(edge => @legs[edge]))
}

// Whether no legal round trip gets to a junction, or home from it, in less than these distances.
pub spec fn StationDrives.are_unbeaten(self, town: Town) -> Bool {
  every trip: List<Leg> { @are_within(town, trip) }
}

pub spec fn StationDrives.are_within(self, town: Town, trip: [Leg]) -> Bool {
  not rules.is_round_trip(town, trip) or every count in 0..=trip.size {
    at = rules.position(town, trip, count)
    @is_out_within(at, rules.length(town, trip[..count]))
      and @is_home_within(at, rules.length(town, trip[count..]))
  }
}

pub spec fn StationDrives.is_out_within(self, junction: Int, limit: Int) -> Bool {
  Size.of(junction) is some(to) and @meters_out(to) is some(meters) and meters <= limit
}

pub spec fn StationDrives.is_home_within(self, junction: Int, limit: Int) -> Bool {
  Size.of(junction) is some(from) and @meters_home(from) is some(meters) and meters <= limit
}

// Checks that the searches began at the station, and that no legal leg would shorten a drive.
fn StationDrives.pass_check(self, town: Town) -> Bool {
  claim if result { @are_settled(town) }

  @meters_out(town.station) == 0
    and @meters_home(town.station) == 0
    and every street in 0..town.streets.size {
      towns.legs_along(street).all(leg => not @are_shortened_by(town, leg))
    }
}

fn StationDrives.are_shortened_by(self, town: Town, leg: Leg) -> Bool {
  if not town.allows(leg) { return false }
  (start, end, meters) = (town.start_of(leg), town.end_of(leg), town.streets[leg.street].meters)
  not is_at_most(@meters_out(end), @meters_out(start), meters)
    or not is_at_most(@meters_home(start), @meters_home(end), meters)
}

// Whether a drive is no longer than another plus a street. One that doesn't exist is endless.
fn is_at_most(drive: Int?, other: Int?, street: Int) -> Bool {
  limit = other else return true
  drive is some(meters) and meters <= limit + street
}

// What the check shows. It's about single legs, and `no_shortcut` extends it to whole trips.
spec fn StationDrives.are_settled(self, town: Town) -> Bool {
  @is_out_within(town.station, 0) and @is_home_within(town.station, 0) and every leg: Leg {
    if rules.is_legal(town, leg) { not @are_shortened_by(town, leg) }
  }
}

proof fn no_shortcut(town: Town, drives: StationDrives, trip: [Leg]) {
  require drives.are_settled(town)
  claim drives.are_within(town, trip)

  if rules.is_round_trip(town, trip) {
    prove every count in 0..=trip.size {
      drives.is_out_within(rules.position(town, trip, count), rules.length(town, trip[..count]))
    } by {
      no_shortcut_out(town, drives, trip, count)
    }

    prove every count in 0..=trip.size {
      drives.is_home_within(rules.position(town, trip, count), rules.length(town, trip[count..]))
    } by {
      no_shortcut_home(town, drives, trip, count)
    }
  }
}

// By induction, forward from the trip's start.
proof fn no_shortcut_out(town: Town, drives: StationDrives, trip: [Leg], count: Int) {
  require drives.are_settled(town), rules.is_round_trip(town, trip), 0 <= count <= trip.size
  claim drives.is_out_within(rules.position(town, trip, count), rules.length(town, trip[..count]))

  if count > 0 { no_shortcut_out(town, drives, trip, count - 1) }
}

// By induction, backward from its end.
proof fn no_shortcut_home(town: Town, drives: StationDrives, trip: [Leg], count: Int) {
  require drives.are_settled(town), rules.is_round_trip(town, trip), 0 <= count <= trip.size
  claim drives.is_home_within(rules.position(town, trip, count), rules.length(town, trip[count..]))
  decreases trip.size - count

  if count < trip.size { no_shortcut_home(town, drives, trip, count + 1) }
}
