// Sorts the listed streets into those that a tour has to inspect, and those that no tour can.
import graph
import ./rules
import ./towns { Leg, Town }

pub type Status = unlisted | due | unreachable(Obstacle)
pub type Obstacle = closed | too_narrow | no_way_there | no_way_back | too_far(minutes_needed: Int)

// Returns the status of each of the town's streets.
pub fn survey(town: Town) -> List<Status> {
  claim result.size == town.streets.size
  claim every i in 0..result.size { (result[i] is :unlisted) == not town.streets[i].is_listed }

  // A street is given up only if no legal round trip at all goes along it.
  claim every trip: List<Leg> {
    if rules.is_round_trip(town, trip) {
      every leg in trip { result[leg.street] is not :unreachable(_) }
    }
  }

  links = town.legal_legs().map(leg => (Int(town.start_of(leg)), Int(town.end_of(leg))))
  roads = graph.Graph.from_edges(town.junctions.size, links) else panic("a town fits in a graph")
  reach = Reach {
    from_station: roads.reached([town.station]),
    to_station: roads.reversed().reached([town.station]),
  }

  if not reach.is_complete(town) { panic("a search missed a junction") }
  prove every trip: List<Leg> { reach.covers(town, trip) } by { stays_in_reach(town, reach, trip) }

  List.filled_by(town.streets.size, street => reach.status(town, street))
}

// A legal leg along each due street.
pub fn due_legs(statuses: [Status]) -> List<Leg> {
  var legs = List<Leg>()
  for street, status in statuses {
    if status is :due { legs.push(Leg { street }) }
  }

  legs
}

// For each junction, whether the truck can get there from the station, and back from there.
type Reach { from_station: List<Bool>, to_station: List<Bool> }

fn Reach.status(self, town: Town, index: Size) -> Status {
  street = town.streets[index]
  if not street.is_listed { return :unlisted }
  if street.is_closed { return :unreachable(:closed) }
  if not town.has_room_in(street) { return :unreachable(:too_narrow) }

  // The ends of a two-way street lead to each other, so one direction settles both.
  if not @from_station[street.from] { return :unreachable(:no_way_there) }
  if not @to_station[street.to] { return :unreachable(:no_way_back) }
  :due
}

// Whether the searches began at the station, and stopped at no legal leg.
fn Reach.is_complete(self, town: Town) -> Bool {
  claim if result { @is_closed(town) }

  @from_station.size == town.junctions.size
    and @to_station.size == town.junctions.size
    and @from_station[town.station]
    and @to_station[town.station]
    and every street in 0..town.streets.size {
      @follows(town, Leg { street }) and @follows(town, Leg { street, is_reversed: true })
    }
}

fn Reach.follows(self, town: Town, leg: Leg) -> Bool {
  if not town.allows(leg) { return true }
  (start, end) = (town.start_of(leg), town.end_of(leg))
  (@from_station[end] or not @from_station[start]) and (@to_station[start] or not @to_station[end])
}

spec fn is_marked(marks: [Bool], junction: Int) -> Bool {
  0 <= junction < marks.size and marks[junction]
}

spec fn Reach.is_closed(self, town: Town) -> Bool {
  is_marked(@from_station, town.station)
    and is_marked(@to_station, town.station)
    and every leg: Leg {
      start = rules.origin(town, leg)
      end = rules.destination(town, leg)
      if rules.is_legal(town, leg) {
        (is_marked(@from_station, end) or not is_marked(@from_station, start))
          and (is_marked(@to_station, start) or not is_marked(@to_station, end))
      }
    }
}

// Whether a trip, if it's a legal round trip, only passes junctions that both searches found.
spec fn Reach.covers(self, town: Town, trip: [Leg]) -> Bool {
  not rules.is_round_trip(town, trip) or every count in 0..=trip.size {
    at = rules.position(town, trip, count)
    is_marked(@from_station, at) and is_marked(@to_station, at)
  }
}

proof fn stays_in_reach(town: Town, reach: Reach, trip: [Leg]) {
  require reach.is_closed(town)
  claim reach.covers(town, trip)

  if rules.is_round_trip(town, trip) {
    // Working forward from the trip's start, each junction on it is reached from the station.
    prove every count in 0..=trip.size {
      is_marked(reach.from_station, rules.position(town, trip, count))
    } by {
      was_reached(town, reach, trip, count)  // by induction, as leads_back is below
    }

    // Working backward from its end, each one leads to the station.
    prove every count in 0..=trip.size {
      is_marked(reach.to_station, rules.position(town, trip, count))
    } by {
      leads_back(town, reach, trip, count)
    }
  }
}

proof fn was_reached(town: Town, reach: Reach, trip: [Leg], count: Int) {
  require reach.is_closed(town), rules.is_round_trip(town, trip), 0 <= count <= trip.size
  claim is_marked(reach.from_station, rules.position(town, trip, count))

  if count > 0 { was_reached(town, reach, trip, count - 1) }
}

proof fn leads_back(town: Town, reach: Reach, trip: [Leg], count: Int) {
  require reach.is_closed(town), rules.is_round_trip(town, trip), 0 <= count <= trip.size
  claim is_marked(reach.to_station, rules.position(town, trip, count))
  decreases trip.size - count

  if count < trip.size { leads_back(town, reach, trip, count + 1) }
}
