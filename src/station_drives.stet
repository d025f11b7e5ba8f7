// The shortest legal drives from the station to every junction, and back. Each outing needs one of
// each, so two searches here save two for every inspection that could begin or end one.
import graph
import ./towns { Leg, Town }

// Each edge of a path is an index into `legs`.
pub type StationDrives { legs: List<Leg>, out: graph.ShortestPaths, home: graph.ShortestPaths }

pub fn StationDrives.of(town: Town) -> StationDrives {
  legs = town.legal_legs()
  links = legs.map(leg => (Int(town.start_of(leg)), Int(town.end_of(leg))))
  lengths = legs.map(leg => u32(town.streets[leg.street].meters))
  roads = graph.Network.from_edges(town.junctions.size, links) else panic("a town fits in a graph")
  StationDrives {
    out: roads.shortest_paths([town.station], lengths),
    home: roads.reversed().shortest_paths([town.station], lengths),
    legs,
  }
}

// These two are none if there's no such drive.
pub fn StationDrives.meters_out(self, to: Size) -> Int? { @out.cost(to) }
pub fn StationDrives.meters_home(self, from: Size) -> Int? { @home.cost(from) }

pub fn StationDrives.drive_out(self, to: Size) -> List<Leg>? {
  @out.path(to).map(path => path.edges.map(edge => @legs[edge]))
}

pub fn StationDrives.drive_home(self, from: Size) -> List<Leg>? {
  @home.path(from).map(path => path.edges.reversed().map(edge => @legs[edge]))
}
