// Adds connections to the legs that a tour has to drive, its duties, until every junction can be
// left as often as it's entered.
import graph
import ./towns { Leg, Town }

// The cheapest legal legs that balance the duties. Each duty has to be on some round trip from the
// station.
pub fn connections(town: Town, duties: [Leg]) -> List<Leg> {
  legal = town.legal_legs()
  links =
    legal.map(leg => Link { leg, capacity: duties.size, cost: town.streets[leg.street].meters })
  var added = List<Leg>()
  for index, passes in cheapest_flow(town, links, surpluses(town, duties)) {
    added.grow_by(passes, legal[index])
  }

  added
}

// For each junction, how many more of these legs enter it than leave it.
fn surpluses(town: Town, legs: [Leg]) -> List<Int> {
  var surplus = List.filled(town.junctions.size, 0)
  for leg in legs {
    surplus[town.start_of(leg)] -= 1
    surplus[town.end_of(leg)] += 1
  }

  surplus
}

// A way for a flow to go from the start of a leg to its end.
type Link { leg: Leg, capacity: Size, cost: u32 }

// How much each link carries, when every surplus is moved to a shortage at the least cost.
fn cheapest_flow(town: Town, links: [Link], surplus: [Int]) -> List<u32> {
  (source, sink) = (town.junctions.size, town.junctions.size + 1)
  var edges: List<(Int, Int)> =
    links.map(link => (Int(town.start_of(link.leg)), Int(town.end_of(link.leg))))
  var capacities = links.map(link => u32(link.capacity)), costs = links.map(link => link.cost)
  for junction, amount in surplus {
    if amount == 0 { continue }
    edges.push(if amount > 0 { (source, junction) } else { (junction, sink) })
    capacities.push(u32(amount.abs()))
    costs.push(0)
  }

  network = graph.Network.from_edges(sink + 1, edges) else panic("a town fits in a graph")
  total = surplus.sum(amount => max(amount, 0))
  flow = network.min_cost_flow(source, sink, capacities, costs, total)
  if flow.total != total { panic("a duty isn't on any round trip") }
  flow.edge_flows[..links.size]
}
