// Adds connections to the legs that a tour has to drive, its duties, until every junction can be
// left as often as it's entered.
import graph
import random
import ./towns { Leg, Town }

// On street grids, twice as many rounds only take about 1% more off the connecting distance.
const improvement_rounds = 16

// Returns the duties, each in a legal direction, followed by connections that balance them. Each
// duty has to be on some round trip from the station.
//
// Finding the best directions is NP-hard where one-way and two-way streets mix. So this takes turns
// at the best connections for the directions, and the best directions for the connections. No round
// can make the result longer.
pub fn balanced(town: Town, duties: [Leg], rounds: Size = improvement_rounds) -> List<Leg> {
  var rng = random.new(1)  // The seed is fixed, so the same town always gets the same tour.
  var directed = copy duties, added = connections(town, duties)
  for _ in 0..rounds {
    directed = redirected(town, directed + without_pairs(added), edit rng)
    directed.truncate(duties.size)
    added = connections(town, directed)
  }

  directed + added
}

// Leaves out each pair of equal legs, which `redirected` can add again wherever it's cheapest.
fn without_pairs(legs: [Leg]) -> List<Leg> {
  var unpaired = Set<Leg>()
  for leg in legs {
    if not unpaired.add(leg) { _ = unpaired.swap_remove(leg) }
  }

  unpaired.keys()
}

// Directs the two-way legs so that the whole is cheapest to balance with pairs of connections. An
// even number of the legs have to meet at each junction.
//
// Reversing a leg shifts a surplus of two along it for nothing, as two connections would at a cost.
// So this is a flow that's counted in twos.
fn redirected(town: Town, take legs: List<Leg>, edit rng: random.Rng) -> List<Leg> {
  var reversible = List<Size>()
  for index, edit leg in legs {
    if town.streets[leg.street].is_one_way { continue }
    reversible.push(index)

    // Many answers are equally cheap. A random start finds a different one in each round, and that
    // often allows cheaper connections.
    if rng.chance(0.5) { leg = leg.opposite() }
  }

  reversals = reversible.map(index => Link { leg: legs[index].opposite(), capacity: 1, cost: 0 })
  pairs = surpluses(town, legs).map(surplus => surplus / 2)
  flow = cheapest_flow(town, reversals + road_links(town, legs.size), pairs)
  for link, index in reversible {
    if flow[link] > 0 { legs[index] = legs[index].opposite() }
  }

  legs
}

// The cheapest legal legs that balance the duties, in the directions that those are given in.
fn connections(town: Town, duties: [Leg]) -> List<Leg> {
  links = road_links(town, duties.size)
  var added = List<Leg>()
  for index, passes in cheapest_flow(town, links, surpluses(town, duties)) {
    added.grow_by(passes, links[index].leg)
  }

  added
}

// For each junction, how many more of these legs enter it than leave it.
fn surpluses(town: Town, legs: [Leg]) -> List<Int> {
  var surplus = List.filled(town.junctions.size, 0)
  for leg in legs {
    surplus[town.start_of(leg)] -= 1
    surplus[town.end_of(leg)] += 1
  }

  surplus
}

// A way for a flow to go from the start of a leg to its end.
type Link { leg: Leg, capacity: Size, cost: u32 }

// A link for each legal leg, which costs its length.
fn road_links(town: Town, capacity: Size) -> List<Link> {
  town.legal_legs().map(leg => Link { leg, capacity, cost: town.streets[leg.street].meters })
}

// How much each link carries, when every surplus is moved to a shortage at the least cost.
fn cheapest_flow(town: Town, links: [Link], surplus: [Int]) -> List<u32> {
  (source, sink) = (town.junctions.size, town.junctions.size + 1)
  var edges: List<(Int, Int)> =
    links.map(link => (Int(town.start_of(link.leg)), Int(town.end_of(link.leg))))
  var capacities = links.map(link => u32(link.capacity)), costs = links.map(link => link.cost)
  for junction, amount in surplus {
    if amount == 0 { continue }
    edges.push(if amount > 0 { (source, junction) } else { (junction, sink) })
    capacities.push(u32(amount.abs()))
    costs.push(0)
  }

  network = graph.Network.from_edges(sink + 1, edges) else panic("a town fits in a graph")
  total = surplus.sum(amount => max(amount, 0))
  flow = network.min_cost_flow(source, sink, capacities, costs, total)
  if flow.total != total { panic("a duty isn't on any round trip") }
  flow.edge_flows[..links.size]
}
