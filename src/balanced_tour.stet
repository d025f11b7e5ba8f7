// The balanced planner. It joins the due streets into one network, balances its junctions, and
// drives the result as one closed tour.
import ./balance
import ./groups
import ./old_module { Pathfinder }
import ./towns { Leg, Town }
import ./turns

// `due` has a legal leg along each due street.
pub fn plan(town: Town, due: [Leg], edit pathfinder: Pathfinder) -> List<Leg> {
  duties = due + groups.join(town, due, edit pathfinder)
  legs = circuit(town, balance.balanced(town, duties))
  shortened(town, due, legs, edit pathfinder)
}

// Orders legs that are joined and balanced into a round trip, by Hierholzer's algorithm. It drives
// until it's stuck, and then backs up to a junction with an unused exit, to add a loop there.
fn circuit(town: Town, legs: [Leg]) -> List<Leg> {
  var exits = List.filled(town.junctions.size, List<Leg>())
  for leg in legs { exits[town.start_of(leg)].push(leg) }

  var trail = List<Leg>(), finished = List<Leg>()
  loop {
    arrival = trail.last()
    edit unused = exits[arrival.map(leg => town.end_of(leg)) else town.station]
    if easiest_exit(town, arrival, unused) is some(index) {
      trail.push(unused.swap_remove(index))
    } else {
      finished.push(trail.pop() else break)
    }
  }

  finished.reversed()
}

// Every order of the legs is equally long, so the choice goes to what suits a truck.
fn easiest_exit(town: Town, arrival: Leg?, exits: [Leg]) -> Size? {
  exits.find_min_by(exit => arrival.map(leg => turns.between(town, leg, exit).awkwardness) else 0)
}

// Keeps a round trip's order of inspections, and has the pathfinder find the drives between them.
// That cuts out the joins which balancing has made needless, and never adds distance.
fn shortened(town: Town, due: [Leg], trip: [Leg], edit pathfinder: Pathfinder) -> List<Leg> {
  var unchecked = Set.of(due.map(leg => leg.street)), legs = List<Leg>(), at = town.station
  for inspection in trip {
    if not unchecked.has(inspection.street) { continue }
    for leg in drive(edit pathfinder, at, town.start_of(inspection)) + [inspection] {
      _ = unchecked.swap_remove(leg.street)
      legs.push(leg)
    }

    at = town.end_of(inspection)
  }

  legs + drive(edit pathfinder, at, town.station)
}

fn drive(edit pathfinder: Pathfinder, from: Size, to: Size) -> List<Leg> {
  pathfinder.drive(from, to) else panic("the junctions on a round trip lead to each other")
}
