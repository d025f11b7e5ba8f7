// Turns a tour into outings, which keep its order of inspections.
import ./budgets { Budget }
import ./cuts { Stop }
import ./far_streets
import ./old_module { Pathfinder }
import ./cut_tours { Outing }
import ./station_drives { StationDrives }
import ./tours { Step, Tour }
import ./towns { Leg, Town }

// Each street that the tour inspects has to fit alone, in one direction or the other.
pub fn outings(town: Town, budget: Budget, drives: StationDrives, tour: Tour) -> List<Outing> {
  order = tour.steps.filter(step => step.purpose is :inspect).map(step => {
    if far_streets.fits_alone(town, budget, drives, step.leg) {
      step.leg
    } else {
      step.leg.opposite()
    }
  })

  links = links_of(town, order)
  stops = List.filled_by(order.size, index => Stop {
    meters: town.streets[order[index].street].meters,
    out: found(drives.meters_out(town.start_of(order[index]))),
    link: town.meters_of(links[index]),
    home: found(drives.meters_home(town.end_of(order[index]))),
  })

  // A due street counts as used from the start, so that a drive along it is always a repeat.
  var used = Set.of(order.map(leg => leg.street)), all = List<Outing>()
  for (first, end) in cuts.best(budget, stops) {
    var steps = connecting(found(drives.drive_out(town.start_of(order[first]))), edit used)
    for index in first..end {
      if index > first { steps.append(connecting(links[index], edit used)) }
      steps.push(Step { leg: order[index], purpose: :inspect })
    }

    steps.append(connecting(found(drives.drive_home(town.end_of(order[end - 1]))), edit used))
    all.push(Outing { steps })
  }

  all
}

// The shortest drive to each inspection from the one before it. The first has none.
fn links_of(town: Town, order: [Leg]) -> List<List<Leg>> {
  var pathfinder = Pathfinder.open(town), links = List<List<Leg>>()
  for index, leg in order {
    from = order.get(index - 1).map(before => town.end_of(before)) else town.start_of(leg)
    links.push(found(pathfinder.drive(from, town.start_of(leg))))
  }

  links
}

fn connecting(legs: [Leg], edit used: Set<Size>) -> List<Step> {
  legs.map(leg => Step { leg, purpose: if used.add(leg.street) { :connect } else { :repeat } })
}

fn found<T>(take drive: T?) -> T {
  drive else panic("the station and the due streets lead to each other")
}
