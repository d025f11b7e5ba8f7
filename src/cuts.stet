// Cuts a tour into outings, which keep its order of inspections. Nothing here is proved, so
// cut_tours checks what it returns.
import ./budgets { Budget }
import ./cut_tours { Outing }
import ./far_streets
import ./old_module { Pathfinder }
import ./station_drives { StationDrives }
import ./tours { Step, Tour }
import ./towns { Leg, Town }

// Each street that the tour inspects has to fit alone, in one direction or the other.
pub fn outings(town: Town, budget: Budget, drives: StationDrives, tour: Tour) -> List<Outing> {
  order = tour.steps.filter(step => step.purpose is :inspect).map(step => {
    if far_streets.fits_alone(town, budget, drives, step.leg) {
      step.leg
    } else {
      step.leg.opposite()
    }
  })

  links = links_of(town, order)
  stops = List.filled_by(order.size, index => Stop {
    meters: town.streets[order[index].street].meters,
    out: found(drives.meters_out(town.start_of(order[index]))),
    link: town.meters_of(links[index]),
    home: found(drives.meters_home(town.end_of(order[index]))),
  })

  // A due street counts as used from the start, so that a drive along it is always a repeat.
  var used = Set.of(order.map(leg => leg.street)), all = List<Outing>()
  for (first, end) in best_ranges(budget, stops) {
    var steps = connecting(found(drives.drive_out(town.start_of(order[first]))), edit used)
    for index in first..end {
      if index > first { steps.append(connecting(links[index], edit used)) }
      steps.push(Step { leg: order[index], purpose: :inspect })
    }

    steps.append(connecting(found(drives.drive_home(town.end_of(order[end - 1]))), edit used))
    all.push(Outing { steps })
  }

  all
}

// The shortest drive to each inspection from the one before it. The first has none.
fn links_of(town: Town, order: [Leg]) -> List<List<Leg>> {
  var pathfinder = Pathfinder.open(town), links = List<List<Leg>>()
  for index, leg in order {
    from = order.get(index - 1).map(before => town.end_of(before)) else town.start_of(leg)
    links.push(found(pathfinder.drive(from, town.start_of(leg))))
  }

  links
}

fn connecting(legs: [Leg], edit used: Set<Size>) -> List<Step> {
  legs.map(leg => Step { leg, purpose: if used.add(leg.street) { :connect } else { :repeat } })
}

fn found<T>(take drive: T?) -> T {
  drive else panic("the station and the due streets lead to each other")
}

// An inspection's length, and those of the shortest drives to it from the station, to it from the
// inspection before it, and home from it.
type Stop { meters: Int, out: Int, link: Int, home: Int }

// A way to drive all the stops from some point on. `end` is the first stop after its first outing.
type Choice { outings: Int, driving: Int, end: Size }

fn is_better(a: Choice, b: Choice) -> Bool {
  (a.outings, a.driving, -a.end) < (b.outings, b.driving, -b.end)
}

// Returns each outing's range of stops, as (first, end). The cuts give the fewest outings, then the
// least distance, then the most stops in the earliest outings. Each stop has to fit alone.
fn best_ranges(budget: Budget, stops: [Stop]) -> List<(Size, Size)> {
  ends = best_ends(budget, stops)
  var ranges = List<(Size, Size)>(), first = 0
  while first < stops.size {
    ranges.push((first, ends[first]))
    first = ends[first]
  }

  ranges
}

// For each stop, where an outing that begins there had best end. It works back from the last stop,
// so the best way to drive the rest is always known.
fn best_ends(budget: Budget, stops: [Stop]) -> List<Size> {
  inspected = running_totals(stops.map(stop => stop.meters))
  linked = running_totals(stops.map(stop => stop.link))

  // A queued choice counts its driving as if it had come along every link so far, so that its rank
  // doesn't depend on where its first outing begins.
  var queue = Heap<Choice>(), ends = List.filled(stops.size, Size(0))
  var rest = Choice { outings: 0, driving: 0, end: stops.size }
  for first, stop in reverse stops {
    driving = linked[first + 1] + stop.home + rest.driving
    queue.push(Choice { outings: rest.outings + 1, driving, end: first + 1 }, is_better)

    shortcut = stop.out - linked[first + 1]
    loop {
      choice = queue.peek() else panic("each stop fits alone")
      end = choice.end
      inspecting = inspected[end] - inspected[first]
      if budget.allows(inspecting, shortcut + linked[end] + stops[end - 1].home) {
        rest = Choice { ..choice, driving: shortcut + choice.driving }
        ends[first] = end
        break
      }

      queue.pop(is_better)  // An outing that began earlier would take at least as long.
    }
  }

  ends
}

// The sum of the first n amounts, for each n from 0 on.
fn running_totals(amounts: [Int]) -> List<Int> {
  var totals: List<Int> = [0]
  for index, amount in amounts { totals.push(totals[index] + amount) }
  totals
}
