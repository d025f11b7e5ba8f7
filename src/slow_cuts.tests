// Cuts a tour into outings by trying every way to do it. Nothing here calls the program.
import ./budgets { Budget }
import ./model
import ./tours { Step }
import ./towns { Leg, Town }

// All that the rules settle about an outing, since any equally short drive will do.
pub data Outline { inspections: List<Leg>, meters: Int }

pub fn outline(town: Town, steps: [Step]) -> Outline {
  meters = model.meters_of(town, steps.map(step => step.leg))
  Outline { inspections: inspections_of(steps), meters }
}

fn inspections_of(steps: [Step]) -> List<Leg> {
  steps.filter(step => step.purpose is :inspect).map(step => step.leg)
}

// Keeps only the first nine due streets listed, since each one doubles the ways to cut a tour.
pub fn with_few_due(take town: Town) -> Town {
  for index, street in model.due_streets(town) {
    if index >= 9 { town.streets[street].is_listed = false }
  }

  town
}

pub fn best(town: Town, budget: Budget, tour: [Step]) -> List<Outline> {
  distances = model.distances(town)
  order = inspections_of(tour).map(leg => {
    is_in_time = fits(town, budget, shortest_outing(town, distances, [leg]))
    Leg { ..leg, is_reversed: if is_in_time { leg.is_reversed } else { not leg.is_reversed } }
  })

  all_ways(order)
      .map(way => way.map(inspections => shortest_outing(town, distances, inspections)))
      .filter(way => way.all(outing => fits(town, budget, outing)))
      .min_by(way => {
        (way.size, way.sum(outing => outing.meters), way.map(outing => -outing.inspections.size))
      })
    else panic("each street fits alone")
}

fn all_ways(order: [Leg]) -> List<List<List<Leg>>> {
  if order.is_empty() { return [[]] }
  var ways = List<List<List<Leg>>>()
  for end in 1..=order.size {
    for rest in all_ways(order[end..]) { ways.push([copy order[..end]] + rest) }
  }

  ways
}

fn shortest_outing(town: Town, distances: [List<Int>], inspections: [Leg]) -> Outline {
  var at = town.station, meters = 0
  for leg in inspections {
    street = town.streets[leg.street]
    (from, to) = model.ways(town, street)[if leg.is_reversed { 1 } else { 0 }]
    meters += distances[at][from] + street.meters
    at = to
  }

  Outline { inspections, meters: meters + distances[at][town.station] }
}

fn fits(town: Town, budget: Budget, outing: Outline) -> Bool {
  inspecting = model.meters_of(town, outing.inspections)
  model.time_of(budget, inspecting, outing.meters - inspecting) <= 1000 * budget.minutes
}
