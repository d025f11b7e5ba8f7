// These tests call the real C code.
import ./model {
  Junction, Sketch, backward, forward, listed, narrow, no_way, one_way, town_of, two_way,
}

test "a drive goes around a one-way street and a narrow one" {
  town = town_of([one_way(1, 0, 1), narrow(two_way(0, 1, 1)), two_way(0, 2, 5), two_way(1, 2, 5)])
  var pathfinder = Pathfinder.open(town)
  expect pathfinder.drive(0, 1) == [forward(2), backward(3)]
  expect pathfinder.drive(1, 0) == [forward(0)]
  expect pathfinder.drive(0, 0) is some([])
  expect pathfinder.drive(0, 3) is none
}

test "each drive is legal, and as short as can be" (sketches: List<Sketch>) {
  town = model.sketched(sketches, 0)
  var pathfinder = Pathfinder.open(town)
  for from, row in model.distances(town) {
    for to, meters in row {
      if pathfinder.drive(from, to) is some(legs) {
        expect model.end_of_drive(town, from, legs) == to and model.meters_of(town, legs) == meters
      } else {
        expect meters == no_way
      }
    }
  }
}

test "a drive joins the nearest start and goal" (
  sketches: List<Sketch>,
  starts: List<Junction>,
  goals: List<Junction>,
) {
  town = model.sketched(sketches, 0)
  distances = model.distances(town)
  nearest = starts.flat_map(from => goals.map(to => distances[from][to])).min() else no_way
  var pathfinder = Pathfinder.open(town)
  if pathfinder.drive_to_nearest(
    starts.map(from => Size(from)),
    to => goals.any(goal => goal == to),
  ) is some(legs) {
    expect model.meters_of(town, legs) == nearest
    expect starts.any(from => goals.any(to => model.end_of_drive(town, from, legs) == Size(to)))
  } else {
    expect nearest == no_way
  }
}

test "the old tour doesn't take a street with no way back" {
  town = town_of([listed(one_way(0, 1, 1)), listed(two_way(0, 2, 5))])
  var pathfinder = Pathfinder.open(town)
  expect pathfinder.nearest_first_tour(0) == [forward(1), backward(1)]
}

test "the old tour is valid, and always heads for the nearest unchecked street" (
  sketches: List<Sketch>,
  station: Junction,
) {
  town = model.sketched(sketches, station)
  var pathfinder = Pathfinder.open(town)
  legs = pathfinder.nearest_first_tour(station)
  expect model.is_tour(town, legs)

  distances = model.distances(town)
  var unchecked = model.due_streets(town), done = 0
  for index, leg in legs {
    if not unchecked.has(leg.street) { continue }
    at = model.end_of_drive(town, station, legs[..done]) else panic("the tour is legal")
    entrances = unchecked.flat_map(street => model.ways(town, town.streets[street]))
    expect model.meters_of(town, legs[done..index])
      == entrances.map(((from, _)) => distances[at][from]).min()
    unchecked.retain(street => street != leg.street)
    done = index + 1
  }
}
