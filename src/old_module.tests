// These tests call the real C code.
import ./districts { Percent, Scale }
import ./expectations { expect_shortest }
import ./model {
  Junction, Sketch, backward, forward, listed, narrow, no_way, one_way, town_of, two_way,
}

test "a drive goes around a one-way street and a narrow one" {
  town = town_of([one_way(1, 0, 1), narrow(two_way(0, 1, 1)), two_way(0, 2, 5), two_way(1, 2, 5)])
  var pathfinder = Pathfinder.open(town)
  expect pathfinder.drive(0, 1) == [forward(2), backward(3)]
  expect pathfinder.drive(1, 0) == [forward(0)]
  expect pathfinder.drive(0, 0) is some([])
  expect pathfinder.drive(0, 3) is none
}

// `distances` has the model's distance from `from` to each junction.
fn check_drives_from(town: Town, edit pathfinder: Pathfinder, from: Size, distances: [Int]) {
  for to, meters in distances {
    expect_shortest(town, from, to, pathfinder.drive(from, to), meters)
  }
}

test "each drive is legal, and as short as can be" (sketches: List<Sketch>) {
  town = model.sketched(sketches, 0)
  var pathfinder = Pathfinder.open(town)
  for from, row in model.distances(town) { check_drives_from(town, edit pathfinder, from, row) }
}

test "each drive across a district is legal, and as short as can be" (scale: Scale, seed: u64) {
  town = districts.draw(12, 8, scale, 0, seed)
  var pathfinder = Pathfinder.open(town)
  check_drives_from(town, edit pathfinder, town.station, model.distances_from(town, town.station))
}

test "each drive across a city of 1,600 junctions is legal, and as short as can be" {
  town = districts.draw(40, 40, each(Scale.all), 0, 1)
  distances = model.distances_from(town, town.station)
  expect distances.count(meters => meters < no_way) > 1_500
  var pathfinder = Pathfinder.open(town)
  check_drives_from(town, edit pathfinder, town.station, distances)
}

// Each way around is over 2^47 meters, and has more legs than a u16 can count.
test "a long ring of the longest streets is driven the way that's a meter shorter" {
  half = 66_000
  var streets = List.filled_by(2 * half, at => two_way(at, (at + 1) % (2 * half), u32.max_value()))
  shortened = each(half - 1, half)  // This is the last street of one way or the other.
  streets[shortened].meters -= 1
  var pathfinder = Pathfinder.open(town_of(streets))
  expect pathfinder.drive(0, half) == List.filled_by(half, done => {
    if shortened < half { forward(done) } else { backward(2 * half - 1 - done) }
  })
}

fn expect_nearest_drive(town: Town, starts: [Size], goals: [Size]) {
  nearest = starts
      .flat_map(from => {
        distances = model.distances_from(town, from)
        goals.map(to => distances[to])
      })
      .min()
    else no_way

  var pathfinder = Pathfinder.open(town)
  if pathfinder.drive_to_nearest(starts, to => goals.has(to)) is some(legs) {
    expect model.meters_of(town, legs) == nearest
    expect starts.any(from => goals.any(to => model.end_of_drive(town, from, legs) == to))
  } else {
    expect nearest == no_way
  }
}

test "a drive joins the nearest start and goal" (
  sketches: List<Sketch>,
  starts: List<Junction>,
  goals: List<Junction>,
) {
  town = model.sketched(sketches, 0)
  expect_nearest_drive(town, starts.map(from => Size(from)), goals.map(to => Size(to)))
}

test "a drive joins the nearest start and goal on a district's far sides" (
  scale: Scale,
  seed: u64,
) {
  expect_nearest_drive(districts.draw(4, 25, scale, 0, seed), [0, 2, 3], [96, 97, 99])
}

test "the nearest-first tour doesn't take a street with no way back" {
  town = town_of([listed(one_way(0, 1, 1)), listed(two_way(0, 2, 5))])
  var pathfinder = Pathfinder.open(town)
  expect pathfinder.nearest_first_tour(0) == [forward(1), backward(1)]
}

fn expect_nearest_first(town: Town) {
  station = town.station
  var pathfinder = Pathfinder.open(town)
  legs = pathfinder.nearest_first_tour(station)
  expect model.is_tour(town, legs)

  distances = model.distances(town)
  var unchecked = model.due_streets(town), done = 0
  for index, leg in legs {
    if not unchecked.has(leg.street) { continue }
    at = model.end_of_drive(town, station, legs[..done]) else panic("the tour is legal")
    entrances = unchecked.flat_map(street => model.ways(town, town.streets[street]))
    expect model.meters_of(town, legs[done..index])
      == entrances.map(((from, _)) => distances[at][from]).min()
    unchecked.retain(street => street != leg.street)
    done = index + 1
  }
}

test "the nearest-first tour is valid, and always heads for the nearest unchecked street" (
  sketches: List<Sketch>,
  station: Junction,
) {
  expect_nearest_first(model.sketched(sketches, station))
}

test "the nearest-first tour keeps to its rule across a district" (
  scale: Scale,
  share: Percent,
  seed: u64,
) {
  expect_nearest_first(districts.draw(7, 6, scale, share, seed))
}
