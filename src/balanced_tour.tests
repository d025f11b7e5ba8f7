import ./model { Junction, Sketch, backward, forward, listed, one_way, town_of, two_way }
import ./surveys
import ./towns { Street }

fn tour_of(town: Town) -> List<Leg> {
  var pathfinder = Pathfinder.open(town)
  plan(town, surveys.due_legs(surveys.survey(town)), edit pathfinder)
}

test "a figure of eight is driven with no repeats" {
  ends = [(0, 1), (1, 2), (2, 0), (1, 3), (3, 4), (4, 1)]
  town = town_of(ends.map(((from, to)) => listed(one_way(from, to, 10))))
  expect tour_of(town).map(leg => leg.street) == [0, 3, 4, 5, 1, 2]
}

test "a circuit doesn't turn around where it could drive on" {
  town = town_of([two_way(0, 1, 1), two_way(0, 1, 1)])
  legs = circuit(town, [forward(0), backward(0), forward(1), backward(1)])
  expect legs[..2] == [forward(0), backward(1)]
}

test "a needless detour is cut out" {
  town = town_of([two_way(0, 1, 5), listed(two_way(0, 2, 5))])
  var pathfinder = Pathfinder.open(town)
  trip = [forward(0), backward(0), forward(1), backward(1)]
  expect shortened(town, [forward(1)], trip, edit pathfinder) == [forward(1), backward(1)]
}

test "the balanced tour is valid" (sketches: List<Sketch>, station: Junction) {
  town = model.sketched(sketches, station)
  expect model.is_tour(town, tour_of(town))
}

// Square blocks of 100 m, with every street two-way and listed.
fn grid(side: Size) -> Town {
  var streets = List<Street>()
  for junction in 0..side * side {
    if junction % side > 0 { streets.push(listed(two_way(junction - 1, junction, 100))) }
    if junction >= side {
      streets.push(listed(two_way(junction - side, junction, 100)))
    }
  }

  town_of(streets)
}

// Three streets meet at 16 junctions on the edge, so at least 8 of the 60 have to be repeated.
test "a grid gets the shortest tour there is" {
  town = grid(6)
  legs = tour_of(town)
  expect model.is_tour(town, legs) and model.meters_of(town, legs) == 6_800
}
