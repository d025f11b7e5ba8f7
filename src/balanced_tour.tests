import ./model { Junction, Sketch, backward, forward, listed, one_way, town_of, two_way }
import ./surveys

fn tour_of(town: Town) -> List<Leg> {
  var pathfinder = Pathfinder.open(town)
  plan(town, surveys.due_legs(surveys.survey(town)), edit pathfinder)
}

test "a figure of eight is driven with no repeats" {
  ends = [(0, 1), (1, 2), (2, 0), (1, 3), (3, 4), (4, 1)]
  town = town_of(ends.map(((from, to)) => listed(one_way(from, to, 10))))
  expect tour_of(town).map(leg => leg.street) == [0, 3, 4, 5, 1, 2]
}

test "a circuit doesn't turn around where it could drive on" {
  town = town_of([two_way(0, 1, 1), two_way(0, 1, 1)])
  legs = circuit(town, [forward(0), backward(0), forward(1), backward(1)])
  expect legs[..2] == [forward(0), backward(1)]
}

test "a needless detour is cut out" {
  town = town_of([two_way(0, 1, 5), listed(two_way(0, 2, 5))])
  var pathfinder = Pathfinder.open(town)
  trip = [forward(0), backward(0), forward(1), backward(1)]
  expect shortened(town, [forward(1)], trip, edit pathfinder) == [forward(1), backward(1)]
}

test "the balanced tour is valid" (sketches: List<Sketch>, station: Junction) {
  town = model.sketched(sketches, station)
  expect model.is_tour(town, tour_of(town))
}
