import ./model { Junction, Sketch, backward, forward, listed, narrow, one_way, town_of, two_way }
import ./surveys
import ./towns { Street }

fn joins_for(town: Town) -> List<Leg> {
  var pathfinder = Pathfinder.open(town)
  join(town, surveys.due_legs(surveys.survey(town)), edit pathfinder)
}

test "streets that already meet the station need no joins" {
  town = town_of([listed(two_way(0, 1, 5)), listed(two_way(1, 2, 5)), two_way(0, 2, 1)])
  expect joins_for(town).is_empty()
}

test "the station and two groups are joined by the nearest legal drives" {
  town = town_of([
    listed(two_way(1, 2, 5)),
    listed(two_way(3, 4, 5)),
    two_way(0, 1, 10),
    two_way(0, 4, 30),
    two_way(2, 3, 20),
    narrow(two_way(2, 3, 1)),
    one_way(1, 0, 1),
  ])

  expect joins_for(town) == [forward(2), backward(4)]
}

test "legal joins link every due street to the station" (
  sketches: List<Sketch>,
  station: Junction,
) {
  town = model.sketched(sketches, station)
  joins = joins_for(town)
  expect joins.all(leg => model.end_of_drive(town, town.start_of(leg), [leg]) is not none)

  streets =
    (model.due_streets(town) + joins.map(leg => leg.street)).map(index => town.streets[index])
  ignoring_direction = streets.map(street => Street { ..street, is_one_way: false })
  from_station = model.distances(Town { ..town, streets: ignoring_direction })[station]
  expect streets.all(street => from_station[street.from] < model.no_way)
}
