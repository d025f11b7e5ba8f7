import ./districts { Scale }
import ./model { Junction, Sketch, backward, forward, narrow, one_way, town_of, two_way }

test "a street is driven again as often as it's needed" {
  town = town_of([one_way(0, 1, 1), one_way(0, 1, 1), two_way(0, 1, 9), narrow(two_way(0, 1, 1))])
  expect connections(town, [forward(0), forward(1)]) == [backward(2), backward(2)]
  expect connections(town, [forward(0), backward(2)]).is_empty()
}

// The least distance in which each of `ends` can be driven to a different one of `starts`.
fn cheapest_pairing(distances: [List<Int>], ends: [Size], starts: [Size]) -> Int {
  end = ends.first() else return 0
  Set.of(starts)
      .keys()
      .map(start => {
        var others = copy starts
        _ = others.remove(starts.find(start) else panic("it came from there"))
        distances[end][start] + cheapest_pairing(distances, ends[1..], others)
      })
      .min()
    else panic("there's a start for each end")
}

fn expect_cheapest_connections(town: Town) {
  duties = model.due_streets(town).map(street => forward(street))
  added = connections(town, duties)
  expect added.all(leg => model.end_of_drive(town, town.start_of(leg), [leg]) is not none)
  expect model.is_balanced(town, duties + added)

  few = duties.first_items(6)  // The model tries every pairing.
  ends = few.map(leg => town.streets[leg.street].to)
  starts = few.map(leg => town.streets[leg.street].from)
  expect model.meters_of(town, connections(town, few))
    == cheapest_pairing(model.distances(town), ends, starts)
}

test "connections are legal, balance the duties, and are the cheapest that do" (
  sketches: List<Sketch>,
  station: Junction,
) {
  expect_cheapest_connections(model.sketched(sketches, station))
}

test "connections are the cheapest in a district, however long its streets" (
  scale: Scale,
  seed: u64,
) {
  expect_cheapest_connections(districts.draw(5, 5, scale, 15, seed))
}

test "two-way streets are turned to make a loop" {
  town = town_of([one_way(0, 1, 10), two_way(2, 1, 10), two_way(0, 2, 10)])
  expect balanced(town, [forward(0), forward(1), forward(2)])
    == [forward(0), backward(1), backward(2)]
}

test "each round keeps the duties legal and balanced, and adds no distance" (
  sketches: List<Sketch>,
  station: Junction,
) {
  town = model.sketched(sketches, station)
  due = model.due_streets(town)
  var longest = model.no_way
  for rounds in 0..4 {
    legs = balanced(town, due.map(street => forward(street)), rounds)
    expect legs[..due.size].map(leg => leg.street) == due and model.is_balanced(town, legs)
    expect legs.all(leg => model.end_of_drive(town, town.start_of(leg), [leg]) is not none)
    expect model.meters_of(town, legs) <= longest
    longest = model.meters_of(town, legs)
  }
}
