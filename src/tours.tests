import ./model { backward, forward, listed, narrow, one_way, town_of, two_way }

// A triangle from the station, with a narrow shortcut beside its last side.
fn triangle() -> Town {
  town_of([
    two_way(0, 1, 1),
    listed(two_way(1, 2, 10)),
    one_way(2, 0, 100),
    narrow(two_way(2, 0, 1)),
  ])
}

fn check(legs: [Leg]) -> Tour? { Tour.of(triangle(), surveys.survey(triangle()), legs) }

test "a listed street is inspected on its first pass only" {
  tour = check([forward(0), forward(1), backward(1), backward(0)]) else panic("that's a tour")
  expect tour.steps.map(step => step.purpose) == [:connect, :inspect, :repeat, :repeat]
  expect tour.meters == 22
  expect meters_for(triangle(), tour.steps, :inspect) == 10
  expect meters_for(triangle(), tour.steps, :repeat) == 11
}

test "a drive that breaks any rule is refused" {
  expect check([forward(0), forward(1), forward(2)]) is not none
  expect check([backward(2), backward(1), backward(0)]) is none  // the wrong way
  expect check([forward(0), forward(1), forward(3)]) is none     // too narrow
  expect check([forward(0), backward(0)]) is none                // no inspection
  expect check([forward(0), forward(1)]) is none                 // doesn't come back
  expect check([forward(1), forward(2)]) is none                 // starts somewhere else
  expect check([forward(0), backward(1), backward(0)]) is none   // a gap
  expect check([forward(0), forward(1), forward(4)]) is none     // no such street
}

test "with nothing due, staying at the station is a tour" {
  town = town_of([two_way(0, 1, 1)])
  expect Tour.of(town, surveys.survey(town), [])?.meters == 0
}
