import ./model { backward, forward, town_of, two_way }
import ./towns { Street }

fn named(name: Str, from: Size, to: Size, heading: Heading?) -> Street {
  Street { ..two_way(from, to, 100), name, heading }
}

test "a turn comes from the two headings" {
  var words = List<Str>()
  for heading in Heading.all {
    town = town_of([named("A", 0, 1, :west), named("B", 1, 2, heading)])
    words.push(between(town, forward(0), forward(1)).name)
  }

  expect words.join(" ") == "right sharp_right around sharp_left left bear_left straight bear_right"
}

test "a street that's driven backward has the opposite heading" {
  town = town_of([named("A", 1, 0, :south), named("B", 1, 2, :east)])
  expect between(town, backward(0), forward(1)) == :right
  expect between(town, backward(1), forward(0)) == :left
}

fn lines_of(town: Town, steps: [Step]) -> List<Text> {
  directions(town, fork_legs(town), steps).map(line => {
    "{line.action} {line.street} to {line.junction}, {line.meters}, {line.is_inspection}"
  })
}

test "going straight on is one line, until the name or the job changes" {
  town = town_of([
    named("A", 0, 1, :east),
    named("A", 1, 2, :east),
    named("A", 2, 3, :east),
    named("B", 3, 4, :east),
  ])

  steps = [
    Step { leg: forward(0), purpose: :inspect },
    Step { leg: forward(1), purpose: :inspect },
    Step { leg: forward(2), purpose: :connect },
    Step { leg: forward(3), purpose: :connect },
    Step { leg: backward(3), purpose: :repeat },
  ]

  expect lines_of(town, steps) == [
    "Head east on A to J2, 200, true",
    "Continue on A to J3, 100, false",
    "Continue on B to J4, 100, false",
    "Turn around onto B to J3, 100, false",
  ]
}

test "without headings, every junction is named" {
  town = town_of([named("A", 0, 1, none), named("A", 1, 2, none)])
  steps = [forward(0), forward(1), backward(1)].map(leg => Step { leg, purpose: :connect })
  expect lines_of(town, steps) == [
    "Take A to J1, 100, false",
    "Take A to J2, 100, false",
    "Turn around onto A to J1, 100, false",
  ]
}

fn inspecting(legs: [Leg]) -> List<Step> { legs.map(leg => Step { leg, purpose: :inspect }) }

test "a line ends before it would come to the same junction twice" {
  town = town_of([named("A", 0, 1, :east), named("A", 1, 1, :east)])
  expect lines_of(town, inspecting([forward(0), forward(1)]))
    == ["Head east on A to J1, 100, true", "Continue on A to J1, 100, true"]
}

test "where a street forks, the branch gets a line of its own" {
  ends = [(0, 1), (1, 2), (2, 4), (1, 3), (3, 4)]
  town = town_of(ends.map(((from, to)) => named("A", from, to, :east)))
  expect lines_of(town, inspecting([forward(0), forward(3), forward(4)])) == [
    "Head east on A to J1, 100, true",
    "Continue on A to J3, 100, true",
    "Continue on A to J4, 100, true",
  ]
}

test "a branch with no heading makes a fork too" {
  town = town_of([named("A", 0, 1, :east), named("A", 1, 2, :east), named("A", 1, 3, none)])
  expect lines_of(town, inspecting([forward(0), forward(1)]))
    == ["Head east on A to J1, 100, true", "Continue on A to J2, 100, true"]
}

test "the oncoming side of a divided avenue isn't a fork" {
  sides = [(0, 1, Heading.east), (1, 2, :east), (2, 1, :west), (1, 0, :west)]
  town = town_of(sides.map(((from, to, heading)) => Street {
    ..named("A", from, to, heading),
    is_one_way: true,
  }))

  expect lines_of(town, inspecting([forward(0), forward(1), forward(2), forward(3)]))
    == ["Head east on A to J2, 200, true", "Turn around onto A to J0, 200, true"]
}

test "after a street with no heading, the next one's is given" {
  town =
    town_of([named("A", 0, 1, none), named("B", 1, 2, :northeast), named("B", 1, 2, :southeast)])
  expect lines_of(town, inspecting([forward(0), forward(2)]))
    == ["Take A to J1, 100, true", "Head southeast on B to J2, 100, true"]
}
