import ./model { backward, forward, listed, one_way, town_of, two_way }
import ./towns { Leg }

// Two listed dead ends from the station, and a one-way street beside the second.
fn check(minutes: budgets.Minutes, outings: [List<Step>]) -> CutTour? {
  town = town_of([listed(two_way(0, 1, 1_000)), listed(two_way(0, 2, 100)), one_way(0, 2, 10)])
  budget = Budget { minutes, inspect_pace: 30, drive_pace: 3 }
  CutTour.of(town, budget, surveys.survey(town), outings.map(steps => Outing { steps }))
}

fn inspect(leg: Leg) -> Step { Step { leg, purpose: :inspect } }
fn drive(leg: Leg) -> Step { Step { leg, purpose: :repeat } }
fn dead_end(street: Size) -> List<Step> { [inspect(forward(street)), drive(backward(street))] }

test "each outing has to fit" {
  expect check(33, [dead_end(0), dead_end(1)])?.meters == 2_200
  expect check(32, [dead_end(0), dead_end(1)]) is none
  expect check(37, [dead_end(0) + dead_end(1)])?.meters == 2_200
  expect check(36, [dead_end(0) + dead_end(1)]) is none
}

test "a street may be driven before it's inspected" {
  expect check(33, [dead_end(0), [drive(forward(1)), inspect(backward(1))]]) is not none
}

test "outings that break any other rule are refused" {
  second: List<Step> = each(
    [inspect(forward(1))],                        // doesn't come back
    [inspect(backward(1))],                       // starts somewhere else
    [inspect(forward(1)), drive(backward(2))],    // the wrong way
    [drive(forward(1)), drive(backward(1))],      // no inspection
    [inspect(forward(1)), inspect(backward(1))],  // two inspections
    dead_end(1) + dead_end(0),                    // repeats the first outing's inspection
    [inspect(forward(2)), inspect(backward(1))],  // inspects a street that isn't due
    dead_end(1) + dead_end(3),                    // no such street
  )

  expect check(100, [dead_end(0), second]) is none
}
