import ./districts
import ./model { Allowance, Junction, Sketch, backward, forward, listed, one_way, town_of, two_way }
import ./plans
import ./slow_cuts
import ./surveys

fn split(town: Town, minutes: budgets.Minutes, legs: [Leg]) -> List<List<(Leg, tours.Purpose)>> {
  tour = Tour.of(town, surveys.survey(town), legs) else panic("that's a tour")
  budget = Budget { minutes, inspect_pace: 30, drive_pace: 3 }
  outings(town, budget, StationDrives.of(town), tour)
    .map(outing => outing.steps.map(step => (step.leg, step.purpose)))
}

test "a street keeps its direction, unless it fits alone only in the other" {
  // The station has short one-way streets to junction 1 and from junction 2, and a long way to 2.
  town = town_of([
    one_way(0, 1, 100),
    listed(two_way(2, 1, 100)),
    one_way(2, 0, 100),
    one_way(0, 2, 900),
  ])

  tour = [forward(3), forward(1), backward(1), forward(2)]
  expect split(town, 4, tour)
    == [[(forward(0), :connect), (backward(1), :inspect), (forward(2), :connect)]]

  // Here the truck drives along the street both before and after it inspects it.
  expect split(town, 5, tour) == [
    [
      (forward(0), :connect),
      (backward(1), :repeat),
      (forward(1), :inspect),
      (backward(1), :repeat),
      (forward(2), :connect),
    ],
  ]
}

// Compares the outings for each of a town's tours with the best of all the ways to cut it.
fn check_cuts(drawn: Town, budget: Budget) {
  town = model.with_only_near_listed(slow_cuts.with_few_due(drawn), budget)
  plan = plans.make(town) else panic("there's no plan")
  for checked in [plan.nearest_first, plan.balanced] {
    tour = checked else panic("a tour is invalid")
    actual = outings(town, budget, StationDrives.of(town), tour)
    for outing in actual {
      expect model.end_of_drive(town, town.station, outing.steps.map(step => step.leg))
        == town.station
    }

    expect actual.map(outing => slow_cuts.outline(town, outing.steps))
      == slow_cuts.best(town, budget, tour.steps)
  }
}

test "a drawn town's tours are cut in the best way" (
  sketches: List<Sketch>,
  station: Junction,
  allowance: Allowance,
) {
  check_cuts(model.sketched(sketches, station), allowance.budget())
}

test "a drawn district's tours are cut in the best way" (allowance: Allowance, seed: u64) {
  check_cuts(districts.draw(4, 4, :tied, 40, seed), allowance.budget())
}
