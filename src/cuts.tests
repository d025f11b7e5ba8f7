import ./districts
import ./expectations { both_tours, expect_best_cuts }
import ./model { Allowance, Junction, Sketch, backward, forward, listed, one_way, town_of, two_way }
import ./plans
import ./slow_cuts
import ./surveys

// At these paces, each meter takes a minute.
fn within(minutes: budgets.Minutes) -> Budget {
  Budget { minutes, inspect_pace: 1_000, drive_pace: 1_000 }
}

// A loop of 1 m that begins and ends at the station.
const at_station = Stop { meters: 1, out: 0, link: 0, home: 0 }

test "where the cuts make no difference, the earlier outings get the most stops" {
  expect best_ranges(within(5), List.filled(12, at_station)) == [(0, 5), (5, 10), (10, 12)]
  expect best_ranges(within(5), []) == []
}

test "the first outing isn't filled if that would add distance" {
  away = Stop { meters: 1, out: 2, link: 0, home: 2 }
  expect best_ranges(within(6), [at_station, Stop { ..away, link: 2 }, away]) == [(0, 1), (1, 3)]
}

test "fewer outings come before less distance" {
  away = Stop { meters: 2, out: 1, link: 0, home: 1 }
  near = Stop { ..at_station, meters: 2 }
  stops = [near, Stop { ..away, link: 1 }, away, Stop { ..near, link: 1 }]

  // Three outings could do with 2 m of driving, where these two have 4 m.
  expect best_ranges(within(6), stops) == [(0, 2), (2, 4)]
}

test "a long order is cut quickly, even where many stops fit in one outing" {
  budget = Budget { minutes: 100, inspect_pace: 1, drive_pace: 1 }
  expect best_ranges(budget, List.filled(150_000, at_station)) == [(0, 100_000), (100_000, 150_000)]
}

fn cut(town: Town, minutes: budgets.Minutes, legs: [Leg]) -> List<List<(Leg, tours.Purpose)>> {
  tour = Tour.of(town, surveys.survey(town), legs) else panic("that's a tour")
  budget = Budget { minutes, inspect_pace: 30, drive_pace: 3 }
  outings(town, budget, StationDrives.of(town), tour)
    .map(outing => outing.steps.map(step => (step.leg, step.purpose)))
}

test "a street keeps its direction, unless it fits alone only in the other" {
  // The station has short one-way streets to junction 1 and from junction 2, and a long way to 2.
  town = town_of([
    one_way(0, 1, 100),
    listed(two_way(2, 1, 100)),
    one_way(2, 0, 100),
    one_way(0, 2, 900),
  ])

  tour = [forward(3), forward(1), backward(1), forward(2)]
  expect cut(town, 4, tour)
    == [[(forward(0), :connect), (backward(1), :inspect), (forward(2), :connect)]]

  // Here the truck drives along the street both before and after it inspects it.
  expect cut(town, 5, tour) == [
    [
      (forward(0), :connect),
      (backward(1), :repeat),
      (forward(1), :inspect),
      (backward(1), :repeat),
      (forward(2), :connect),
    ],
  ]
}

fn check_cuts(drawn: Town, budget: Budget) {
  town = model.with_only_near_listed(slow_cuts.with_few_due(drawn), budget)
  for tour in both_tours(plans.make(town)) {
    expect_best_cuts(town, budget, tour, outings(town, budget, StationDrives.of(town), tour))
  }
}

test "a drawn town's tours are cut in the best way" (
  sketches: List<Sketch>,
  station: Junction,
  allowance: Allowance,
) {
  check_cuts(model.sketched(sketches, station), allowance.budget())
}

test "a drawn district's tours are cut in the best way" (allowance: Allowance, seed: u64) {
  check_cuts(districts.draw(4, 4, :tied, 40, seed), allowance.budget())
}
