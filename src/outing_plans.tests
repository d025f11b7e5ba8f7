import ./cut_tours { Outing }
import ./districts
import ./expectations { both_tours, expect_best_cuts }
import ./model { Allowance, Junction, Sketch, backward, forward, listed, one_way, town_of, two_way }
import ./old_module { Pathfinder }
import ./slow_cuts
import ./tours { Step }

const a_day = Budget { minutes: 480, inspect_pace: 30, drive_pace: 3 }

// A cut tour whose outings each go this many times around a loop of 1 m, where nothing is due.
fn laps(counts: [Size]) -> CutTour? {
  lap = Step { leg: forward(0), purpose: :repeat }
  outings = counts.map(count => Outing { steps: List.filled(count, lap) })
  CutTour.of(town_of([two_way(0, 0, 1)]), a_day, [:unlisted], outings)
}

fn winner_of(nearest_first: CutTour?, balanced: CutTour?) -> plans.Planner? {
  plans.choose([], nearest_first, balanced, beats)?.winner
}

test "the shorter valid cut tour wins, then the one with fewer outings, then the balanced one" {
  expect winner_of(laps([1, 1]), laps([3])) == :nearest_first
  expect winner_of(laps([3]), laps([1, 1])) == :balanced
  expect winner_of(laps([2]), laps([1, 1])) == :nearest_first
  expect winner_of(laps([1, 1]), laps([2])) == :balanced
  expect winner_of(laps([2]), laps([2])) == :balanced
  expect winner_of(none, laps([2])) == :balanced
  expect winner_of(laps([2]), none) == :nearest_first
  expect winner_of(none, none) is none
}

fn check_plan(drawn: Town, budget: Budget) {
  town = slow_cuts.with_few_due(drawn)
  uncut = both_tours(plans.make(model.with_only_near_listed(town, budget)))
  for planner, cut_tour in both_tours(make(town, budget)) {
    expect_best_cuts(town, budget, uncut[planner], cut_tour.outings)
  }
}

test "a drawn town's tours are planned without the streets that are too far, and then cut" (
  sketches: List<Sketch>,
  station: Junction,
  allowance: Allowance,
) {
  check_plan(model.sketched(sketches, station), allowance.budget())
}

test "a drawn district's tours are planned and cut in the same way" (
  allowance: Allowance,
  seed: u64,
) {
  check_plan(districts.draw(4, 4, :tied, 40, seed), allowance.budget())
}

test "an illegal tour from the C module isn't cut" {
  town = town_of([listed(one_way(0, 1, 1)), two_way(1, 0, 5)])
  Pathfinder.nearest_first_tour.answer_next([forward(0), backward(0)])
  plan = make(town, a_day) else panic("there's no plan")
  expect plan.nearest_first is none and plan.winner is :balanced
}

test "an illegal drive from the C module never reaches an outing" {
  town = town_of([listed(one_way(0, 1, 1)), listed(one_way(0, 1, 1)), two_way(1, 0, 5)])
  (drives, statuses) = (StationDrives.of(town), surveys.survey(town))
  tour = Tour.of(town, statuses, [forward(0), forward(2), forward(1), forward(2)])
  expect cut(town, a_day, drives, statuses, tour)?.meters == 12

  Pathfinder.drive.answer_next(some([]))
  Pathfinder.drive.answer_next(some([backward(0)]))
  expect cut(town, a_day, drives, statuses, tour) is none
}
