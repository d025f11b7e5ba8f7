import ./expectations { both_tours }
import ./model { Junction, Sketch, backward, closed, forward, listed, one_way, town_of, two_way }

fn winner_of(town: Town, nearest_first: [Leg], balanced: [Leg]) -> Planner? {
  statuses = surveys.survey(town)
  checked = [nearest_first, balanced].map(legs => Tour.of(town, statuses, legs))
  choose(statuses, checked[0], checked[1], is_shorter)?.winner
}

test "the shorter valid tour wins" {
  town = town_of([listed(one_way(0, 1, 1)), two_way(1, 0, 5), two_way(1, 0, 9)])
  short = [forward(0), forward(1)]
  long = [forward(0), forward(2)]
  illegal = [forward(0), backward(0)]  // This is the shortest of all.

  expect winner_of(town, long, short) == :balanced
  expect winner_of(town, short, long) == :nearest_first
  expect winner_of(town, short, short) == :balanced
  expect winner_of(town, illegal, long) == :balanced
  expect winner_of(town, long, illegal) == :nearest_first
  expect winner_of(town, illegal, illegal) is none
}

test "both planners pass the checks, and each due street is inspected once" (
  sketches: List<Sketch>,
  station: Junction,
) {
  town = model.sketched(sketches, station)
  plan = make(town) else panic("there's no plan")
  [nearest_first, balanced] = both_tours(plan)
  expect plan.tour.meters == min(nearest_first.meters, balanced.meters)

  inspections = plan.tour.steps.filter(step => step.purpose is :inspect)
  expect inspections.map(step => step.leg.street).sorted() == model.due_streets(town)
}

test "a short but illegal tour from the C module is never driven" {
  town = town_of([listed(one_way(0, 1, 1)), two_way(1, 0, 5)])
  Pathfinder.nearest_first_tour.answer_next([forward(0), backward(0)])
  plan = make(town) else panic("there's no plan")
  expect plan.nearest_first is none and plan.winner is :balanced
  expect plan.tour.steps.map(step => step.leg) == [forward(0), forward(1)]
}

test "a tour from the C module that takes a closed street is never driven" {
  town = town_of([listed(one_way(0, 1, 1)), two_way(1, 0, 5), closed(two_way(1, 0, 1))])
  Pathfinder.nearest_first_tour.answer_next([forward(0), forward(2)])
  plan = make(town) else panic("there's no plan")
  expect plan.nearest_first is none
  expect plan.tour.steps.map(step => step.leg) == [forward(0), forward(1)]
}
