// What the tests of several modules expect of the program's answers. The right answers come from
// model and slow_cuts.
import ./budgets { Budget }
import ./cut_tours { Outing }
import ./model
import ./plans { Plan }
import ./slow_cuts
import ./tours { Tour }
import ./towns { Leg, Town }

// Returns the nearest-first tour and then the balanced one. The test fails unless both are valid.
pub fn both_tours<T: Copy>(made: Plan<T>?) -> [T; 2] {
  plan = made else panic("there's no plan")
  nearest_first = plan.nearest_first else panic("the nearest-first tour is invalid")
  balanced = plan.balanced else panic("the balanced tour is invalid")
  [nearest_first, balanced]
}

// `meters` is the model's distance between the two junctions.
pub fn expect_shortest(town: Town, from: Size, to: Size, drive: List<Leg>?, meters: Int) {
  expect (drive is none) == (meters == model.no_way)
  legs = drive else return
  expect model.end_of_drive(town, from, legs) == to and model.meters_of(town, legs) == meters
}

// The outings have to be legal round trips, and the best of all the ways to cut the tour.
pub fn expect_best_cuts(town: Town, budget: Budget, tour: Tour, outings: [Outing]) {
  for outing in outings {
    expect model.end_of_drive(town, town.station, outing.steps.map(step => step.leg))
      == town.station
  }

  expect outings.map(outing => slow_cuts.outline(town, outing.steps))
    == slow_cuts.best(town, budget, tour.steps)
}
