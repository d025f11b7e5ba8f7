import ./model { Allowance, Junction, Sketch, backward, forward, listed, one_way, town_of, two_way }

test "a street is too far only if it is in both directions, and needs the quicker one's time" {
  // A one-way street leads out to junction 1, and another leads home from junction 2.
  town = town_of([one_way(0, 1, 1_000), listed(two_way(2, 1, 100)), one_way(2, 0, 1_000)])
  drives = StationDrives.of(town)
  enough = Budget { minutes: 9, inspect_pace: 30, drive_pace: 3 }
  expect fits_alone(town, enough, drives, backward(1))
  expect not fits_alone(town, enough, drives, forward(1))
  expect survey(town, enough, drives)[1] == :due
  expect survey(town, Budget { ..enough, minutes: 8 }, drives)[1] == :unreachable(:too_far(9))
}

test "the streets that are too far are the model's, and the others keep their status" (
  sketches: List<Sketch>,
  station: Junction,
  allowance: Allowance,
) {
  (town, budget) = (model.sketched(sketches, station), allowance.budget())
  too_far = model.far_streets(town, budget)
  usual = surveys.survey(town)
  for street, status in survey(town, budget, StationDrives.of(town)) {
    expected: Status = if too_far.get(street) is some(needed) {
      :unreachable(:too_far(needed))
    } else {
      usual[street]
    }

    expect status == expected
  }
}
