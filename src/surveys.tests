import ./model { Junction, Sketch, closed, listed, narrow, one_way, town_of, two_way }

test "a listed street is due, or has a reason not to be" {
  town = town_of([
    two_way(0, 1, 1),
    listed(one_way(1, 0, 1)),
    listed(narrow(two_way(1, 2, 1))),
    listed(two_way(2, 3, 1)),
    listed(one_way(4, 0, 1)),
    listed(one_way(1, 5, 1)),
    listed(two_way(6, 5, 1)),
  ])

  expect survey(town) == [
    :unlisted,
    :due,
    :unreachable(:too_narrow),
    :unreachable(:no_way_there),
    :unreachable(:no_way_there),
    :unreachable(:no_way_back),
    :unreachable(:no_way_back),
  ]
}

test "a closed street is out of reach if it's listed, and so is one that lies beyond it" {
  town = town_of([
    closed(two_way(0, 1, 1)),
    listed(closed(two_way(0, 2, 1))),
    listed(closed(narrow(two_way(3, 4, 1)))),
    listed(two_way(1, 2, 1)),
  ])

  expect survey(town)
    == [:unlisted, :unreachable(:closed), :unreachable(:closed), :unreachable(:no_way_there)]
}

test "the due streets are the model's" (sketches: List<Sketch>, station: Junction) {
  town = model.sketched(sketches, station)
  due = model.due_streets(town)
  for street, status in survey(town) { expect (status is :due) == due.has(street) }
  expect due_legs(survey(town)) == due.map(street => model.forward(street))
}
