import ./model { forward, listed, one_way, town_of, two_way }

test "the comparison says so when the old tour wins" {
  town = town_of([listed(one_way(0, 1, 1)), two_way(1, 0, 5), two_way(1, 0, 9)])
  statuses = surveys.survey(town)
  tour = Tour.of(town, statuses, [forward(0), forward(1)]) else panic("that's a tour")
  longer = Tour.of(town, statuses, [forward(0), forward(2)])
  plan = Plan { statuses, nearest_first: tour, balanced: longer, winner: :nearest_first, tour }
  expect verdict(plan) == "The turn list follows the nearest-first tour, which is 4 m shorter."
  expect comparison(town, Plan { ..plan, balanced: none }) == """
    Tour             Total  Inspecting  Connecting  Repeated
    nearest-first      6 m         1 m         5 m       0 m
    balanced       invalid
    The turn list follows the nearest-first tour. The other broke a rule, which is a bug.

    """
}
