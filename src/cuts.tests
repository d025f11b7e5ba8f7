// At these paces, each meter takes a minute.
fn within(minutes: budgets.Minutes) -> Budget {
  Budget { minutes, inspect_pace: 1_000, drive_pace: 1_000 }
}

// A loop of 1 m that begins and ends at the station.
const at_station = Stop { meters: 1, out: 0, link: 0, home: 0 }

test "where the cuts make no difference, the earlier outings get the most stops" {
  expect best(within(5), List.filled(12, at_station)) == [(0, 5), (5, 10), (10, 12)]
  expect best(within(5), []) == []
}

test "the first outing isn't filled if that would add distance" {
  away = Stop { meters: 1, out: 2, link: 0, home: 2 }
  expect best(within(6), [at_station, Stop { ..away, link: 2 }, away]) == [(0, 1), (1, 3)]
}

test "fewer outings come before less distance" {
  away = Stop { meters: 2, out: 1, link: 0, home: 1 }
  near = Stop { ..at_station, meters: 2 }
  stops = [near, Stop { ..away, link: 1 }, away, Stop { ..near, link: 1 }]

  // Three outings could do with 2 m of driving, where these two have 4 m.
  expect best(within(6), stops) == [(0, 2), (2, 4)]
}

test "a long order is cut quickly, even where many stops fit in one outing" {
  budget = Budget { minutes: 100, inspect_pace: 1, drive_pace: 1 }
  expect best(budget, List.filled(150_000, at_station)) == [(0, 100_000), (100_000, 150_000)]
}
