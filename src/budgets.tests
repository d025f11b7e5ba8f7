test "an outing fits up to its exact time, which is printed rounded up" {
  budget = Budget { minutes: 33, inspect_pace: 30, drive_pace: 3 }
  expect budget.allows(1_000, 1_000) and budget.minutes_for(1_000, 1_000) == 33
  expect not budget.allows(1_000, 1_001) and budget.minutes_for(1_000, 1_001) == 34
  expect budget.minutes_for(10, 10) == 1  // The sum is rounded, and not its parts.
}

test "a drive along 100,000 of the longest streets is timed at the slowest pace" {
  budget = Budget { minutes: 100_000, inspect_pace: 100_000, drive_pace: 100_000 }
  expect budget.minutes_for(1, 429_496_729_500_000) == 42_949_672_950_000_100
}
