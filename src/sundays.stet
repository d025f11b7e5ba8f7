// Has both tours planned and cut into outings, and chooses between them.
import ./budgets { Budget }
import ./far_streets
import ./plans { Planner }
import ./schedules { Schedule }
import ./split_tour
import ./station_drives { StationDrives }
import ./surveys { Status }
import ./tours { Tour }
import ./towns { Town }

// A planner's schedule is none if its tour broke a rule, either before it was cut or after.
pub data Plan {
  statuses: List<Status>,
  nearest_first: Schedule?,
  balanced: Schedule?,
  winner: Planner,
  schedule: Schedule,
}

// Returns none if neither tour gives a valid schedule, which takes a bug.
pub fn make(town: Town, budget: Budget) -> Plan? {
  drives = StationDrives.of(town)
  statuses = far_streets.survey(town, budget, drives)
  uncut = try plans.make(with_only_due_listed(town, statuses))
  nearest_first = cut(town, budget, drives, statuses, uncut.nearest_first)
  balanced = cut(town, budget, drives, statuses, uncut.balanced)
  choose(statuses, nearest_first, balanced)
}

fn with_only_due_listed(take town: Town, statuses: [Status]) -> Town {
  for street, status in statuses { town.streets[street].is_listed = status is :due }
  town
}

fn cut(
  town: Town,
  budget: Budget,
  drives: StationDrives,
  statuses: [Status],
  tour: Tour?,
) -> Schedule? {
  Schedule.of(town, budget, statuses, split_tour.outings(town, budget, drives, try tour))
}

// Chooses the shorter valid schedule. A tie goes to fewer outings, and then to the balanced one.
fn choose(statuses: [Status], nearest_first: Schedule?, balanced: Schedule?) -> Plan? {
  if balanced is some(schedule) and not (nearest_first is some(rival) and beats(rival, schedule)) {
    return Plan { statuses, nearest_first, balanced, winner: :balanced, schedule }
  }

  Plan { statuses, nearest_first, balanced, winner: :nearest_first, schedule: try nearest_first }
}

fn beats(a: Schedule, b: Schedule) -> Bool {
  (a.meters, a.outings.size) < (b.meters, b.outings.size)
}
