import ./districts { Percent, Scale }
import ./driver
import ./lookalikes
import ./model { Junction, Sketch, forward, listed, one_way, town_of, two_way }
import ./towns { Heading, Leg }

test "the comparison says so when the old tour wins" {
  town = town_of([listed(one_way(0, 1, 1)), two_way(1, 0, 5), two_way(1, 0, 9)])
  statuses = surveys.survey(town)
  tour = Tour.of(town, statuses, [forward(0), forward(1)]) else panic("that's a tour")
  longer = Tour.of(town, statuses, [forward(0), forward(2)])
  plan = Plan { statuses, nearest_first: tour, balanced: longer, winner: :nearest_first, tour }
  expect verdict(plan) == "The turn list follows the nearest-first tour, which is 4 m shorter."
  expect comparison(town, Plan { ..plan, balanced: none }) == """
    Tour             Total  Inspecting  Connecting  Repeated
    nearest-first      6 m         1 m         5 m       0 m
    balanced       invalid
    The turn list follows the nearest-first tour. The other broke a rule, which is a bug.

    """
}

fn expect_driver_follows(town: Town, printed: Str, tour: Tour) {
  expect driver.follow(town, printed) == tour.steps.map(step => driver.Pass {
    way: driver.way_of(town, step.leg),
    is_inspection: step.purpose is :inspect,
  })
}

// There are few names and headings in each town, so that its streets often look alike.
table Name | text: Str {
  prat     | "Prat"
  shouted  | "PRAT"
  colon    | "Colon"
  accented | "Colón"
}

type Course = usual | other | blank
data Signposted { sketch: Sketch, name: Name, course: Course }

fn signposted(streets: [Signposted], usual: Heading, other: Heading, station: Junction) -> Town {
  var town = model.sketched(streets.map(street => street.sketch), station)
  for index, drawn in streets {
    town.streets[index].name = drawn.name.text
    town.streets[index].heading = match drawn.course {
      :usual => usual
      :other => other
      :blank => none
    }
  }

  town
}

// The lines of a part of the report, without the padding that lines up their columns.
fn unpadded(part: Str) -> List<Text> { part.lines().map(line => line.words().list().join(" ")) }

fn model_coverage(town: Town) -> List<Text> {
  due = model.due_streets(town)
  from_station = model.distances(town)[town.station]
  var missed = List<Text>()
  for index, street in town.streets {
    if not street.is_listed or due.has(index) { continue }
    ways = model.ways(town, street)
    reason = if ways.is_empty() {
      "too narrow for the truck"
    } else if ways.all(((from, _)) => from_station[from] == model.no_way) {
      "no legal way there"
    } else {
      "no legal way back to the station"
    }

    missed.push("{street.name}, from J{street.from} to J{street.to} {reason}")
  }

  count = town.streets.count(street => street.is_listed)
  summary = "Inspects {due.size} of {count} listed street{if count == 1 { "" } else { "s" }}."
  [if missed.is_empty() { summary } else { "{summary} Out of reach:" }] + missed
}

fn model_row(town: Town, planner: Str, legs: [Leg]) -> Text {
  total = model.meters_of(town, legs)
  inspecting = model.meters_of(town, model.due_streets(town).map(street => forward(street)))
  distinct = model.meters_of(town, Set.of(legs.map(leg => forward(leg.street))).keys())
  amounts = [total, inspecting, total - inspecting, total - distinct]
  "{planner} {amounts.map(meters => "{meters.with_commas()} m").join(" ")}"
}

// Does what the command asks of a volunteer whose file has lookalikes.
fn with_lookalikes_renamed(take town: Town) -> Town {
  while lookalikes.find(town.streets) is some((_, later)) {
    town.streets[later].name = "Renamed{later}"
  }

  town
}

// Checks every line of the report on a town's plan, and returns the planner that won.
fn check_report(drawn: Town) -> Planner {
  town = with_lookalikes_renamed(drawn)
  plan = plans.make(town) else panic("there's no plan")
  (some(first), some(second)) = (plan.nearest_first, plan.balanced) else panic("a tour is invalid")
  (old_legs, new_legs) = (first.steps.map(step => step.leg), second.steps.map(step => step.leg))
  saving = model.meters_of(town, old_legs) - model.meters_of(town, new_legs)
  (winner, loser) = if saving < 0 { (first, second) } else { (second, first) }

  printed = of(town, plan)
  parts = printed.split_text("\n\n").list()
  expect parts.size == 3
  expect_driver_follows(town, parts[0], winner)
  expect_driver_follows(town, turn_list(town, loser).trim(), loser)
  expect unpadded(parts[1]) == model_coverage(town)

  margin = "which is {saving.abs().with_commas()} m shorter"
  expect unpadded(parts[2]) == [
    "Tour Total Inspecting Connecting Repeated",
    model_row(town, "nearest-first", old_legs),
    model_row(town, "balanced", new_legs),
    match saving.sign() {
      -1 => "The turn list follows the nearest-first tour, {margin}."
      0 => "The turn list follows the balanced tour. The other is just as long."
      else => "The turn list follows the balanced tour, {margin}."
    },
  ]

  plan.winner
}

test "a drawn town's report is right, and a driver can follow either tour" (
  streets: List<Signposted>,
  usual: Heading,
  other: Heading,
  station: Junction,
) {
  _ = check_report(signposted(streets, usual, other, station))
}

test "a drawn district's report is right, and a driver can follow either tour" (
  scale: Scale,
  listed_share: Percent,
  seed: u64,
) {
  _ = check_report(districts.draw(5, 5, scale, listed_share, seed))
}

// The old tour wins a few of these, where little is listed.
test "the turn list follows the winner, in districts where each planner wins" {
  winners = List.filled_by(40, seed => check_report(districts.draw(8, 8, :blocks, 10, u64(seed))))
  expect winners.has(:nearest_first) and winners.has(:balanced)
}
