import ./districts { Percent, Scale }
import ./driver
import ./expectations { both_tours }
import ./lookalikes
import ./model { Allowance, Junction, Sketch, forward, listed, one_way, town_of, two_way }
import ./outing_plans
import ./towns { Heading }

test "the comparison says so when the nearest-first tour wins" {
  town = town_of([listed(one_way(0, 1, 1)), two_way(1, 0, 5), two_way(1, 0, 9)])
  statuses = surveys.survey(town)
  tour = Tour.of(town, statuses, [forward(0), forward(1)]) else panic("that's a tour")
  longer = Tour.of(town, statuses, [forward(0), forward(2)])
  plan = Plan { statuses, nearest_first: tour, balanced: longer, winner: :nearest_first, tour }
  expect of(town, plan).lines().last()
    == "The turn list follows the nearest-first tour, which is 4 m shorter."
  expect of(town, Plan { ..plan, balanced: none }).split_text("\n\n").last() == """
    Tour             Total  Inspecting  Connecting  Repeated
    nearest-first      6 m         1 m         5 m       0 m
    balanced       invalid
    The turn list follows the nearest-first tour. The other broke a rule, which is a bug.

    """
}

fn expect_driver_follows(town: Town, printed: Str, steps: [Step]) {
  expect driver.follow(town, printed) == steps.map(step => driver.Pass {
    way: driver.way_of(town, step.leg),
    is_inspection: step.purpose is :inspect,
  })
}

// There are few names and headings in each town, so that its streets often look alike.
table Name | text: Str {
  prat     | "Prat"
  shouted  | "PRAT"
  colon    | "Colon"
  accented | "Colón"
}

type Course = usual | other | blank
data Signposted { sketch: Sketch, name: Name, course: Course }

fn signposted(streets: [Signposted], usual: Heading, other: Heading, station: Junction) -> Town {
  var town = model.sketched(streets.map(street => street.sketch), station)
  for index, drawn in streets {
    town.streets[index].name = drawn.name.text
    town.streets[index].heading = match drawn.course {
      :usual => usual
      :other => other
      :blank => none
    }
  }

  town
}

// The lines of a part of the report, without the padding that lines up their columns.
fn unpadded(part: Str) -> List<Text> { part.lines().map(line => line.words().list().join(" ")) }

// `too_far` has the minutes that each such street needs.
fn model_coverage(town: Town, too_far: Map<Size, Int> = Map()) -> List<Text> {
  due = model.due_streets(town).filter(street => not too_far.has(street))
  from_station = model.distances(town)[town.station]
  var missed = List<Text>()
  for index, street in town.streets {
    if not street.is_listed or due.has(index) { continue }
    ways = model.ways(town, street)
    reason = if too_far.get(index) is some(minutes) {
      "too far for one outing (needs {minutes.with_commas()} min)"
    } else if street.is_closed {
      "closed"
    } else if ways.is_empty() {
      "too narrow for the truck"
    } else if ways.all(((from, _)) => from_station[from] == model.no_way) {
      "no legal way there"
    } else {
      "no legal way back to the station"
    }

    missed.push("{street.name}, from J{street.from} to J{street.to} {reason}")
  }

  count = town.streets.count(street => street.is_listed)
  summary = "Inspects {due.size} of {count} listed street{if count == 1 { "" } else { "s" }}."
  [if missed.is_empty() { summary } else { "{summary} Out of reach:" }] + missed
}

fn model_row(town: Town, planner: Str, legs: [Leg]) -> Text {
  total = model.meters_of(town, legs)
  inspecting = model.meters_of(town, model.due_streets(town).map(street => forward(street)))
  distinct = model.meters_of(town, Set.of(legs.map(leg => forward(leg.street))).keys())
  amounts = [total, inspecting, total - inspecting, total - distinct]
  "{planner} {amounts.map(meters => "{meters.with_commas()} m").join(" ")}"
}

// `saving` is how much shorter the balanced tour is.
fn model_verdict(saving: Int, winner_of_a_tie: Str) -> Text {
  margin = "which is {saving.abs().with_commas()} m shorter"
  match saving.sign() {
    -1 => "The turn list follows the nearest-first tour, {margin}."
    0 => "The turn list follows the {winner_of_a_tie} tour. The other is just as long."
    else => "The turn list follows the balanced tour, {margin}."
  }
}

// Does what the command asks of a volunteer whose file has lookalikes.
fn with_lookalikes_renamed(take town: Town) -> Town {
  while lookalikes.find(town.streets) is some((_, later)) {
    town.streets[later].name = "Renamed{later}"
  }

  town
}

// Checks every line of the report on a town's plan, and returns the planner that won.
fn check_report(drawn: Town) -> Planner {
  town = with_lookalikes_renamed(drawn)
  plan = plans.make(town) else panic("there's no plan")
  [nearest_first, balanced] = both_tours(plan)
  (nearest_first_legs, balanced_legs) =
    (nearest_first.steps.map(step => step.leg), balanced.steps.map(step => step.leg))
  saving = model.meters_of(town, nearest_first_legs) - model.meters_of(town, balanced_legs)
  (winner, loser) = if saving < 0 { (nearest_first, balanced) } else { (balanced, nearest_first) }

  printed = of(town, plan)
  parts = printed.split_text("\n\n").list()
  expect parts.size == 3
  expect_driver_follows(town, parts[0], winner.steps)
  expect_driver_follows(
    town,
    turn_list(town, turns.fork_legs(town), loser.steps).trim(),
    loser.steps,
  )
  expect unpadded(parts[1]) == model_coverage(town)

  expect unpadded(parts[2]) == [
    "Tour Total Inspecting Connecting Repeated",
    model_row(town, "nearest-first", nearest_first_legs),
    model_row(town, "balanced", balanced_legs),
    model_verdict(saving, "balanced"),
  ]

  plan.winner
}

test "a drawn town's report is right, and a driver can follow either tour" (
  streets: List<Signposted>,
  usual: Heading,
  other: Heading,
  station: Junction,
) {
  _ = check_report(signposted(streets, usual, other, station))
}

test "a drawn district's report is right, and a driver can follow either tour" (
  scale: Scale,
  listed_share: Percent,
  seed: u64,
) {
  _ = check_report(districts.draw(5, 5, scale, listed_share, seed))
}

// The nearest-first tour wins a few of these, where little is listed.
test "the turn list follows the winner, in districts where each planner wins" {
  winners = List.filled_by(40, seed => check_report(districts.draw(8, 8, :blocks, 10, u64(seed))))
  expect winners.has(:nearest_first) and winners.has(:balanced)
}

fn model_title(town: Town, budget: Budget, number: Int, count: Int, steps: [Step]) -> Text {
  meters = model.meters_of(town, steps.map(step => step.leg))
  inspections = steps.filter(step => step.purpose is :inspect).map(step => step.leg)
  inspecting = model.meters_of(town, inspections)
  minutes = model.time_of(budget, inspecting, meters - inspecting).ceil_div(1000)
  "Outing {number} of {count}: {meters.with_commas()} m, {minutes.with_commas()} min"
}

fn all_legs(cut_tour: CutTour) -> List<Leg> {
  cut_tour.outings.flat_map(outing => outing.steps.map(step => step.leg))
}

// Checks every line of the report on a town's outings.
fn check_outings_report(drawn: Town, budget: Budget) {
  town = with_lookalikes_renamed(drawn)
  plan = outing_plans.make(town, budget) else panic("there's no plan")
  [nearest_first, balanced] = both_tours(plan)
  saving =
    model.meters_of(town, all_legs(nearest_first)) - model.meters_of(town, all_legs(balanced))
  has_nearest_first_fewer = nearest_first.outings.size < balanced.outings.size
  outings = if saving < 0 or (saving == 0 and has_nearest_first_fewer) {
    nearest_first.outings
  } else {
    balanced.outings
  }

  printed = of_outings(town, budget, plan)
  parts = printed.split_text("\n\n").list()
  expect parts.size == max(outings.size, 1) + 2
  if outings.is_empty() { expect_driver_follows(town, parts[0], []) }
  for index, outing in outings {
    (heading, some(lines)) = parts[index].cut('\n') else panic("an outing has no turn list")
    expect heading == model_title(town, budget, index + 1, outings.size, outing.steps)
    expect_driver_follows(town, lines, outing.steps)
  }

  expect unpadded(parts[parts.size - 2]) == model_coverage(town, model.far_streets(town, budget))

  near = model.with_only_near_listed(town, budget)
  expect unpadded(parts[parts.size - 1]) == [
    "Tour Outings Total Inspecting Connecting Repeated",
    model_row(near, "nearest-first {nearest_first.outings.size}", all_legs(nearest_first)),
    model_row(near, "balanced {balanced.outings.size}", all_legs(balanced)),
    model_verdict(saving, if has_nearest_first_fewer { "nearest-first" } else { "balanced" }),
  ]
}

test "a drawn town's outings are reported rightly, and a driver can follow each" (
  streets: List<Signposted>,
  usual: Heading,
  other: Heading,
  station: Junction,
  allowance: Allowance,
) {
  check_outings_report(signposted(streets, usual, other, station), allowance.budget())
}

test "a drawn district's outings are reported rightly, and a driver can follow each" (
  scale: Scale,
  listed_share: Percent,
  allowance: Allowance,
  seed: u64,
) {
  // An allowance is for streets of a few meters, so this gives a block the same share of it.
  drawn = allowance.budget()
  budget = if scale is :tied { drawn } else { Budget { ..drawn, minutes: 50 * drawn.minutes } }
  check_outings_report(districts.draw(5, 5, scale, listed_share, seed), budget)
}
