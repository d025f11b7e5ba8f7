// What the command prints.
import printf
import unicode
import ./budgets { Budget }
import ./cut_tours { CutTour }
import ./plans { Plan, Planner }
import ./surveys { Obstacle, Status }
import ./tours { Step, Tour }
import ./towns { Leg, Town }
import ./turns

pub fn of(town: Town, plan: Plan<Tour>) -> Text {
  nearest_first = plan.nearest_first.map(tour => tour_figures(town, tour))
  balanced = plan.balanced.map(tour => tour_figures(town, tour))
  [
    turn_list(town, turns.fork_legs(town), plan.tour.steps),
    coverage(town, plan.statuses),
    comparison(distance_columns, nearest_first, balanced, plan.winner),
  ].join("\n")
}

pub fn of_outings(town: Town, budget: Budget, plan: Plan<CutTour>) -> Text {
  nearest_first = plan.nearest_first.map(cut_tour => cut_tour_figures(town, cut_tour))
  balanced = plan.balanced.map(cut_tour => cut_tour_figures(town, cut_tour))
  [
    outing_lists(town, budget, plan.tour),
    coverage(town, plan.statuses),
    comparison(["Outings"] + distance_columns, nearest_first, balanced, plan.winner),
  ].join("\n")
}

// Each outing's title and turn list.
fn outing_lists(town: Town, budget: Budget, cut_tour: CutTour) -> Text {
  forks = turns.fork_legs(town)
  if cut_tour.outings.is_empty() { return turn_list(town, forks, []) }

  var lists = List<Text>()
  for index, outing in cut_tour.outings {
    name = "Outing {(index + 1).with_commas()} of {cut_tour.outings.size.with_commas()}"
    time = "{outing.minutes(town, budget).with_commas()} min"
    turn_lines = turn_list(town, forks, outing.steps)
    lists.push("{name}: {distance(outing.meters(town))}, {time}\n{turn_lines}")
  }

  lists.join("\n")
}

fn turn_list(town: Town, forks: Set<Leg>, steps: [Step]) -> Text {
  station = printf.replace_control_chars(town.junctions[town.station])
  if steps.is_empty() { return "There's nothing to inspect, so stay at {station}.\n" }

  var rows = List<List<Text>>()
  for index, line in turns.directions(town, forks, steps) {
    rows.push([
      "{index + 1}.",
      distance(line.meters),
      if line.is_inspection { "INSPECT" } else { "drive" },
      "{line.action} {line.street} to {line.junction}",
    ])
  }

  "Start at {station}.\n{unicode.format_table(rows, [:right, :right])}Finish at {station}.\n"
}

// Counts the streets that are inspected, and names each listed one that isn't.
fn coverage(town: Town, statuses: [Status]) -> Text {
  var rows = List<List<Text>>()
  for index, street in town.streets {
    :unreachable(obstacle) = statuses[index] else continue
    ends = "{town.junctions[street.from]} to {town.junctions[street.to]}"
    rows.push(["{street.name}, from {ends}", explain(obstacle)])
  }

  due = statuses.count(status => status is :due)
  summary = "Inspects {due.with_commas()} of {(due + rows.size).with_noun("listed street")}."
  if rows.is_empty() { return "{summary}\n" }
  "{summary} Out of reach:\n{unicode.format_table(rows, [])}"
}

fn explain(obstacle: Obstacle) -> Text {
  match obstacle {
    :closed => "closed"
    :too_narrow => "too narrow for the truck"
    :no_way_there => "no legal way there"
    :no_way_back => "no legal way back to the station"
    :too_far(minutes) => "too far for one outing (needs {minutes.with_commas()} min)"
  }
}

// A valid tour's length, and its cells in the comparison.
type Figures { meters: Int, cells: List<Text> }

const distance_columns: List<Text> = ["Total", "Inspecting", "Connecting", "Repeated"]

fn tour_figures(town: Town, tour: Tour) -> Figures {
  Figures { meters: tour.meters, cells: distance_cells(town, tour.meters, tour.steps) }
}

fn cut_tour_figures(town: Town, cut_tour: CutTour) -> Figures {
  steps = cut_tour.outings.flat_map(outing => outing.steps)
  cells = [cut_tour.outings.size.with_commas()] + distance_cells(town, cut_tour.meters, steps)
  Figures { meters: cut_tour.meters, cells }
}

fn distance_cells(town: Town, total: Int, steps: [Step]) -> List<Text> {
  inspecting = tours.meters_for(town, steps, :inspect)
  repeated = tours.meters_for(town, steps, :repeat)
  [distance(total), distance(inspecting), distance(total - inspecting), distance(repeated)]
}

fn comparison(
  columns: [Text],
  nearest_first: Figures?,
  balanced: Figures?,
  winner: Planner,
) -> Text {
  rows: List<List<Text>> = [
    ["Tour"] + columns,
    comparison_row(:nearest_first, nearest_first),
    comparison_row(:balanced, balanced),
  ]

  alignments = [unicode.Align.left] + List.filled(columns.size, unicode.Align.right)
  last_line = verdict(winner, nearest_first?.meters, balanced?.meters)
  "{unicode.format_table(rows, alignments)}{last_line}\n"
}

fn comparison_row(planner: Planner, checked: Figures?) -> List<Text> {
  figures = checked else return [title(planner), "invalid"]
  [title(planner)] + figures.cells
}

fn verdict(winner: Planner, nearest_first_meters: Int?, balanced_meters: Int?) -> Text {
  chosen = "The turn list follows the {title(winner)} tour"
  (some(one), some(other)) = (nearest_first_meters, balanced_meters)
    else return "{chosen}. The other broke a rule, which is a bug."
  if one == other { return "{chosen}. The other is just as long." }
  "{chosen}, which is {distance((one - other).abs())} shorter."
}

table title(planner: Planner) -> Text {
  :nearest_first => "nearest-first"
  :balanced      => "balanced"
}

fn distance(meters: Int) -> Text { "{meters.with_commas()} m" }
