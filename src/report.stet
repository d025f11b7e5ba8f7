// What the command prints.
import printf
import unicode
import ./plans { Plan, Planner }
import ./surveys { Obstacle, Status }
import ./tours { Tour }
import ./towns { Town }
import ./turns

pub fn of(town: Town, plan: Plan) -> Text {
  [turn_list(town, plan.tour), coverage(town, plan.statuses), comparison(town, plan)].join("\n")
}

fn turn_list(town: Town, tour: Tour) -> Text {
  station = printf.replace_control_chars(town.junctions[town.station])
  if tour.steps.is_empty() { return "There's nothing to inspect, so stay at {station}.\n" }

  var rows = List<List<Text>>()
  for index, line in turns.directions(town, tour.steps) {
    rows.push([
      "{index + 1}.",
      distance(line.meters),
      if line.is_inspection { "INSPECT" } else { "drive" },
      "{line.action} {line.street} to {line.junction}",
    ])
  }

  "Start at {station}.\n{unicode.format_table(rows, [:right, :right])}Finish at {station}.\n"
}

// Counts the streets that are inspected, and names each listed one that isn't.
fn coverage(town: Town, statuses: [Status]) -> Text {
  var rows = List<List<Text>>()
  for index, street in town.streets {
    :unreachable(obstacle) = statuses[index] else continue
    ends = "{town.junctions[street.from]} to {town.junctions[street.to]}"
    rows.push(["{street.name}, from {ends}", explain(obstacle)])
  }

  due = statuses.count(status => status is :due)
  summary = "Inspects {due.with_commas()} of {(due + rows.size).with_noun("listed street")}."
  if rows.is_empty() { return "{summary}\n" }
  "{summary} Out of reach:\n{unicode.format_table(rows, [])}"
}

fn explain(obstacle: Obstacle) -> Text {
  match obstacle {
    :too_narrow => "too narrow for the truck"
    :no_way_there => "no legal way there"
    :no_way_back => "no legal way back to the station"
    :too_far(minutes) => "too far for one outing (needs {minutes.with_commas()} min)"
  }
}

fn comparison(town: Town, plan: Plan) -> Text {
  rows: List<List<Text>> = [
    ["Tour", "Total", "Inspecting", "Connecting", "Repeated"],
    comparison_row(town, :nearest_first, plan.nearest_first),
    comparison_row(town, :balanced, plan.balanced),
  ]

  "{unicode.format_table(rows, [:left, :right, :right, :right, :right])}{verdict(plan)}\n"
}

fn comparison_row(town: Town, planner: Planner, checked: Tour?) -> List<Text> {
  tour = checked else return [title(planner), "invalid"]
  inspecting = tours.meters_for(town, tour.steps, :inspect)
  repeated = tours.meters_for(town, tour.steps, :repeat)
  meters = [tour.meters, inspecting, tour.meters - inspecting, repeated]
  [title(planner)] + meters.map(amount => distance(amount))
}

fn verdict(plan: Plan) -> Text {
  chosen = "The turn list follows the {title(plan.winner)} tour"
  rival = match plan.winner {
    :balanced => plan.nearest_first
    :nearest_first => plan.balanced
  }

  other = rival else return "{chosen}. The other broke a rule, which is a bug."
  saving = other.meters - plan.tour.meters
  if saving == 0 { return "{chosen}. The other is just as long." }
  "{chosen}, which is {distance(saving)} shorter."
}

table title(planner: Planner) -> Text {
  :nearest_first => "nearest-first"
  :balanced      => "balanced"
}

fn distance(meters: Int) -> Text { "{meters.with_commas()} m" }
