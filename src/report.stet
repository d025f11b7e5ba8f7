// The parts of what the command prints.
import printf
import unicode
import ./surveys { Obstacle, Status }
import ./tours { Tour }
import ./towns { Town }
import ./turns

pub fn turn_list(town: Town, tour: Tour) -> Text {
  station = printf.replace_control_chars(town.junctions[town.station])
  if tour.steps.is_empty() { return "There's nothing to inspect, so stay at {station}.\n" }

  var rows = List<List<Text>>()
  for index, line in turns.directions(town, tour.steps) {
    rows.push([
      "{index + 1}.",
      distance(line.meters),
      if line.is_inspection { "INSPECT" } else { "drive" },
      "{line.action} {line.street} to {line.junction}",
    ])
  }

  "Start at {station}.\n{unicode.format_table(rows, [:right, :right])}Finish at {station}.\n"
}

// Counts the streets that are inspected, and names each listed one that isn't.
pub fn coverage(town: Town, statuses: [Status]) -> Text {
  var rows = List<List<Text>>()
  for index, street in town.streets {
    :unreachable(obstacle) = statuses[index] else continue
    ends = "{town.junctions[street.from]} to {town.junctions[street.to]}"
    rows.push(["{street.name}, from {ends}", explain(obstacle)])
  }

  due = statuses.count(status => status is :due)
  summary = "Inspects {due.with_commas()} of {(due + rows.size).with_noun("listed street")}."
  if rows.is_empty() { return "{summary}\n" }
  "{summary} Out of reach:\n{unicode.format_table(rows, [])}"
}

table explain(obstacle: Obstacle) -> Str {
  :too_narrow   => "too narrow for the truck"
  :no_way_there => "no legal way there"
  :no_way_back  => "no legal way back to the station"
}

fn distance(meters: Int) -> Text { "{meters.with_commas()} m" }
