// Turns a tour's steps into directions for the driver.
import ./tours { Step }
import ./towns { Heading, Leg, Town }

// `awkwardness` ranks the turns, for a planner that has a free choice.
pub table Turn | words: Str              | awkwardness: Int {
  straight     | "Continue on"           | 0
  bear_right   | "Bear right onto"       | 1
  bear_left    | "Bear left onto"        | 1
  right        | "Turn right onto"       | 2
  left         | "Turn left onto"        | 3
  unknown      | "Take"                  | 3
  sharp_right  | "Turn sharp right onto" | 4
  sharp_left   | "Turn sharp left onto"  | 4
  around       | "Turn around onto"      | 5
}

// The turn for each eighth of a circle, clockwise.
const clockwise: [Turn; 8] = [
  :straight,
  :bear_right,
  :right,
  :sharp_right,
  :around,
  :sharp_left,
  :left,
  :bear_left,
]

fn heading_of(town: Town, leg: Leg) -> Heading? {
  heading = try town.streets[leg.street].heading
  if leg.is_reversed { Heading.all[(Int(heading) + 4) % 8] } else { heading }
}

pub fn between(town: Town, arrival: Leg, departure: Leg) -> Turn {
  if departure == arrival.opposite() { return :around }
  before = heading_of(town, arrival) else return :unknown
  after = heading_of(town, departure) else return :unknown
  clockwise[(Int(after) - Int(before)).floor_mod(8)]
}

// One line of the turn list: how to enter a street, and how far to follow it.
pub data Direction { action: Text, street: Text, junction: Text, meters: Int, is_inspection: Bool }

pub fn directions(town: Town, steps: [Step]) -> List<Direction> {
  var lines = List<Direction>()
  for index, step in steps {
    street = town.streets[step.leg.street]
    turn = steps.get(index - 1).map(previous => between(town, previous.leg, step.leg))
    line = Direction {
      action: turn?.words else first_action(town, step.leg),
      street: street.name,
      junction: town.junctions[town.end_of(step.leg)],
      meters: street.meters,
      is_inspection: step.purpose is :inspect,
    }

    if turn == :straight
        and edit lines.last() is some(last)
        and last.street == line.street
        and last.is_inspection == line.is_inspection {
      last.junction = line.junction
      last.meters += line.meters
    } else {
      lines.push(line)
    }
  }

  lines
}

fn first_action(town: Town, leg: Leg) -> Text {
  heading = heading_of(town, leg) else return Turn.unknown.words
  "Head {heading.name} on"
}
