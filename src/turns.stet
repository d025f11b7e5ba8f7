// Turns a tour's steps into directions for the driver.
import ./spellings
import ./tours { Step }
import ./towns { Heading, Leg, Town }

// `awkwardness` ranks the turns, for a planner that has a free choice.
pub table Turn | words: Str              | awkwardness: Int {
  straight     | "Continue on"           | 0
  bear_right   | "Bear right onto"       | 1
  bear_left    | "Bear left onto"        | 1
  right        | "Turn right onto"       | 2
  left         | "Turn left onto"        | 3
  unknown      | "Take"                  | 3
  sharp_right  | "Turn sharp right onto" | 4
  sharp_left   | "Turn sharp left onto"  | 4
  around       | "Turn around onto"      | 5
}

// The turn for each eighth of a circle, clockwise.
const clockwise: [Turn; 8] = [
  :straight,
  :bear_right,
  :right,
  :sharp_right,
  :around,
  :sharp_left,
  :left,
  :bear_left,
]

fn heading_of(town: Town, leg: Leg) -> Heading? {
  heading = try town.streets[leg.street].heading
  if leg.is_reversed { heading.opposite() } else { heading }
}

pub fn between(town: Town, arrival: Leg, departure: Leg) -> Turn {
  if departure == arrival.opposite() { return :around }
  before = heading_of(town, arrival) else return :unknown
  after = heading_of(town, departure) else return :unknown
  clockwise[(Int(after) - Int(before)).floor_mod(8)]
}

// One line of the turn list: how to enter a street, and how far to follow it.
pub data Direction { action: Text, street: Text, junction: Text, meters: Int, is_inspection: Bool }

// Going straight on along one street is one line, as far as that leaves the driver in no doubt. So
// a line doesn't hide a fork, or come to its last junction early. `forks` is the town's
// `fork_legs`, which take too long to find again for each outing.
pub fn directions(town: Town, forks: Set<Leg>, steps: [Step]) -> List<Direction> {
  var lines = List<Direction>(), passed = Set<Size>()
  for index, step in steps {
    street = town.streets[step.leg.street]
    end = town.end_of(step.leg)
    arrival = steps.get(index - 1)?.leg
    turn = arrival.map(leg => between(town, leg, step.leg)) else :unknown
    line = Direction {
      action: if turn is :unknown { compass_action(town, step.leg) } else { turn.words },
      street: street.name,
      junction: town.junctions[end],
      meters: street.meters,
      is_inspection: step.purpose is :inspect,
    }

    is_at_fork = forks.has(step.leg) or (arrival is some(leg) and forks.has(leg))
    if turn is :straight
        and not is_at_fork
        and not passed.has(end)
        and edit lines.last() is some(last)
        and last.street == line.street
        and last.is_inspection == line.is_inspection {
      last.junction = line.junction
      last.meters += line.meters
    } else {
      lines.push(line)
      passed.clear()
    }

    passed.add(end)
  }

  lines
}

// The legs that leave a junction beside another with the same or nearly the same name, and the same
// heading or none. A narrow street counts, since the driver may not see that it is, but the wrong
// way along a one-way street doesn't.
pub fn fork_legs(town: Town) -> Set<Leg> {
  var exits = Map<Signpost, List<Leg>>()
  for index, street in town.streets {
    name = spellings.loose_key(street.name)
    for leg in towns.legs_along(index) {
      if leg.is_reversed and street.is_one_way { continue }
      signpost = Signpost { junction: town.start_of(leg), name, heading: heading_of(town, leg) }
      exits.get_or_insert(signpost, []).push(leg)
    }
  }

  var forks = Set<Leg>()
  for signpost, legs in exits {
    is_beside_blank =
      signpost.heading is not none and exits.has(Signpost { ..signpost, heading: none })
    if legs.size > 1 or is_beside_blank { forks.extend(legs) }
  }

  forks
}

type Signpost { junction: Size, name: Text, heading: Heading? }

// How to enter a street when there's no earlier heading to turn from.
fn compass_action(town: Town, leg: Leg) -> Text {
  heading = heading_of(town, leg) else return Turn.unknown.words
  "Head {heading.name} on"
}
