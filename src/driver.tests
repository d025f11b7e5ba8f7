// Follows a printed turn list as a driver would. The driver can see each street's name and heading,
// and obeys one-way signs, but doesn't know how long a street is, or which are listed or too
// narrow.
import ./towns { Leg, Town }

// The driver can see all of this but `meters`, and `street`, which is its index in the town. A
// bearing is in eighths of a circle, clockwise from north.
pub data Way { street: Size, name: Text, from: Text, to: Text, meters: Int, bearing: Int? }
pub data Pass { way: Way, is_inspection: Bool }

// A sign may not have the file's capitals or accents. The drawn names only have one on the o.
fn as_on_a_sign(name: Str) -> Text { name.lower_ascii().replace("ó", "o") }

pub fn way_of(town: Town, leg: Leg) -> Way {
  street = town.streets[leg.street]
  way = Way {
    street: leg.street,
    name: as_on_a_sign(street.name),
    from: town.junctions[street.from],
    to: town.junctions[street.to],
    meters: street.meters,
    bearing: street.heading.map(heading => Int(heading)),
  }

  if leg.is_reversed { way.reversed() } else { way }
}

fn Way.reversed(self) -> Way {
  Way { ..self, from: @to, to: @from, bearing: @bearing.map(bearing => (bearing + 4) % 8) }
}

// The ways out of each junction.
fn exits_of(town: Town) -> Map<Text, List<Way>> {
  var exits = Map.of(town.junctions, junction => (junction, List<Way>()))
  for index, street in town.streets {
    way = way_of(town, Leg { street: index })
    exits[way.from].push(way)
    if not street.is_one_way { exits[way.to].push(way.reversed()) }
  }

  exits
}

// Every name has to be one word.
data Line { meters: Int, is_inspection: Bool, action: Text, name: Text, goal: Text }

fn read_line(text: Str, number: Int) -> Line {
  words = text.words().list()
  end = words.size
  expect words[0] == "{number}." and words[2] == "m" and words[end - 2] == "to"
  expect words[3] is "INSPECT" | "drive"
  Line {
    meters: words[1].replace(",", "").to_int() else panic("that's no distance"),
    is_inspection: words[3] == "INSPECT",
    action: words[4..end - 3].join(" "),
    name: as_on_a_sign(words[end - 3]),
    goal: words[end - 1],
  }
}

const compass = "north northeast east southeast south southwest west northwest"

table eighths_to_the_right(action: Str) -> Int? {
  "Continue on"           => 0
  "Bear right onto"       => 1
  "Turn right onto"       => 2
  "Turn sharp right onto" => 3
  "Turn around onto"      => 4
  "Turn sharp left onto"  => 5
  "Turn left onto"        => 6
  "Bear left onto"        => 7
  else                    => none
}

// Whether a driver who came by `arrival` could take an action to mean `exit`. Nobody on the road
// can see that a heading was left blank, so such a street may lie in any direction.
fn could_mean(action: Str, arrival: Way?, exit: Way) -> Bool {
  if action == "Take" or (action == "Turn around onto" and arrival?.reversed() == exit) {
    return true
  }

  bearing = exit.bearing else return true
  if action == "Head {compass.words().list()[bearing]} on" { return true }
  arrival?.bearing is some(facing) and eighths_to_the_right(action) == (bearing - facing + 8) % 8
}

// Returns the passes that the driver makes. The test fails wherever they'd have to guess.
pub fn follow(town: Town, turn_list: Str) -> List<Pass> {
  station = town.junctions[town.station]
  if turn_list == "There's nothing to inspect, so stay at {station}." { return [] }
  lines = turn_list.lines()
  expect lines.first() == "Start at {station}." and lines.last() == "Finish at {station}."

  exits = exits_of(town)
  var passes = List<Pass>()
  for number in 1..lines.size - 1 {
    follow_line(exits, station, read_line(lines[number], number), edit passes)
  }

  expect passes.last()?.way.to == station
  passes
}

// The driver stops on first coming to the line's goal, and has to have gone just its distance.
fn follow_line(exits: Map<Text, List<Way>>, station: Str, line: Line, edit passes: List<Pass>) {
  var action = copy line.action, left = line.meters
  loop {
    arrival = passes.last()?.way
    choices = exits[arrival?.to else station].filter(exit => {
      exit.name == line.name and could_mean(action, arrival, exit)
    })

    // Where there's a choice, the goal has to settle it.
    direct = choices.filter(exit => exit.to == line.goal)
    expect if direct.is_empty() { choices.size == 1 } else { direct.all(exit => exit == direct[0]) }
    way = direct.first() else choices[0]
    passes.push(Pass { way, is_inspection: line.is_inspection })
    left -= way.meters
    expect left >= 0 and (left == 0) == (way.to == line.goal)
    if left == 0 { return }
    action = "Continue on"
  }
}
