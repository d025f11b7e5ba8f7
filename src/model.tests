// Small generated towns, and slow, plain answers about them. Nothing here calls the program.
import ./budgets { Budget }
import ./towns { Leg, Street, Town, Width }

pub const junction_count = 6
pub type Junction = Int where 0 <= it < junction_count
type ShortLength = Int where 1 <= it <= 20

// Most of a sketch's streets are open and fit the truck, some with no room to spare.
table Access | max_width: Width? | is_closed: Bool {
  any_width  | none              | false
  wide       | 2.51              | false
  exact      | 2.50              | false
  narrow     | 2.49              | false
  closed     | none              | true
}

pub data Sketch {
  from: Junction,
  to: Junction,
  meters: ShortLength,
  is_one_way: Bool,
  access: Access,
  is_listed: Bool,
}

// A town whose station is junction 0, and whose truck is 2.5 m wide.
pub fn town_of(streets: [Street]) -> Town {
  last = streets.map(street => max(street.from, street.to)).max() else 0
  junctions = List.filled_by(max(last + 1, junction_count), number => "J{number}")
  Town { junctions, streets, station: 0, truck_width: 2.5 }
}

pub fn sketched(sketches: [Sketch], station: Junction) -> Town {
  streets = sketches.map(sketch => Street {
    ..two_way(sketch.from, sketch.to, u32(sketch.meters)),
    is_one_way: sketch.is_one_way,
    max_width: sketch.access.max_width,
    is_listed: sketch.is_listed,
    is_closed: sketch.access.is_closed,
  })

  Town { ..town_of(streets), station }
}

pub fn two_way(from: Size, to: Size, meters: u32) -> Street {
  Street { name: "S{from}{to}", from, to, meters }
}

pub fn one_way(from: Size, to: Size, meters: u32) -> Street {
  Street { ..two_way(from, to, meters), is_one_way: true }
}

pub fn listed(street: Street) -> Street { Street { ..street, is_listed: true } }
pub fn narrow(street: Street) -> Street { Street { ..street, max_width: 2.49 } }
pub fn closed(street: Street) -> Street { Street { ..street, is_closed: true } }
pub fn forward(street: Size) -> Leg { Leg { street } }
pub fn backward(street: Size) -> Leg { Leg { street, is_reversed: true } }

// The (start, end) of each way in which the truck may drive a street. The forward one is first.
pub fn ways(town: Town, street: Street) -> List<(Size, Size)> {
  if street.is_closed { return [] }
  if street.max_width is some(limit) and limit < town.truck_width { return [] }
  if street.is_one_way { return [(street.from, street.to)] }
  [(street.from, street.to), (street.to, street.from)]
}

// The distance between junctions with no drive between them.
pub const no_way = 1 << 50

// The length of the shortest legal drive between each pair of junctions, by Floyd and Warshall.
pub fn distances(town: Town) -> List<List<Int>> {
  count = town.junctions.size
  var meters =
    List.filled_by(count, a => List.filled_by(count, b => if a == b { 0 } else { no_way }))
  for street in town.streets {
    for (a, b) in ways(town, street) { meters[a][b] = min(meters[a][b], Int(street.meters)) }
  }

  for via in 0..count {
    for a in 0..count {
      for b in 0..count {
        meters[a][b] = min(meters[a][b], meters[a][via] + meters[via][b])
      }
    }
  }

  meters
}

// The same from one junction, by Bellman and Ford, for a town that's too large for `distances`.
pub fn distances_from(town: Town, start: Size) -> List<Int> {
  var meters = List.filled(town.junctions.size, no_way)
  meters[start] = 0
  loop {
    before = copy meters
    for street in town.streets {
      for (a, b) in ways(town, street) { meters[b] = min(meters[b], meters[a] + street.meters) }
    }

    if meters == before { return meters }
  }
}

// Where the truck is after these legs, or none if it can't legally drive them from `start`.
pub fn end_of_drive(town: Town, start: Size, legs: [Leg]) -> Size? {
  var at = start
  for leg in legs {
    street = try town.streets.get(leg.street)
    (from, to) = try ways(town, street).get(if leg.is_reversed { 1 } else { 0 })
    if from != at { return none }
    at = to
  }

  at
}

pub fn meters_of(town: Town, legs: [Leg]) -> Int {
  legs.sum(leg => Int(town.streets[leg.street].meters))
}

// The listed streets that the truck can get to, drive and come back from.
pub fn due_streets(town: Town) -> List<Size> {
  meters = distances(town)
  var due = List<Size>()
  for index, street in town.streets {
    is_reachable = ways(town, street).any(((from, to)) => {
      meters[town.station][from] < no_way and meters[to][town.station] < no_way
    })

    if street.is_listed and is_reachable { due.push(index) }
  }

  due
}

// Whether these legs are a legal round trip from the station, along every due street.
pub fn is_tour(town: Town, legs: [Leg]) -> Bool {
  end_of_drive(town, town.station, legs) == town.station
    and due_streets(town).all(street => legs.any(leg => leg.street == street))
}

// Whether these legs leave every junction as often as they enter it.
pub fn is_balanced(town: Town, legs: [Leg]) -> Bool {
  var starts = List<Size>(), ends = List<Size>()
  for leg in legs {
    street = town.streets[leg.street]
    starts.push(if leg.is_reversed { street.to } else { street.from })
    ends.push(if leg.is_reversed { street.from } else { street.to })
  }

  starts.sorted() == ends.sorted()
}

type Pace = Int where 1 <= it <= 4
type FewMinutes = Int where 1 <= it <= 60

// A budget to suit a sketch, whose streets take from a quarter of a minute to 35 minutes each.
pub data Allowance { minutes: FewMinutes, drive_pace: Pace, extra_to_inspect: Pace }

pub fn Allowance.budget(self) -> Budget {
  drive_pace = 250 * @drive_pace
  Budget { minutes: @minutes, drive_pace, inspect_pace: drive_pace + 250 * (@extra_to_inspect - 1) }
}

// The exact time for so many meters of each job, in thousandths of a minute.
pub fn time_of(budget: Budget, inspecting: Int, driving: Int) -> Int {
  inspecting * budget.inspect_pace + driving * budget.drive_pace
}

// The due streets that no round trip can inspect in time, with the minutes that the quickest needs.
pub fn far_streets(town: Town, budget: Budget) -> Map<Size, Int> {
  meters = distances(town)
  var needs = Map<Size, Int>()
  for index in due_streets(town) {
    street = town.streets[index]
    times = ways(town, street).map(((from, to)) => {
      time_of(budget, street.meters, meters[town.station][from] + meters[to][town.station])
    })

    if times.all(time => time > 1000 * budget.minutes) {
      needs[index] = times.sorted()[0].ceil_div(1000)
    }
  }

  needs
}

pub fn with_only_near_listed(take town: Town, budget: Budget) -> Town {
  for street, _ in far_streets(town, budget) { town.streets[street].is_listed = false }
  town
}
