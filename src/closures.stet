// Closes whole streets, by their names. Their rows stay in the town, so that a listed one is named
// in the report.
import ./file_rules
import ./spellings
import ./tours { Step }
import ./towns { Street, Town }

// A name that matches no street.
pub data UnknownStreet { name: Text }

// Closes each street whose name is nearly the same as one of these, or fails with the first that
// matches none.
pub fn close(take town: Town, names: [Text]) -> Town {
  claim if names.is_empty() { succeeds and result == old town }
  claim fails == names.any(name => not is_known((old town).streets, name))
  claim if succeeds and not names.is_empty() {
    result.streets.all(street => street.is_closed == is_among(street.name, names))
  }

  claim if succeeds { is_same_map(old town, result) }

  if names.is_empty() { return town }

  street_keys = town.streets.map(street => spellings.loose_key(street.name))
  known = Set.of(street_keys)
  if names.first_where(name => not known.has(spellings.loose_key(name))) is some(name) {
    fail UnknownStreet { name }
  }

  closed = Set.of(names.map(name => spellings.loose_key(name)))
  for index, key in street_keys { town.streets[index].is_closed = closed.has(key) }
  renumbered(town)
}

// The planners break ties by the junctions' numbers, which follow the order of the file. So this
// numbers them as a file without the closed rows would, and puts the other junctions last.
fn renumbered(town: Town) -> Town {
  claim is_same_map(town, result)
  claim every i, street in town.streets { result.streets[i].is_closed == street.is_closed }

  open_ends =
    town.streets.filter(street => not street.is_closed).flat_map(street => [street.from, street.to])

  var junctions = List<Text>(), numbers = Map<Size, Size>()
  for junction in open_ends + List.filled_by(town.junctions.size, junction => junction) {
    invariant every was, now in numbers {
      was < town.junctions.size and now < junctions.size and junctions[now] == town.junctions[was]
    }

    invariant numbers.size == junctions.size
    invariant every now, was in numbers.keys() { numbers.get(was) == now }

    if numbers.has(junction) { continue }
    numbers[junction] = junctions.size
    junctions.push(town.junctions[junction])
  }

  streets = town.streets.map(street => {
    Street { ..street, from: numbers[street.from], to: numbers[street.to] }
  })

  Town { junctions, streets, station: numbers[town.station], truck_width: town.truck_width }
}

// Whether no step is along a street with one of these names.
pub spec fn keeps_off(town: Town, steps: [Step], names: [Text]) -> Bool {
  every step in steps {
    town.streets.get(step.leg.street) is some(street) and not is_among(street.name, names)
  }
}

spec fn is_among(street_name: Str, names: [Text]) -> Bool {
  names.any(name => spellings.loose_key(name) == spellings.loose_key(street_name))
}

spec fn is_known(streets: [Street], name: Str) -> Bool {
  streets.any(street => spellings.loose_key(street.name) == spellings.loose_key(name))
}

// Whether two towns differ only in which streets are closed, and in their junctions' numbers.
spec fn is_same_map(before: Town, after: Town) -> Bool {
  after.truck_width == before.truck_width
    and after.junctions[after.station] == before.junctions[before.station]
    and (file_rules.are_distinct(after.junctions) or not file_rules.are_distinct(before.junctions))
    and (spellings.are_unmistakable(after.junctions)
      or not spellings.are_unmistakable(before.junctions))
    and after.streets.size == before.streets.size
    and every i, was in before.streets {
      now = after.streets[i]
      now == Street { ..was, from: now.from, to: now.to, is_closed: now.is_closed }
        and after.junctions[now.from] == before.junctions[was.from]
        and after.junctions[now.to] == before.junctions[was.to]
    }
}
