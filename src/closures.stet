// Closes whole streets, by their names. Their rows stay in the town, so that a listed one is named
// in the report.
import ./spellings
import ./towns { Street, Town }

// A name that matches no street.
pub data UnknownStreet { name: Text }

// Closes each street whose name is nearly the same as one of these, or fails with the first that
// matches none.
pub fn close(take town: Town, names: [Text]) -> Town {
  if names.is_empty() { return town }

  street_keys = town.streets.map(street => spellings.loose_key(street.name))
  known = Set.of(street_keys)
  if names.first_where(name => not known.has(spellings.loose_key(name))) is some(name) {
    fail UnknownStreet { name }
  }

  closed = Set.of(names.map(name => spellings.loose_key(name)))
  for index, key in street_keys { town.streets[index].is_closed = closed.has(key) }
  renumbered(town)
}

// The planners break ties by the junctions' numbers, which follow the order of the file. So this
// numbers them as a file without the closed rows would, and puts the other junctions last.
fn renumbered(town: Town) -> Town {
  open_ends = town.streets
    .filter(street => not street.is_closed)
    .flat_map(street => { [street.from, street.to] })

  var junctions = List<Text>(), numbers = Map<Size, Size>()
  for junction in open_ends + List.filled_by(town.junctions.size, junction => junction) {
    if numbers.has(junction) { continue }
    numbers[junction] = junctions.size
    junctions.push(town.junctions[junction])
  }

  streets = town.streets.map(street => {
    Street { ..street, from: numbers[street.from], to: numbers[street.to] }
  })

  Town { junctions, streets, station: numbers[town.station], truck_width: town.truck_width }
}
