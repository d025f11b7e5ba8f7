// Closes whole streets, by their names. Their rows stay in the town, so that a listed one is named
// in the report.
import ./spellings
import ./towns { Town }

// A name that matches no street.
pub data UnknownStreet { name: Text }

// Closes each street whose name is nearly the same as one of these, or fails with the first that
// matches none.
pub fn close(take town: Town, names: [Text]) -> Town {
  if names.is_empty() { return town }

  street_keys = town.streets.map(street => spellings.loose_key(street.name))
  known = Set.of(street_keys)
  if names.first_where(name => not known.has(spellings.loose_key(name))) is some(name) {
    fail UnknownStreet { name }
  }

  closed = Set.of(names.map(name => spellings.loose_key(name)))
  for index, key in street_keys { town.streets[index].is_closed = closed.has(key) }
  town
}
