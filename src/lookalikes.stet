// Streets that a turn list couldn't tell apart. Most are one street that was entered twice.
import ./spellings
import ./towns { Street }

// Returns the indexes of two streets that are alike, if there are any.
pub fn find(streets: [Street]) -> (Size, Size)? {
  claim if result is some((earlier, later)) {
    earlier < later < streets.size and could_be_confused(streets[earlier], streets[later])
  } else {
    are_absent(streets)
  }

  var seen = Map<Span, List<Size>>()
  for later, street in streets {
    invariant are_absent(streets[..later])
    invariant every span, indexes in seen {
      indexes.all(index => index < later and span_of(streets[index]) == span)
    }

    invariant every i in 0..later {
      seen.get(span_of(streets[i])) is some(indexes) and indexes.has(i)
    }

    edit others = seen.get_or_insert(span_of(street), [])
    if others.first_where(other => share_a_direction(streets[other], street)) is some(earlier) {
      return (earlier, later)
    }

    others.push(later)
  }

  none
}

// Streets that are alike have the same span, so no others need to be compared.
type Span { low_end: Size, high_end: Size, name: Text }

fn span_of(street: Street) -> Span {
  Span {
    low_end: min(street.from, street.to),
    high_end: max(street.from, street.to),
    name: spellings.loose_key(street.name),
  }
}

pub spec fn are_absent(streets: [Street]) -> Bool {
  every later in 0..streets.size {
    every earlier in 0..later { not could_be_confused(streets[earlier], streets[later]) }
  }
}

// Whether a driver who is told a name, a heading and the next junction could take either street.
// Nobody can see a length or a width limit from the corner.
spec fn could_be_confused(a: Street, b: Street) -> Bool {
  spellings.loose_key(a.name) == spellings.loose_key(b.name) and have_a_like_way(a, b)
}

spec fn have_a_like_way(a: Street, b: Street) -> Bool {
  opaque

  // This is why `find` may compare only the streets in one span.
  claim if result {
    min(a.from, a.to) == min(b.from, b.to) and max(a.from, a.to) == max(b.from, b.to)
  }

  ways(a).any(one => ways(b).any(other => look_the_same(one, other)))
}

// A bearing is in eighths of a circle.
spec data Way { start: Int, end: Int, bearing: Int? }

spec fn ways(street: Street) -> [Way] {
  bearing = street.heading.map(heading => Int(heading))
  there = Way { start: street.from, end: street.to, bearing }
  back = Way { start: street.to, end: street.from, bearing: bearing.map(ahead => (ahead + 4) % 8) }
  if street.is_one_way { [there] } else { [there, back] }
}

spec fn look_the_same(a: Way, b: Way) -> Bool {
  are_apart = a.bearing is some(one) and b.bearing is some(other) and one != other
  a.start == b.start and a.end == b.end and not are_apart
}

// Whether two streets might be driven in the same direction between the same junctions. The two
// sides of a divided avenue can't be, since they're one-way in opposite directions.
fn share_a_direction(a: Street, b: Street) -> Bool {
  claim result == have_a_like_way(a, b)

  are_both_one_way = a.is_one_way and b.is_one_way
  run_together(a, b) or (not are_both_one_way and run_together(a, reversed(b)))
}

// A street with no heading might run in any direction.
fn run_together(a: Street, b: Street) -> Bool {
  a.from == b.from
    and a.to == b.to
    and (a.heading is none or b.heading is none or a.heading == b.heading)
}

fn reversed(street: Street) -> Street {
  Street { ..street, from: street.to, to: street.from, heading: street.heading?.opposite() }
}
