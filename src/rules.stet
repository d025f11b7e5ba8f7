// The rules of the road, as the claims state them. They share nothing with the code that they
// judge.
import ./budgets { Budget }
import ./towns { Leg, Town }

// Whether a leg is on a real street, which is open, wide enough and may be driven in that
// direction.
pub spec fn is_legal(town: Town, leg: Leg) -> Bool {
  if leg.street >= town.streets.size { return false }
  street = town.streets[leg.street]
  if street.is_closed { return false }
  if street.max_width is some(limit) and town.truck_width > limit { return false }
  not (street.is_one_way and leg.is_reversed)
}

// Where the truck is once it has driven the first `count` legs from the station.
pub spec fn position(town: Town, legs: [Leg], count: Int) -> Int {
  if 0 < count <= legs.size { destination(town, legs[count - 1]) } else { town.station }
}

// Whether these legs leave the station and come back to it, legally and with no gap.
pub spec fn is_round_trip(town: Town, legs: [Leg]) -> Bool {
  position(town, legs, legs.size) == town.station and every i in 0..legs.size {
    is_legal(town, legs[i]) and origin(town, legs[i]) == position(town, legs, i)
  }
}

// Whether these legs keep every rule. They're a legal round trip, and go along each listed street
// that any legal round trip does.
pub spec fn is_tour(town: Town, legs: [Leg]) -> Bool {
  is_round_trip(town, legs) and every trip: List<Leg> {
    if is_round_trip(town, trip) {
      every leg in trip {
        if town.streets[leg.street].is_listed { legs.any(own => own.street == leg.street) }
      }
    }
  }
}

// Whether this is a legal round trip along one of its legs, which fits if it inspects just that.
pub spec fn fits_alone(town: Town, budget: Budget, trip: [Leg], index: Int) -> Bool {
  if not (0 <= index < trip.size and is_round_trip(town, trip)) { return false }
  inspecting = leg_length(town, trip[index])
  is_in_time(budget, inspecting, length(town, trip) - inspecting)
}

// These two are -1, which is no junction, for a street that doesn't exist.
pub spec fn origin(town: Town, leg: Leg) -> Int {
  street = town.streets.get(leg.street) else return -1
  if leg.is_reversed { street.to } else { street.from }
}

pub spec fn destination(town: Town, leg: Leg) -> Int {
  street = town.streets.get(leg.street) else return -1
  if leg.is_reversed { street.from } else { street.to }
}

pub spec fn length(town: Town, legs: [Leg]) -> Int { legs.sum(leg => leg_length(town, leg)) }

pub spec fn leg_length(town: Town, leg: Leg) -> Int {
  if leg.street < town.streets.size { Int(town.streets[leg.street].meters) } else { 0 }
}

// Whether the exact time for so many meters of each job is within the budget.
pub spec fn is_in_time(budget: Budget, inspecting: Int, driving: Int) -> Bool {
  inspecting * budget.inspect_pace + driving * budget.drive_pace <= 1000 * budget.minutes
}
