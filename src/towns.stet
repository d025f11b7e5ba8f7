// The streets of a town, and the rules of the road for one truck.

pub type Meters = Decimal(2)
pub type Width = Meters where 0 < it < 100  // More than that was surely meant as centimeters.
pub type Length = u32 where it > 0          // in meters

// The points of the compass, clockwise.
pub type Heading = north | northeast | east | southeast | south | southwest | west | northwest

pub fn Heading.opposite(self) -> Heading { Heading.all[(Int(self) + 4) % 8] }

// A stretch of street between two junctions, which are indexes into its Town's `junctions`.
pub data Street {
  name: Text,
  from: Size,
  to: Size,
  meters: Length,
  is_one_way: Bool = false,  // if so, it may only be driven from `from` to `to`
  max_width: Width? = none,  // of the widest truck that may use it
  is_listed: Bool = false,   // whether its hydrants are due for a check
  heading: Heading? = none,  // as it's driven from `from` to `to`
  is_closed: Bool = false,   // if so, it may not be driven in either direction
}

pub data Town { junctions: List<Text>, streets: List<Street>, station: Size, truck_width: Width }
  where station < junctions.size,
    every street in streets { street.from < junctions.size and street.to < junctions.size }

// One pass along a street, which is an index into its Town's `streets`.
pub data Leg { street: Size, is_reversed: Bool = false }

pub fn Leg.opposite(self) -> Leg { Leg { street: @street, is_reversed: not @is_reversed } }

// Both passes along a street, whether or not they're legal. The forward one is first.
pub fn legs_along(street: Size) -> [Leg; 2] { [Leg { street }, Leg { street, is_reversed: true }] }

pub fn Town.start_of(self, leg: Leg) -> Size {
  street = @streets[leg.street]
  if leg.is_reversed { street.to } else { street.from }
}

pub fn Town.end_of(self, leg: Leg) -> Size { @start_of(leg.opposite()) }

pub fn Town.has_room_in(self, street: Street) -> Bool {
  limit = street.max_width else return true
  @truck_width <= limit
}

// Whether the truck may drive a leg.
pub fn Town.allows(self, leg: Leg) -> Bool {
  street = @streets.get(leg.street) else return false
  not street.is_closed and @has_room_in(street) and not (street.is_one_way and leg.is_reversed)
}

pub fn Town.legal_legs(self) -> List<Leg> {
  var legs = List<Leg>()
  for street in 0..@streets.size {
    for leg in legs_along(street) {
      if @allows(leg) { legs.push(leg) }
    }
  }

  legs
}

pub fn Town.meters_of(self, legs: [Leg]) -> Int {
  legs.sum(leg => Int(@streets[leg.street].meters))
}
