// The streets of a town, and the rules of the road for one truck.

pub type Meters = Decimal(2)
pub type Width = Meters where it > 0
pub type Length = u32 where it > 0  // in meters

// A stretch of street between two junctions, which are indexes into its Town's `junctions`.
pub data Street {
  name: Text,
  from: Size,
  to: Size,
  meters: Length,
  is_one_way: Bool = false,  // if so, it may only be driven from `from` to `to`
  max_width: Width? = none,  // of the widest truck that may use it
  is_listed: Bool = false,   // whether its hydrants are due for a check
}

pub data Town { junctions: List<Text>, streets: List<Street>, station: Size, truck_width: Width }
  where station < junctions.size,
    every street in streets { street.from < junctions.size and street.to < junctions.size }

// One pass along a street, which is an index into its Town's `streets`.
pub data Leg { street: Size, is_reversed: Bool = false }
