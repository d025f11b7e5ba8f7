// Checks a proposed drive, and marks its inspections. No planner is trusted, in C or in Stet.
import ./rules
import ./surveys { Status }
import ./towns { Leg, Town }

// A due street has one pass that inspects it, and the first pass along any other street connects.
// All the other passes are repeats.
pub type Purpose = inspect | connect | repeat
pub data Step { leg: Leg, purpose: Purpose }

// Only `Tour.of` makes one.
pub type Tour { pub readonly steps: List<Step>, pub readonly meters: Int }

// Whether these legs are a legal round trip along every due street.
pub spec fn is_valid(town: Town, statuses: [Status], legs: [Leg]) -> Bool {
  rules.is_round_trip(town, legs) and every street in 0..statuses.size {
    statuses[street] is not :due or legs.any(leg => leg.street == street)
  }
}

pub spec fn legs_of(steps: [Step]) -> [Leg] { steps.map(step => step.leg) }

pub spec fn inspection_count(steps: [Step], street: Int) -> Int {
  steps.count(step => step.leg.street == street and step.purpose is :inspect)
}

pub spec fn length_for(town: Town, steps: [Step], purpose: Purpose) -> Int {
  rules.length(town, legs_of(steps.filter(step => step.purpose == purpose)))
}

// Whether just the later passes along a street are repeats, so that only the first can inspect it.
pub spec fn are_first_passes_marked(steps: [Step]) -> Bool {
  every i, step in steps {
    (step.purpose is :repeat)
      == any earlier in 0..i { steps[earlier].leg.street == step.leg.street }
  }
}

// Returns none if the legs break a rule.
pub fn Tour.of(town: Town, statuses: [Status], legs: [Leg]) -> Tour? {
  require statuses.size == town.streets.size

  claim (result is not none) == is_valid(town, statuses, legs)
  claim if result is some(tour) {
    legs_of(tour.steps) == legs and tour.meters == rules.length(town, legs)
  }

  claim if result is some(tour) {
    every street in 0..statuses.size {
      inspection_count(tour.steps, street) == if statuses[street] is :due { 1 } else { 0 }
    }
  }

  claim if result is some(tour) { are_first_passes_marked(tour.steps) }

  if not is_round_trip(town, legs) { return none }

  var steps = List<Step>(), is_driven = List.filled(statuses.size, false)
  for done, leg in legs {
    invariant every street in 0..statuses.size {
      is_driven[street] == legs[..done].any(earlier => earlier.street == street)
    }

    invariant every street in 0..statuses.size {
      inspection_count(steps, street)
        == if is_driven[street] and statuses[street] is :due { 1 } else { 0 }
    }

    steps.push(Step { leg, purpose: purpose_of(is_driven[leg.street], statuses[leg.street]) })
    is_driven[leg.street] = true
  }

  for street, status in statuses {
    if status is :due and not is_driven[street] { return none }
  }

  Tour { steps, meters: town.meters_of(legs) }
}

table purpose_of(was_driven: Bool, status: Status) -> Purpose {
  true  | _    => :repeat
  false | :due => :inspect
  false | _    => :connect
}

pub fn is_round_trip(town: Town, legs: [Leg]) -> Bool {
  claim result == rules.is_round_trip(town, legs)

  var at = town.station
  for done, leg in legs {
    invariant at == rules.position(town, legs, done)

    if not town.allows(leg) or town.start_of(leg) != at { return false }
    at = town.end_of(leg)
  }

  at == town.station
}

pub fn meters_for(town: Town, steps: [Step], purpose: Purpose) -> Int {
  claim result == length_for(town, steps, purpose)

  town.meters_of(steps.filter(step => step.purpose == purpose).map(step => step.leg))
}
