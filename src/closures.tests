import ./budgets { Budget }
import ./districts { Percent, Scale }
import ./expectations { both_tours }
import ./model { town_of, two_way }
import ./outing_plans
import ./plans
import ./tours { Step }

const row_names: List<Text> = ["Maipú", "Maipú Sur", "O'Higgins", "Maipu", "Maipú"]

// The indexes of the rows that these names close.
fn closed_rows(names: [Text]) -> List<Size> {
  town = town_of(row_names.map(name => Street { ..two_way(0, 1, 1), name }))
  var rows = List<Size>()
  for index, street in close(town, names).streets {
    if street.is_closed { rows.push(index) }
  }

  rows
}

test "a name closes every row whose name is the same or nearly the same" {
  expect closed_rows([each("Maipú", "maipu", " MAIPU\u{200b}")]) == [0, 3, 4]
  expect closed_rows(["maipu  sur"]) == [1]
  expect closed_rows(["O’Higgins", "Maipú Sur"]) == [1, 2]
  expect closed_rows([]) == []
}

test "closing a street twice is the same as closing it once" {
  expect closed_rows(["Maipú", each("Maipú", "maipu")]) == closed_rows(["Maipú"])
}

test "the first name that matches no row is refused, as it was typed" {
  slip: Text = each("Higgins", " MAIPÚ Norte ", "Maip", "J0", "", " ")
  expect closed_rows(["Maipú", slip, "Freire"]) fails UnknownStreet(unknown)
    and unknown.name == slip
}

// The town that a file with just these rows would give. It keeps its station, even with no street.
fn as_read(drawn: Town, rows: [Street]) -> Town {
  var met = List<Size>()
  for junction in rows.flat_map(row => [row.from, row.to]) + [drawn.station] {
    met.push_unique(junction)
  }

  numbers = Map.of(met, junction => (junction, met.find(junction) else panic("it was met")))
  Town {
    junctions: met.map(junction => drawn.junctions[junction]),
    streets: rows.map(row => Street { ..row, from: numbers[row.from], to: numbers[row.to] }),
    station: numbers[drawn.station],
    truck_width: drawn.truck_width,
  }
}

// These steps, with no numbers of streets or junctions in them.
fn described(town: Town, steps: [Step]) -> List<Text> {
  steps.map(step => {
    street = town.streets[step.leg.street]
    (start, end) = (town.junctions[town.start_of(step.leg)], town.junctions[town.end_of(step.leg)])
    "{step.purpose} {street.name} for {street.meters} m from {start} to {end}"
  })
}

fn described_tours(town: Town) -> List<List<Text>> {
  both_tours(plans.make(town)).map(tour => described(town, tour.steps))
}

fn described_outings(town: Town, budget: Budget) -> List<List<List<Text>>> {
  both_tours(outing_plans.make(town, budget))
    .map(tour => tour.outings.map(outing => described(town, outing.steps)))
}

type Avenue = Int where 0 <= it < 5

test "the tours and outings are those of the file without the closed rows, ties included" (
  scale: Scale,
  listed_share: Percent,
  seed: u64,
  across: Avenue,
  up: Avenue,
) {
  drawn = districts.draw(5, 5, scale, listed_share, seed)
  names: List<Text> = ["Calle{across}", "Avenida{up}"]
  closed = close(as_read(drawn, drawn.streets), names)
  deleted = as_read(drawn, drawn.streets.filter(street => not names.has(street.name)))
  expect described_tours(closed) == described_tours(deleted)

  // An outing has room for about twelve blocks, unless their lengths are huge.
  budget = Budget {
    minutes: if scale is :tied { 18 } else { 1_500 },
    inspect_pace: 1_000,
    drive_pace: 1_000,
  }

  expect described_outings(closed, budget) == described_outings(deleted, budget)
}
