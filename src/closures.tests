import ./model { town_of, two_way }
import ./towns { Street }

const row_names: List<Text> = ["Maipú", "Maipú Sur", "O'Higgins", "Maipu", "Maipú"]

// The indexes of the rows that these names close.
fn closed_rows(names: [Text]) -> List<Size> {
  town = town_of(row_names.map(name => Street { ..two_way(0, 1, 1), name }))
  var rows = List<Size>()
  for index, street in close(town, names).streets {
    if street.is_closed { rows.push(index) }
  }

  rows
}

test "a name closes every row whose name is the same or nearly the same" {
  expect closed_rows([each("Maipú", "maipu", " MAIPU\u{200b}")]) == [0, 3, 4]
  expect closed_rows(["maipu  sur"]) == [1]
  expect closed_rows(["O’Higgins", "Maipú Sur"]) == [1, 2]
  expect closed_rows([]) == []
}

test "closing a street twice is the same as closing it once" {
  expect closed_rows(["Maipú", each("Maipú", "maipu")]) == closed_rows(["Maipú"])
}

test "the first name that matches no row is refused, as it was typed" {
  slip: Text = each("Higgins", " MAIPÚ Norte ", "Maip", "J0", "", " ")
  expect closed_rows(["Maipú", slip, "Freire"]) fails UnknownStreet(unknown)
    and unknown.name == slip
}
