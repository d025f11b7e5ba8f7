fn separator_in(text: Str) -> Char { Char(separator_of(text, ["street", "to"])) }

test "the header decides the separator, even against a quoted cell and the rows" {
  expect separator_in("street;to\n\"Prat\",A\nColón,B\nFreire,C\n") == ';'
  expect separator_in(" \n||\nStreet|TO|a,street\n") == '|'
}

test "if the header leaves a tie, a quoted cell decides, even against the rows" {
  expect separator_in("street;to;a,street,to\nPrat,A,B\nColón,B,C\nFreire;\"C\"\n") == ';'
}

test "if that leaves a tie too, the rows decide, apart from the empty ones" {
  own = each(',', ';', '\t', '|')
  empty_rows = each("", " \n", ",,,\n,,,\n")
  expect separator_in("{empty_rows}calle{Char(own)}hasta\nPrat{Char(own)}A\n") == own
}

test "if the rows suggest a separator that has been ruled out, the first of the tie is taken" {
  expect separator_in("street\tto\ta,b,c|street|to\nPrat,A,B\nColón,B,C\n") == '\t'
}
