fn are_nearly_same(a: Str, b: Str) -> Bool { loose_key(a) == loose_key(b) }

test "case and accents are ignored" {
  expect are_nearly_same("Colón", each("COLÓN", "Colon", "Colo\u{301}n", "Colòn"))
  expect are_nearly_same("Peña", "PENA") and are_nearly_same("Güemes", "Guemes")
}

test "invisible characters are ignored, even among spaces" {
  mark = each("\u{ad}", "\u{200b}", "\u{200e}", "\u{2060}", "\u{fe0f}", "\u{feff}", "\u{7f}")
  expect are_nearly_same("La Plaza", "{mark} L{mark}a {mark} Plaza {mark}")
  expect not are_nearly_same("La Plaza", "La{mark}Plaza")
}

test "a run of white space is one space, or nothing at either end" {
  gap = each("  ", "\u{a0}", "\t", "\r\n", " \u{2009}\u{3000}")
  expect are_nearly_same("La Plaza", "{gap}La{gap}Plaza{gap}")
}

test "the five apostrophes are one" {
  expect are_nearly_same("O'Higgins", "O{each("’", "‘", "´", "`")}Higgins")
}

test "nothing else is ignored" {
  expect not are_nearly_same("1 12", each("11 2", "112", "1-12", "1 12.", "01 12", "1 1²"))
  expect not are_nearly_same("O'Higgins", each("OHiggins", "O Higgins", "O\"Higgins", "OʼHiggins"))
  expect not are_nearly_same("1º de Mayo", each("1o de Mayo", "1° de Mayo", "1 de Mayo"))
  expect not are_nearly_same("Cæsar", "Caesar")
}
