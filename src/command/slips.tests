// Streets that are entered twice, junctions that are spelled in two ways, and the good files that
// look like those.
import server/scenarios { CommandResult, run_command }
import ./harness { refused, usual_arguments, with_streets }

test "a street that's entered twice is refused" with scenarios {
  prat = "Prat,Cuartel,Plaza,100,no,,yes,E"
  pasaje = "Pasaje Sur,Plaza,Caleta,60,no,2.2,yes,S"
  colon = "Colón,Plaza,Escuela,140,no,2.2,yes,N"
  (rows, lines) = each(
    // It would be inspected twice, whichever end it's entered from.
    ([prat, "", prat], "2 and 4"),
    ([prat, "", "PRAT,Plaza,Cuartel,100,no,,yes,W"], "2 and 4"),
    // The truck might not fit, or might come back the wrong way.
    ([prat, "", "Prat,Cuartel,Plaza,100,no,2.4,no,E"], "2 and 4"),
    ([prat, "", "Prat,Cuartel,Plaza,100,no,2.4,no,"], "2 and 4"),
    ([prat, "", "Prat,Cuartel,Plaza,100,yes,,no,E"], "2 and 4"),
    // Another length doesn't tell two rows apart.
    ([prat, "", "Prat,Cuartel,Plaza,300,no,,yes,E"], "2 and 4"),
    ([prat, pasaje, "Pasaje Sur,Plaza,Caleta,61,no,,yes,S"], "3 and 4"),
    // Nor does a name that's nearly the same.
    ([colon, prat, "Colon,Escuela,Plaza,140,yes,,no,"], "2 and 4"),
    ([colon, prat, "Colon,Escuela,Plaza,300,yes,,no,"], "2 and 4"),
  )

  with_streets(rows.join("\n"), () => {
    expect run_command(usual_arguments)
      == refused("town.csv: lines {lines} look like the same street, so remove or rename one")
  })
}

test "the two sides of a divided avenue are two streets" with scenarios {
  with_streets("Prat,Cuartel,Plaza,120,yes,,yes,E\nPrat,Plaza,Cuartel,125,yes,,yes,W\n", () => {
    expect run_command(usual_arguments) == CommandResult {
      stdout: """
        Start at Cuartel.
        1.  120 m  INSPECT  Head east on Prat to Plaza
        2.  125 m  INSPECT  Turn around onto Prat to Cuartel
        Finish at Cuartel.

        Inspects 2 of 2 listed streets.

        Tour           Total  Inspecting  Connecting  Repeated
        nearest-first  245 m       245 m         0 m       0 m
        balanced       245 m       245 m         0 m       0 m
        The turn list follows the balanced tour. The other is just as long.

        """,
    }
  })
}

test "rows with different headings are two streets" with scenarios {
  rows = "Los Aromos,Cuartel,Plaza,120,no,,no,E\nLos Aromos,Cuartel,Plaza,200,yes,,yes,N\n"
  with_streets(rows, () => {
    expect run_command(usual_arguments) == CommandResult {
      stdout: """
        Start at Cuartel.
        1.  200 m  INSPECT  Head north on Los Aromos to Plaza
        2.  120 m  drive    Turn left onto Los Aromos to Cuartel
        Finish at Cuartel.

        Inspects 1 of 1 listed street.

        Tour           Total  Inspecting  Connecting  Repeated
        nearest-first  320 m       200 m       120 m       0 m
        balanced       320 m       200 m       120 m       0 m
        The turn list follows the balanced tour. The other is just as long.

        """,
    }
  })
}

test "a junction that's spelled in two ways is refused" with scenarios {
  (first, further) = each(
    ("Prat con Colón", "Prat con Colon"),
    ("O'Higgins", "O’Higgins"),
    ("La Plaza", "La  Plaza"),
    ("La Plaza", "La\u{a0}Plaza"),
  )

  with_streets("Prat,Cuartel,{first},120,no,,yes,E\nColón,{further},Escuela,140,no,,yes,N", () => {
    expect run_command(usual_arguments)
      == refused("town.csv: lines 2 and 3 spell a junction in two ways: {first} and {further}")
  })
}

test "each further spelling is reported once, on a line of its own" with scenarios {
  rows = """
    Colón,Peña,Pena,140,no,,no,N
    Colón,La Plaza,O'Higgins,140,no,,yes,N
    Lautaro,O'Higgins,Posta,90,no,,no,W

    Baquedano,O’Higgins,"La
    Plaza",80,no,,yes,N
    Prat,PENA,Péna,120,no,,yes,E
    """
  with_streets(rows, () => {
    expect run_command(usual_arguments) == CommandResult {
      exit_code: 2,
      stderr: """
        hydrants: town.csv: line 2 spells a junction in two ways: Peña and Pena
        hydrants: town.csv: lines 3 and 6 spell a junction in two ways: O'Higgins and O’Higgins
        hydrants: town.csv: lines 3 and 6 spell a junction in two ways: La Plaza and La\\x0aPlaza
        hydrants: town.csv: lines 2 and 8 spell a junction in two ways: Peña and Péna

        """,
    }
  })
}

test "junctions whose names differ in any other way are separate" with scenarios {
  rows = """
    Prat,Cuartel,1 12,120,yes,,yes,E
    Colón,1 12,11 2,140,yes,,yes,N
    Lautaro,11 2,CUARTEL,180,yes,,no,SW
    """
  with_streets(rows, () => {
    expect run_command(usual_arguments) == CommandResult {
      stdout: """
        Start at Cuartel.
        1.  120 m  INSPECT  Head east on Prat to 1 12
        2.  140 m  INSPECT  Turn left onto Colón to 11 2
        3.  180 m  drive    Turn sharp left onto Lautaro to Cuartel
        Finish at Cuartel.

        Inspects 2 of 2 listed streets.

        Tour           Total  Inspecting  Connecting  Repeated
        nearest-first  440 m       260 m       180 m       0 m
        balanced       440 m       260 m       180 m       0 m
        The turn list follows the balanced tour. The other is just as long.

        """,
    }
  })
}

test "branches with nearly the same name make a fork" with scenarios {
  rows = """
    Colón,Cuartel,Plaza,120,no,,yes,E
    Colón,Plaza,Escuela,140,no,,yes,E
    Colon,Plaza,Caleta,60,no,2.2,no,E
    """
  with_streets(rows, () => {
    expect run_command(usual_arguments) == CommandResult {
      stdout: """
        Start at Cuartel.
        1.  120 m  INSPECT  Head east on Colón to Plaza
        2.  140 m  INSPECT  Continue on Colón to Escuela
        3.  260 m  drive    Turn around onto Colón to Cuartel
        Finish at Cuartel.

        Inspects 2 of 2 listed streets.

        Tour           Total  Inspecting  Connecting  Repeated
        nearest-first  520 m       260 m       260 m     260 m
        balanced       520 m       260 m       260 m     260 m
        The turn list follows the balanced tour. The other is just as long.

        """,
    }
  })
}
