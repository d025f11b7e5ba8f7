// The command's main job, from end to end. Its other topics have a file each in command/.
import server/scenarios { CommandResult, run_command }
import ./command/harness {
  break_pathfinder, refused, town_with_obstacles, usual_arguments, with_streets,
}

test "the turn list is printed, and the streets that are out of reach are named" with scenarios {
  with_streets(town_with_obstacles, () => {
    expect run_command(usual_arguments) == CommandResult {
      stdout: """
        Start at Cuartel.
        1.    100 m  drive    Head east on Prat to Plaza
        2.  1,200 m  INSPECT  Turn left onto Colón to Muelle
        3.  1,300 m  drive    Turn sharp left onto Costanera to Cuartel
        Finish at Cuartel.

        Inspects 1 of 4 listed streets. Out of reach:
        Pasaje Sur, from Plaza to Capilla   too narrow for the truck
        Los Aromos, from Capilla to Cancha  no legal way there
        Salida, from Muelle to Ruta 5       no legal way back to the station

        Tour             Total  Inspecting  Connecting  Repeated
        nearest-first  2,600 m     1,200 m     1,400 m       0 m
        balanced       2,600 m     1,200 m     1,400 m       0 m
        The turn list follows the balanced tour. The other is just as long.

        """,
    }
  })
}

// The old rule finishes the triangle, and then has to go back for the dead end.
const triangle_with_dead_end = """
  Prat,Cuartel,Plaza,100,no,,yes,
  Colón,Plaza,Muelle,100,no,,yes,
  Costanera,Muelle,Cuartel,100,no,,yes,
  Pasaje,Plaza,Capilla,30,no,,yes,
  """

test "the repeated distances are compared" with scenarios {
  with_streets(triangle_with_dead_end, () => {
    expect run_command(usual_arguments).stdout.ends_with("""
      Tour           Total  Inspecting  Connecting  Repeated
      nearest-first  560 m       330 m       230 m     230 m
      balanced       360 m       330 m        30 m      30 m
      The turn list follows the balanced tour, which is 200 m shorter.

      """)
  })
}

test "with nothing due, the truck stays home" with scenarios {
  with_streets("Prat,Cuartel,Plaza,100,no,,no,", () => {
    expect run_command(usual_arguments) == CommandResult {
      stdout: """
        There's nothing to inspect, so stay at Cuartel.

        Inspects 0 of 0 listed streets.

        Tour           Total  Inspecting  Connecting  Repeated
        nearest-first    0 m         0 m         0 m       0 m
        balanced         0 m         0 m         0 m       0 m
        The turn list follows the balanced tour. The other is just as long.

        """,
    }
  })
}

test "bad input is refused, with no turn list" with scenarios {
  with_streets(town_with_obstacles, () => {
    expect run_command("x.csv --station Cuartel --truck-width 2.5")
      == refused("x.csv: no such file or folder")
    expect run_command("town.csv --station Faro --truck-width 2.5")
      == refused("town.csv: no street begins or ends at the station, Faro")
    expect run_command("town.csv --station Cuartel --truck-width 0")
      == refused("--truck-width must be meters, such as 2.45")
    expect run_command("town.csv --station Cuartel").exit_code == 2
  })
}

test "two rows that a turn list couldn't tell apart are refused" with scenarios {
  other = each(
    "Prat,Cuartel,Plaza,100,no,,yes,E",    // It would be inspected twice.
    "PRAT,Plaza,Cuartel,100,no,,yes,W",    // So it would if it's entered from the other end.
    "Prat,Cuartel,Plaza,100,no,2.4,no,E",  // The truck might not fit.
    "Prat,Cuartel,Plaza,100,no,2.4,no,",
    "Prat,Cuartel,Plaza,300,no,,yes,E",
    "Prat,Cuartel,Plaza,100,yes,,no,E",  // It might come back the wrong way.
  )

  with_streets("Prat,Cuartel,Plaza,100,no,,yes,E\n\n{other}", () => {
    expect run_command(usual_arguments)
      == refused("town.csv: lines 2 and 4 look like the same street, so remove or rename one")
  })
}

test "a street that's entered twice is refused, whatever its lengths" with scenarios {
  rows = """
    Prat,Cuartel,Plaza,120,no,,yes,E
    Pasaje Sur,Plaza,Caleta,60,no,2.2,yes,S
    Pasaje Sur,Plaza,Caleta,61,no,,yes,S
    """
  with_streets(rows, () => {
    expect run_command(usual_arguments)
      == refused("town.csv: lines 3 and 4 look like the same street, so remove or rename one")
  })
}

test "a street that's entered twice is refused, even under nearly the same name" with scenarios {
  rows = """
    Colón,Plaza,Escuela,140,no,2.2,yes,N
    Prat,Cuartel,Plaza,120,no,,yes,E
    Colon,Escuela,Plaza,{each(140, 300)},yes,,no,
    """
  with_streets(rows, () => {
    expect run_command(usual_arguments)
      == refused("town.csv: lines 2 and 4 look like the same street, so remove or rename one")
  })
}

test "the two sides of a divided avenue are two streets" with scenarios {
  with_streets("Prat,Cuartel,Plaza,120,yes,,yes,E\nPrat,Plaza,Cuartel,125,yes,,yes,W\n", () => {
    expect run_command(usual_arguments) == CommandResult {
      stdout: """
        Start at Cuartel.
        1.  120 m  INSPECT  Head east on Prat to Plaza
        2.  125 m  INSPECT  Turn around onto Prat to Cuartel
        Finish at Cuartel.

        Inspects 2 of 2 listed streets.

        Tour           Total  Inspecting  Connecting  Repeated
        nearest-first  245 m       245 m         0 m       0 m
        balanced       245 m       245 m         0 m       0 m
        The turn list follows the balanced tour. The other is just as long.

        """,
    }
  })
}

test "rows with different headings are two streets" with scenarios {
  rows = "Los Aromos,Cuartel,Plaza,120,no,,no,E\nLos Aromos,Cuartel,Plaza,200,yes,,yes,N\n"
  with_streets(rows, () => {
    expect run_command(usual_arguments) == CommandResult {
      stdout: """
        Start at Cuartel.
        1.  200 m  INSPECT  Head north on Los Aromos to Plaza
        2.  120 m  drive    Turn left onto Los Aromos to Cuartel
        Finish at Cuartel.

        Inspects 1 of 1 listed street.

        Tour           Total  Inspecting  Connecting  Repeated
        nearest-first  320 m       200 m       120 m       0 m
        balanced       320 m       200 m       120 m       0 m
        The turn list follows the balanced tour. The other is just as long.

        """,
    }
  })
}

test "a junction that's spelled in two ways is refused" with scenarios {
  (first, further) = each(
    ("Prat con Colón", "Prat con Colon"),
    ("O'Higgins", "O’Higgins"),
    ("La Plaza", "La  Plaza"),
    ("La Plaza", "La\u{a0}Plaza"),
  )

  with_streets("Prat,Cuartel,{first},120,no,,yes,E\nColón,{further},Escuela,140,no,,yes,N", () => {
    expect run_command(usual_arguments)
      == refused("town.csv: lines 2 and 3 spell a junction in two ways: {first} and {further}")
  })
}

test "each further spelling is reported once, on a line of its own" with scenarios {
  rows = """
    Colón,Peña,Pena,140,no,,no,N
    Colón,La Plaza,O'Higgins,140,no,,yes,N
    Lautaro,O'Higgins,Posta,90,no,,no,W

    Baquedano,O’Higgins,"La
    Plaza",80,no,,yes,N
    Prat,PENA,Péna,120,no,,yes,E
    """
  with_streets(rows, () => {
    expect run_command(usual_arguments) == CommandResult {
      exit_code: 2,
      stderr: """
        hydrants: town.csv: line 2 spells a junction in two ways: Peña and Pena
        hydrants: town.csv: lines 3 and 6 spell a junction in two ways: O'Higgins and O’Higgins
        hydrants: town.csv: lines 3 and 6 spell a junction in two ways: La Plaza and La\\x0aPlaza
        hydrants: town.csv: lines 2 and 8 spell a junction in two ways: Peña and Péna

        """,
    }
  })
}

test "junctions whose names differ in any other way are separate" with scenarios {
  rows = """
    Prat,Cuartel,1 12,120,yes,,yes,E
    Colón,1 12,11 2,140,yes,,yes,N
    Lautaro,11 2,CUARTEL,180,yes,,no,SW
    """
  with_streets(rows, () => {
    expect run_command(usual_arguments) == CommandResult {
      stdout: """
        Start at Cuartel.
        1.  120 m  INSPECT  Head east on Prat to 1 12
        2.  140 m  INSPECT  Turn left onto Colón to 11 2
        3.  180 m  drive    Turn sharp left onto Lautaro to Cuartel
        Finish at Cuartel.

        Inspects 2 of 2 listed streets.

        Tour           Total  Inspecting  Connecting  Repeated
        nearest-first  440 m       260 m       180 m       0 m
        balanced       440 m       260 m       180 m       0 m
        The turn list follows the balanced tour. The other is just as long.

        """,
    }
  })
}

test "branches with nearly the same name make a fork" with scenarios {
  rows = """
    Colón,Cuartel,Plaza,120,no,,yes,E
    Colón,Plaza,Escuela,140,no,,yes,E
    Colon,Plaza,Caleta,60,no,2.2,no,E
    """
  with_streets(rows, () => {
    expect run_command(usual_arguments) == CommandResult {
      stdout: """
        Start at Cuartel.
        1.  120 m  INSPECT  Head east on Colón to Plaza
        2.  140 m  INSPECT  Continue on Colón to Escuela
        3.  260 m  drive    Turn around onto Colón to Cuartel
        Finish at Cuartel.

        Inspects 2 of 2 listed streets.

        Tour           Total  Inspecting  Connecting  Repeated
        nearest-first  520 m       260 m       260 m     260 m
        balanced       520 m       260 m       260 m     260 m
        The turn list follows the balanced tour. The other is just as long.

        """,
    }
  })
}

test "if neither tour passes the checks, there's no turn list" with scenarios {
  with_streets("Prat,Cuartel,Plaza,100,no,,yes,", () => {
    break_pathfinder()
    expect run_command(usual_arguments) == CommandResult {
      exit_code: 1,
      stderr: "hydrants: no tour passed the checks, which is a bug\n",
    }
  })
}
