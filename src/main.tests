// The command's main job, from end to end. Its other topics have a file each in command/.
import server/scenarios { CommandResult, run_command }
import ./command/harness {
  break_pathfinder, refused, town_with_obstacles, usual_arguments, village, with_file, with_streets,
}

test "README.md's example runs as shown" with scenarios {
  with_file(village, () => {
    expect run_command(usual_arguments) == CommandResult {
      stdout: """
        Start at Cuartel.
         1.  230 m  INSPECT  Head east on Prat to Mercado
         2.  110 m  drive    Turn around onto Prat to Plaza
         3.   90 m  INSPECT  Turn left onto Los Aromos to Cancha
         4.   90 m  drive    Turn around onto Los Aromos to Plaza
         5.  140 m  INSPECT  Continue on Colón to Escuela
         6.  110 m  INSPECT  Turn right onto O'Higgins to Iglesia
         7.  230 m  drive    Turn around onto O'Higgins to Posta
         8.  200 m  INSPECT  Continue on Costanera to Muelle
         9.  200 m  drive    Turn around onto Costanera to Posta
        10.  140 m  drive    Turn right onto Lautaro to Cuartel
        Finish at Cuartel.

        Inspects 6 of 8 listed streets. Out of reach:
        Pasaje Sur, from Mercado to Caleta    too narrow for the truck
        Salida Norte, from Iglesia to Ruta 5  no legal way back to the station

        Tour             Total  Inspecting  Connecting  Repeated
        nearest-first  1,780 m       770 m     1,010 m     750 m
        balanced       1,540 m       770 m       770 m     510 m
        The turn list follows the balanced tour, which is 240 m shorter.

        """,
    }
  })
}

test "the turn list is printed, and the streets that are out of reach are named" with scenarios {
  with_streets(town_with_obstacles, () => {
    expect run_command(usual_arguments) == CommandResult {
      stdout: """
        Start at Cuartel.
        1.    100 m  drive    Head east on Prat to Plaza
        2.  1,200 m  INSPECT  Turn left onto Colón to Muelle
        3.  1,300 m  drive    Turn sharp left onto Costanera to Cuartel
        Finish at Cuartel.

        Inspects 1 of 4 listed streets. Out of reach:
        Pasaje Sur, from Plaza to Capilla   too narrow for the truck
        Los Aromos, from Capilla to Cancha  no legal way there
        Salida, from Muelle to Ruta 5       no legal way back to the station

        Tour             Total  Inspecting  Connecting  Repeated
        nearest-first  2,600 m     1,200 m     1,400 m       0 m
        balanced       2,600 m     1,200 m     1,400 m       0 m
        The turn list follows the balanced tour. The other is just as long.

        """,
    }
  })
}

// The nearest-first rule finishes the triangle, and then has to go back for the dead end.
const triangle_with_dead_end = """
  Prat,Cuartel,Plaza,100,no,,yes,
  Colón,Plaza,Muelle,100,no,,yes,
  Costanera,Muelle,Cuartel,100,no,,yes,
  Pasaje,Plaza,Capilla,30,no,,yes,
  """

test "the repeated distances are compared" with scenarios {
  with_streets(triangle_with_dead_end, () => {
    expect run_command(usual_arguments).stdout.ends_with("""
      Tour           Total  Inspecting  Connecting  Repeated
      nearest-first  560 m       330 m       230 m     230 m
      balanced       360 m       330 m        30 m      30 m
      The turn list follows the balanced tour, which is 200 m shorter.

      """)
  })
}

test "the nearest-first tour is followed if it's the shorter" with scenarios {
  rows = """
    Prat,Posta,Cuartel,250,yes,,no,
    Colón,Plaza,Posta,110,yes,,no,
    Lautaro,Cuartel,Plaza,210,no,,no,
    Freire,Escuela,Cuartel,220,no,,yes,
    Serrano,Escuela,Posta,300,no,,yes,
    """
  with_streets(rows, () => {
    expect run_command(usual_arguments) == CommandResult {
      stdout: """
        Start at Cuartel.
        1.  220 m  INSPECT  Take Freire to Escuela
        2.  300 m  INSPECT  Take Serrano to Posta
        3.  250 m  drive    Take Prat to Cuartel
        Finish at Cuartel.

        Inspects 2 of 2 listed streets.

        Tour           Total  Inspecting  Connecting  Repeated
        nearest-first  770 m       520 m       250 m       0 m
        balanced       840 m       520 m       320 m       0 m
        The turn list follows the nearest-first tour, which is 70 m shorter.

        """,
    }
  })
}

test "with nothing due, the truck stays home" with scenarios {
  with_streets("Prat,Cuartel,Plaza,100,no,,no,", () => {
    expect run_command(usual_arguments) == CommandResult {
      stdout: """
        There's nothing to inspect, so stay at Cuartel.

        Inspects 0 of 0 listed streets.

        Tour           Total  Inspecting  Connecting  Repeated
        nearest-first    0 m         0 m         0 m       0 m
        balanced         0 m         0 m         0 m       0 m
        The turn list follows the balanced tour. The other is just as long.

        """,
    }
  })
}

test "bad input is refused, with no turn list" with scenarios {
  with_streets(town_with_obstacles, () => {
    expect run_command("x.csv --station Cuartel --truck-width 2.5")
      == refused("x.csv: no such file or folder")
    expect run_command("town.csv --station Faro --truck-width 2.5")
      == refused("town.csv: no street begins or ends at the station, Faro")
    expect run_command("town.csv --station Cuartel --truck-width 0")
      == refused("--truck-width must be meters, such as 2.45")
    expect run_command("town.csv --station Cuartel").exit_code == 2
  })
}

test "if neither tour passes the checks, there's no turn list" with scenarios {
  with_streets("Prat,Cuartel,Plaza,100,no,,yes,", () => {
    break_pathfinder()
    expect run_command(usual_arguments) == CommandResult {
      exit_code: 1,
      stderr: "hydrants: no tour passed the checks, which is a bug\n",
    }
  })
}
