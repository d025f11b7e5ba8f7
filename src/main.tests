// The command's main job, from end to end. Its other topics have a file each in command/.
import server/scenarios { CommandResult, run_command }
import ./command/harness {
  break_pathfinder, refused, town_with_obstacles, usual_arguments, with_streets,
}

test "the turn list is printed, and the streets that are out of reach are named" with scenarios {
  with_streets(town_with_obstacles, () => {
    expect run_command(usual_arguments) == CommandResult {
      stdout: """
        Start at Cuartel.
        1.    100 m  drive    Head east on Prat to Plaza
        2.  1,200 m  INSPECT  Turn left onto Colón to Muelle
        3.  1,300 m  drive    Turn sharp left onto Costanera to Cuartel
        Finish at Cuartel.

        Inspects 1 of 4 listed streets. Out of reach:
        Pasaje Sur, from Plaza to Capilla   too narrow for the truck
        Los Aromos, from Capilla to Cancha  no legal way there
        Salida, from Muelle to Ruta 5       no legal way back to the station

        Tour             Total  Inspecting  Connecting  Repeated
        nearest-first  2,600 m     1,200 m     1,400 m       0 m
        balanced       2,600 m     1,200 m     1,400 m       0 m
        The turn list follows the balanced tour. The other is just as long.

        """,
    }
  })
}

// The old rule finishes the triangle, and then has to go back for the dead end.
const triangle_with_dead_end = """
  Prat,Cuartel,Plaza,100,no,,yes,
  Colón,Plaza,Muelle,100,no,,yes,
  Costanera,Muelle,Cuartel,100,no,,yes,
  Pasaje,Plaza,Capilla,30,no,,yes,
  """

test "the repeated distances are compared" with scenarios {
  with_streets(triangle_with_dead_end, () => {
    expect run_command(usual_arguments).stdout.ends_with("""
      Tour           Total  Inspecting  Connecting  Repeated
      nearest-first  560 m       330 m       230 m     230 m
      balanced       360 m       330 m        30 m      30 m
      The turn list follows the balanced tour, which is 200 m shorter.

      """)
  })
}

test "with nothing due, the truck stays home" with scenarios {
  with_streets("Prat,Cuartel,Plaza,100,no,,no,", () => {
    expect run_command(usual_arguments) == CommandResult {
      stdout: """
        There's nothing to inspect, so stay at Cuartel.

        Inspects 0 of 0 listed streets.

        Tour           Total  Inspecting  Connecting  Repeated
        nearest-first    0 m         0 m         0 m       0 m
        balanced         0 m         0 m         0 m       0 m
        The turn list follows the balanced tour. The other is just as long.

        """,
    }
  })
}

test "bad input is refused, with no turn list" with scenarios {
  with_streets(town_with_obstacles, () => {
    expect run_command("x.csv --station Cuartel --truck-width 2.5")
      == refused("x.csv: no such file or folder")
    expect run_command("town.csv --station Faro --truck-width 2.5")
      == refused("town.csv: no street begins or ends at the station, Faro")
    expect run_command("town.csv --station Cuartel --truck-width 0")
      == refused("--truck-width must be meters, such as 2.45")
    expect run_command("town.csv --station Cuartel").exit_code == 2
  })
}

test "if neither tour passes the checks, there's no turn list" with scenarios {
  with_streets("Prat,Cuartel,Plaza,100,no,,yes,", () => {
    break_pathfinder()
    expect run_command(usual_arguments) == CommandResult {
      exit_code: 1,
      stderr: "hydrants: no tour passed the checks, which is a bug\n",
    }
  })
}
