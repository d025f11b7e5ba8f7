// --minutes and the paces.
import server/scenarios { CommandResult, run_command }
import ./harness { refused, town_with_obstacles, usual_arguments, village, with_file, with_streets }

test "the drive is cut into outings, each with a title and a turn list" with scenarios {
  // With a longer Lautaro, there's only one shortest drive from the station to Escuela.
  file = village.replace("Lautaro,Cuartel,Posta,140", "Lautaro,Cuartel,Posta,155")
  with_file(file, () => {
    expect run_command("{usual_arguments} --minutes 18") == CommandResult {
      stdout: """
        Outing 1 of 2: 640 m, 11 min
        Start at Cuartel.
        1.  230 m  INSPECT  Head east on Prat to Mercado
        2.  110 m  drive    Turn around onto Prat to Plaza
        3.   90 m  INSPECT  Turn left onto Los Aromos to Cancha
        4.   90 m  drive    Turn around onto Los Aromos to Plaza
        5.  120 m  drive    Turn left onto Prat to Cuartel
        Finish at Cuartel.

        Outing 2 of 2: 1,155 m, 16 min
        Start at Cuartel.
        1.  120 m  drive    Head east on Prat to Plaza
        2.  140 m  INSPECT  Turn left onto Colón to Escuela
        3.  110 m  INSPECT  Turn right onto O'Higgins to Iglesia
        4.  230 m  drive    Turn around onto O'Higgins to Posta
        5.  200 m  INSPECT  Continue on Costanera to Muelle
        6.  200 m  drive    Turn around onto Costanera to Posta
        7.  155 m  drive    Turn right onto Lautaro to Cuartel
        Finish at Cuartel.

        Inspects 6 of 8 listed streets. Out of reach:
        Pasaje Sur, from Mercado to Caleta    too narrow for the truck
        Salida Norte, from Iglesia to Ruta 5  no legal way back to the station

        Tour           Outings    Total  Inspecting  Connecting  Repeated
        nearest-first        2  2,090 m       770 m     1,320 m   1,025 m
        balanced             2  1,795 m       770 m     1,025 m     750 m
        The turn list follows the balanced tour, which is 295 m shorter.

        """,
    }
  })
}

test "a street that's too far is named, and the truck may still drive along it" with scenarios {
  rows = """
    Camino Viejo,Cuartel,Puente,1001,no,,yes,E
    Pasaje Sur,Puente,Caleta,60,no,2.2,yes,S
    Los Aromos,Puente,Cancha,100,no,,yes,N
    Costanera,Cuartel,Muelle,1000,no,,yes,W
    """
  with_streets(rows, () => {
    expect run_command("{usual_arguments} --minutes 33") == CommandResult {
      stdout: """
        Outing 1 of 2: 2,202 m, 10 min
        Start at Cuartel.
        1.  1,001 m  drive    Head east on Camino Viejo to Puente
        2.    100 m  INSPECT  Turn left onto Los Aromos to Cancha
        3.    100 m  drive    Turn around onto Los Aromos to Puente
        4.  1,001 m  drive    Turn right onto Camino Viejo to Cuartel
        Finish at Cuartel.

        Outing 2 of 2: 2,000 m, 33 min
        Start at Cuartel.
        1.  1,000 m  INSPECT  Head west on Costanera to Muelle
        2.  1,000 m  drive    Turn around onto Costanera to Cuartel
        Finish at Cuartel.

        Inspects 2 of 4 listed streets. Out of reach:
        Camino Viejo, from Cuartel to Puente  too far for one outing (needs 34 min)
        Pasaje Sur, from Puente to Caleta     too narrow for the truck

        Tour           Outings    Total  Inspecting  Connecting  Repeated
        nearest-first        2  4,202 m     1,100 m     3,102 m   2,101 m
        balanced             2  4,202 m     1,100 m     3,102 m   2,101 m
        The turn list follows the balanced tour. The other is just as long.

        """,
    }
  })
}

test "a street that fits alone only in its other direction is reversed" with scenarios {
  rows = """
    Prat,Cuartel,Plaza,140,no,,yes,E
    Colón,Plaza,Escuela,330,no,,no,N
    Lautaro,Cuartel,Posta,310,no,,no,N
    Freire,Posta,Escuela,180,no,,yes,E
    Diagonal,Escuela,Cuartel,210,yes,,no,SW
    """
  with_streets(rows, () => {
    expect run_command("{usual_arguments} --minutes 7") == CommandResult {
      stdout: """
        Outing 1 of 2: 280 m, 5 min
        Start at Cuartel.
        1.  140 m  INSPECT  Head east on Prat to Plaza
        2.  140 m  drive    Turn around onto Prat to Cuartel
        Finish at Cuartel.

        Outing 2 of 2: 700 m, 7 min
        Start at Cuartel.
        1.  310 m  drive    Head north on Lautaro to Posta
        2.  180 m  INSPECT  Turn right onto Freire to Escuela
        3.  210 m  drive    Turn sharp right onto Diagonal to Cuartel
        Finish at Cuartel.

        Inspects 2 of 2 listed streets.

        Tour           Outings  Total  Inspecting  Connecting  Repeated
        nearest-first        2  980 m       320 m       660 m     140 m
        balanced             2  980 m       320 m       660 m     140 m
        The turn list follows the balanced tour. The other is just as long.

        """,
    }
  })
}

test "of two equally long tours, the one with fewer outings is chosen" with scenarios {
  rows = """
    Prat,Cuartel,Plaza,160,no,,yes,E
    Colón,Plaza,Escuela,260,no,,no,N
    Lautaro,Cuartel,Posta,270,no,,yes,N
    Freire,Escuela,Posta,400,yes,,yes,W
    """
  with_streets(rows, () => {
    expect run_command("{usual_arguments} --minutes 18") == CommandResult {
      stdout: """
        Outing 1 of 2: 860 m, 15 min
        Start at Cuartel.
        1.  160 m  INSPECT  Head east on Prat to Plaza
        2.  160 m  drive    Turn around onto Prat to Cuartel
        3.  270 m  INSPECT  Turn right onto Lautaro to Posta
        4.  270 m  drive    Turn around onto Lautaro to Cuartel
        Finish at Cuartel.

        Outing 2 of 2: 1,090 m, 15 min
        Start at Cuartel.
        1.  160 m  drive    Head east on Prat to Plaza
        2.  260 m  drive    Turn left onto Colón to Escuela
        3.  400 m  INSPECT  Turn left onto Freire to Posta
        4.  270 m  drive    Turn left onto Lautaro to Cuartel
        Finish at Cuartel.

        Inspects 3 of 3 listed streets.

        Tour           Outings    Total  Inspecting  Connecting  Repeated
        nearest-first        2  1,950 m       830 m     1,120 m     860 m
        balanced             3  1,950 m       830 m     1,120 m     860 m
        The turn list follows the nearest-first tour. The other is just as long.

        """,
    }
  })
}

test "the paces can be given, and the first outing gets the most streets" with scenarios {
  rows = """
    Prat,Cuartel,Plaza,100,no,,yes,E
    Lautaro,Cuartel,Posta,110,no,,yes,N
    Serrano,Cuartel,Muelle,120,no,,yes,W
    """
  with_streets(rows, () => {
    expect run_command("{usual_arguments} --minutes 12 --inspect-pace 40 --drive-pace 10")
      == CommandResult {
        stdout: """
          Outing 1 of 2: 440 m, 11 min
          Start at Cuartel.
          1.  100 m  INSPECT  Head east on Prat to Plaza
          2.  100 m  drive    Turn around onto Prat to Cuartel
          3.  120 m  INSPECT  Continue on Serrano to Muelle
          4.  120 m  drive    Turn around onto Serrano to Cuartel
          Finish at Cuartel.

          Outing 2 of 2: 220 m, 6 min
          Start at Cuartel.
          1.  110 m  INSPECT  Head north on Lautaro to Posta
          2.  110 m  drive    Turn around onto Lautaro to Cuartel
          Finish at Cuartel.

          Inspects 3 of 3 listed streets.

          Tour           Outings  Total  Inspecting  Connecting  Repeated
          nearest-first        2  660 m       330 m       330 m     330 m
          balanced             2  660 m       330 m       330 m     330 m
          The turn list follows the balanced tour. The other is just as long.

          """,
      }
  })
}

test "if every street is too far, there are no outings" with scenarios {
  rows = """
    Ruta Costera,Cuartel,Faro,40000,no,,yes,N
    """
  with_streets(rows, () => {
    expect run_command("{usual_arguments} --minutes 240") == CommandResult {
      stdout: """
        There's nothing to inspect, so stay at Cuartel.

        Inspects 0 of 1 listed street. Out of reach:
        Ruta Costera, from Cuartel to Faro  too far for one outing (needs 1,320 min)

        Tour           Outings  Total  Inspecting  Connecting  Repeated
        nearest-first        0    0 m         0 m         0 m       0 m
        balanced             0    0 m         0 m         0 m       0 m
        The turn list follows the balanced tour. The other is just as long.

        """,
    }
  })
}

test "a single outing has its title too" with scenarios {
  with_streets("Prat,Cuartel,Plaza,12000,no,,yes,E", () => {
    result = run_command("{usual_arguments} --minutes 100000 --inspect-pace 50 --drive-pace 50")
    expect result.stdout.starts_with("Outing 1 of 1: 24,000 m, 1,200 min\nStart at Cuartel.\n")
  })
}

test "a time or a pace has to be a whole number from 1 to 100,000" with scenarios {
  (others, option) =
    each(("", "--minutes"), ("--minutes 9", "--inspect-pace"), ("--minutes 9", "--drive-pace"))

  with_streets(town_with_obstacles, () => {
    for value in ["0", "-1", "100001", "1.5", "1,000", "1e3", "0x10", "ten", "", "9".repeat(30)] {
      result = run_command("{usual_arguments} {option}={value} {others}".trim())
      expect result.exit_code == 2 and result.stdout == "" and result.stderr.contains(option)
    }
  })
}

test "a pace needs a time, and inspecting can't be quicker than driving" with scenarios {
  with_streets(town_with_obstacles, () => {
    expect run_command("{usual_arguments} --inspect-pace 30")
      == refused("--inspect-pace needs --minutes")
    expect run_command("{usual_arguments} --drive-pace 3 --inspect-pace 30")
      == refused("--inspect-pace needs --minutes\nhydrants: --drive-pace needs --minutes")
    expect run_command("{usual_arguments} --minutes 240 --inspect-pace 2")
      == refused("--inspect-pace (2) can't be below --drive-pace (3)")
    expect run_command("{usual_arguments} --minutes 240 --drive-pace 31")
      == refused("--inspect-pace (30) can't be below --drive-pace (31)")
  })
}
