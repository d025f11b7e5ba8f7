// --closed.
import server/scenarios { CommandResult, run_command }
import ./harness { refused, usual_arguments, with_streets }

const market_town = """
  Prat,Cuartel,Plaza,120,yes,,yes,E
  Prat,Plaza,Mercado,110,yes,,yes,E
  Colón,Mercado,Iglesia,140,yes,,yes,N
  O'Higgins,Iglesia,Escuela,110,no,,no,W
  O'Higgins,Escuela,Posta,120,no,,no,W
  Lautaro,Posta,Cuartel,140,no,,no,S
  Maipú,Iglesia,Cancha,100,no,,no,N
  Costanera,Cancha,Muelle,235,no,,no,W
  Lautaro,Muelle,Posta,100,no,,no,S
  """

test "the truck goes around a closed street" with scenarios {
  with_streets(market_town, () => {
    expect run_command("{usual_arguments} --closed \"O'Higgins\"") == CommandResult {
      stdout: """
        Start at Cuartel.
        1.  230 m  INSPECT  Head east on Prat to Mercado
        2.  140 m  INSPECT  Turn left onto Colón to Iglesia
        3.  100 m  drive    Continue on Maipú to Cancha
        4.  235 m  drive    Turn left onto Costanera to Muelle
        5.  240 m  drive    Turn left onto Lautaro to Cuartel
        Finish at Cuartel.

        Inspects 3 of 3 listed streets.

        Tour           Total  Inspecting  Connecting  Repeated
        nearest-first  945 m       370 m       575 m       0 m
        balanced       945 m       370 m       575 m       0 m
        The turn list follows the balanced tour. The other is just as long.

        """,
    }
  })
}

test "closing a street that isn't needed leaves the drive alone" with scenarios {
  with_streets(market_town, () => {
    expect run_command("{usual_arguments} --closed Costanera") == CommandResult {
      stdout: """
        Start at Cuartel.
        1.  230 m  INSPECT  Head east on Prat to Mercado
        2.  140 m  INSPECT  Turn left onto Colón to Iglesia
        3.  230 m  drive    Turn left onto O'Higgins to Posta
        4.  140 m  drive    Turn left onto Lautaro to Cuartel
        Finish at Cuartel.

        Inspects 3 of 3 listed streets.

        Tour           Total  Inspecting  Connecting  Repeated
        nearest-first  740 m       370 m       370 m       0 m
        balanced       740 m       370 m       370 m       0 m
        The turn list follows the balanced tour. The other is just as long.

        """,
    }
  })
}

test "nearly the same names are closed together, but a longer one isn't" with scenarios {
  rows = """
    Prat,Cuartel,Plaza,120,yes,,yes,E
    Maipú,Plaza,Mercado,50,no,,no,E
    Freire,Plaza,Escuela,80,yes,,no,NE
    Serrano,Escuela,Mercado,85,yes,,no,SE
    Colón,Mercado,Caleta,140,yes,,yes,S
    Maipu,Caleta,Cuartel,220,no,,no,NW
    Costanera,Caleta,Muelle,170,no,,no,W
    Lautaro,Muelle,Cuartel,145,no,,no,N
    Maipú Sur,Muelle,Cuartel,130,yes,,no,NE
    """
  with_streets(rows, () => {
    expect run_command("{usual_arguments} --closed ' MAIPU' --closed maipú") == CommandResult {
      stdout: """
        Start at Cuartel.
        1.  120 m  INSPECT  Head east on Prat to Plaza
        2.   80 m  drive    Bear left onto Freire to Escuela
        3.   85 m  drive    Turn right onto Serrano to Mercado
        4.  140 m  INSPECT  Bear right onto Colón to Caleta
        5.  170 m  drive    Turn right onto Costanera to Muelle
        6.  130 m  drive    Turn sharp right onto Maipú Sur to Cuartel
        Finish at Cuartel.

        Inspects 2 of 2 listed streets.

        Tour           Total  Inspecting  Connecting  Repeated
        nearest-first  725 m       260 m       465 m       0 m
        balanced       725 m       260 m       465 m       0 m
        The turn list follows the balanced tour. The other is just as long.

        """,
    }
  })
}

test "the streets that a closure cuts off are named" with scenarios {
  rows = """
    Prat,Cuartel,Plaza,120,no,,yes,E
    Colón,Plaza,Escuela,140,yes,,yes,N
    Baquedano,Escuela,Cuartel,190,no,,no,SW
    Freire,Plaza,Mercado,110,no,,no,E
    Los Aromos,Mercado,Cancha,90,no,,yes,S
    """
  with_streets(rows, () => {
    expect run_command("{usual_arguments} --closed Freire --closed Baquedano") == CommandResult {
      stdout: """
        Start at Cuartel.
        1.  120 m  INSPECT  Head east on Prat to Plaza
        2.  120 m  drive    Turn around onto Prat to Cuartel
        Finish at Cuartel.

        Inspects 1 of 3 listed streets. Out of reach:
        Colón, from Plaza to Escuela        no legal way back to the station
        Los Aromos, from Mercado to Cancha  no legal way there

        Tour           Total  Inspecting  Connecting  Repeated
        nearest-first  240 m       120 m       120 m     120 m
        balanced       240 m       120 m       120 m     120 m
        The turn list follows the balanced tour. The other is just as long.

        """,
    }
  })
}

test "outings go around a closed street, which can put another too far" with scenarios {
  rows = """
    Prat,Cuartel,Plaza,100,no,,yes,E
    Baquedano,Cuartel,Posta,100,no,,no,N
    Baquedano,Cuartel,Caleta,100,no,,no,S
    Freire,Plaza,Posta,400,no,,no,NW
    Serrano,Plaza,Caleta,1500,no,,no,SW
    Los Aromos,Posta,Cancha,200,no,,yes,N
    Costanera,Caleta,Muelle,150,no,,yes,S
    """
  with_streets(rows, () => {
    expect run_command("{usual_arguments} --closed Baquedano --minutes 10") == CommandResult {
      stdout: """
        Outing 1 of 2: 200 m, 4 min
        Start at Cuartel.
        1.  100 m  INSPECT  Head east on Prat to Plaza
        2.  100 m  drive    Turn around onto Prat to Cuartel
        Finish at Cuartel.

        Outing 2 of 2: 1,400 m, 10 min
        Start at Cuartel.
        1.  100 m  drive    Head east on Prat to Plaza
        2.  400 m  drive    Turn sharp left onto Freire to Posta
        3.  200 m  INSPECT  Bear right onto Los Aromos to Cancha
        4.  200 m  drive    Turn around onto Los Aromos to Posta
        5.  400 m  drive    Bear left onto Freire to Plaza
        6.  100 m  drive    Turn sharp right onto Prat to Cuartel
        Finish at Cuartel.

        Inspects 2 of 3 listed streets. Out of reach:
        Costanera, from Caleta to Muelle  too far for one outing (needs 15 min)

        Tour           Outings    Total  Inspecting  Connecting  Repeated
        nearest-first        2  1,600 m       300 m     1,300 m     900 m
        balanced             2  1,600 m       300 m     1,300 m     900 m
        The turn list follows the balanced tour. The other is just as long.

        """,
    }
  })
}

test "if all of the station's streets are closed, the truck stays there" with scenarios {
  rows = """
    Lautaro,Cuartel,Plaza,120,no,,no,E
    Prat,Plaza,Mercado,110,no,,yes,E
    """
  with_streets(rows, () => {
    expect run_command("{usual_arguments} --closed Lautaro") == CommandResult {
      stdout: """
        There's nothing to inspect, so stay at Cuartel.

        Inspects 0 of 1 listed street. Out of reach:
        Prat, from Plaza to Mercado  no legal way there

        Tour           Total  Inspecting  Connecting  Repeated
        nearest-first    0 m         0 m         0 m       0 m
        balanced         0 m         0 m         0 m       0 m
        The turn list follows the balanced tour. The other is just as long.

        """,
    }
  })
}

test "a listed street that's closed is named, and the truck may cross it" with scenarios {
  rows = """
    Prat,Cuartel,Plaza,120,no,,yes,E
    Maipú,Posta,Plaza,80,no,,yes,N
    Maipu,Plaza,Escuela,90,no,2.2,yes,N
    Maipú,Escuela,Cancha,70,no,,no,N
    Prat,Plaza,Mercado,110,no,,yes,E
    """
  with_streets(rows, () => {
    result = run_command("{usual_arguments} --closed maipu{each("", " --minutes 10")}")
    expect result.exit_code == 0 and result.stdout.contains("""
      Start at Cuartel.
      1.  230 m  INSPECT  Head east on Prat to Mercado
      2.  230 m  drive    Turn around onto Prat to Cuartel
      Finish at Cuartel.

      Inspects 2 of 4 listed streets. Out of reach:
      Maipú, from Posta to Plaza    closed
      Maipu, from Plaza to Escuela  closed

      Tour
      """)
  })
}

test "a closed street that matches no row is refused" with scenarios {
  with_streets(market_town, () => {
    expect run_command("{usual_arguments} --closed Costanera --closed Higgins")
      == refused(`town.csv: --closed "Higgins" matches no street`)
    expect run_command("{usual_arguments} --closed Plaza --minutes 10")
      == refused(`town.csv: --closed "Plaza" matches no street`)
    expect run_command("{usual_arguments} --closed ' PRAT,Colón' --closed Freire")
      == refused(`town.csv: --closed " PRAT,Colón" matches no street`)
  })
}

test "every other refusal comes first, even of a closed row" with scenarios {
  (row, arguments) = each(
    ("", "town.csv --station Cuartel --truck-width 0"),
    ("", "{usual_arguments} --drive-pace 3"),
    ("", "x.csv --station Cuartel --truck-width 2.5"),
    ("Maipú,Cancha,Faro,far,no,,no,N", "{usual_arguments}"),
    ("Maipú,Cancha,Muélle,100,no,,no,N", "{usual_arguments}"),
    ("Maipu,Iglesia,Cancha,100,no,,no,N", "{usual_arguments}"),
    ("", "town.csv --station Faro --truck-width 2.5"),
  )

  with_streets("{market_town}\n{row}", () => {
    refusal = run_command(arguments)
    expect refusal.exit_code == 2
    expect run_command("{arguments} --closed {each("Maipú", "Higgins")}") == refusal
  })
}

test "a junction that's spelled in two ways is refused, even in closed rows" with scenarios {
  rows = """
    Prat,Cuartel,Plaza,120,no,,yes,E
    Maipú,Plaza,Peña,80,no,,no,N
    Maipú,Pena,Cancha,70,no,,no,N
    """
  with_streets(rows, () => {
    expect run_command("{usual_arguments} --closed Maipú")
      == refused("town.csv: lines 3 and 4 spell a junction in two ways: Peña and Pena")
  })
}

test "the help says that the whole street is closed" with scenarios {
  with_streets(market_town, () => {
    expect run_command("--help").stdout.lines().any(line => {
      line.contains("--closed STREET") and line.contains("whole street")
    })
  })
}
