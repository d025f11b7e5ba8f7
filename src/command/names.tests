// What may be the name of a street or a junction.
import server/scenarios { CommandResult, run_command }
import ./harness { refused, usual_arguments, with_streets }

test "one letter or digit is a name" with scenarios {
  rows = """
    Prat,Cuartel,Plaza,120,no,99.99,yes,E
    Ñ,Plaza,7,60,no,,yes,N
    Maipú,Plaza,Posta,100,no,,yes,E
    """
  with_streets(rows, () => {
    expect run_command("{usual_arguments} --closed Maipú") == CommandResult {
      stdout: """
        Start at Cuartel.
        1.  120 m  INSPECT  Head east on Prat to Plaza
        2.   60 m  INSPECT  Turn left onto Ñ to 7
        3.   60 m  drive    Turn around onto Ñ to Plaza
        4.  120 m  drive    Turn right onto Prat to Cuartel
        Finish at Cuartel.

        Inspects 2 of 3 listed streets. Out of reach:
        Maipú, from Plaza to Posta  closed

        Tour           Total  Inspecting  Connecting  Repeated
        nearest-first  360 m       180 m       180 m     180 m
        balanced       360 m       180 m       180 m     180 m
        The turn list follows the balanced tour. The other is just as long.

        """,
    }
  })
}

test "a ditto mark isn't a street's name, so it can't lead into a closed one" with scenarios {
  rows = "Prat,Cuartel,Plaza,120,no,,yes,E\nMaipú,Posta,Plaza,100,no,,no,S\n"
    + `"""",Plaza,Caleta,150,no,,yes,S`
  with_streets(rows, () => {
    expect run_command("{usual_arguments} --closed Maipú")
      == refused("town.csv: line 4: street must be a name")
  })
}

test "a dash isn't a junction's name, so it can't join two dead ends" with scenarios {
  rows = """
    Prat,Cuartel,Plaza,400,no,,yes,E
    Pasaje Uno,Cuartel,-,50,no,,yes,N
    Pasaje Dos,Plaza,-,50,no,,yes,S
    """
  with_streets(rows, () => {
    expect run_command(usual_arguments) == refused("town.csv: line 3: to must be a name")
  })
}

test "a name can't send control characters to the terminal" with scenarios {
  with_streets("A\u{1b},Cuartel,B\u{1b},1,no,,yes,\nC\u{1b},D\u{1b},E\u{1b},1,no,,yes,", () => {
    result = run_command("town.csv --station B\u{1b} --truck-width 2")
    expect result.exit_code == 0 and not result.stdout.contains("\u{1b}")
  })
}
