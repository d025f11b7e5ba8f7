// The header, and the separator that it decides.
import server/scenarios { CommandResult, run_command }
import ./harness { refused, usual_arguments, with_file }

test "a spreadsheet's export with tabs, its own order and Spanish cells is read" with scenarios {
  file = "\u{feff}Inspect\tStreet\tFrom\tTo\tMeters\tOne_way\tMax_width\tHeading\r\n"
    + "Sí\tPrat\tCuartel\tPlaza\t100\tsi\t\tNO\r\n"
    + "si\tColón\tPlaza\tMuelle\t200\tSÍ\t\tSO\r\n"
    + "No\tCostanera\tMuelle\tFaro\t50\tsí\t2.50\tO\r\n"
    + "no\tLautaro\tFaro\tCuartel\t270\tsí\t\tNE\r\n"
  with_file(file, () => {
    expect run_command(usual_arguments) == CommandResult {
      stdout: """
        Start at Cuartel.
        1.  100 m  INSPECT  Head northwest on Prat to Plaza
        2.  200 m  INSPECT  Turn left onto Colón to Muelle
        3.   50 m  drive    Bear right onto Costanera to Faro
        4.  270 m  drive    Turn sharp right onto Lautaro to Cuartel
        Finish at Cuartel.

        Inspects 2 of 2 listed streets.

        Tour           Total  Inspecting  Connecting  Repeated
        nearest-first  620 m       300 m       320 m       0 m
        balanced       620 m       300 m       320 m       0 m
        The turn list follows the balanced tour. The other is just as long.

        """,
    }
  })
}

test "if two separators give the header every column, a quoted cell decides" with scenarios {
  file = """
    street;from;to;meters;one_way;max_width;inspect;notes,street,from,to,meters,one_way,max_width,inspect
    Prat;Cuartel;Plaza;120;no;;yes;"roto, avisar"

    """
  with_file(file, () => {
    expect run_command(usual_arguments) == CommandResult {
      stdout: """
        Start at Cuartel.
        1.  120 m  INSPECT  Take Prat to Plaza
        2.  120 m  drive    Turn around onto Prat to Cuartel
        Finish at Cuartel.

        Inspects 1 of 1 listed street.

        Tour           Total  Inspecting  Connecting  Repeated
        nearest-first  240 m       120 m       120 m     120 m
        balanced       240 m       120 m       120 m     120 m
        The turn list follows the balanced tour. The other is just as long.

        """,
    }
  })
}

test "a header with two lines is refused" with scenarios {
  file = """
    street,from,to,meters,one_way,max_width,inspect,heading,"notas
    del grifo"
    Prat,Cuartel,Plaza,120,no,,yes,E,

    """
  with_file(file, () => {
    expect run_command(usual_arguments)
      == refused("town.csv: line 1: the names of the columns must be on one line")
  })
}
