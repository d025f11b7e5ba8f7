// Notes in the street file, and the stray quote marks that look like them.
import server/scenarios { CommandResult, run_command }
import ../line_breaks { LineBreak }
import ./harness { break_pathfinder, refused, usual_arguments, with_file }

const notes_header = "street,from,to,meters,one_way,max_width,inspect,heading,notes\n"

fn warnings(lines: [Int]) -> Text {
  advice = "this row has a line break inside quotes, so check that it hides no street"
  lines.map(line => "hydrants: town.csv: line {line}: {advice}\n").join("")
}

fn refused_for_stray_quotes(line: Int) -> CommandResult {
  refused(
    "town.csv: line {line}: a quote mark here joins the next row to this one"
      + " (if that's a note, put it on one line)"
  )
}

test "a row that may hide a short one gets a warning, and the same report" with scenarios {
  rows = "Prat,Cuartel,Plaza,120,no,,yes,E,\"ver grifo{each("\n", "\r\n", "\r")}"
    + "Colón,Plaza,Escuela,140,no,,yes,boca de 4\"\n"
  with_file(notes_header + rows, () => {
    expect run_command(usual_arguments) == CommandResult {
      stdout: """
        Start at Cuartel.
        1.  120 m  INSPECT  Head east on Prat to Plaza
        2.  120 m  drive    Turn around onto Prat to Cuartel
        Finish at Cuartel.

        Inspects 1 of 1 listed street.

        Tour           Total  Inspecting  Connecting  Repeated
        nearest-first  240 m       120 m       120 m     120 m
        balanced       240 m       120 m       120 m     120 m
        The turn list follows the balanced tour. The other is just as long.

        """,
      stderr: warnings([2]),
    }
  })
}

test "a row that hides a full one is refused, whatever the line break" with scenarios {
  file = "street,from,to,meters,one_way,max_width,inspect,notes\n"
    + "Prat,Cuartel,Plaza,120,no,,yes,\"{each("\r", "\n", "\r\n")}"
    + "Colón,Plaza,Escuela,140,no,,yes,\"\n"
  with_file(file, () => {
    expect run_command(usual_arguments) == refused_for_stray_quotes(2)
  })
}

test "an empty row with a line break inside quotes gets the warning too" with scenarios {
  file = """
    street|from|to|meters|one_way|max_width|inspect|heading|notes
    Prat|Cuartel|Plaza|120|no||yes|E|
    ||||||||"
    "

    """
  with_file(file, () => {
    expect run_command("{usual_arguments} --minutes 10") == CommandResult {
      stdout: """
        Outing 1 of 1: 240 m, 4 min
        Start at Cuartel.
        1.  120 m  INSPECT  Head east on Prat to Plaza
        2.  120 m  drive    Turn around onto Prat to Cuartel
        Finish at Cuartel.

        Inspects 1 of 1 listed street.

        Tour           Outings  Total  Inspecting  Connecting  Repeated
        nearest-first        1  240 m       120 m       120 m     120 m
        balanced             1  240 m       120 m       120 m     120 m
        The turn list follows the balanced tour. The other is just as long.

        """,
      stderr: warnings([3]),
    }
  })
}

type CellCount = Int where 0 <= it <= 9

// A further line inside a quoted cell. It's a row of the file, whole or cut short.
data HiddenRow { after: LineBreak, cells: CellCount, is_in_name: Bool }
data TypedRow { is_empty: Bool, hidden: List<HiddenRow>, ends_in_crlf: Bool }

fn TypedRow.text(self, number: Int) -> Text {
  ending = if @ends_in_crlf { "\r\n" } else { "\n" }
  if @is_empty {
    return ",,\"{@hidden.map(row => row.after.written).join("")}\"{ending}"
  }

  whole = "Colón,Plaza,Escuela,140,no,,yes,N,roto".split(',').list()
  var name = "Calle {number}", note = ""
  for row in @hidden {
    edit cell = if row.is_in_name { name } else { note }
    cell.add(row.after.written + whole[..row.cells].join(","))
  }

  "\"{name}\",Cuartel,Esquina {number},100,no,,yes,,\"{note}\"{ending}"
}

fn TypedRow.is_refused(self) -> Bool {
  not @is_empty and @hidden.sum(row => max(row.cells - 1, 0)) >= 8
}

test "no plan is printed without a warning of each row that might hide another" (
  drawn: List<TypedRow>,
  has_minutes: Bool,
) with scenarios {
  // A long file would nearly always be refused.
  for rows in [copy drawn, drawn.filter(row => not row.is_refused())] {
    var file = "{notes_header}Prat,Cuartel,Plaza,120,no,,yes,E,\n", line = 3
    var warned = List<Int>(), refusals = List<Int>()
    for number, row in rows {
      file.add(row.text(number))
      if not row.hidden.is_empty() { warned.push(line) }
      if row.is_refused() { refusals.push(line) }
      line += 1 + row.hidden.sum(hidden => hidden.after.counted)
    }

    with_file(file, () => {
      result = run_command("{usual_arguments}{if has_minutes { " --minutes 9" } else { "" }}")
      if refusals.first() is some(first) {
        expect result == refused_for_stray_quotes(first)
      } else {
        streets = 1 + rows.count(row => not row.is_empty)
        expect result.exit_code == 0 and result.stderr == warnings(warned)
        expect result.stdout.contains("Inspects {streets} of {streets} listed")
      }
    })
  }
}

test "a run that prints no plan gives no warning" with scenarios {
  with_file("{notes_header}Prat,Cuartel,Plaza,100,no,,yes,E,\"ripio\nperro bravo\"\n", () => {
    expect run_command("{usual_arguments} --closed Freire")
      == refused(`town.csv: --closed "Freire" matches no street`)

    break_pathfinder()
    expect run_command(usual_arguments).stderr
      == "hydrants: no tour passed the checks, which is a bug\n"
  })
}

const semicolon_header = "street;from;to;meters;one_way;max_width;inspect;notes\n"

test "a note with a phone number on its second line doesn't cost a file its plan" with scenarios {
  rows = """
    Prat;Cuartel;Plaza;120;no;;yes;"Llamar antes
    912345678"
    Colón;Plaza;Escuela;140;no;2,8;yes;
    Lautaro;Escuela;Posta;140;no;2,8;yes;
    """
  with_file(semicolon_header + rows, () => {
    expect run_command(usual_arguments) == CommandResult {
      stdout: """
        Start at Cuartel.
        1.  120 m  INSPECT  Take Prat to Plaza
        2.  140 m  INSPECT  Take Colón to Escuela
        3.  140 m  INSPECT  Take Lautaro to Posta
        4.  140 m  drive    Turn around onto Lautaro to Escuela
        5.  140 m  drive    Take Colón to Plaza
        6.  120 m  drive    Take Prat to Cuartel
        Finish at Cuartel.

        Inspects 3 of 3 listed streets.

        Tour           Total  Inspecting  Connecting  Repeated
        nearest-first  800 m       400 m       400 m     400 m
        balanced       800 m       400 m       400 m     400 m
        The turn list follows the balanced tour. The other is just as long.

        """,
      stderr: warnings([2]),
    }
  })
}

test "notes with a comma on every line don't cost a file its plan" with scenarios {
  rows = """
    Prat;Cuartel;Plaza;120;no;;yes;"Grifo roto, avisar
    Revisar, pintar"
    Colón;Plaza;Escuela;140;no;;yes;"Sin tapa, avisar
    Revisar, pintar"
    """
  with_file(semicolon_header + rows, () => {
    expect run_command(usual_arguments) == CommandResult {
      stdout: """
        Start at Cuartel.
        1.  120 m  INSPECT  Take Prat to Plaza
        2.  140 m  INSPECT  Take Colón to Escuela
        3.  140 m  drive    Turn around onto Colón to Plaza
        4.  120 m  drive    Take Prat to Cuartel
        Finish at Cuartel.

        Inspects 2 of 2 listed streets.

        Tour           Total  Inspecting  Connecting  Repeated
        nearest-first  520 m       260 m       260 m     260 m
        balanced       520 m       260 m       260 m     260 m
        The turn list follows the balanced tour. The other is just as long.

        """,
      stderr: warnings([2, 4]),
    }
  })
}

test "a row with a note and nothing else is refused for its blank street" with scenarios {
  with_file("{notes_header}Prat,Cuartel,Plaza,120,no,,yes,E,\n,,,,,,,,revisar en marzo\n", () => {
    expect run_command(usual_arguments) == refused("town.csv: line 3: street must be a name")
  })
}
