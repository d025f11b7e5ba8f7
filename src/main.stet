// hydrants STREETS --station JUNCTION --truck-width METERS [--closed STREET]... [--minutes M]
import cli
import io
import system
import ./budgets { Budget, Minutes }
import ./cell_readers
import ./closures
import ./file_messages
import ./file_rules
import ./outing_plans
import ./plans
import ./report
import ./street_file { StreetFile }
import ./towns { Town, Width }

// Plans a drive from the station along every street that's due for hydrant checks.
data Options {
  streets: cli.File,  // a CSV file: street, from, to, meters, one_way, max_width, inspect, heading
  station: Text,  // the junction where the drive starts and ends
  truck_width: Text,  // such as 2.5
  closed: List<Text>,  // close this whole street, not single blocks of it
  minutes: Minutes?,  // split the drive into outings that take at most this long
  inspect_pace: Minutes?,  // minutes per km while inspecting, 30 unless given
  drive_pace: Minutes?,  // minutes per km while just driving, 3 unless given
}

Options is cli.Cli {
  streets as "STREETS",
  station as "--station JUNCTION",
  truck_width as "--truck-width METERS",
  closed as "--closed STREET",
  minutes as "--minutes M",
  inspect_pace as "--inspect-pace PACE",
  drive_pace as "--drive-pace PACE"
}

type Failure = bad_input(messages: List<Text>) | no_valid_tour

// These link the proved steps. The town comes from the file, the station, the width and the
// closures that were asked for, and all that's printed is the report on that town's plan.
claim before street_file.parse(bytes, station, truck_width) {
  any cli.read<Options>(_, _, _, _, _) returned options {
    station == options.station
      and file_rules.is_width(options.truck_width, truck_width)
      and any io.read(path, _) returned contents {
        path == options.streets.path() and contents == bytes
      }
  }
}

claim before closures.close(town, names) {
  (any street_file.parse(_, _, _) returned parsed { parsed.town == town })
    and any cli.read<Options>(_, _, _, _, _) returned options { names == options.closed }
}

// With --minutes, it's `outing_plans.make` that gets the town, and says what the tours are planned
// for.
claim before plans.make(town) {
  (any cli.read<Options>(_, _, _, _, _) returned options { options.minutes is not none })
    or any closures.close(_, _) returned closed { closed == town }
}

claim before outing_plans.make(town, budget) {
  (any closures.close(_, _) returned closed { closed == town })
    and any cli.read<Options>(_, _, _, _, _) returned options {
      options.minutes == budget.minutes
        and budget.inspect_pace == (options.inspect_pace else 30)
        and budget.drive_pace == (options.drive_pace else 3)
    }
}

claim before Console.print(text) {
  any cli.read<Options>(_, _, _, _, _) returned options {
    if options.minutes is none {
      any plans.make(town) returned some(plan) { text == report.of(town, plan).trim_suffix("\n") }
    } else {
      any outing_plans.make(town, budget) returned some(plan) {
        text == report.of_outings(town, budget, plan).trim_suffix("\n")
      }
    }
  }
}

// The truck is never sent along a street that the command line closes.
claim before report.of(town, plan) {
  any cli.read<Options>(_, _, _, _, _) returned options {
    closures.keeps_off(town, plan.tour.steps, options.closed)
  }
}

claim before report.of_outings(town, _, plan) {
  any cli.read<Options>(_, _, _, _, _) returned options {
    plan.tour.outings.all(outing => closures.keeps_off(town, outing.steps, options.closed))
  }
}

// No plan is printed from a row that might hide another, until there's been a warning of its line.
claim before Console.print(_) {
  every street_file.parse(_, _, _) returned parsed {
    every line in parsed.warning_lines { warn(_, line) returned _ }
  }
}

// These two print help.
claim never uses Console.print except [Console.print, cli.read, cli.report]

fn read_streets(file: cli.File, station: Str, truck_width: Width) -> StreetFile {
  bytes = io.read(file.path()) catch e { fail Failure.bad_input([e.unquoted()]) }
  street_file.parse(bytes, station, truck_width) catch problem {
    fail Failure.bad_input(problem.messages().map(message => "{file.text()}: {message}"))
  }
}

fn close_streets(take town: Town, options: Options) -> Town {
  closures.close(town, options.closed) catch unknown {
    fail Failure.bad_input([
      "{options.streets.text()}: --closed \"{unknown.name}\" matches no street",
    ])
  }
}

// Returns none if the drive isn't to be cut into outings.
fn read_budget(options: Options) -> Budget? {
  minutes = options.minutes else {
    var messages = List<Text>()
    if options.inspect_pace is not none { messages.push("--inspect-pace needs --minutes") }
    if options.drive_pace is not none { messages.push("--drive-pace needs --minutes") }
    if not messages.is_empty() { fail Failure.bad_input(messages) }
    return none
  }

  (inspect_pace, drive_pace) = (options.inspect_pace else 30, options.drive_pace else 3)
  if inspect_pace < drive_pace {
    (inspecting, driving) = (inspect_pace.with_commas(), drive_pace.with_commas())
    fail Failure.bad_input([
      "--inspect-pace ({inspecting}) can't be below --drive-pace ({driving})",
    ])
  }

  Budget { minutes, inspect_pace, drive_pace }
}

fn warn(file: cli.File, line: Size) {
  claim Log.line.calls.size == 1

  log("{file.text()}: {file_messages.warning(line)}")
}

fn log(message: Str) { Log.line("hydrants: {system.unquoted_line(message)}") }

fn run(options: Options) {
  claim succeeds == Console.print called

  truck_width = cell_readers.parse_width(options.truck_width)
    else fail Failure.bad_input(["--truck-width must be meters, such as 2.45"])
  budget = read_budget(options)
  StreetFile { town: as_read, warning_lines } =
    read_streets(options.streets, options.station, truck_width)
  town = close_streets(as_read, options)
  text = if budget is some(outing_budget) {
    plan = outing_plans.make(town, outing_budget) else fail Failure.no_valid_tour
    report.of_outings(town, outing_budget, plan)
  } else {
    plan = plans.make(town) else fail Failure.no_valid_tour
    report.of(town, plan)
  }

  // The warnings go first, since a closed pipe ends the program as it prints.
  for done, line in warning_lines {
    invariant every earlier in warning_lines[..done] { warn(_, earlier) returned _ }

    warn(options.streets, line)
  }

  Console.print(text.trim_suffix("\n"))
}

fn main() -> u8 {
  claim Console.print.calls.size <= 1
  claim cli.read<Options>.calls.size == 1

  options = cli.read<Options>("hydrants") catch e { return cli.report(e) }
  run(options) catch failure {
    return match failure {
      :bad_input(messages) => {
        for message in messages { log(message) }
        2
      }
      :no_valid_tour => io.report(1, "hydrants: no tour passed the checks, which is a bug")
    }
  }

  0
}
