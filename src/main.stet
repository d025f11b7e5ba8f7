// hydrants STREETS --station JUNCTION --truck-width METERS
import cli
import io
import system
import ./file_rules
import ./plans
import ./report
import ./street_file
import ./towns { Town, Width }

// Plans a drive from the station along every street that's due for hydrant checks.
data Options {
  streets: cli.File,  // a CSV file: street, from, to, meters, one_way, max_width, inspect, heading
  station: Text,      // the junction where the drive starts and ends
  truck_width: Text,  // such as 2.5
}

Options is cli.Cli {
  streets as "STREETS", station as "--station JUNCTION", truck_width as "--truck-width METERS"
}

type Failure = bad_input(messages: List<Text>) | no_valid_tour

// These link the proved steps. The town comes from the file, the station and the width that were
// asked for, and all that's printed is the report on that town's plan.
claim before street_file.parse(bytes, station, truck_width) {
  any cli.read<Options>(_, _, _, _, _) returned options {
    station == options.station
      and file_rules.is_width(options.truck_width, truck_width)
      and any io.read(path, _) returned contents {
        path == options.streets.path() and contents == bytes
      }
  }
}

claim before plans.make(town) {
  any street_file.parse(_, _, _) returned parsed { parsed == town }
}

claim before Console.print(text) {
  any plans.make(town) returned some(plan) { text == report.of(town, plan).trim_suffix("\n") }
}

// These two print help.
claim never uses Console.print except [Console.print, cli.read, cli.report]

fn read_town(file: cli.File, station: Str, truck_width: Width) -> Town {
  bytes = io.read(file.path()) catch e { fail Failure.bad_input([e.unquoted()]) }
  street_file.parse(bytes, station, truck_width) catch problem {
    fail Failure.bad_input(problem.messages().map(message => "{file.text()}: {message}"))
  }
}

fn run(options: Options) {
  claim succeeds == Console.print called

  truck_width = street_file.parse_width(options.truck_width)
    else fail Failure.bad_input(["--truck-width must be meters, such as 2.45"])
  town = read_town(options.streets, options.station, truck_width)
  plan = plans.make(town) else fail Failure.no_valid_tour
  Console.print(report.of(town, plan).trim_suffix("\n"))
}

fn main() -> u8 {
  claim Console.print.calls.size <= 1

  options = cli.read<Options>("hydrants") catch e { return cli.report(e) }
  run(options) catch failure {
    return match failure {
      :bad_input(messages) => {
        for message in messages { Log.line("hydrants: {system.unquoted_line(message)}") }
        2
      }
      :no_valid_tour => io.report(1, "hydrants: no tour passed the checks, which is a bug")
    }
  }

  0
}
