// The command. It reads the arguments and files, and leaves the rest to modules that use no ports.
import cli
import io
import system
import ./airports
import ./judging { judge }
import ./refusals
import ./report
import ./routing
import ./rules

// Checks a flight routing against a mileage program's award rules.
data Options {
  airports_file: cli.File,  // a CSV file of cities, with their airports and zones
  rules_file: cli.File,     // a JSON file of the program's rules
  words: List<Text>,        // as in JFK BA 01MAR27 LHR, or else read from standard input
}

Options is cli.Cli {
  airports_file as "-a --airports FILE", rules_file as "-r --rules FILE", words as "ROUTING"
}

// Input that can't be checked, with the message for the user.
data BadInput { message: Text }

fn read_text(path: Path) -> Text {
  io.read_text(path) catch e { fail BadInput { message: e.unquoted() } }
}

fn read_airports(file: cli.File) -> airports.Airports {
  text = read_text(file.path())
  airports.parse(text) catch e { fail BadInput { message: "{file.text()}: {e.message()}" } }
}

fn read_rules(file: cli.File, world: airports.Airports) -> rules.Rules {
  text = read_text(file.path())
  rules.parse(text, world) catch e { fail BadInput { message: "{file.text()}: {e.message()}" } }
}

fn read_routing(words: [Text], world: airports.Airports) -> List<routing.Flight> {
  text = if words.is_empty() {
    bytes = io.read_stdin() catch e { fail BadInput { message: "{e}" } }
    bytes.into_text() else fail BadInput { message: "the routing isn't UTF-8 text" }
  } else {
    words.join(" ")
  }

  refusals.read_flights(text.trim_prefix("\u{feff}"), world)
}

fn run(options: Options) -> u8 {
  claim before judge(flights, world, award) {
    read_routing returned flights
      and (last read_airports returned read_world and identical(read_world, world))
      and read_rules returned award
  }

  world = read_airports(options.airports_file)
  award = read_rules(options.rules_file, world)
  outcome = judge(read_routing(options.words, world), world, award)
  io.write_stdout(report.format(outcome.lines))
  outcome.exit_code
}

fn report_error(exit_code: u8, message: Str) -> u8 {
  io.report(exit_code, "award-route: {system.unquoted_line(message)}")
}

// The library would print this itself, but with its own exit codes if the output was lost.
fn print_help(help: [LogLine]) -> u8 {
  io.write_stdout(help.map(line => "{line}\n").join("")) catch e {
    return report_error(3, "the help is incomplete: {e}")
  }

  0
}

fn main() -> u8 {
  // Once the options are read, exiting with 0, 1 or 4 means that the whole report was printed.
  claim if result <= 1 or result == 4 {
    cli.read<Options> failed _ or any judge(_, _, _) returned outcome {
      result == outcome.exit_code and io.printed() == report.format(outcome.lines).bytes
    }
  }

  claim if run failed _ { result == 2 or result == 3 }

  options = cli.read<Options>("award-route", prints_help: false) catch e {
    return if e.reason is :help { print_help(e.help) } else { cli.report(e) }
  }

  run(options) catch e {
    match e {
      BadInput(problem) => report_error(2, problem.message)
      refusals.Refusal(reason) => report_error(2, reason.message())
      io.Error(problem) => report_error(3, "the report is incomplete: {problem}")
    }
  }
}
