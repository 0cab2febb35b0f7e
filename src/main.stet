// The command. It reads the arguments and files, and leaves the rest to modules that use no ports.
import cli
import io
import system
import ./airports
import ./breaches
import ./journey
import ./legs
import ./report
import ./routing
import ./rules
import ./trip { Trip }

// Checks a flight routing against a mileage program's award rules.
data Options {
  airports_file: cli.File,  // a CSV file of cities, with their airports and zones
  rules_file: cli.File,     // a JSON file of the program's rules
  words: List<Text>,        // as in JFK BA 01MAR27 LHR, or else read from standard input
}

Options is cli.Cli {
  airports_file as "-a --airports FILE", rules_file as "-r --rules FILE", words as "ROUTING"
}

// Input that can't be checked, with the message for the user.
data BadInput { message: Text }

fn read_text(path: Path) -> Text {
  io.read_text(path) catch e { fail BadInput { message: e.unquoted() } }
}

fn read_airports(file: cli.File) -> airports.Airports {
  text = read_text(file.path())
  airports.parse(text) catch e { fail BadInput { message: "{file.text()}: {e.message()}" } }
}

fn read_rules(file: cli.File, world: airports.Airports) -> rules.Rules {
  text = read_text(file.path())
  rules.parse(text, world) catch e { fail BadInput { message: "{file.text()}: {e.message()}" } }
}

fn read_routing(words: [Text]) -> List<routing.Flight> {
  text = if words.is_empty() {
    bytes = io.read_stdin() catch e { fail BadInput { message: "{e}" } }
    bytes.into_text() else fail BadInput { message: "the routing isn't UTF-8 text" }
  } else {
    words.join(" ")
  }

  routing.parse(text.trim_prefix("\u{feff}")) catch e { fail BadInput { message: e.message() } }
}

fn run(options: Options) -> u8 {
  world = read_airports(options.airports_file)
  award = read_rules(options.rules_file, world)
  flights = read_routing(options.words)
  flown = legs.of(flights, world) catch e { fail BadInput { message: e.message() } }
  route = Trip(flown, award.max_connection()) catch e { fail BadInput { message: e.message() } }

  found = journey.classify(route)
  broken = breaches.find(award, route, found)
  io.write_stdout(report.format(report.lines(route, found, award.program, broken)))
  if broken.is_empty() { 0 } else { 1 }
}

fn report_error(exit_code: u8, message: Str) -> u8 {
  io.report(exit_code, "award-route: {system.unquoted_line(message)}")
}

fn main() -> u8 {
  options = cli.read<Options>("award-route") catch e { return cli.report(e) }
  run(options) catch e {
    match e {
      BadInput(problem) => report_error(2, problem.message)
      io.Error(problem) => report_error(3, "the report is incomplete: {problem}")
    }
  }
}
