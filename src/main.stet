// The command. It reads the arguments and files, and leaves the rest to modules that use no ports.
import cli
import io
import system
import ./routing

// Checks a flight routing against a mileage program's award rules.
data Options {
  // such as JFK BA178 01MAR27 1830-0630+1 xLHR BA 02MAR27 CDG // FCO AZ 20MAR27 JFK. Without one,
  // standard input is read
  words: List<Text>,
}

Options is cli.Cli { words as "ROUTING" }

// Input that can't be checked, with the message for the user.
data BadInput { message: Text }

fn read_routing(words: [Text]) -> List<routing.Flight> {
  text = if words.is_empty() {
    bytes = io.read_stdin() catch e { fail BadInput { message: "{e}" } }
    bytes.into_text() else fail BadInput { message: "the routing isn't UTF-8 text" }
  } else {
    words.join(" ")
  }

  routing.parse(text.trim_prefix("\u{feff}")) catch e { fail BadInput { message: e.message() } }
}

fn report_error(exit_code: u8, message: Str) -> u8 {
  io.report(exit_code, "award-route: {system.unquoted_line(message)}")
}

fn main() -> u8 {
  options = cli.read<Options>("award-route") catch e { return cli.report(e) }
  flights = read_routing(options.words) catch e { return report_error(2, e.message) }
  Console.print("Routing: {routing.format(flights)}")
  0
}
