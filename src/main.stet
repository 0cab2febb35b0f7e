// The command. It reads the arguments and files, and leaves the rest to modules that use no ports.
import cli
import io
import system
import ./airports
import ./breaches
import ./overruns
import ./reading_meanings {
  always_breaks, are_certain_stopovers, are_outlines_of, is_always_valid, is_verdict_on,
  may_be_valid, may_break,
}
import ./readings
import ./refusals
import ./report
import ./routing
import ./rules
import ./timetable
import ./trip { Trip }

// Checks a flight routing against a mileage program's award rules.
data Options {
  airports_file: cli.File,  // a CSV file of cities, with their airports and zones
  rules_file: cli.File,     // a JSON file of the program's rules
  words: List<Text>,        // as in JFK BA 01MAR27 LHR, or else read from standard input
}

Options is cli.Cli {
  airports_file as "-a --airports FILE", rules_file as "-r --rules FILE", words as "ROUTING"
}

// Input that can't be checked, with the message for the user.
data BadInput { message: Text }

fn read_text(path: Path) -> Text {
  io.read_text(path) catch e { fail BadInput { message: e.unquoted() } }
}

fn read_airports(file: cli.File) -> airports.Airports {
  text = read_text(file.path())
  airports.parse(text) catch e { fail BadInput { message: "{file.text()}: {e.message()}" } }
}

fn read_rules(file: cli.File, world: airports.Airports) -> rules.Rules {
  text = read_text(file.path())
  rules.parse(text, world) catch e { fail BadInput { message: "{file.text()}: {e.message()}" } }
}

fn read_routing(words: [Text], world: airports.Airports) -> List<routing.Flight> {
  text = if words.is_empty() {
    bytes = io.read_stdin() catch e { fail BadInput { message: "{e}" } }
    bytes.into_text() else fail BadInput { message: "the routing isn't UTF-8 text" }
  } else {
    words.join(" ")
  }

  refusals.read_flights(text.trim_prefix("\u{feff}"), world)
}

data Outcome { lines: List<report.Line>, exit_code: u8 }

// The summary is this trip's, and just the wrong marks are flagged. The rules that are named, the
// verdict and the exit code go by the readings alone.
spec fn is_outcome_for(
  outcome: Outcome,
  award: rules.Rules,
  route: Trip,
  findings: readings.Findings,
) -> Bool {
  report.summarizes(outcome.lines, route, findings)
    and are_outlines_of(findings.outlines, route)
    and are_certain_stopovers(findings.stopovers, route)
    and report.flags_wrong_marks(outcome.lines, route)
    and (every rule: breaches.Rule {
      report.names_as_broken(outcome.lines, rule) == always_breaks(rule, award, route)
        and report.names_as_at_risk(outcome.lines, rule)
          == (may_break(rule, award, route) and not always_breaks(rule, award, route))
    })
    and report.ends_with_verdict(outcome.lines, findings.verdict)
    and is_verdict_on(findings.verdict, award, route)
    and outcome.exit_code
      == if is_always_valid(award, route) { 0 } else if may_be_valid(award, route) { 4 } else { 1 }
}

fn exit_code_for(verdict: readings.Verdict) -> u8 {
  match verdict {
    :valid => 0
    :broken | :never_valid => 1
    :undecided(_) => 4
  }
}

fn judge(flights: [routing.Flight], world: airports.Airports, award: rules.Rules) -> Outcome {
  require not flights.is_empty()
  claim succeeds
    == (timetable.legs_for(flights, world) returns flown
      and not refusals.are_all_in(flown[0].origin.name, flights, world)
      and (every leg in flown { not overruns.must_take_too_long(leg) })
      and Trip(flown, 1h * award.max_connection_hours).stops.count(stop => stop.kind == :unsettled)
        <= 10)
  claim if succeeds {
    route = Trip(timetable.legs_for(flights, world), 1h * award.max_connection_hours)
    is_outcome_for(result, award, route, readings.check_all(award, route))
      and result.lines[0]
        == report.Line { label: :routing, value: routing.format(route.standard_flights()) }
  }

  route = refusals.accept(flights, world, award.max_connection())
  findings = readings.check_all(award, route)
  Outcome {
    lines: report.lines(route, findings, award.program),
    exit_code: exit_code_for(findings.verdict),
  }
}

fn run(options: Options) -> u8 {
  claim before judge(flights, world, award) {
    read_routing returned flights
      and (last read_airports returned read_world and identical(read_world, world))
      and read_rules returned award
  }

  world = read_airports(options.airports_file)
  award = read_rules(options.rules_file, world)
  outcome = judge(read_routing(options.words, world), world, award)
  io.write_stdout(report.format(outcome.lines))
  outcome.exit_code
}

fn report_error(exit_code: u8, message: Str) -> u8 {
  io.report(exit_code, "award-route: {system.unquoted_line(message)}")
}

// The library would print this itself, but with its own exit codes if the output was lost.
fn print_help(help: [LogLine]) -> u8 {
  io.write_stdout(help.map(line => "{line}\n").join("")) catch e {
    return report_error(3, "the help is incomplete: {e}")
  }

  0
}

fn main() -> u8 {
  // Once the options are read, exiting with 0, 1 or 4 means that the whole report was printed.
  claim if result <= 1 or result == 4 {
    cli.read<Options> failed _ or any judge(_, _, _) returned outcome {
      result == outcome.exit_code and io.printed() == report.format(outcome.lines).bytes
    }
  }

  claim if run failed _ { result == 2 or result == 3 }

  options = cli.read<Options>("award-route", prints_help: false) catch e {
    return if e.reason is :help { print_help(e.help) } else { cli.report(e) }
  }

  run(options) catch e {
    match e {
      BadInput(problem) => report_error(2, problem.message)
      refusals.Refusal(reason) => report_error(2, reason.message())
      io.Error(problem) => report_error(3, "the report is incomplete: {problem}")
    }
  }
}
