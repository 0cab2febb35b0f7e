// Runs the real main on a simulated machine. The tests here are of its input and output, and those
// in end_to_end/ use these helpers to test its answers, with a file for each subject.
import server/scenarios { CommandResult, run_command, start_command, write_file }
import ./samples

pub fn with_tool(scene: fn()) {
  scenarios.run(
    main,
    autostart: false,
    files: [("airports.csv", samples.airports_file), ("rules.json", samples.rules_file)],
    scene,
  )
}

pub fn check(arguments: Str, input: [u8] = []) -> CommandResult {
  run_command("--airports airports.csv --rules rules.json {arguments}", input)
}

// Checks a routing against a program with just these rules, and connections of up to 24 hours.
pub fn check_under(entries: [Str], text: Str) -> CommandResult {
  write_file("rules.json", samples.rules_file_with(entries))
  check(text)
}

pub fn refusal(message: Str) -> CommandResult {
  CommandResult { exit_code: 2, stderr: "award-route: {message}\n" }
}

test "the routing is one argument, several, or standard input" with scenarios {
  with_tool(() => {
    expected = check("'jfk ba 1mar27 lhr'")
    expect expected.exit_code == 0 and expected.stdout.contains("JFK BA 01MAR27 LHR\n")
    expect check("jfk ba 1mar27 lhr") == expected
    expect check("", input: "\u{feff}jfk ba\r\n1mar27 lhr\r\n") == expected
    expect check("", input: [0xff]) == refusal("the routing isn't UTF-8 text")
  })
}

test "whatever is printed, losing it exits with 3" with scenarios {
  arguments = each(
    "--help",
    "-h",
    "-a airports.csv JFK --help",
    "-a airports.csv -r rules.json JFK BA 01MAR27 LHR",
    "-a airports.csv -r rules.json JFK LH 01MAR27 FRA",
    "-a airports.csv -r rules.json LAX QF 05MAR27 SYD QF 07MAR27 AKL",
  )
  with_tool(() => {
    process = start_command(arguments)
    process.close_output()
    expect process.wait_for_exit(1m) == 3
  })
}
