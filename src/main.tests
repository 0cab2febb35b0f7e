// These tests run the real main on a simulated machine.
import server/scenarios { CommandResult, run_command }

fn with_tool(scene: fn()) { scenarios.run(main, autostart: false, scene) }

fn refusal(message: Str) -> CommandResult {
  CommandResult { exit_code: 2, stderr: "award-route: {message}\n" }
}

test "the routing is one argument, several, or standard input" with scenarios {
  with_tool(() => {
    expected = run_command("'jfk ba 1mar27 lhr'")
    expect expected.exit_code == 0 and expected.stdout.contains("JFK BA 01MAR27 LHR\n")
    expect run_command("jfk ba 1mar27 lhr") == expected
    expect run_command("", input: "\u{feff}jfk ba\r\n1mar27 lhr\r\n") == expected
  })
}

test "a routing that can't be read exits with 2" with scenarios {
  with_tool(() => {
    expect run_command("JFK BA 01MAR LHR")
      == refusal(`expected a date with its year, such as 01MAR27, but found "01MAR"`)
    expect run_command("") == refusal("expected an airport, such as LHR, but the routing ends")
    expect run_command("", input: [0xff]) == refusal("the routing isn't UTF-8 text")
  })
}
