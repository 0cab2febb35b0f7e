// These tests run the real main on a simulated machine.
import server/scenarios { CommandResult, run_command, start_command, write_file }
import ./samples

pub fn with_tool(scene: fn()) {
  scenarios.run(
    main,
    autostart: false,
    files: [("airports.csv", samples.airports_file), ("rules.json", samples.rules_file)],
    scene,
  )
}

pub fn check(arguments: Str, input: [u8] = []) -> CommandResult {
  run_command("--airports airports.csv --rules rules.json {arguments}", input)
}

// Checks a routing against a program with just these rules, and connections of up to 24 hours.
pub fn check_under(entries: [Str], text: Str) -> CommandResult {
  write_file("rules.json", samples.rules_file_with(entries))
  check(text)
}

pub fn refusal(message: Str) -> CommandResult {
  CommandResult { exit_code: 2, stderr: "award-route: {message}\n" }
}

test "the routing is one argument, several, or standard input" with scenarios {
  with_tool(() => {
    expected = check("'jfk ba 1mar27 lhr'")
    expect expected.exit_code == 0 and expected.stdout.contains("JFK BA 01MAR27 LHR\n")
    expect check("jfk ba 1mar27 lhr") == expected
    expect check("", input: "\u{feff}jfk ba\r\n1mar27 lhr\r\n") == expected
    expect check("", input: [0xff]) == refusal("the routing isn't UTF-8 text")
  })
}

test "an open jaw is reported in full" with scenarios {
  with_tool(() => {
    expect check("jfk ba178 1mar27 1830-0630+1 lhr ba304 2mar27 0845-1100 cdg//fco az 9mar27 ewr")
      == CommandResult {
        stdout: """
          Routing:     JFK BA178 01MAR27 1830-0630+1 xLHR BA304 02MAR 0845-1100 CDG // FCO AZ 09MAR EWR
          Journey:     open jaw from New York to Paris, back from Rome to New York
          Turnaround:  CDG // FCO (at least 6d 13h)
          Segments:    3 flown
          Overland:    1: CDG // FCO
          Stopovers:   0
          Connections: 1: LHR (2h 15m)
          Flagged:     LHR has no x, but is a connection (2h 15m)
          Result:      valid for Example Miles

          """,
      }
  })
}

test "every broken rule is listed, and the exit code is 1" with scenarios {
  with_tool(() => {
    expect check("JFK BA 01APR27 xLHR // CDG AF 05APR27 FRA // FCO AZ 09APR27 DEL")
      == CommandResult {
        exit_code: 1,
        stdout: """
          Routing:     JFK BA 01APR27 LHR // CDG AF 05APR FRA // FCO AZ 09APR DEL
          Journey:     one way from New York to Delhi
          Turnaround:  none
          Segments:    3 flown
          Overland:    2: LHR // CDG, FRA // FCO
          Stopovers:   2: LHR // CDG (at least 2d 7h 25m), FRA // FCO (at least 3d 1m)
          Connections: 0
          Flagged:     LHR // CDG is marked x, but is too long for a connection (at least 2d 7h 25m)
          Broken:      max_stopovers: 2 stopovers, and the limit is 1
          Broken:      max_one_way_stopovers: 2 stopovers on a one-way trip, and the limit is 0
          Broken:      max_overland_gaps: 2 overland gaps between cities, and the limit is 1
          Result:      not valid for Example Miles, 3 rules broken

          """,
      }
  })
}

test "whatever is printed, losing it exits with 3" with scenarios {
  arguments = each(
    "--help",
    "-h",
    "-a airports.csv JFK --help",
    "-a airports.csv -r rules.json JFK BA 01MAR27 LHR",
    "-a airports.csv -r rules.json JFK LH 01MAR27 FRA",
    "-a airports.csv -r rules.json LAX QF 05MAR27 SYD QF 07MAR27 AKL",
  )
  with_tool(() => {
    process = start_command(arguments)
    process.close_output()
    expect process.wait_for_exit(1m) == 3
  })
}

test "marks change nothing but the flags" with scenarios {
  (first, second, third) = (each("x", ""), each("x", ""), each("x", ""))
  with_tool(() => {
    right = check("JFK BA 01APR27 xLHR BA 01APR27 FCO BA 09APR27 CDG AF 12APR27 JFK")
    marked =
      check("JFK BA 01APR27 {first}LHR BA 01APR27 {second}FCO BA 09APR27 {third}CDG AF 12APR27 JFK")
    lines = marked.stdout.lines()
    expect marked.exit_code == 0
    expect lines.filter(line => not line.starts_with("Flagged:")) == right.stdout.lines()
    expect lines.count(line => line.starts_with("Flagged:"))
      == [first == "", second == "x", third == "x"].count(is_wrong => is_wrong)
  })
}

test "a round trip is reported in full, with bounds for lengths that aren't exact" with scenarios {
  with_tool(() => {
    expect check(
      "EWR BA 01APR27+1 xLGW//LHR BA 02APR27 1500-1830 FCO AZ 09APR27 0900-1105 CDG AF 11APR27 1310-1530 JFK"
    )
      == CommandResult {
        stdout: """
          Routing:     EWR BA 01APR27+1 xLGW // LHR BA 02APR 1500-1830 FCO AZ 09APR 0900-1105 CDG AF 11APR 1310-1530 JFK
          Journey:     round trip from New York to Rome
          Turnaround:  FCO (6d 14h 30m)
          Segments:    4 flown
          Overland:    1: LGW // LHR
          Stopovers:   1: CDG (2d 2h 5m)
          Connections: 1: LGW // LHR (at most 15h)
          Result:      valid for Example Miles

          """,
      }
  })
}

test "the printed routing gives the same report, with nothing left to flag" with scenarios {
  typed = each(
    "jfk ba178 1mar27 18:30-06:30+1 lhr ba304 2027-03-02 0845-1100 cdg//x/fco lh 9mar2027 ewr",
    "hnd jl 2mar27 0030-1230-1 hnl//hnl aa 1mar27 1500-2230 x lax qf 5mar27+2 syd",
    "jfk aa 1mar2127 bos",
    "jfk ba 1mar27 lhr ba 10mar28 jfk",
    "jfk ba 1mar27 lhr ba 29feb28 jfk",
  )
  with_tool(() => {
    first = check(typed)
    lines = first.stdout.lines()
    again = check("", input: lines[0].trim_prefix("Routing:"))
    expect again.exit_code == first.exit_code
    expect again.stdout.lines() == lines.filter(line => not line.starts_with("Flagged:"))
  })
}

// Both stops in Chicago are between flights on one date, so the earlier one is the turnaround.
test "a flight's times don't break a tie that they leave open" with scenarios {
  times = each("", "1200-1300")
  with_tool(() => {
    checked = check(
      "JFK AA 01MAR27 xBOS AA 01MAR27 xDCA AA 01MAR27 xORD AA 01MAR27 xYYZ "
        + "AA 01MAR27 {times} xMDW AA 01MAR27 JFK"
    )
    expect checked.stdout.contains("Turnaround:  ORD ")
    expect checked.exit_code == 0
  })
}

// The departures on either side of the first stay are five days apart, and those of the second
// four.
test "adding a flight's true times doesn't reverse a firm answer" with scenarios {
  (times, length) = each(("", "at least 3d 16h 25m"), (" 1830-0630+1", "4d 1h 30m"))
  typed = "JFK BA 01MAR27{times} LHR BA 06MAR 0800-1000 xCDG AF 06MAR 1400-1420 LHR "
    + "BA 10MAR 1000-1300 xBOS AA 10MAR JFK"
  with_tool(() => {
    expect check_under([`"max_segments_each_way": 3`], typed) == CommandResult {
      exit_code: 1,
      stdout: """
        Routing:     {typed}
        Journey:     round trip from New York to London
        Turnaround:  LHR ({length})
        Segments:    5 flown
        Overland:    0
        Stopovers:   1: LHR (3d 19h 40m)
        Connections: 2: CDG (4h), BOS (at most 10h 59m)
        Broken:      max_segments_each_way: 4 flown segments on the return, and the limit is 3
        Result:      not valid for Example Miles, 1 rule broken

        """,
    }
  })
}

test "of two stays with as many days, the earlier is the turnaround, even if it's shorter"
    with scenarios {
  typed = "JFK BA 01MAR27 1830-0630+1 LHR BA 06MAR 0800-1000 xCDG AF 06MAR 1400-1420 LHR "
    + "BA 11MAR 1000-1300 JFK"
  with_tool(() => {
    expect check_under([`"max_segments_each_way": 3`], typed) == CommandResult {
      stdout: """
        Routing:     {typed}
        Journey:     round trip from New York to London
        Turnaround:  LHR (4d 1h 30m)
        Segments:    4 flown
        Overland:    0
        Stopovers:   1: LHR (4d 19h 40m)
        Connections: 1: CDG (4h)
        Result:      valid for Example Miles

        """,
    }
  })
}

test "the journey names the cities at the ends of each direction" with scenarios {
  (path, expected) = each(
    ("JFK LHR BOS", "open jaw from New York to London, back from London to Boston"),
    ("JFK LHR//CDG BOS", "open jaw from New York to London, back from Paris to Boston"),
  )
  with_tool(() => {
    expect check(samples.routing_for(path)).stdout.lines()[1] == "Journey:     {expected}"
  })
}

test "every stop is listed, and a rule that's broken twice counts once" with scenarios {
  with_tool(() => {
    expect check(
      "JFK BA 01APR27 0800-2000 LHR LH 05APR27 0900-1130 xFRA // CDG AF 06APR27 0900-1100 FCO "
        + "LH 09APR27 0900-0940 LHR BA 12APR27 0900-1200 xBOS AA 12APR27 1400-1500 JFK"
    ).stdout.lines()[1..]
      == [
        "Journey:     round trip from New York to Rome",
        "Turnaround:  FCO (2d 22h)",
        "Segments:    6 flown",
        "Overland:    1: FRA // CDG",
        "Stopovers:   2: LHR (3d 13h), LHR (2d 23h 20m)",
        "Connections: 2: FRA // CDG (21h 30m), BOS (2h)",
        "Broken:      max_stopovers: 2 stopovers, and the limit is 1",
        "Broken:      carriers: LHR-FRA is on LH, which isn't allowed",
        "Broken:      carriers: FCO-LHR is on LH, which isn't allowed",
        "Result:      not valid for Example Miles, 2 rules broken",
      ]
  })
}

// The real flight lands on the 7th.
test "a long flight isn't assumed to land on the date that it leaves" with scenarios {
  mark = each("x", "")
  with_tool(() => {
    expect check("LAX QF 05MAR27 {mark}SYD QF 07MAR27 AKL") == CommandResult {
      exit_code: 4,
      stdout: """
        Routing:     LAX QF 05MAR27 {mark}SYD QF 07MAR AKL
        Journey:     one way from Los Angeles to Auckland
        Turnaround:  none
        Segments:    2 flown
        Overland:    0
        Stopovers:   0
        Connections: 0
        Unsettled:   1: SYD until 07MAR27 (0m to 1d 18h 34m)
        At risk:     max_one_way_stopovers: depends on SYD until 07MAR27
        Valid if:    SYD until 07MAR27 is a connection
        Result:      undecided for Example Miles: check the landing dates and times

        """,
    }
  })
}

test "a stay is measured from a long flight's latest landing" with scenarios {
  with_tool(() => {
    expect check("LAX QF 05MAR27 xSYD QF 09MAR27 AKL") == CommandResult {
      exit_code: 1,
      stdout: """
        Routing:     LAX QF 05MAR27 SYD QF 09MAR AKL
        Journey:     one way from Los Angeles to Auckland
        Turnaround:  none
        Segments:    2 flown
        Overland:    0
        Stopovers:   1: SYD (at least 1d 7h 11m)
        Connections: 0
        Flagged:     SYD is marked x, but is too long for a connection (at least 1d 7h 11m)
        Broken:      max_one_way_stopovers: 1 stopover on a one-way trip, and the limit is 0
        Result:      not valid for Example Miles, 1 rule broken

        """,
    }
  })
}

test "+0 says that a long flight lands on the date that it leaves" with scenarios {
  with_tool(() => {
    expect check_under([], "JFK AA 01MAR27 BOS BA0212 03MAR27+0 LHR BA 05MAR27 JFK")
      == CommandResult {
        stdout: """
          Routing:     JFK AA 01MAR27 BOS BA212 03MAR+0 LHR BA 05MAR JFK
          Journey:     round trip from New York to London
          Turnaround:  LHR (at least 1d 1m)
          Segments:    3 flown
          Overland:    0
          Stopovers:   1: BOS (at least 1d 1m)
          Connections: 0
          Result:      valid for Example Miles

          """,
      }
  })
}

test "a connection is measured from a flight's earliest landing" with scenarios {
  with_tool(() => {
    expect check("JFK BA 01MAR27 xLHR BA 02MAR27 0400-0600 CDG") == CommandResult {
      stdout: """
        Routing:     JFK BA 01MAR27 xLHR BA 02MAR 0400-0600 CDG
        Journey:     one way from New York to Paris
        Turnaround:  none
        Segments:    2 flown
        Overland:    0
        Stopovers:   0
        Connections: 1: LHR (at most 18h 12m)
        Result:      valid for Example Miles

        """,
    }
  })
}

test "a flight within a city is a segment of a trip that goes somewhere" with scenarios {
  path = each("JFK EWR LHR", "LHR JFK EWR", "JFK EWR//BOS LGA", "JFK EWR//LHR LGW")
  with_tool(() => {
    expect check(samples.routing_for(path)).stdout.contains("Segments:    2 flown\n")
  })
}

test "a rule that's listed twice adds no line, but a second stop does" with scenarios {
  with_tool(() => {
    expect check_under(
      [
        `"no_stopover_zones": ["Hawaii", "Hawaii"]`,
        `"forbidden_transits": [{"between": ["North America", "Asia"], "via": ["Hawaii", "Hawaii"]}, `
          + `{"between": ["Asia", "North America"], "via": ["Hawaii"]}]`,
        `"blackouts": [{"from": "2027-03-01", "to": "2027-03-02"}, `
          + `{"from": "2027-03-01", "to": "2027-03-02"}]`,
      ],
      "LAX AA 01MAR27 0800-1200 HNL JL 06MAR27 1200-1600+1 NRT JL 16MAR27 2000-0800 HNL AA 21MAR27 0800-1530 LAX",
    )
      == CommandResult {
        exit_code: 1,
        stdout: """
          Routing:     LAX AA 01MAR27 0800-1200 HNL JL 06MAR 1200-1600+1 NRT JL 16MAR 2000-0800 HNL AA 21MAR 0800-1530 LAX
          Journey:     round trip from Los Angeles to Tokyo
          Turnaround:  NRT (9d 4h)
          Segments:    4 flown
          Overland:    0
          Stopovers:   2: HNL (5d), HNL (5d)
          Connections: 0
          Broken:      no_stopover_zones: the stopover at HNL is in Hawaii
          Broken:      no_stopover_zones: the stopover at HNL is in Hawaii
          Broken:      forbidden_transits: the outbound from North America to Asia passes through Hawaii at HNL
          Broken:      forbidden_transits: the return from Asia to North America passes through Hawaii at HNL
          Broken:      blackouts: LAX-HNL leaves on 01MAR27, in the blackout from 01MAR27 to 02MAR27
          Result:      not valid for Example Miles, 3 rules broken

          """,
      }
  })
}

test "an unsettled stop that makes no difference leaves a trip valid" with scenarios {
  with_tool(() => {
    expect check_under(
      [`"max_stopovers": 1`],
      "JFK BA 01MAR27 xLHR BA 02MAR27 FCO AZ 10MAR27 LHR BA 10MAR27 JFK",
    )
      == CommandResult {
        stdout: """
          Routing:     JFK BA 01MAR27 xLHR BA 02MAR FCO AZ 10MAR xLHR BA 10MAR JFK
          Journey:     round trip from New York to Rome
          Turnaround:  FCO (at least 7d 1m)
          Segments:    4 flown
          Overland:    0
          Stopovers:   0
          Connections: 1: LHR (at most 23h 45m)
          Unsettled:   1: LHR until 02MAR27 (0m to 1d 14h 11m)
          Flagged:     LHR has no x, but is a connection (at most 23h 45m)
          Result:      valid for Example Miles

          """,
      }
  })
}

test "a broken rule's line says so if another reading lacks it" with scenarios {
  with_tool(() => {
    expect check_under(
      [`"max_stopovers": 1`, `"no_stopover_zones": ["Europe"]`, `"carriers": ["IB", "AZ"]`],
      "JFK LH 01MAR27 xFRA LH 02MAR27 xMAD IB 06MAR27 FCO AZ 10MAR27 ATH",
    )
      == CommandResult {
        exit_code: 1,
        stdout: """
          Routing:     JFK LH 01MAR27 xFRA LH 02MAR MAD IB 06MAR FCO AZ 10MAR ATH
          Journey:     one way from New York to Athens
          Turnaround:  none
          Segments:    4 flown
          Overland:    0
          Stopovers:   2: MAD (at least 3d 1m), FCO (at least 3d 1m)
          Connections: 0
          Unsettled:   1: FRA until 02MAR27 (0m to 1d 12h 38m)
          Flagged:     MAD is marked x, but is too long for a connection (at least 3d 1m)
          Broken:      max_stopovers: 2 stopovers, and the limit is 1 (taking unsettled stops as connections)
          Broken:      no_stopover_zones: the stopover at MAD is in Europe
          Broken:      no_stopover_zones: the stopover at FCO is in Europe
          Broken:      carriers: JFK-FRA is on LH, which isn't allowed
          Broken:      carriers: FRA-MAD is on LH, which isn't allowed
          Result:      not valid for Example Miles, 3 rules broken

          """,
      }
  })
}

test "a trip may fail in every reading, though no one rule does" with scenarios {
  with_tool(() => {
    expect check_under(
      [`"journeys": ["round_trip", "open_jaw"]`, `"max_open_jaws": 0`],
      "JFK BA 01MAR27 LHR BA 03MAR27 BOS",
    )
      == CommandResult {
        exit_code: 1,
        stdout: """
          Routing:     JFK BA 01MAR27 LHR BA 03MAR BOS
          Journey:     one way from New York to Boston; or open jaw from New York to London, back from London to Boston
          Turnaround:  none; or LHR until 03MAR27 (8h 25m to 2d 14h 11m)
          Segments:    2 flown
          Overland:    0
          Stopovers:   0
          Connections: 0
          Unsettled:   1: LHR until 03MAR27 (8h 25m to 2d 14h 11m)
          At risk:     journeys: depends on LHR until 03MAR27
          At risk:     max_open_jaws: depends on LHR until 03MAR27
          Result:      not valid for Example Miles, however its stops turn out

          """,
      }
  })
}

test "a rule that's only at risk isn't counted as broken" with scenarios {
  with_tool(() => {
    expect check_under(
      [`"max_stopovers": 3`, `"no_stopover_zones": ["Hawaii"]`, `"carriers": ["AA", "JL"]`],
      "JFK AA 01MAR27 xLAX AA 02MAR27 xHNL JL 03MAR27 NRT JL 15MAR27 xLHR//LGW LH 16MAR27 JFK",
    )
      == CommandResult {
        exit_code: 1,
        stdout: """
          Routing:     JFK AA 01MAR27 xLAX AA 02MAR xHNL JL 03MAR NRT JL 15MAR xLHR // LGW LH 16MAR JFK
          Journey:     round trip from New York to Tokyo
          Turnaround:  NRT (at least 9d 17h 19m)
          Segments:    5 flown
          Overland:    1: LHR // LGW
          Stopovers:   0
          Connections: 0
          Unsettled:   3: LAX until 02MAR27 (0m to 1d 23h 36m), HNL until 03MAR27 (0m to 1d 22h 26m), LHR // LGW until 16MAR27 (0m to 1d 23h 59m)
          Broken:      carriers: LGW-JFK is on LH, which isn't allowed
          At risk:     no_stopover_zones: depends on HNL until 03MAR27
          Result:      not valid for Example Miles, 1 rule broken

          """,
      }
  })
}

test "if either of two stops would do, the earlier is the condition" with scenarios {
  with_tool(() => {
    expect check_under(
      [`"max_stopovers": 1`],
      "JFK BA 01MAR27 xLHR BA 02MAR27 FCO AZ 10MAR27 LHR BA 11MAR27 JFK",
    )
      == CommandResult {
        exit_code: 4,
        stdout: """
          Routing:     JFK BA 01MAR27 xLHR BA 02MAR FCO AZ 10MAR LHR BA 11MAR JFK
          Journey:     round trip from New York to Rome
          Turnaround:  FCO (at least 7d 1m)
          Segments:    4 flown
          Overland:    0
          Stopovers:   0
          Connections: 0
          Unsettled:   2: LHR until 02MAR27 (0m to 1d 14h 11m), LHR until 11MAR27 (1m to 1d 23h 45m)
          At risk:     max_stopovers: depends on LHR until 02MAR27, LHR until 11MAR27
          Valid if:    LHR until 02MAR27 is a connection
          Result:      undecided for Example Miles: check the landing dates and times

          """,
      }
  })
}

test "a trip may be valid only if it stays" with scenarios {
  with_tool(() => {
    expect check_under(
      [`"journeys": ["round_trip", "open_jaw"]`],
      "JFK BA 01MAR27 LHR BA 03MAR27 BOS",
    )
      == CommandResult {
        exit_code: 4,
        stdout: """
          Routing:     JFK BA 01MAR27 LHR BA 03MAR BOS
          Journey:     one way from New York to Boston; or open jaw from New York to London, back from London to Boston
          Turnaround:  none; or LHR until 03MAR27 (8h 25m to 2d 14h 11m)
          Segments:    2 flown
          Overland:    0
          Stopovers:   0
          Connections: 0
          Unsettled:   1: LHR until 03MAR27 (8h 25m to 2d 14h 11m)
          At risk:     journeys: depends on LHR until 03MAR27
          Valid if:    LHR until 03MAR27 is a stay
          Result:      undecided for Example Miles: check the landing dates and times

          """,
      }
  })
}

test "one condition may serve two rules" with scenarios {
  with_tool(() => {
    expect check_under(
      [`"max_stopovers": 1`, `"no_stopover_zones": ["Hawaii"]`],
      "JFK AA 01MAR27 xLAX AA 02MAR27 xHNL JL 03MAR27 NRT JL 15MAR27 ORD AA 16MAR27 JFK",
    )
      == CommandResult {
        exit_code: 4,
        stdout: """
          Routing:     JFK AA 01MAR27 xLAX AA 02MAR xHNL JL 03MAR NRT JL 15MAR ORD AA 16MAR JFK
          Journey:     round trip from New York to Tokyo
          Turnaround:  NRT (at least 9d 17h 19m)
          Segments:    5 flown
          Overland:    0
          Stopovers:   0
          Connections: 0
          Unsettled:   3: LAX until 02MAR27 (0m to 1d 23h 36m), HNL until 03MAR27 (0m to 1d 22h 26m), ORD until 16MAR27 (0m to 1d 23h 59m)
          At risk:     max_stopovers: depends on LAX until 02MAR27, HNL until 03MAR27, ORD until 16MAR27
          At risk:     no_stopover_zones: depends on HNL until 03MAR27
          Valid if:    LAX until 02MAR27 is a connection and HNL until 03MAR27 is a connection
          Result:      undecided for Example Miles: check the landing dates and times

          """,
      }
  })
}

test "a repeated clock time may leave a stop unsettled" with scenarios {
  with_tool(() => {
    expect check_under(
      [`"max_one_way_stopovers": 0`],
      "BOS AA 06NOV27 0100-0200 JFK AA 07NOV27 0130-0500 MIA",
    )
      == CommandResult {
        exit_code: 4,
        stdout: """
          Routing:     BOS AA 06NOV27 0100-0200 JFK AA 07NOV 0130-0500 MIA
          Journey:     one way from Boston to Miami
          Turnaround:  none
          Segments:    2 flown
          Overland:    0
          Stopovers:   0
          Connections: 0
          Unsettled:   1: JFK until 07NOV27 (23h 30m to 1d 30m)
          At risk:     max_one_way_stopovers: depends on JFK until 07NOV27
          Valid if:    JFK until 07NOV27 is a connection
          Result:      undecided for Example Miles: check the landing dates and times

          """,
      }
  })
}

test "each possible turnaround is shown, but each journey only once" with scenarios {
  with_tool(() => {
    expect check("JFK BA 01MAR27 LHR BA 02MAR27 FCO AZ 03MAR27 LGW BA 04MAR27 JFK").stdout
        .lines()[1..3]
      == [
        "Journey:     round trip from New York to London; or round trip from New York to Rome",
        "Turnaround:  LHR until 02MAR27 (0m to 1d 14h 11m); or FCO until 03MAR27 (1m to 1d 21h 45m); "
          + "or LGW until 04MAR27 (1m to 1d 23h 45m)",
      ]
  })
}

test "dates with and without years may be mixed" with scenarios {
  with_tool(() => {
    expect check_under(
      [],
      "jfk ba178 1mar27 1830-0630+1 lhr ba304 2mar 0845-1100 cdg//fco az 9mar+0 ewr",
    )
      == CommandResult {
        stdout: """
          Routing:     JFK BA178 01MAR27 1830-0630+1 xLHR BA304 02MAR 0845-1100 CDG // FCO AZ 09MAR+0 EWR
          Journey:     open jaw from New York to Paris, back from Rome to New York
          Turnaround:  CDG // FCO (at least 6d 13h)
          Segments:    3 flown
          Overland:    1: CDG // FCO
          Stopovers:   0
          Connections: 1: LHR (2h 15m)
          Flagged:     LHR has no x, but is a connection (2h 15m)
          Result:      valid for Example Miles

          """,
      }
  })
}

test "dates on the other lines keep their years" with scenarios {
  with_tool(() => {
    expect check_under(
      [`"max_stopovers": 1`, `"blackouts": [{"from": "2027-12-20", "to": "2028-01-03"}]`],
      "JFK BA 18DEC27 LHR BA 02JAN FCO AZ 2028-01-09 xLHR BA 10JAN JFK",
    )
      == CommandResult {
        exit_code: 1,
        stdout: """
          Routing:     JFK BA 18DEC27 LHR BA 02JAN FCO AZ 09JAN xLHR BA 10JAN JFK
          Journey:     round trip from New York to Rome
          Turnaround:  FCO (at least 6d 1m)
          Segments:    4 flown
          Overland:    0
          Stopovers:   1: LHR (at least 13d 8h 25m)
          Connections: 0
          Unsettled:   1: LHR until 10JAN28 (1m to 1d 23h 45m)
          Broken:      blackouts: LHR-FCO leaves on 02JAN28, in the blackout from 20DEC27 to 03JAN28
          At risk:     max_stopovers: depends on LHR until 10JAN28
          Result:      not valid for Example Miles, 1 rule broken

          """,
      }
  })
}

test "a date over the date line may be in the year before" with scenarios {
  with_tool(() => {
    expect check_under([], "AKL QF 01JAN28 0030-1015-1 xHNL AA 31DEC 1400-2130 LAX")
      == CommandResult {
        stdout: """
          Routing:     AKL QF 01JAN28 0030-1015-1 xHNL AA 31DEC 1400-2130 LAX
          Journey:     one way from Auckland to Los Angeles
          Turnaround:  none
          Segments:    2 flown
          Overland:    0
          Stopovers:   0
          Connections: 1: HNL (3h 45m)
          Result:      valid for Example Miles

          """,
      }
  })
}

test "a date two days before the previous one is a year on" with scenarios {
  with_tool(() => {
    expect check_under([`"max_trip_days": 330`], "JFK BA 10MAR27 LHR BA 08MAR JFK")
      == CommandResult {
        exit_code: 1,
        stdout: """
          Routing:     JFK BA 10MAR27 LHR BA 08MAR JFK
          Journey:     round trip from New York to London
          Turnaround:  LHR (at least 362d 8h 25m)
          Segments:    2 flown
          Overland:    0
          Stopovers:   0
          Connections: 0
          Broken:      max_trip_days: 364 days from the first departure to the last, and the limit is 330
          Result:      not valid for Example Miles, 1 rule broken

          """,
      }
  })
}

test "29FEB is read if the twelve months have one" with scenarios {
  with_tool(() => {
    expect check_under([], "JFK BA 20NOV27 LHR BA 29FEB JFK") == CommandResult {
      stdout: """
        Routing:     JFK BA 20NOV27 LHR BA 29FEB JFK
        Journey:     round trip from New York to London
        Turnaround:  LHR (at least 99d 8h 25m)
        Segments:    2 flown
        Overland:    0
        Stopovers:   0
        Connections: 0
        Result:      valid for Example Miles

        """,
    }
  })
}

test "a trip that's open at both ends is told of each" with scenarios {
  with_tool(() => {
    expect check_under(
      [
        `"max_segments": 3`,
        `"max_overland_gaps": 0`,
        `"max_open_jaws": 1`,
        `"open_jaws_within_zone": true`,
        `"no_home_zone_stopovers": true`,
      ],
      "bos aa 1jun27 08:00-09:30 jfk ba 4jun 0800-2000 x/lhr//lgw ba 5jun 0900-1230 fco // dxb "
        + "qr 15jun 0200-1000 mia",
    )
      == CommandResult {
        exit_code: 1,
        stdout: """
          Routing:     BOS AA 01JUN27 0800-0930 JFK BA 04JUN 0800-2000 xLHR // LGW BA 05JUN 0900-1230 FCO // DXB QR 15JUN 0200-1000 MIA
          Journey:     open jaw from Boston to Rome, back from Dubai to Miami
          Turnaround:  FCO // DXB (9d 11h 30m)
          Segments:    4 flown
          Overland:    2: LHR // LGW, FCO // DXB
          Stopovers:   1: JFK (2d 22h 30m)
          Connections: 1: LHR // LGW (13h)
          Broken:      max_segments: 4 flown segments, and the limit is 3
          Broken:      max_overland_gaps: 1 overland gap between cities, and the limit is 0
          Broken:      max_open_jaws: 2 open jaws, and the limit is 1
          Broken:      open_jaws_within_zone: Rome is in Europe, but Dubai is in Middle East
          Broken:      no_home_zone_stopovers: the stopover at JFK is in North America
          Result:      not valid for Example Miles, 5 rules broken

          """,
      }
  })
}

// London's clocks go forward during the first stop.
test "a date that's over a year on keeps its year in the standard routing" with scenarios {
  with_tool(() => {
    expect check_under([], "JFK BA 26MAR27 2100-0900+1 LHR BA 28MAR 0930-1200 CDG AF 10APR28 JFK")
      == CommandResult {
        stdout: """
          Routing:     JFK BA 26MAR27 2100-0900+1 xLHR BA 28MAR 0930-1200 CDG AF 10APR28 JFK
          Journey:     round trip from New York to Paris
          Turnaround:  CDG (at least 378d 12h)
          Segments:    3 flown
          Overland:    0
          Stopovers:   0
          Connections: 1: LHR (23h 30m)
          Flagged:     LHR has no x, but is a connection (23h 30m)
          Result:      valid for Example Miles

          """,
      }
  })
}

test "a round trip with no stay turns at a connection, which is still listed as one"
    with scenarios {
  with_tool(() => {
    expect check_under(
      [`"max_stopovers": 0`],
      "JFK AA 01APR27 0600-0700+0 xBOS AA 01APR 0900-1100 x ORD AA 01APR 1400-1700 LGA",
    )
      == CommandResult {
        stdout: """
          Routing:     JFK AA 01APR27 0600-0700 xBOS AA 01APR 0900-1100 xORD AA 01APR 1400-1700 LGA
          Journey:     round trip from New York to Chicago
          Turnaround:  ORD (3h)
          Segments:    3 flown
          Overland:    0
          Stopovers:   0
          Connections: 2: BOS (2h), ORD (3h)
          Result:      valid for Example Miles

          """,
      }
  })
}
