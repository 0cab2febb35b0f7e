// Reports on trips with unsettled stops.
import server/scenarios { CommandResult }
import ../main { check, check_under, with_tool }

test "an unsettled stop that makes no difference leaves a trip valid" with scenarios {
  with_tool(() => {
    expect check_under(
      [`"max_stopovers": 1`],
      "JFK BA 01MAR27 xLHR BA 02MAR27 FCO AZ 10MAR27 LHR BA 10MAR27 JFK",
    )
      == CommandResult {
        stdout: """
          Routing:     JFK BA 01MAR27 xLHR BA 02MAR FCO AZ 10MAR xLHR BA 10MAR JFK
          Journey:     round trip from New York to Rome
          Turnaround:  FCO (at least 7d 1m)
          Segments:    4 flown
          Overland:    0
          Stopovers:   0
          Connections: 1: LHR (at most 23h 45m)
          Unsettled:   1: LHR until 02MAR27 (0m to 1d 14h 11m)
          Flagged:     LHR has no x, but is a connection (at most 23h 45m)
          Result:      valid for Example Miles

          """,
      }
  })
}

test "a repeated clock time may leave a stop unsettled" with scenarios {
  with_tool(() => {
    expect check_under(
      [`"max_one_way_stopovers": 0`],
      "BOS AA 06NOV27 0100-0200 JFK AA 07NOV27 0130-0500 MIA",
    )
      == CommandResult {
        exit_code: 4,
        stdout: """
          Routing:     BOS AA 06NOV27 0100-0200 JFK AA 07NOV 0130-0500 MIA
          Journey:     one way from Boston to Miami
          Turnaround:  none
          Segments:    2 flown
          Overland:    0
          Stopovers:   0
          Connections: 0
          Unsettled:   1: JFK until 07NOV27 (23h 30m to 1d 30m)
          At risk:     max_one_way_stopovers: depends on JFK until 07NOV27
          Valid if:    JFK until 07NOV27 is a connection
          Result:      undecided for Example Miles: check the landing dates and times

          """,
      }
  })
}

test "each possible turnaround is shown, but each journey only once" with scenarios {
  with_tool(() => {
    expect check("JFK BA 01MAR27 LHR BA 02MAR27 FCO AZ 03MAR27 LGW BA 04MAR27 JFK").stdout
        .lines()[1..3]
      == [
        "Journey:     round trip from New York to London; or round trip from New York to Rome",
        "Turnaround:  LHR until 02MAR27 (0m to 1d 14h 11m); or FCO until 03MAR27 (1m to 1d 21h 45m); "
          + "or LGW until 04MAR27 (1m to 1d 23h 45m)",
      ]
  })
}

test "a broken rule's line says so if another reading lacks it" with scenarios {
  with_tool(() => {
    expect check_under(
      [`"max_stopovers": 1`, `"no_stopover_zones": ["Europe"]`, `"carriers": ["IB", "AZ"]`],
      "JFK LH 01MAR27 xFRA LH 02MAR27 xMAD IB 06MAR27 FCO AZ 10MAR27 ATH",
    )
      == CommandResult {
        exit_code: 1,
        stdout: """
          Routing:     JFK LH 01MAR27 xFRA LH 02MAR MAD IB 06MAR FCO AZ 10MAR ATH
          Journey:     one way from New York to Athens
          Turnaround:  none
          Segments:    4 flown
          Overland:    0
          Stopovers:   2: MAD (at least 3d 1m), FCO (at least 3d 1m)
          Connections: 0
          Unsettled:   1: FRA until 02MAR27 (0m to 1d 12h 38m)
          Flagged:     MAD is marked x, but is too long for a connection (at least 3d 1m)
          Broken:      max_stopovers: 2 stopovers, and the limit is 1 (taking unsettled stops as connections)
          Broken:      no_stopover_zones: the stopover at MAD is in Europe
          Broken:      no_stopover_zones: the stopover at FCO is in Europe
          Broken:      carriers: JFK-FRA is on LH, which isn't allowed
          Broken:      carriers: FRA-MAD is on LH, which isn't allowed
          Result:      not valid for Example Miles, 3 rules broken

          """,
      }
  })
}

test "a rule that's only at risk isn't counted as broken" with scenarios {
  with_tool(() => {
    expect check_under(
      [`"max_stopovers": 3`, `"no_stopover_zones": ["Hawaii"]`, `"carriers": ["AA", "JL"]`],
      "JFK AA 01MAR27 xLAX AA 02MAR27 xHNL JL 03MAR27 NRT JL 15MAR27 xLHR//LGW LH 16MAR27 JFK",
    )
      == CommandResult {
        exit_code: 1,
        stdout: """
          Routing:     JFK AA 01MAR27 xLAX AA 02MAR xHNL JL 03MAR NRT JL 15MAR xLHR // LGW LH 16MAR JFK
          Journey:     round trip from New York to Tokyo
          Turnaround:  NRT (at least 9d 17h 19m)
          Segments:    5 flown
          Overland:    1: LHR // LGW
          Stopovers:   0
          Connections: 0
          Unsettled:   3: LAX until 02MAR27 (0m to 1d 23h 36m), HNL until 03MAR27 (0m to 1d 22h 26m), LHR // LGW until 16MAR27 (0m to 1d 23h 59m)
          Broken:      carriers: LGW-JFK is on LH, which isn't allowed
          At risk:     no_stopover_zones: depends on HNL until 03MAR27
          Result:      not valid for Example Miles, 1 rule broken

          """,
      }
  })
}

test "a trip may fail in every reading, though no one rule does" with scenarios {
  with_tool(() => {
    expect check_under(
      [`"journeys": ["round_trip", "open_jaw"]`, `"max_open_jaws": 0`],
      "JFK BA 01MAR27 LHR BA 03MAR27 BOS",
    )
      == CommandResult {
        exit_code: 1,
        stdout: """
          Routing:     JFK BA 01MAR27 LHR BA 03MAR BOS
          Journey:     one way from New York to Boston; or open jaw from New York to London, back from London to Boston
          Turnaround:  none; or LHR until 03MAR27 (8h 25m to 2d 14h 11m)
          Segments:    2 flown
          Overland:    0
          Stopovers:   0
          Connections: 0
          Unsettled:   1: LHR until 03MAR27 (8h 25m to 2d 14h 11m)
          At risk:     journeys: depends on LHR until 03MAR27
          At risk:     max_open_jaws: depends on LHR until 03MAR27
          Result:      not valid for Example Miles, however its stops turn out

          """,
      }
  })
}

test "if either of two stops would do, the earlier is the condition" with scenarios {
  with_tool(() => {
    expect check_under(
      [`"max_stopovers": 1`],
      "JFK BA 01MAR27 xLHR BA 02MAR27 FCO AZ 10MAR27 LHR BA 11MAR27 JFK",
    )
      == CommandResult {
        exit_code: 4,
        stdout: """
          Routing:     JFK BA 01MAR27 xLHR BA 02MAR FCO AZ 10MAR LHR BA 11MAR JFK
          Journey:     round trip from New York to Rome
          Turnaround:  FCO (at least 7d 1m)
          Segments:    4 flown
          Overland:    0
          Stopovers:   0
          Connections: 0
          Unsettled:   2: LHR until 02MAR27 (0m to 1d 14h 11m), LHR until 11MAR27 (1m to 1d 23h 45m)
          At risk:     max_stopovers: depends on LHR until 02MAR27, LHR until 11MAR27
          Valid if:    LHR until 02MAR27 is a connection
          Result:      undecided for Example Miles: check the landing dates and times

          """,
      }
  })
}

test "a trip may be valid only if it stays" with scenarios {
  with_tool(() => {
    expect check_under(
      [`"journeys": ["round_trip", "open_jaw"]`],
      "JFK BA 01MAR27 LHR BA 03MAR27 BOS",
    )
      == CommandResult {
        exit_code: 4,
        stdout: """
          Routing:     JFK BA 01MAR27 LHR BA 03MAR BOS
          Journey:     one way from New York to Boston; or open jaw from New York to London, back from London to Boston
          Turnaround:  none; or LHR until 03MAR27 (8h 25m to 2d 14h 11m)
          Segments:    2 flown
          Overland:    0
          Stopovers:   0
          Connections: 0
          Unsettled:   1: LHR until 03MAR27 (8h 25m to 2d 14h 11m)
          At risk:     journeys: depends on LHR until 03MAR27
          Valid if:    LHR until 03MAR27 is a stay
          Result:      undecided for Example Miles: check the landing dates and times

          """,
      }
  })
}

test "one condition may serve two rules" with scenarios {
  with_tool(() => {
    expect check_under(
      [`"max_stopovers": 1`, `"no_stopover_zones": ["Hawaii"]`],
      "JFK AA 01MAR27 xLAX AA 02MAR27 xHNL JL 03MAR27 NRT JL 15MAR27 ORD AA 16MAR27 JFK",
    )
      == CommandResult {
        exit_code: 4,
        stdout: """
          Routing:     JFK AA 01MAR27 xLAX AA 02MAR xHNL JL 03MAR NRT JL 15MAR ORD AA 16MAR JFK
          Journey:     round trip from New York to Tokyo
          Turnaround:  NRT (at least 9d 17h 19m)
          Segments:    5 flown
          Overland:    0
          Stopovers:   0
          Connections: 0
          Unsettled:   3: LAX until 02MAR27 (0m to 1d 23h 36m), HNL until 03MAR27 (0m to 1d 22h 26m), ORD until 16MAR27 (0m to 1d 23h 59m)
          At risk:     max_stopovers: depends on LAX until 02MAR27, HNL until 03MAR27, ORD until 16MAR27
          At risk:     no_stopover_zones: depends on HNL until 03MAR27
          Valid if:    LAX until 02MAR27 is a connection and HNL until 03MAR27 is a connection
          Result:      undecided for Example Miles: check the landing dates and times

          """,
      }
  })
}
