// The kind of trip and its turnaround, as the report gives them.
import server/scenarios { CommandResult }
import ../main { check, check_under, with_tool }
import ../samples

test "a round trip is reported in full, with bounds for lengths that aren't exact" with scenarios {
  with_tool(() => {
    expect check(
      "EWR BA 01APR27+1 xLGW//LHR BA 02APR27 1500-1830 FCO AZ 09APR27 0900-1105 CDG AF 11APR27 1310-1530 JFK"
    )
      == CommandResult {
        stdout: """
          Routing:     EWR BA 01APR27+1 xLGW // LHR BA 02APR 1500-1830 FCO AZ 09APR 0900-1105 CDG AF 11APR 1310-1530 JFK
          Journey:     round trip from New York to Rome
          Turnaround:  FCO (6d 14h 30m)
          Segments:    4 flown
          Overland:    1: LGW // LHR
          Stopovers:   1: CDG (2d 2h 5m)
          Connections: 1: LGW // LHR (at most 15h)
          Result:      valid for Example Miles

          """,
      }
  })
}

test "a round trip with no stay turns at a connection, which is still listed as one"
    with scenarios {
  with_tool(() => {
    expect check_under(
      [`"max_stopovers": 0`],
      "JFK AA 01APR27 0600-0700+0 xBOS AA 01APR 0900-1100 x ORD AA 01APR 1400-1700 LGA",
    )
      == CommandResult {
        stdout: """
          Routing:     JFK AA 01APR27 0600-0700 xBOS AA 01APR 0900-1100 xORD AA 01APR 1400-1700 LGA
          Journey:     round trip from New York to Chicago
          Turnaround:  ORD (3h)
          Segments:    3 flown
          Overland:    0
          Stopovers:   0
          Connections: 2: BOS (2h), ORD (3h)
          Result:      valid for Example Miles

          """,
      }
  })
}

test "an open jaw is reported in full" with scenarios {
  with_tool(() => {
    expect check("jfk ba178 1mar27 1830-0630+1 lhr ba304 2mar27 0845-1100 cdg//fco az 9mar27 ewr")
      == CommandResult {
        stdout: """
          Routing:     JFK BA178 01MAR27 1830-0630+1 xLHR BA304 02MAR 0845-1100 CDG // FCO AZ 09MAR EWR
          Journey:     open jaw from New York to Paris, back from Rome to New York
          Turnaround:  CDG // FCO (at least 6d 13h)
          Segments:    3 flown
          Overland:    1: CDG // FCO
          Stopovers:   0
          Connections: 1: LHR (2h 15m)
          Flagged:     LHR has no x, but is a connection (2h 15m)
          Result:      valid for Example Miles

          """,
      }
  })
}

test "the journey names the cities at the ends of each direction" with scenarios {
  (path, expected) = each(
    ("JFK LHR BOS", "open jaw from New York to London, back from London to Boston"),
    ("JFK LHR//CDG BOS", "open jaw from New York to London, back from Paris to Boston"),
  )
  with_tool(() => {
    expect check(samples.routing_for(path)).stdout.lines()[1] == "Journey:     {expected}"
  })
}

test "a flight within a city is a segment of a trip that goes somewhere" with scenarios {
  path = each("JFK EWR LHR", "LHR JFK EWR", "JFK EWR//BOS LGA", "JFK EWR//LHR LGW")
  with_tool(() => {
    expect check(samples.routing_for(path)).stdout.contains("Segments:    2 flown\n")
  })
}

test "of two stays with as many days, the earlier is the turnaround, even if it's shorter"
    with scenarios {
  typed = "JFK BA 01MAR27 1830-0630+1 LHR BA 06MAR 0800-1000 xCDG AF 06MAR 1400-1420 LHR "
    + "BA 11MAR 1000-1300 JFK"
  with_tool(() => {
    expect check_under([`"max_segments_each_way": 3`], typed) == CommandResult {
      stdout: """
        Routing:     {typed}
        Journey:     round trip from New York to London
        Turnaround:  LHR (4d 1h 30m)
        Segments:    4 flown
        Overland:    0
        Stopovers:   1: LHR (4d 19h 40m)
        Connections: 1: CDG (4h)
        Result:      valid for Example Miles

        """,
    }
  })
}

// Both stops in Chicago are between flights on one date, so the earlier one is the turnaround.
test "a flight's times don't break a tie that they leave open" with scenarios {
  times = each("", "1200-1300")
  with_tool(() => {
    checked = check(
      "JFK AA 01MAR27 xBOS AA 01MAR27 xDCA AA 01MAR27 xORD AA 01MAR27 xYYZ "
        + "AA 01MAR27 {times} xMDW AA 01MAR27 JFK"
    )
    expect checked.stdout.contains("Turnaround:  ORD ")
    expect checked.exit_code == 0
  })
}

// The departures on either side of the first stay are five days apart, and those of the second
// four.
test "adding a flight's true times doesn't reverse a firm answer" with scenarios {
  (times, length) = each(("", "at least 3d 16h 25m"), (" 1830-0630+1", "4d 1h 30m"))
  typed = "JFK BA 01MAR27{times} LHR BA 06MAR 0800-1000 xCDG AF 06MAR 1400-1420 LHR "
    + "BA 10MAR 1000-1300 xBOS AA 10MAR JFK"
  with_tool(() => {
    expect check_under([`"max_segments_each_way": 3`], typed) == CommandResult {
      exit_code: 1,
      stdout: """
        Routing:     {typed}
        Journey:     round trip from New York to London
        Turnaround:  LHR ({length})
        Segments:    5 flown
        Overland:    0
        Stopovers:   1: LHR (3d 19h 40m)
        Connections: 2: CDG (4h), BOS (at most 10h 59m)
        Broken:      max_segments_each_way: 4 flown segments on the return, and the limit is 3
        Result:      not valid for Example Miles, 1 rule broken

        """,
    }
  })
}
