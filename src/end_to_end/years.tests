// Dates that leave out their years, and the years that the report gives.
import server/scenarios { CommandResult }
import ../main { check_under, with_tool }

test "dates with and without years may be mixed" with scenarios {
  with_tool(() => {
    expect check_under(
      [],
      "jfk ba178 1mar27 1830-0630+1 lhr ba304 2mar 0845-1100 cdg//fco az 9mar+0 ewr",
    )
      == CommandResult {
        stdout: """
          Routing:     JFK BA178 01MAR27 1830-0630+1 xLHR BA304 02MAR 0845-1100 CDG // FCO AZ 09MAR+0 EWR
          Journey:     open jaw from New York to Paris, back from Rome to New York
          Turnaround:  CDG // FCO (at least 6d 13h)
          Segments:    3 flown
          Overland:    1: CDG // FCO
          Stopovers:   0
          Connections: 1: LHR (2h 15m)
          Flagged:     LHR has no x, but is a connection (2h 15m)
          Result:      valid for Example Miles

          """,
      }
  })
}

test "a date over the date line may be in the year before" with scenarios {
  with_tool(() => {
    expect check_under([], "AKL QF 01JAN28 0030-1015-1 xHNL AA 31DEC 1400-2130 LAX")
      == CommandResult {
        stdout: """
          Routing:     AKL QF 01JAN28 0030-1015-1 xHNL AA 31DEC 1400-2130 LAX
          Journey:     one way from Auckland to Los Angeles
          Turnaround:  none
          Segments:    2 flown
          Overland:    0
          Stopovers:   0
          Connections: 1: HNL (3h 45m)
          Result:      valid for Example Miles

          """,
      }
  })
}

test "a date two days before the previous one is a year on" with scenarios {
  with_tool(() => {
    expect check_under([`"max_trip_days": 330`], "JFK BA 10MAR27 LHR BA 08MAR JFK")
      == CommandResult {
        exit_code: 1,
        stdout: """
          Routing:     JFK BA 10MAR27 LHR BA 08MAR JFK
          Journey:     round trip from New York to London
          Turnaround:  LHR (at least 362d 8h 25m)
          Segments:    2 flown
          Overland:    0
          Stopovers:   0
          Connections: 0
          Broken:      max_trip_days: 364 days from the first departure to the last, and the limit is 330
          Result:      not valid for Example Miles, 1 rule broken

          """,
      }
  })
}

test "29FEB is read if the twelve months have one" with scenarios {
  with_tool(() => {
    expect check_under([], "JFK BA 20NOV27 LHR BA 29FEB JFK") == CommandResult {
      stdout: """
        Routing:     JFK BA 20NOV27 LHR BA 29FEB JFK
        Journey:     round trip from New York to London
        Turnaround:  LHR (at least 99d 8h 25m)
        Segments:    2 flown
        Overland:    0
        Stopovers:   0
        Connections: 0
        Result:      valid for Example Miles

        """,
    }
  })
}

// London's clocks go forward during the first stop.
test "a date that's over a year on keeps its year in the standard routing" with scenarios {
  with_tool(() => {
    expect check_under([], "JFK BA 26MAR27 2100-0900+1 LHR BA 28MAR 0930-1200 CDG AF 10APR28 JFK")
      == CommandResult {
        stdout: """
          Routing:     JFK BA 26MAR27 2100-0900+1 xLHR BA 28MAR 0930-1200 CDG AF 10APR28 JFK
          Journey:     round trip from New York to Paris
          Turnaround:  CDG (at least 378d 12h)
          Segments:    3 flown
          Overland:    0
          Stopovers:   0
          Connections: 1: LHR (23h 30m)
          Flagged:     LHR has no x, but is a connection (23h 30m)
          Result:      valid for Example Miles

          """,
      }
  })
}

test "dates on the other lines keep their years" with scenarios {
  with_tool(() => {
    expect check_under(
      [`"max_stopovers": 1`, `"blackouts": [{"from": "2027-12-20", "to": "2028-01-03"}]`],
      "JFK BA 18DEC27 LHR BA 02JAN FCO AZ 2028-01-09 xLHR BA 10JAN JFK",
    )
      == CommandResult {
        exit_code: 1,
        stdout: """
          Routing:     JFK BA 18DEC27 LHR BA 02JAN FCO AZ 09JAN xLHR BA 10JAN JFK
          Journey:     round trip from New York to Rome
          Turnaround:  FCO (at least 6d 1m)
          Segments:    4 flown
          Overland:    0
          Stopovers:   1: LHR (at least 13d 8h 25m)
          Connections: 0
          Unsettled:   1: LHR until 10JAN28 (1m to 1d 23h 45m)
          Broken:      blackouts: LHR-FCO leaves on 02JAN28, in the blackout from 20DEC27 to 03JAN28
          At risk:     max_stopovers: depends on LHR until 10JAN28
          Result:      not valid for Example Miles, 1 rule broken

          """,
      }
  })
}
