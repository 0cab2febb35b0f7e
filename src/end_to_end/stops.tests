// How a stop is measured, and how its x is flagged and mended.
import server/scenarios { CommandResult }
import ../main { check, check_under, with_tool }

test "a connection is measured from a flight's earliest landing" with scenarios {
  with_tool(() => {
    expect check("JFK BA 01MAR27 xLHR BA 02MAR27 0400-0600 CDG") == CommandResult {
      stdout: """
        Routing:     JFK BA 01MAR27 xLHR BA 02MAR 0400-0600 CDG
        Journey:     one way from New York to Paris
        Turnaround:  none
        Segments:    2 flown
        Overland:    0
        Stopovers:   0
        Connections: 1: LHR (at most 18h 12m)
        Result:      valid for Example Miles

        """,
    }
  })
}

test "a stay is measured from a long flight's latest landing" with scenarios {
  with_tool(() => {
    expect check("LAX QF 05MAR27 xSYD QF 09MAR27 AKL") == CommandResult {
      exit_code: 1,
      stdout: """
        Routing:     LAX QF 05MAR27 SYD QF 09MAR AKL
        Journey:     one way from Los Angeles to Auckland
        Turnaround:  none
        Segments:    2 flown
        Overland:    0
        Stopovers:   1: SYD (at least 1d 7h 11m)
        Connections: 0
        Flagged:     SYD is marked x, but is too long for a connection (at least 1d 7h 11m)
        Broken:      max_one_way_stopovers: 1 stopover on a one-way trip, and the limit is 0
        Result:      not valid for Example Miles, 1 rule broken

        """,
    }
  })
}

// The real flight lands on the 7th.
test "a long flight isn't assumed to land on the date that it leaves" with scenarios {
  x = each("x", "")
  with_tool(() => {
    expect check("LAX QF 05MAR27 {x}SYD QF 07MAR27 AKL") == CommandResult {
      exit_code: 4,
      stdout: """
        Routing:     LAX QF 05MAR27 {x}SYD QF 07MAR AKL
        Journey:     one way from Los Angeles to Auckland
        Turnaround:  none
        Segments:    2 flown
        Overland:    0
        Stopovers:   0
        Connections: 0
        Unsettled:   1: SYD until 07MAR27 (0m to 1d 18h 34m)
        At risk:     max_one_way_stopovers: depends on SYD until 07MAR27
        Valid if:    SYD until 07MAR27 is a connection
        Result:      undecided for Example Miles: check the landing dates and times

        """,
    }
  })
}

test "+0 says that a long flight lands on the date that it leaves" with scenarios {
  with_tool(() => {
    expect check_under([], "JFK AA 01MAR27 BOS BA0212 03MAR27+0 LHR BA 05MAR27 JFK")
      == CommandResult {
        stdout: """
          Routing:     JFK AA 01MAR27 BOS BA212 03MAR+0 LHR BA 05MAR JFK
          Journey:     round trip from New York to London
          Turnaround:  LHR (at least 1d 1m)
          Segments:    3 flown
          Overland:    0
          Stopovers:   1: BOS (at least 1d 1m)
          Connections: 0
          Result:      valid for Example Miles

          """,
      }
  })
}

test "an x changes nothing but the flags" with scenarios {
  (first, second, third) = (each("x", ""), each("x", ""), each("x", ""))
  with_tool(() => {
    right = check("JFK BA 01APR27 xLHR BA 01APR27 FCO BA 09APR27 CDG AF 12APR27 JFK")
    jotted =
      check("JFK BA 01APR27 {first}LHR BA 01APR27 {second}FCO BA 09APR27 {third}CDG AF 12APR27 JFK")
    lines = jotted.stdout.lines()
    expect jotted.exit_code == 0
    expect lines.filter(line => not line.starts_with("Flagged:")) == right.stdout.lines()
    expect lines.count(line => line.starts_with("Flagged:"))
      == [first == "", second == "x", third == "x"].count(is_wrong => is_wrong)
  })
}

test "the printed routing gives the same report, with nothing left to flag" with scenarios {
  typed = each(
    "jfk ba178 1mar27 18:30-06:30+1 lhr ba304 2027-03-02 0845-1100 cdg//x/fco lh 9mar2027 ewr",
    "hnd jl 2mar27 0030-1230-1 hnl//hnl aa 1mar27 1500-2230 x lax qf 5mar27+2 syd",
    "jfk aa 1mar2127 bos",
    "jfk ba 1mar27 lhr ba 10mar28 jfk",
    "jfk ba 1mar27 lhr ba 29feb28 jfk",
  )
  with_tool(() => {
    first = check(typed)
    lines = first.stdout.lines()
    again = check("", input: lines[0].trim_prefix("Routing:"))
    expect again.exit_code == first.exit_code
    expect again.stdout.lines() == lines.filter(line => not line.starts_with("Flagged:"))
  })
}
