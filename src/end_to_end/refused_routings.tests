// Each refusal of a routing, in the order that NOTES.md gives them.
import server/scenarios { CommandResult }
import ../main { check, check_under, refusal, with_tool }
import ../samples

fn expect_refusal(typed: Str, message: Str) {
  with_tool(() => { expect check(typed) == refusal(message) })
}

test "a routing that can't be read says what's wrong" with scenarios {
  (typed, message) = each(
    ("", "expected an airport, such as LHR, but the routing ends"),
    ("JFK BA 01MAR27 xLHR", "LHR is marked x, but isn't between two flights"),
    ("JFK BA 01MAR27 LHR // CDG", "an overland gap has to be between two flights"),
  )
  expect_refusal(typed, message)
}

test "a bad date says what's wrong, and isn't blamed on its year unless it needs one"
    with scenarios {
  (typed, message) = each(
    ("JFK BA 01MAR LHR", `the first date needs its year, as in 01MAR27, but found "01MAR"`),
    ("JFK BA 10MRA27 LHR", `expected a date with its year, such as 01MAR27, but found "10MRA27"`),
    ("JFK BA 01MAR27 LHR BA 10MRA JFK", `expected a date, such as 10MAR, but found "10MRA"`),
    ("JFK BA 01MAR27 LHR BA", "expected a date, such as 10MAR, but the routing ends"),
    ("JFK BA 29FEB27 LHR", `there's no such date as "29FEB27"`),
    ("JFK BA 31APR27 LHR", `there's no such date as "31APR27"`),
    ("JFK BA 2027-04-31 LHR", `there's no such date as "2027-04-31"`),
    ("JFK BA 01FEB27 LHR BA 29FEB27 JFK", `there's no such date as "29FEB27"`),
    (
      "JFK BA 20FEB27 LHR BA 29FEB JFK",
      `there's no "29FEB" in the twelve months from the day before 20FEB27`,
    ),
  )
  expect_refusal(typed, message)
}

test "a flight from an airport to itself names its city, if that's known" with scenarios {
  (typed, message) = each(
    ("JFK BA 01MAR27 JFK", "a flight can't go from JFK to JFK: it never leaves New York"),
    ("ZZZ BA 01MAR27 ZZZ", "a flight can't go from ZZZ to ZZZ"),
  )
  expect_refusal(typed, message)
}

test "a trip to nowhere is refused, whatever else is wrong with its timing" with scenarios {
  (typed, more) = each(
    ("JFK AA 01MAR27 EWR", ""),
    ("JFK AA 01MAR27 EWR // LGA AA 09MAR27 JFK", ""),
    ("JFK AA 01MAR27 xEWR AA 02MAR27 LGA", ""),
    ("JFK AA 14MAR27 0230-0400 EWR", ", and the clocks at JFK skip that time on 14MAR27"),
    (
      "JFK AA 01MAR27 1000-0900 EWR",
      ", and JFK-EWR lands before it leaves: if it lands on a later date, add +1 or +2",
    ),
  )
  expect_refusal(typed, "the trip never leaves New York{more}")
}

test "a flight that can't be placed or timed is refused" with scenarios {
  (typed, message) = each(
    ("JFK BA 01MAR27 ZZZ", "ZZZ isn't in the airports file"),
    ("JFK BA 27MAR27 1300-0130+1 LHR", "the clocks at LHR skip that time on 28MAR27"),
    ("JFK BA 01MAR27 LHR BA 28MAR 0130-0500 CDG", "the clocks at LHR skip that time on 28MAR27"),
    ("JFK BA 31DEC9999 LHR", "a date is too close to the end of the calendar"),
  )
  expect_refusal(typed, message)
}

test "an impossible routing names the flight or the gap that can't fit" with scenarios {
  (typed, message) = each(
    (
      "JFK BA 01MAR27 1830-0630 LHR",
      "JFK-LHR lands before it leaves: if it lands on a later date, add +1 or +2",
    ),
    (
      "JFK BA 01MAR27 0900-1500 LHR",
      "JFK-LHR is too quick, since it takes at least 288 minutes: "
        + "if it lands on a later date, add +1 or +2",
    ),
    (
      "JFK BA 01MAR27 0900-2100 xLHR // SYD QF 02MAR27 0900-1400 AKL",
      "LHR // SYD is too quick, since it takes at least 880 minutes overland",
    ),
    ("JFK BA 01MAR27+1 LHR BA 01MAR27 CDG", "LHR-CDG leaves before the previous flight lands"),
    (
      "JFK BA 01MAR27 xLHR BA 01MAR27 0600-0800 CDG",
      "LHR-CDG leaves before the previous flight lands: JFK-LHR takes at least 288 minutes",
    ),
    (
      "JFK BA 10MAR27 LHR BA 09MAR JFK",
      "LHR-JFK leaves before the previous flight lands: JFK-LHR takes at least 288 minutes: "
        + "if JFK-LHR lands the day before it leaves, add -1",
    ),
  )
  expect_refusal(typed, message)
}

test "a trip over the date line that lacks its -1 is told to add it" with scenarios {
  with_tool(() => {
    expect check("AKL QF 02MAR27 xHNL AA 01MAR LAX") == refusal(
      "HNL-LAX leaves before the previous flight lands: if AKL-HNL lands the day before it leaves, add -1"
    )
    expect check("AKL QF 02MAR27-1 xHNL AA 01MAR LAX").exit_code == 0
  })
}

const too_long = "takes too long: check its times and its day mark"

// The greatest time from New York to London is 10h 36m.
test "a flight that must take over six hours more than its greatest time is refused"
    with scenarios {
  schedule = each("01MAR27 1830-0630+2", "01MAR27 1830-1607+1", "01MAR27+2")
  expect_refusal("JFK BA {schedule} xLHR BA 03MAR 0900-1200 FCO", "JFK-LHR {too_long}")
}

test "a flight that takes just six hours more than its greatest time is checked" with scenarios {
  with_tool(() => {
    expect check_under(
      [`"max_stopovers": 0`],
      "JFK BA 01MAR27 1830-1606+1 xLHR BA 03MAR 0900-1200 FCO",
    )
      == CommandResult {
        stdout: """
          Routing:     JFK BA 01MAR27 1830-1606+1 xLHR BA 03MAR 0900-1200 FCO
          Journey:     one way from New York to Rome
          Turnaround:  none
          Segments:    2 flown
          Overland:    0
          Stopovers:   0
          Connections: 1: LHR (16h 54m)
          Result:      valid for Example Miles

          """,
      }
  })
}

test "the first flight that's too long is named, unless an earlier refusal applies" with scenarios {
  (typed, message) = each(
    ("JFK AA 01MAR27+2 EWR", "the trip never leaves New York"),
    ("JFK BA 01MAR27+2 LHR BA 05MAR ZZZ", "ZZZ isn't in the airports file"),
    ("JFK BA 01MAR27+2 LHR BA 28MAR 0130-0500 CDG", "the clocks at LHR skip that time on 28MAR27"),
    ("JFK BA 01MAR27+2 LHR BA 02MAR CDG", "LHR-CDG leaves before the previous flight lands"),
    ("JFK BA 01MAR27 LHR BA 05MAR+2 CDG AF 10MAR+3 JFK", "LHR-CDG {too_long}"),
    ("{samples.daily_shuttle(11)} AA 20JUN+2 MIA", "JFK-MIA {too_long}"),
  )
  expect_refusal(typed, message)
}

test "more than 10 unsettled stops are refused, and counted" with scenarios {
  expect_refusal(
    samples.daily_shuttle(11),
    "11 stops are unsettled, and the limit is 10: "
      + "give the landing dates or the times of the flights beside them, as in 01MAR27+1 or 1830-0630+1",
  )
}
