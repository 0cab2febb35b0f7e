import ./samples { legs_of, sector }

test "dates may go backward across the date line" {
  expect legs_of("HND NH 02MAR27 0030-1230-1 HNL HA 01MAR27 1500-2230 LAX").size == 2
}

// A previous flight that isn't suspected of lacking its -1.
fn after(origin: Str, destination: Str, least_time: Duration? = none) -> PreviousFlight {
  PreviousFlight { sector: sector(origin, destination), least_time, may_land_day_before: false }
}

fn conflict_in(text: Str) -> Conflict? {
  _ = legs_of(text) catch Conflict(conflict) { return conflict }
  none
}

test "flights have to be in order" {
  expect conflict_in("JFK BA 01MAR27 1830-0630 LHR") == :lands_before_leaving(sector("JFK", "LHR"))
  expect conflict_in("JFK BA 01MAR27 1000-1459 LHR") == :lands_before_leaving(sector("JFK", "LHR"))
  expect conflict_in("JFK BA 01MAR27+1 LHR BA 01MAR27 CDG")
    == :leaves_before_arriving(sector("LHR", "CDG"), after("JFK", "LHR"))
  expect conflict_in("JFK AA 01MAR27 1800-1900 BOS AA 01MAR27 DCA AA 01MAR27 0900-1200 MIA")
    == :leaves_before_arriving(sector("DCA", "MIA"), after("BOS", "DCA", 32m))
}

// New York is 3,461 miles from London, and five hours behind it.
test "a flight takes a minute for every 12 miles, rounded down" {
  arrival = each("1500", "1501", "1947")
  expect conflict_in("JFK BA 01MAR27 1000-{arrival} LHR")
    == :flight_too_quick(sector("JFK", "LHR"), 288m)
  expect conflict_in("JFK BA 01MAR27 1000-1948 LHR") is none
}

test "a flight within a city takes a minute, and a gap there takes none" {
  expect conflict_in("JFK AA 01MAR27 0800-0800 EWR AA 01MAR27 BOS")
    == :flight_too_quick(sector("JFK", "EWR"), 1m)
  expect conflict_in("JFK AA 01MAR27 0800-0801 EWR // LGA AA 01MAR27 0801-0900 BOS") is none
}

// London is 213 miles from Paris, and an hour behind it.
test "a gap takes a minute for every 12 miles, rounded down" {
  start = "JFK BA 01MAR27 0900-2100 LHR // CDG"
  expect conflict_in("{start} AF 01MAR27 2216-2359 FCO") == :gap_too_quick("LHR", "CDG", 17m)
  expect conflict_in("{start} AF 01MAR27 2217-2359 FCO") is none
}

test "a flight with no times still takes its least time" {
  start = "JFK AA 01MAR27 0800-0900 BOS AA 01MAR27 DCA"
  expect conflict_in("{start} AA 01MAR27 0931-1200 MIA")
    == :leaves_before_arriving(sector("DCA", "MIA"), after("BOS", "DCA", 32m))
  expect conflict_in("{start} AA 01MAR27 0932-1200 MIA") is none
}

test "a flight that's left too little of its date is only too quick" {
  expect conflict_in("JFK BA 01MAR27 0900-2243 LHR BA 01MAR27 CDG")
    == :flight_too_quick(sector("LHR", "CDG"), 17m)
  expect conflict_in("JFK BA 01MAR27 0900-2242 LHR BA 01MAR27 CDG") is none
}

// The first flight can only leave at the first 0130, and land at the second 0120.
test "a repeated time isn't any of the moments between its two" {
  start = "BOS AA 07NOV27 0130-0120 JFK"
  expect conflict_in("{start} AA 07NOV27 0119-0500 MIA")
    == :leaves_before_arriving(sector("JFK", "MIA"), after("BOS", "JFK"))
  expect conflict_in("{start} AA 07NOV27 0120-0500 MIA") is none
}
