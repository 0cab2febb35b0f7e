import ./samples

fn legs_of(text: Str) -> List<Leg> { of(routing.parse(text), samples.world()) }

fn Window.in_utc(self) -> Text {
  [@earliest, @latest].map(moment => zone.format("%FT%TZ", moment)).join(" ")
}

test "times are local to each airport" {
  leg = legs_of("JFK BA 01MAR27 1830-0630+1 LHR")[0]
  expect leg.departure.in_utc() == "2027-03-01T23:30:00Z 2027-03-01T23:30:00Z"
  expect leg.arrival.in_utc() == "2027-03-02T06:30:00Z 2027-03-02T06:30:00Z"
}

test "a date alone is any minute of that local day" {
  leg = legs_of("JFK BA 14MAR27+1 LHR")[0]  // New York's clocks go forward that day.
  expect leg.departure.in_utc() == "2027-03-14T05:00:00Z 2027-03-15T03:59:00Z"
  expect leg.arrival.in_utc() == "2027-03-15T00:00:00Z 2027-03-15T23:59:00Z"
}

test "a flight with no times lands no sooner than its least time after its date begins" {
  expect legs_of("JFK BA 01MAR27+0 LHR")[0].arrival.in_utc()
    == "2027-03-01T09:48:00Z 2027-03-01T23:59:00Z"
  expect legs_of("JFK AA 01MAR27 BOS")[0].arrival.in_utc()
    == "2027-03-01T05:15:00Z 2027-03-02T04:59:00Z"
  expect conflict_in("LAX QF 05MAR27+0 SYD") is some(:flight_too_quick(_, _))
}

test "a long flight with no day mark may land on a later date, but not an earlier one" {
  expect legs_of("JFK BA 01MAR27 LHR")[0].arrival.in_utc()
    == "2027-03-01T09:48:00Z 2027-03-02T15:35:00Z"
  expect legs_of("HND NH 02MAR27 HNL")[0].arrival.in_utc()
    == "2027-03-02T10:00:00Z 2027-03-03T02:41:00Z"
}

// Returns when a flight on that date lands, between two cities on the equator. Each is given by its
// time zone and its longitude.
fn arrival_across(from: (Str, Str), to: (Str, Str), date: Str) -> Text {
  world = airports.parse(
    "city,airports,zone,time_zone,latitude,longitude\n"
      + "A,AAA,Z,{from.0},0,{from.1}\nB,BBB,Z,{to.0},0,{to.1}"
  )
  of(routing.parse("AAA BA {date} BBB"), world)[0].arrival.in_utc()
}

// These are 1,500 and 1,501 whole miles.
test "a flight is long if it's over 1,500 miles" {
  expect arrival_across(("UTC", "0"), ("UTC", "21.715"), "01MAR27")
    == "2027-03-01T02:05:00Z 2027-03-01T23:59:00Z"
  expect arrival_across(("UTC", "0"), ("UTC", "21.72"), "01MAR27")
    == "2027-03-01T02:05:00Z 2027-03-02T05:09:00Z"
}

test "a long flight may leave on a date that its destination skips" {
  expect arrival_across(("Asia/Tokyo", "150"), ("Pacific/Apia", "171.72"), "30DEC11")
    == "2011-12-30T10:00:00Z 2011-12-30T20:09:00Z"
}

// These clocks were 31 hours apart.
test "a long flight that can only land on an earlier date is impossible" {
  expect arrival_across(
    ("America/Juneau", "-170"),
    ("Asia/Manila", "168.28"),
    "01MAR1800",
  ) fails :impossible(_)
}

test "a time that the clocks repeat may be either, and one that they skip is refused" {
  expect legs_of("JFK AA 07NOV27 0130-0500 MIA")[0].departure.in_utc()
    == "2027-11-07T05:30:00Z 2027-11-07T06:30:00Z"
  expect legs_of("JFK AA 14MAR27 0230-0600 MIA") fails :no_such_time("JFK", _)
}

test "dates may go backward across the date line" {
  expect legs_of("HND NH 02MAR27 0030-1230-1 HNL HA 01MAR27 1500-2230 LAX").size == 2
}

fn sector(origin: Str, destination: Str) -> Sector { Sector { origin, destination } }

// A previous flight that isn't suspected of lacking its -1.
fn after(origin: Str, destination: Str, least_time: Duration? = none) -> PreviousFlight {
  PreviousFlight { sector: sector(origin, destination), least_time, may_land_day_before: false }
}

fn conflict_in(text: Str) -> Conflict? {
  _ = legs_of(text) catch LegError.impossible(conflict) { return conflict }
  none
}

test "flights have to be in order" {
  expect conflict_in("JFK BA 01MAR27 1830-0630 LHR") == :lands_before_leaving(sector("JFK", "LHR"))
  expect conflict_in("JFK BA 01MAR27 1000-1459 LHR") == :lands_before_leaving(sector("JFK", "LHR"))
  expect conflict_in("JFK BA 01MAR27+1 LHR BA 01MAR27 CDG")
    == :leaves_before_arriving(sector("LHR", "CDG"), after("JFK", "LHR"))
  expect conflict_in("JFK AA 01MAR27 1800-1900 BOS AA 01MAR27 DCA AA 01MAR27 0900-1200 MIA")
    == :leaves_before_arriving(sector("DCA", "MIA"), after("BOS", "DCA", 32m))
}

// New York is 3,461 miles from London, and five hours behind it.
test "a flight takes a minute for every 12 miles, rounded down" {
  arrival = each("1500", "1501", "1947")
  expect conflict_in("JFK BA 01MAR27 1000-{arrival} LHR")
    == :flight_too_quick(sector("JFK", "LHR"), 288m)
  expect conflict_in("JFK BA 01MAR27 1000-1948 LHR") is none
}

test "a flight within a city takes a minute, and a gap there takes none" {
  expect conflict_in("JFK AA 01MAR27 0800-0800 EWR AA 01MAR27 BOS")
    == :flight_too_quick(sector("JFK", "EWR"), 1m)
  expect conflict_in("JFK AA 01MAR27 0800-0801 EWR // LGA AA 01MAR27 0801-0900 BOS") is none
}

// London is 213 miles from Paris, and an hour behind it.
test "a gap takes a minute for every 12 miles, rounded down" {
  start = "JFK BA 01MAR27 0900-2100 LHR // CDG"
  expect conflict_in("{start} AF 01MAR27 2216-2359 FCO") == :gap_too_quick("LHR", "CDG", 17m)
  expect conflict_in("{start} AF 01MAR27 2217-2359 FCO") is none
}

test "a flight with no times still takes its least time" {
  start = "JFK AA 01MAR27 0800-0900 BOS AA 01MAR27 DCA"
  expect conflict_in("{start} AA 01MAR27 0931-1200 MIA")
    == :leaves_before_arriving(sector("DCA", "MIA"), after("BOS", "DCA", 32m))
  expect conflict_in("{start} AA 01MAR27 0932-1200 MIA") is none
}

test "a flight that's left too little of its date is only too quick" {
  expect conflict_in("JFK BA 01MAR27 0900-2243 LHR BA 01MAR27 CDG")
    == :flight_too_quick(sector("LHR", "CDG"), 17m)
  expect conflict_in("JFK BA 01MAR27 0900-2242 LHR BA 01MAR27 CDG") is none
}

// The first flight can only leave at the first 0130, and land at the second 0120.
test "a repeated time isn't any of the moments between its two" {
  start = "BOS AA 07NOV27 0130-0120 JFK"
  expect conflict_in("{start} AA 07NOV27 0119-0500 MIA")
    == :leaves_before_arriving(sector("JFK", "MIA"), after("BOS", "JFK"))
  expect conflict_in("{start} AA 07NOV27 0120-0500 MIA") is none
}

fn too_long_in(text: Str) -> Sector? { first_too_long(legs_of(text)) }

// New York is 190 miles from Boston, so the limit is 7h 31m. The clocks there go back on the 7th.
test "a flight is too long only from its latest takeoff to its earliest landing" {
  (longest, too_long) = each(
    ("01MAR27 0800-1531", "01MAR27 0800-1532"),
    ("01MAR27+1", "01MAR27+2"),
    ("07NOV27 0130-0901", "07NOV27 0130-0902"),
    ("06NOV27 1759-0130+1", "06NOV27 1758-0130+1"),
  )
  expect too_long_in("JFK AA {longest} BOS") is none
  expect too_long_in("JFK AA {too_long} BOS") == sector("JFK", "BOS")
}

test "a flight that lacks its -1 is too long if it has times" {
  expect too_long_in("AKL QF 02MAR27 {each("", "1000-1945-1")} HNL") is none
  expect too_long_in("AKL QF 02MAR27 1000-1945 HNL") == sector("AKL", "HNL")
}

test "an airport or a date that isn't known is refused" {
  text = each("ZZZ BA 01MAR27 LHR", "LHR BA 01MAR27 ZZZ")
  expect legs_of(text) fails :unknown_airport("ZZZ")
  expect legs_of("JFK BA 31DEC9999+1 LHR") fails :past_the_calendar
}

test "any schedule is placed or refused" (schedule: routing.Schedule) {
  flight = Flight { origin: "AKL", destination: "HNL", carrier: "NZ", schedule }
  legs = of([flight], samples.world()) catch LegError(_) { return }
  expect legs[0].departure.earliest < legs[0].arrival.latest
}

test "each end of a leg is in its own airport's city" {
  legs = legs_of("EWR BA 01MAR27 LGW // ORY AF 05MAR27 CIA")
  expect legs.map(leg => "{leg.origin.name}-{leg.destination.name}")
    == ["New York-London", "Paris-Rome"]
}

test "a skipped arrival time, or a whole skipped date, is refused" {
  expect legs_of("JFK BA 27MAR27 1300-0130+1 LHR") fails :no_such_time("LHR", _)

  // Samoa crossed the date line, and had no 30 December 2011.
  world = airports.parse(
    samples.airports_file.utf8_lossy() + "Apia,APW,South Pacific,Pacific/Apia,-13.83,-171.77"
  )
  expect of(routing.parse("APW NZ 30DEC11 AKL"), world) fails :no_such_time("APW", _)
}
