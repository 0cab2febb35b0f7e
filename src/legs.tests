import ./samples { legs_of }
import ./timetable { Conflict, legs_for }

fn Window.in_utc(self) -> Text {
  [@earliest, @latest].map(moment => zone.format("%FT%TZ", moment)).join(" ")
}

test "times are local to each airport" {
  leg = legs_of("JFK BA 01MAR27 1830-0630+1 LHR")[0]
  expect leg.departure.in_utc() == "2027-03-01T23:30:00Z 2027-03-01T23:30:00Z"
  expect leg.arrival.in_utc() == "2027-03-02T06:30:00Z 2027-03-02T06:30:00Z"
}

test "a date alone is any minute of that local day" {
  leg = legs_of("JFK BA 14MAR27+1 LHR")[0]  // New York's clocks go forward that day.
  expect leg.departure.in_utc() == "2027-03-14T05:00:00Z 2027-03-15T03:59:00Z"
  expect leg.arrival.in_utc() == "2027-03-15T00:00:00Z 2027-03-15T23:59:00Z"
}

test "a flight with no times lands no sooner than its least time after its date begins" {
  expect legs_of("JFK BA 01MAR27+0 LHR")[0].arrival.in_utc()
    == "2027-03-01T09:48:00Z 2027-03-01T23:59:00Z"
  expect legs_of("JFK AA 01MAR27 BOS")[0].arrival.in_utc()
    == "2027-03-01T05:15:00Z 2027-03-02T04:59:00Z"
  expect legs_of("LAX QF 05MAR27+0 SYD") fails Conflict.flight_too_quick(_, _)
}

test "a long flight with no day mark may land on a later date, but not an earlier one" {
  expect legs_of("JFK BA 01MAR27 LHR")[0].arrival.in_utc()
    == "2027-03-01T09:48:00Z 2027-03-02T15:35:00Z"
  expect legs_of("HND NH 02MAR27 HNL")[0].arrival.in_utc()
    == "2027-03-02T10:00:00Z 2027-03-03T02:41:00Z"
}

// Returns when a flight on that date lands, between two cities on the equator. Each is given by its
// time zone and its longitude.
fn arrival_across(from: (Str, Str), to: (Str, Str), date: Str) -> Text {
  world = airports.parse(
    "city,airports,zone,time_zone,latitude,longitude\n"
      + "A,AAA,Z,{from.0},0,{from.1}\nB,BBB,Z,{to.0},0,{to.1}"
  )
  legs_for(routing.parse("AAA BA {date} BBB"), world)[0].arrival.in_utc()
}

// These are 1,500 and 1,501 whole miles.
test "a flight is long if it's over 1,500 miles" {
  expect arrival_across(("UTC", "0"), ("UTC", "21.715"), "01MAR27")
    == "2027-03-01T02:05:00Z 2027-03-01T23:59:00Z"
  expect arrival_across(("UTC", "0"), ("UTC", "21.72"), "01MAR27")
    == "2027-03-01T02:05:00Z 2027-03-02T05:09:00Z"
}

test "a long flight may leave on a date that its destination skips" {
  expect arrival_across(("Asia/Tokyo", "150"), ("Pacific/Apia", "171.72"), "30DEC11")
    == "2011-12-30T10:00:00Z 2011-12-30T20:09:00Z"
}

// These clocks were 31 hours apart.
test "a long flight that can only land on an earlier date is impossible" {
  expect arrival_across(
    ("America/Juneau", "-170"),
    ("Asia/Manila", "168.28"),
    "01MAR1800",
  ) fails Conflict(_)
}

test "a time that the clocks repeat may be either, and one that they skip is refused" {
  expect legs_of("JFK AA 07NOV27 0130-0500 MIA")[0].departure.in_utc()
    == "2027-11-07T05:30:00Z 2027-11-07T06:30:00Z"
  expect legs_of("JFK AA 14MAR27 0230-0600 MIA") fails :no_such_time("JFK", _)
}

test "an airport or a date that isn't known is refused" {
  text = each("ZZZ BA 01MAR27 LHR", "LHR BA 01MAR27 ZZZ")
  expect legs_of(text) fails :unknown_airport("ZZZ")
  expect legs_of("JFK BA 31DEC9999+1 LHR") fails :past_the_calendar
}

test "any schedule is placed or refused" (schedule: routing.Schedule) {
  flight = Flight { origin: "AKL", destination: "HNL", carrier: "NZ", schedule }
  world = samples.world()
  legs = legs_for([flight], world) catch _ { return }
  expect legs[0].departure.earliest < legs[0].arrival.latest
}

test "each end of a leg is in its own airport's city" {
  legs = legs_of("EWR BA 01MAR27 LGW // ORY AF 05MAR27 CIA")
  expect legs.map(leg => "{leg.origin.name}-{leg.destination.name}")
    == ["New York-London", "Paris-Rome"]
}

test "a skipped arrival time, or a whole skipped date, is refused" {
  expect legs_of("JFK BA 27MAR27 1300-0130+1 LHR") fails :no_such_time("LHR", _)

  // Samoa crossed the date line, and had no 30 December 2011.
  world = airports.parse(
    samples.airports_file.utf8_lossy() + "Apia,APW,South Pacific,Pacific/Apia,-13.83,-171.77"
  )
  expect legs_for(routing.parse("APW NZ 30DEC11 AKL"), world) fails :no_such_time("APW", _)
}
