import ./samples { trip_of }

fn only_stop(text: Str, max_connection: Duration = 24h) -> Stop {
  trip_of(text, max_connection).stops[0]
}

test "a stop of exactly the limit is a connection, with or without an x" {
  x = each("x", "")
  arrival = "JFK BA 01MAR27 1830-0630+1 {x}LHR"
  expect only_stop("{arrival} BA 03MAR27 0630-0900 CDG").kind == :connection
  expect only_stop("{arrival} BA 03MAR27 0631-0900 CDG").kind == :stay
  expect only_stop("{arrival} BA 02MAR27 1031-1300 CDG", 4h).kind == :stay
}

test "an x is flagged only if it's wrong or missing" {
  expect not only_stop("JFK BA 01MAR27 xLHR BA 01MAR27 CDG").contradicts_x()
  expect not only_stop("JFK BA 01MAR27 LHR BA 05MAR27 CDG").contradicts_x()
  expect only_stop("JFK BA 01MAR27 xLHR BA 05MAR27 CDG").contradicts_x()
  expect only_stop("JFK BA 01MAR27 LHR BA 01MAR27 CDG").contradicts_x()
}

test "a stop's length allows for a change of the clocks" {
  spring = only_stop("JFK BA 26MAR27 2100-0900+1 LHR BA 28MAR27 0930-1200 CDG")
  expect spring.length.longest == 23h + 30m and spring.kind == :connection
  autumn = only_stop("JFK BA 29OCT27 2100-0900+1 LHR BA 31OCT27 0830-1100 CDG")
  expect autumn.length.longest == 24h + 30m and autumn.kind == :stay
}

test "an overland gap is timed across its time zones" {
  stop = only_stop("JFK BA 01MAR27 2100-0900+1 LHR // CDG AF 03MAR27 0930-1200 FCO")
  expect stop.length == Length { shortest: 23h + 30m, longest: 23h + 30m }
  expect stop.changes_city()
}

test "dates alone settle a stop only if any times would" {
  expect only_stop("JFK BA 01MAR27+1 LHR BA 02MAR27 CDG").kind == :connection
  expect only_stop("JFK BA 01MAR27+1 LHR BA 04MAR27 CDG").kind == :stay
  expect only_stop("JFK BA 01MAR27+1 xLHR BA 03MAR27 CDG").kind == :unsettled
  expect only_stop("JFK BA 01MAR27+1 xLHR BA 02MAR27 CDG", 4h).kind == :unsettled
}

// To reach London on the 5th, the first of these would leave within 22 hours.
test "the date on which the next flight lands never makes a stop a connection" {
  onward = each("BA 05MAR27+0 LHR", "QF 05MAR27 SYD")
  expect only_stop("JFK AA 04MAR27 0800-1100 xLAX {onward}").kind == :unsettled
}

test "one date may be more than 24 hours" {
  expect only_stop("BOS AA 07NOV27 xJFK AA 07NOV27 MIA").kind == :unsettled
}

test "a repeated time leaves a stop unsettled only if it matters" {
  expect only_stop("BOS AA 06NOV27 1900-2000 JFK AA 07NOV27 0130-0500 MIA").kind == :connection
  expect only_stop("BOS AA 06NOV27 0100-0200 JFK AA 07NOV27 0130-0500 MIA").kind == :unsettled
}

test "the standard routing has each x mended" {
  mended = trip_of("JFK BA 01MAR27 LHR // LGW BA 01MAR27 xFCO AZ 09MAR27 ATH").standard_flights()
  expect routing.format(mended) == "JFK BA 01MAR27 xLHR // LGW BA 01MAR FCO AZ 09MAR ATH"
}

test "an unsettled stop's x is neither flagged nor mended" {
  text = "JFK BA 01MAR27 {each("x", "")}LHR // LGW BA 02MAR FCO AZ 09MAR ATH"
  route = trip_of(text)
  expect route.unsettled_stops() == [0] and not route.stops[0].contradicts_x()
  expect routing.format(route.standard_flights()) == text
}

test "a reading changes only the unsettled stops" {
  route = trip_of("JFK AA 01MAR27 BOS AA 01MAR27 DCA AA 02MAR27 ORD AA 03MAR27 MIA AA 09MAR27 JFK")
  expect route.reading([0, 2]).stops.map(stop => stop.kind)
    == [:connection, :connection, :stay, :stay]
}

test "a stop runs from where one flight lands to where the next leaves" {
  stop = only_stop("JFK BA 01MAR27 2100-0900+1 LGW // ORY AF 05MAR27 FCO")
  expect (stop.arrival_airport, stop.departure_airport) == ("LGW", "ORY")
  expect stop.length == Length { shortest: 62h, longest: 85h + 59m }
}

test "a stop never ends before it begins" {
  expect only_stop("JFK BA 01MAR27+1 LHR BA 02MAR27 CDG").length
    == Length { shortest: 0m, longest: 23h + 59m }

  // Both times happen twice, but the first 0145 can't follow the second 0130.
  repeated = only_stop("BOS AA 06NOV27 2330-0130+1 JFK AA 07NOV27 0145-0500 MIA", 10m)
  expect repeated.length == Length { shortest: 15m, longest: 75m } and repeated.kind == :stay
}
