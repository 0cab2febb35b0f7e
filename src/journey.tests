import ./samples { routing_for, trip_of }
import ./timetable

// Returns the kind of trip, its turnaround and its stopovers.
fn outline(path: Str) -> Text {
  route = trip_of(routing_for(path))
  found = classify(route)
  turnaround = found.turnaround.map(at => " at {route.stops[at].arrival_airport}") else ""
  stopovers = found.stopovers.map(at => ", {route.stops[at].arrival_airport}").join("")
  "{found.kind.description}{turnaround}{stopovers}"
}

test "a trip that never turns back is one way" {
  expect outline("JFK LHR") == "one way"
  expect outline("JFK LHR DEL") == "one way, LHR"
  expect outline("JFK ORD LAX") == "one way, ORD"
  expect outline("JFK LHR//CDG DEL") == "one way, LHR"
}

test "a lone flight within one city comes home" { expect outline("JFK EWR") == "round trip" }

test "a little backtracking, or a far connection, isn't a turnaround" {
  expect outline("JFK FCO LHR") == "one way, FCO"
  expect outline("LHR MAD DEL") == "one way, MAD"
  expect outline("JFK xMIA BOS") == "one way"
}

test "a round trip turns at its farthest stay" {
  expect outline("JFK LHR JFK") == "round trip at LHR"
  expect outline("JFK LHR DEL FRA JFK") == "round trip at DEL, LHR, FRA"
  expect outline("JFK xIST ATH xIST JFK") == "round trip at ATH"
}

test "a round trip with no stay away turns at its farthest connection" {
  expect outline("JFK xBOS JFK") == "round trip at BOS"
  expect outline("JFK xBOS xORD xYYZ JFK") == "round trip at ORD"
  expect outline("JFK xBOS LGA xORD JFK") == "round trip at ORD, LGA"
}

test "of two stays in one city, the one with more days or else the first is the turnaround" {
  expect outline("JFK LHR xCDG LGW JFK") == "round trip at LHR, LGW"
  route = trip_of("JFK BA 01APR27 LHR BA 05APR27 xCDG BA 05APR27 LGW BA 20APR27 JFK")
  expect classify(route).turnaround == 2
}

// The first stay is the longer, but the second follows an overnight flight.
test "a tie goes by the dates of departure, and not by those of landing" {
  route = trip_of(
    "JFK BA 01APR27 0600-1800 LHR BA 05APR 2000-2200 xCDG BA 05APR 2350-0010+1 LGW BA 10APR 0010-0300 JFK"
  )
  expect route.stops[0].length.shortest > route.stops[2].length.longest
  expect classify(route).turnaround == 2
}

test "a tie between connections goes by their days too, and not by their lengths" {
  (shuttle, turnaround) = each(
    ("0710-0810 xLGA AA 01APR 0900-1000 xBOS AA 01APR 2000-2100", 0),
    ("2000-2100 xLGA AA 01APR 2200-2300 xBOS AA 02APR 0000-0100", 2),
  )
  route = trip_of("JFK AA 01APR27 0600-0700 xBOS AA 01APR {shuttle} JFK")
  expect classify(route).turnaround == turnaround
}

test "a city's airports are the same place" {
  expect outline("JFK LHR//LGW EWR") == "round trip at LHR"
}

test "an open jaw is open at either end, or both" {
  (path, expected) = each(
    ("JFK LHR//CDG JFK", "London-Paris"),
    ("JFK LHR BOS", "Boston-New York"),
    ("JFK LHR//CDG LAX", "London-Paris Los Angeles-New York"),
  )
  expect outline(path) == "open jaw at LHR"
  jaws = classify(trip_of(routing_for(path))).jaws
  expect jaws.map(jaw => "{jaw.from.name}-{jaw.to.name}").join(" ") == expected
}

test "a gap on the way doesn't open a round trip" {
  expect outline("JFK LHR//CDG DEL JFK") == "round trip at DEL, LHR"
}

// Each of these cities has two airports.
table Place | main: Str | other: Str {
  new_york  | "JFK"     | "EWR"
  chicago   | "ORD"     | "MDW"
  london    | "LHR"     | "LGW"
  paris     | "CDG"     | "ORY"
  dubai     | "DXB"     | "DWC"
}

data Visit {
  arrival: Place,
  departure: Place?,
  is_short: Bool,
  swaps_arrival: Bool,
  swaps_departure: Bool,
}

fn Place.airport(self, is_swapped: Bool) -> Str {
  if is_swapped { @other } else { @main }
}

fn path_of(visits: [Visit], swaps: Bool) -> Text {
  var words = List<Text>()
  for at, visit in visits {
    arrival = visit.arrival.airport(swaps and visit.swaps_arrival)
    departure = (visit.departure else visit.arrival).airport(swaps and visit.swaps_departure)
    x = if visit.is_short and visit.departure is none { "x" } else { "" }
    words.push(
      if at == 0 {
        departure
      } else if at == visits.size - 1 {
        arrival
      } else {
        "{x}{arrival}//{departure}"
      }
    )
  }

  words.join(" ")
}

// Returns none if there are too many connections for one date.
fn journey_of(path: Str) -> Journey? {
  // A long trip reaches the day when the clocks go back, which has 25 hours.
  route = trip_of(routing_for(path), 25h) catch timetable.Conflict(_) { return none }
  classify(route)
}

test "using a city's other airport never changes the journey" (drawn: List<Visit>) {
  var visits = List<Visit>()
  for visit in drawn {
    is_flight = visits.last().map(last => (last.departure else last.arrival) != visit.arrival)
    if is_flight else true { visits.push(visit) }
  }

  if visits.size < 2 { return }

  expect journey_of(path_of(visits, true)) == journey_of(path_of(visits, false))
}
