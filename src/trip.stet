// A trip's flights, and the stops between them.
import time
import ./airports { City }
import ./legs { Leg, Window }
import ./reading_meanings { is_reading_of }
import ./routing
import ./timetable

// How long a stop lasts. The two differ if a flight beside it has no times.
pub data Length { shortest: Duration, longest: Duration } where shortest <= longest

// A stay is a stop that's too long to be a connection. It's the turnaround or else a stopover. An
// unsettled stop may be on either side of the limit.
pub type StopKind = connection | stay | unsettled

// The time between two flights, which includes any travel overland.
pub data Stop {
  arrival_airport: Text,
  arrival_city: City,
  departure_airport: Text,
  departure_city: City,
  departure_date: time.Date,
  length: Length,
  kind: StopKind,
  has_x: Bool,
}

pub fn Stop.changes_airport(self) -> Bool { @arrival_airport != @departure_airport }

pub fn Stop.changes_city(self) -> Bool { @arrival_city.name != @departure_city.name }

pub fn Stop.touches(self, zone: Str) -> Bool {
  @arrival_city.zone == zone or @departure_city.zone == zone
}

pub fn Stop.place(self) -> Text {
  if @changes_airport() { "{@arrival_airport} // {@departure_airport}" } else { @arrival_airport }
}

pub fn Stop.contradicts_x(self) -> Bool {
  claim result == ((@has_x and @kind == :stay) or (not @has_x and @kind == :connection))

  @has_x != @has_standard_x()
}

// An unsettled stop keeps its x, or its lack of one, since nothing shows that it's wrong.
fn Stop.has_standard_x(self) -> Bool {
  match @kind {
    :connection => true
    :stay => false
    :unsettled => @has_x
  }
}

// stops[i] is between legs[i] and legs[i + 1].
pub type Trip { pub readonly legs: List<Leg>, pub readonly stops: List<Stop> }
  claim @legs.size == @stops.size + 1

fn kind_of(length: Length, max_connection: Duration) -> StopKind {
  if length.longest <= max_connection { return :connection }
  if length.shortest > max_connection { return :stay }
  :unsettled
}

// The traveler may land at the one moment, and leave again at the other.
spec fn is_possible(landing: Moment, takeoff: Moment, arrival: Window, departure: Window) -> Bool {
  arrival.includes(landing) and departure.includes(takeoff) and landing <= takeoff
}

spec fn can_follow(arrival: Window, departure: Window) -> Bool {
  arrival.earliest <= arrival.latest and departure.reaches(arrival.earliest)
}

// Some possible stop is this long, and none is shorter.
spec fn is_shortest(length: Duration, arrival: Window, departure: Window) -> Bool {
  (any landing: Moment, takeoff: Moment {
    is_possible(landing, takeoff, arrival, departure) and takeoff - landing == length
  })
    and every landing: Moment, takeoff: Moment {
      if is_possible(landing, takeoff, arrival, departure) { length <= takeoff - landing }
    }
}

spec fn may_connect(before: Leg, after: Leg, max_connection: Duration) -> Bool {
  any landing: Moment, takeoff: Moment {
    is_possible(landing, takeoff, before.arrival, after.departure)
      and takeoff - landing <= max_connection
  }
}

spec fn may_stay(before: Leg, after: Leg, max_connection: Duration) -> Bool {
  any landing: Moment, takeoff: Moment {
    is_possible(landing, takeoff, before.arrival, after.departure)
      and takeoff - landing > max_connection
  }
}

// The stop's kind comes from the times alone, and any x is only carried along.
spec fn is_stop_between(stop: Stop, before: Leg, after: Leg, max_connection: Duration) -> Bool {
  (stop.kind != :stay) == may_connect(before, after, max_connection)
    and (stop.kind != :connection) == may_stay(before, after, max_connection)
    and stop.has_x == after.flight.follows_x
    and stop.arrival_airport == before.flight.destination
    and stop.departure_airport == after.flight.origin
    and identical(stop.arrival_city, before.destination)
    and identical(stop.departure_city, after.origin)
    and stop.departure_date == after.flight.schedule.date
    and is_shortest(stop.length.shortest, before.arrival, after.departure)
    and stop.length.longest == after.departure.latest - before.arrival.earliest
}

// The windows may overlap, and nobody leaves before landing.
fn shortest_stop(arrival: Window, departure: Window) -> Duration {
  proved require can_follow(arrival, departure)
  claim is_shortest(result, arrival, departure)

  takeoff = departure.first_from(arrival.earliest)
  if arrival.is_span { return takeoff - min(arrival.latest, takeoff) }

  // A time that the clocks repeat gives two landings, and the second may be too late.
  after_first = takeoff - arrival.earliest
  if departure.latest < arrival.latest { return after_first }
  min(after_first, departure.first_from(arrival.latest) - arrival.latest)
}

fn stop_between(before: Leg, after: Leg, max_connection: Duration) -> Stop {
  proved require can_follow(before.arrival, after.departure)
  claim is_stop_between(result, before, after, max_connection)

  // Whenever the flights really land and leave, the traveler isn't charged a stay for a short stop,
  // and the bounds that are printed are true.
  claim every landing: Moment, takeoff: Moment {
    if is_possible(landing, takeoff, before.arrival, after.departure) {
      (result.kind == :unsettled
          or (result.kind == :connection) == (takeoff - landing <= max_connection))
        and result.length.shortest <= takeoff - landing <= result.length.longest
    }
  }

  length = Length {
    shortest: shortest_stop(before.arrival, after.departure),
    longest: after.departure.latest - before.arrival.earliest,
  }

  Stop {
    arrival_airport: before.flight.destination,
    arrival_city: before.destination,
    departure_airport: after.flight.origin,
    departure_city: after.origin,
    departure_date: after.flight.schedule.date,
    length,
    kind: kind_of(length, max_connection),
    has_x: after.flight.follows_x,
  }
}

pub fn Trip.new(take flown: List<Leg>, max_connection: Duration) -> Trip {
  require not flown.is_empty()
  proved require timetable.can_be_flown(flown)
  claim identical(result.legs, old flown)
  claim every at, stop in result.stops {
    is_stop_between(stop, result.legs[at], result.legs[at + 1], max_connection)
  }

  var stops = List<Stop>()
  for at in 1..flown.size {
    stops.push(stop_between(flown[at - 1], flown[at], max_connection))
  }

  Trip { legs: flown, stops }
}

pub fn Trip.origin(self) -> read City { @legs[0].origin }

pub fn Trip.end(self) -> read City { @legs[@legs.size - 1].destination }

pub spec fn are_unsettled_stops(listed: [Size], route: Trip) -> Bool {
  (every at in listed { at < route.stops.size })
    and every at, stop in route.stops { listed.has(at) == (stop.kind == :unsettled) }
}

// Returns the positions of the unsettled stops, in order.
pub fn Trip.unsettled_stops(self) -> List<Size> {
  claim are_unsettled_stops(result, self)
  claim result.size == @stops.count(stop => stop.kind == :unsettled)

  var unsettled = List<Size>()
  for at, stop in @stops {
    if stop.kind == :unsettled { unsettled.push(at) }
  }

  unsettled
}

// Returns the trip with its unsettled stops taken as stays if they're listed, or else connections.
pub fn Trip.reading(self, stays: [Size]) -> Trip {
  claim is_reading_of(result, self)
  claim every at, stop in @stops {
    if stop.kind == :unsettled { (result.stops[at].kind == :stay) == stays.has(at) }
  }

  var stops = copy @stops
  for at, edit stop in stops {
    if stop.kind == :unsettled {
      stop.kind = if stays.has(at) { :stay } else { :connection }
    }
  }

  Trip { legs: @legs, stops }
}

// Returns the flights with an x at each real connection, and at no stay.
pub fn Trip.standard_flights(self) -> List<routing.Flight> {
  claim result.size == @legs.size
  claim every at, flight in result {
    flight == routing.Flight { ..@legs[at].flight, follows_x: flight.follows_x }
  }

  claim every at, stop in @stops {
    result[at + 1].follows_x
      == (stop.kind == :connection or (stop.kind == :unsettled and stop.has_x))
  }

  List.filled_by(@legs.size, at => routing.Flight {
    ..@legs[at].flight,
    follows_x: at > 0 and @stops[at - 1].has_standard_x(),
  })
}
