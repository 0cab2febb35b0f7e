// The proof that adding times never moves the turnaround. It compares two runs, so it belongs to no
// one function.
import ./airports { Airports }
import ./journey { classify }
import ./journey_meanings { days_around, may_turn, miles_by_way_of, stays_away }
import ./routing { Flight }
import ./timetable
import ./trip { Trip }

// The two routings have the same airports and dates. Their times and day marks are free to differ.
spec fn fly_on_same_dates(one: [Flight], other: [Flight]) -> Bool {
  one.size == other.size and every at, flight in one {
    flight.origin == other[at].origin
      and flight.destination == other[at].destination
      and flight.schedule.date == other[at].schedule.date
  }
}

spec fn have_same_stays(one: Trip, other: Trip) -> Bool {
  one.stops.size == other.stops.size
    and every at, stop in one.stops { (stop.kind == :stay) == (other.stops[at].kind == :stay) }
}

// A reading of one routing turns where a reading of the other does, if they have the same stays.
pub proof fn times_never_move_the_turnaround(
  typed: [Flight],
  timed: [Flight],
  world: Airports,
  max_connection: Duration,
  stays: [Size],
  other_stays: [Size],
) {
  require not typed.is_empty() and fly_on_same_dates(typed, timed)
  claim if timetable.legs_for(typed, world) returns flown
      and Trip(flown, max_connection) returns route
      and route.reading(stays) returns reading
      and classify(reading) returns found
      and timetable.legs_for(timed, world) returns other_flown
      and Trip(other_flown, max_connection) returns other_route
      and other_route.reading(other_stays) returns other_reading
      and classify(other_reading) returns other_found
      and have_same_stays(reading, other_reading) {
    found.turnaround == other_found.turnaround
  }

  if timetable.legs_for(typed, world) returns flown
      and Trip(flown, max_connection) returns route
      and route.reading(stays) returns reading
      and timetable.legs_for(timed, world) returns other_flown
      and Trip(other_flown, max_connection) returns other_route
      and other_route.reading(other_stays) returns other_reading
      and have_same_stays(reading, other_reading) {
    prove visit_on_same_dates(route, other_route)
    turnarounds_are_alike(reading, other_reading)
  }
}

spec fn visit_on_same_dates(one: Trip, other: Trip) -> Bool {
  one.legs.size == other.legs.size
    and (every at, leg in one.legs {
      identical(leg.origin, other.legs[at].origin)
        and identical(leg.destination, other.legs[at].destination)
        and leg.flight.schedule.date == other.legs[at].flight.schedule.date
    })
    and every at, stop in one.stops {
      identical(stop.arrival_city, other.stops[at].arrival_city)
        and identical(stop.departure_city, other.stops[at].departure_city)
    }
}

proof fn turnarounds_are_alike(one: Trip, other: Trip) {
  require visit_on_same_dates(one, other) and have_same_stays(one, other)
  claim if classify(one) returns first and classify(other) returns second {
    first.turnaround == second.turnaround
  }

  prove every at, stop in one.stops {
    may_turn(one, stop) == may_turn(other, other.stops[at])
      and stays_away(one, stop) == stays_away(other, other.stops[at])
      and miles_by_way_of(one, stop) == miles_by_way_of(other, other.stops[at])
      and days_around(one, at) == days_around(other, at)
  }
}
