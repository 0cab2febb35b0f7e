// The proof that a city's airports are the same place. It compares two runs, so it belongs to no
// one function.
import ./airports { Airports }
import ./journey { classify }
import ./journey_meanings { days_around, is_turnaround, may_turn, miles_by_way_of, stays_away }
import ./legs { Leg }
import ./overruns
import ./refusals { are_all_in }
import ./routing { Flight }
import ./timetable
import ./trip { Stop, Trip }

// The two routings have the same dates and times. Their airports may differ, but not their cities.
// Their carriers are free to differ too, and so is which stops have an x.
spec fn fly_between_same_cities(one: [Flight], other: [Flight], world: Airports) -> Bool {
  one.size == other.size and every at, flight in one {
    flight.schedule == other[at].schedule
      and identical(world.city_of(flight.origin), world.city_of(other[at].origin))
      and identical(world.city_of(flight.destination), world.city_of(other[at].destination))
  }
}

// In each reading, both routings have the same kind, turnaround, stopovers and open ends.
pub proof fn another_airport_changes_nothing(
  typed: [Flight],
  swapped: [Flight],
  world: Airports,
  max_connection: Duration,
  stays: [Size],
) {
  require not typed.is_empty() and fly_between_same_cities(typed, swapped, world)
  claim if timetable.legs_for(typed, world) returns flown
      and Trip(flown, max_connection) returns route
      and route.reading(stays) returns reading
      and classify(reading) returns found
      and timetable.legs_for(swapped, world) returns other_flown
      and Trip(other_flown, max_connection) returns other_route
      and other_route.reading(stays) returns other_reading
      and classify(other_reading) returns other_found {
    identical(found, other_found)
  }

  legs_are_alike(typed, swapped, world)
  if timetable.legs_for(typed, world) returns flown
      and Trip(flown, max_connection) returns route
      and timetable.legs_for(swapped, world) returns other_flown
      and Trip(other_flown, max_connection) returns other_route
      and route.reading(stays) returns reading
      and other_route.reading(stays) returns other_reading {
    prove are_trips_alike(route, other_route)
    journeys_are_alike(reading, other_reading)
  }
}

// If one routing goes somewhere, and can be placed and timed, then so can the other, and it has the
// same unsettled stops and the same flights that take too long. So it isn't refused either.
pub proof fn another_airport_is_not_refused(
  typed: [Flight],
  swapped: [Flight],
  world: Airports,
  max_connection: Duration,
) {
  require not typed.is_empty() and fly_between_same_cities(typed, swapped, world)
  claim if timetable.legs_for(typed, world) returns _
      and timetable.legs_for(swapped, world) fails _ {
    false
  }

  claim every city: Text {
    are_all_in(city, typed, world) == are_all_in(city, swapped, world)
  }

  claim if timetable.legs_for(typed, world) returns flown
      and Trip(flown, max_connection) returns route
      and timetable.legs_for(swapped, world) returns other_flown
      and Trip(other_flown, max_connection) returns other_route {
    route.stops.map(stop => stop.kind) == other_route.stops.map(stop => stop.kind)
  }

  claim if timetable.legs_for(typed, world) returns flown
      and timetable.legs_for(swapped, world) returns other_flown {
    every at, leg in flown {
      overruns.must_take_too_long(leg) == overruns.must_take_too_long(other_flown[at])
    }
  }

  legs_are_alike(typed, swapped, world)
}

spec fn are_legs_alike(one: [Leg], other: [Leg]) -> Bool {
  one.size == other.size
    and every at, leg in one { identical(leg, Leg { ..other[at], flight: leg.flight }) }
}

proof fn legs_are_alike(typed: [Flight], swapped: [Flight], world: Airports) {
  require fly_between_same_cities(typed, swapped, world)
  claim if timetable.legs_for(typed, world) returns _
      and timetable.legs_for(swapped, world) fails _ {
    false
  }

  claim if timetable.legs_for(typed, world) returns flown
      and timetable.legs_for(swapped, world) returns other_flown {
    are_legs_alike(flown, other_flown)
  }

  if timetable.legs_for(typed, world) returns flown {
    // The same legs under the other airports' names fit any timetable that these do.
    moved = range_list(0, flown.size).map(at => Leg { ..flown[at], flight: swapped[at] })
    prove are_legs_alike(flown, moved)
    prove legs.are_legs_for(moved, swapped, world)
    prove every passages: List<timetable.Passage> {
      if timetable.is_timetable(passages, flown) { timetable.is_timetable(passages, moved) }
    }

    prove timetable.can_be_flown(moved)
  }
}

spec fn are_trips_alike(one: Trip, other: Trip) -> Bool {
  one.stops.size == other.stops.size
    and identical(one.legs[0].origin, other.legs[0].origin)
    and identical(
      one.legs[one.legs.size - 1].destination,
      other.legs[other.legs.size - 1].destination,
    )
    and (every at, leg in one.legs { leg.flight.schedule == other.legs[at].flight.schedule })
    and every at, stop in one.stops {
      identical(stop.arrival_city, other.stops[at].arrival_city)
        and identical(stop.departure_city, other.stops[at].departure_city)
        and stop.length == other.stops[at].length
        and stop.kind == other.stops[at].kind
    }
}

proof fn journeys_are_alike(one: Trip, other: Trip) {
  require are_trips_alike(one, other)
  claim if classify(one) returns first and classify(other) returns second {
    identical(first, second)
  }

  if classify(one) returns first and classify(other) returns second {
    prove every at, stop in one.stops {
      may_turn(one, stop) == may_turn(other, other.stops[at])
        and stays_away(one, stop) == stays_away(other, other.stops[at])
        and miles_by_way_of(one, stop) == miles_by_way_of(other, other.stops[at])
        and days_around(one, at) == days_around(other, at)
    }

    prove first.turnaround == second.turnaround
    prove every at in first.stopovers { second.stopovers.has(at) }
    prove every at in second.stopovers { first.stopovers.has(at) }
    same_members_sorted(first.stopovers, second.stopovers, (a, b) => a < b)
  }
}
