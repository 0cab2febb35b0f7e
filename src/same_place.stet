// The proof that a city's airports are the same place. It compares two runs, so it belongs to no
// one function.
import ./airports { Airports }
import ./alike_trips { have_same_stays, journeys_are_alike, visit_on_same_dates }
import ./journey { classify }
import ./legs { Leg }
import ./overruns
import ./refusals { are_all_in }
import ./routing { Flight }
import ./timetable
import ./trip { Trip }

// The two routings have the same dates and times. Their airports may differ, but not their cities.
// Their carriers are free to differ too, and so is which stops have an x.
spec fn fly_between_same_cities(one: [Flight], other: [Flight], world: Airports) -> Bool {
  one.size == other.size and every at, flight in one {
    flight.schedule == other[at].schedule
      and identical(world.city_of(flight.origin), world.city_of(other[at].origin))
      and identical(world.city_of(flight.destination), world.city_of(other[at].destination))
  }
}

// In each reading, both routings have the same kind, turnaround, stopovers and open ends.
pub proof fn another_airport_changes_nothing(
  typed: [Flight],
  swapped: [Flight],
  world: Airports,
  max_connection: Duration,
  stays: [Size],
) {
  require not typed.is_empty() and fly_between_same_cities(typed, swapped, world)
  claim if timetable.legs_for(typed, world) returns flown
      and Trip(flown, max_connection) returns route
      and route.reading(stays) returns reading
      and classify(reading) returns found
      and timetable.legs_for(swapped, world) returns other_flown
      and Trip(other_flown, max_connection) returns other_route
      and other_route.reading(stays) returns other_reading
      and classify(other_reading) returns other_found {
    identical(found, other_found)
  }

  legs_are_alike(typed, swapped, world)
  if timetable.legs_for(typed, world) returns flown
      and Trip(flown, max_connection) returns route
      and timetable.legs_for(swapped, world) returns other_flown
      and Trip(other_flown, max_connection) returns other_route
      and route.reading(stays) returns reading
      and other_route.reading(stays) returns other_reading {
    prove visit_on_same_dates(route, other_route)
    prove every at, stop in route.stops { stop.kind == other_route.stops[at].kind }
    journeys_are_alike(reading, other_reading)
  }
}

// If one routing goes somewhere, and can be placed and timed, then so can the other, and it has the
// same unsettled stops and the same flights that take too long. So it isn't refused either.
pub proof fn another_airport_is_not_refused(
  typed: [Flight],
  swapped: [Flight],
  world: Airports,
  max_connection: Duration,
) {
  require not typed.is_empty() and fly_between_same_cities(typed, swapped, world)
  claim if timetable.legs_for(typed, world) returns _
      and timetable.legs_for(swapped, world) fails _ {
    false
  }

  claim every city: Text {
    are_all_in(city, typed, world) == are_all_in(city, swapped, world)
  }

  claim if timetable.legs_for(typed, world) returns flown
      and Trip(flown, max_connection) returns route
      and timetable.legs_for(swapped, world) returns other_flown
      and Trip(other_flown, max_connection) returns other_route {
    route.stops.map(stop => stop.kind) == other_route.stops.map(stop => stop.kind)
  }

  claim if timetable.legs_for(typed, world) returns flown
      and timetable.legs_for(swapped, world) returns other_flown {
    every at, leg in flown {
      overruns.must_take_too_long(leg) == overruns.must_take_too_long(other_flown[at])
    }
  }

  legs_are_alike(typed, swapped, world)
}

spec fn are_legs_alike(one: [Leg], other: [Leg]) -> Bool {
  one.size == other.size
    and every at, leg in one { identical(leg, Leg { ..other[at], flight: leg.flight }) }
}

proof fn legs_are_alike(typed: [Flight], swapped: [Flight], world: Airports) {
  require fly_between_same_cities(typed, swapped, world)
  claim if timetable.legs_for(typed, world) returns _
      and timetable.legs_for(swapped, world) fails _ {
    false
  }

  claim if timetable.legs_for(typed, world) returns flown
      and timetable.legs_for(swapped, world) returns other_flown {
    are_legs_alike(flown, other_flown)
  }

  if timetable.legs_for(typed, world) returns flown {
    // The same legs under the other airports' names fit any timetable that these do.
    moved = range_list(0, flown.size).map(at => Leg { ..flown[at], flight: swapped[at] })
    prove are_legs_alike(flown, moved)
    prove legs.are_legs_for(moved, swapped, world)
    prove every passages: List<timetable.Passage> {
      if timetable.is_timetable(passages, flown) { timetable.is_timetable(passages, moved) }
    }

    prove timetable.can_be_flown(moved)
  }
}
