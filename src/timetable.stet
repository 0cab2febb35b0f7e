// Finds whether any timetable fits a routing's flights, and where it breaks down if none does.
import ./airports { Airports, City, miles_between }
import ./legs { Leg, are_legs_for, least_flight_time, least_gap_time, place }
import ./routing { Flight, Sector }

// When a flight really leaves and lands.
pub data Passage { takeoff: Moment, landing: Moment }

pub spec fn is_time_to_travel(length: Duration, from: City, to: City) -> Bool {
  length >= 1m * (miles_between(from, to) / 12)
}

pub spec fn is_time_to_fly(length: Duration, from: City, to: City) -> Bool {
  length >= 1m and is_time_to_travel(length, from, to)
}

// Each flight keeps to its dates and times, and waits for the last one. No flight or gap is quicker
// than its miles allow.
pub spec fn is_timetable(passages: [Passage], legs: [Leg]) -> Bool {
  passages.size == legs.size and every at, passage in passages {
    legs[at].departure.includes(passage.takeoff)
      and legs[at].arrival.includes(passage.landing)
      and is_time_to_fly(passage.landing - passage.takeoff, legs[at].origin, legs[at].destination)
      and (at == 0
        or is_time_to_travel(
          passage.takeoff - passages[at - 1].landing,
          legs[at - 1].destination,
          legs[at].origin,
        ))
  }
}

pub spec fn can_be_flown(legs: [Leg]) -> Bool {
  any passages: List<Passage> { is_timetable(passages, legs) }
}

// What may explain why a flight leaves before this one lands.
pub data PreviousFlight {
  sector: Sector,
  least_time: Duration?,      // This is given only if it's what set the landing.
  may_land_day_before: Bool,  // Whether the dates suggest that it needs a -1.
}

// Why no timetable fits. `least` is the least time that the flight or the gap takes.
pub type Conflict =
  | lands_before_leaving(Sector)
  | leaves_before_arriving(Sector, PreviousFlight)
  | flight_too_quick(Sector, least: Duration)
  | gap_too_quick(from: Text, to: Text, least: Duration)

// A flight that crosses the date line can land the day before it leaves. That's suspected if it has
// no day mark, and the next flight is dated the day before.
fn may_land_day_before(flight: Flight, next: Flight) -> Bool {
  flight.schedule.day_mark is none and flight.schedule.date.plus_days(-1) == next.schedule.date
}

// Returns when a traveler who lands from `before` can be at the airport for `leg`, and fails if
// that's too late. `least_time` is only passed on, as `PreviousFlight` describes.
fn ready_after(before: Leg, landing: Moment, least_time: Duration?, leg: Leg) -> Moment {
  if not leg.departure.reaches(landing) {
    fail Conflict.leaves_before_arriving(leg.flight.sector(), PreviousFlight {
      sector: before.flight.sector(),
      least_time,
      may_land_day_before: may_land_day_before(before.flight, leg.flight),
    })
  }

  least = least_gap_time(before.destination, leg.origin)
  if not leg.departure.reaches(landing, least) {
    fail Conflict.gap_too_quick(before.flight.destination, leg.flight.origin, least)
  }

  landing + least
}

// Comparing neighbors isn't enough, since a flight with no times may fit either of two that don't
// fit each other. So this follows the earliest moment at which the traveler can be ready.
fn check_order(legs: [Leg]) {
  claim succeeds == can_be_flown(legs)

  // The proof keeps the timetable that lands soonest. If that can't go on, then none can.
  spec var soonest = List<Passage>()
  prove is_timetable(soonest, legs[..0])
  var ready = (legs.first() else return).departure.earliest
  var previous_least: Duration? = none
  for at, leg in legs {
    invariant is_timetable(soonest, legs[..at])
    invariant ready == if at == 0 { legs[0].departure.earliest } else { soonest[at - 1].landing }
    invariant every other: List<Passage> {
      if is_timetable(other, legs) and at > 0 { ready <= other[at - 1].landing }
    }

    if at > 0 {
      ready = ready_after(legs[at - 1], ready, previous_least, leg)
    }

    if leg.arrival.latest < leg.departure.earliest {
      fail Conflict.lands_before_leaving(leg.flight.sector())
    }

    takeoff = leg.departure.first_from(ready)
    least = least_flight_time(leg.origin, leg.destination)
    if not leg.arrival.reaches(takeoff, least) {
      fail Conflict.flight_too_quick(leg.flight.sector(), least)
    }

    ready = leg.arrival.first_from(takeoff + least)
    previous_least = if ready - takeoff == least { least } else { none }
    spec soonest = soonest + [Passage { takeoff, landing: ready }]
  }
}

// Returns a leg for each flight, if they can be flown in that order.
pub fn legs_for(flights: [Flight], world: Airports) -> List<Leg> {
  claim if succeeds {
    are_legs_for(result, flights, world) and can_be_flown(result)
  }

  // If its airports, dates and times all exist, a routing is refused just when it can't be flown.
  claim every located: List<Leg> {
    if are_legs_for(located, flights, world) {
      (fails Conflict(_)) == not can_be_flown(located) and succeeds == can_be_flown(located)
    }
  }

  claim if fails Conflict(_) {
    any located: List<Leg> { are_legs_for(located, flights, world) }
  }

  placed = place(flights, world)
  check_order(placed)
  placed
}
