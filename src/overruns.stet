// Finds a flight that takes so long that its times or its day mark must be a slip.
import ./airports { miles_between }
import ./legs { Leg, greatest_flight_time }
import ./routing { Sector }
import ./timetable { can_be_flown }

const allowed_overrun = 6h  // How far past its greatest time a flight may be written to land.

// Whenever the flight leaves and lands, within its own dates and times, it takes over six hours
// more than its greatest time.
pub spec fn must_take_too_long(leg: Leg) -> Bool {
  greatest = 1h + 1m * (miles_between(leg.origin, leg.destination) / 6)
  every takeoff: Moment, landing: Moment {
    if leg.departure.includes(takeoff) and leg.arrival.includes(landing) {
      landing - takeoff > greatest + 6h
    }
  }
}

fn is_too_long(leg: Leg) -> Bool {
  claim if leg.arrival.earliest <= leg.arrival.latest { result == must_take_too_long(leg) }

  leg.arrival.earliest - leg.departure.latest
    > greatest_flight_time(leg.origin, leg.destination) + allowed_overrun
}

// Returns the first flight that's too long. The flights beside it play no part.
pub fn first_too_long(legs: [Leg]) -> Sector? {
  proved require can_be_flown(legs)
  claim (result is not none) == any leg in legs { must_take_too_long(leg) }
  claim if result is some(named) {
    any at, leg in legs {
      must_take_too_long(leg)
        and (every earlier in 0..at { not must_take_too_long(legs[earlier]) })
        and named.origin == leg.flight.origin
        and named.destination == leg.flight.destination
    }
  }

  for leg in legs {
    if is_too_long(leg) { return leg.flight.sector() }
  }

  none
}
