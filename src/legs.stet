// Puts a routing's flights on the map, and turns their local dates and times into real moments.
import time
import zone
import ./airports { Airports, City, miles_between }
import ./routing { Flight }

// When something may happen. With only a date, that's any time in a whole day. With a time, it's
// one moment, or either of two if the clocks repeat that time.
pub data Window { earliest: Moment, latest: Moment, is_whole_day: Bool } where earliest <= latest

pub spec fn Window.includes(self, moment: Moment) -> Bool {
  moment == @earliest or moment == @latest or (@is_whole_day and @earliest < moment < @latest)
}

// Returns the window's first moment that isn't before `start`.
pub fn Window.first_from(self, start: Moment) -> Moment {
  require start <= @latest

  if start <= @earliest { return @earliest }
  if @is_whole_day { start } else { @latest }
}

pub data Leg { flight: Flight, origin: City, destination: City, departure: Window, arrival: Window }

const fastest_miles_per_minute = 12

fn least_gap_time(from: City, to: City) -> Duration {
  1m * (miles_between(from, to) / fastest_miles_per_minute)
}

fn least_flight_time(from: City, to: City) -> Duration { max(1m, least_gap_time(from, to)) }

// A flight or a gap, by its two airports, with the least time that it takes.
pub data Travel { from: Text, to: Text, least: Duration }

fn Travel.of(leg: Leg) -> Travel {
  Travel {
    from: leg.flight.origin,
    to: leg.flight.destination,
    least: least_flight_time(leg.origin, leg.destination),
  }
}

fn Travel.between(before: Leg, after: Leg) -> Travel {
  Travel {
    from: before.flight.destination,
    to: after.flight.origin,
    least: least_gap_time(before.destination, after.origin),
  }
}

fn Travel.takes(self) -> Text {
  "takes at least {(@least / 1m).with_noun("minute", "minutes")}"
}

// Why no timetable fits. `held_up_by` is the previous flight, if its least time set its landing.
pub type Conflict =
  | lands_before_leaving(origin: Text, destination: Text)
  | leaves_before_arriving(origin: Text, destination: Text, held_up_by: Travel?)
  | flight_too_quick(Travel)
  | gap_too_quick(Travel)

fn Conflict.message(self) -> Text {
  advice = "if it lands on a later date, add +1 or +2"
  match self {
    :lands_before_leaving(origin, destination) =>
      "{origin}-{destination} lands before it leaves: {advice}"
    :leaves_before_arriving(origin, destination, held_up_by) => {
      reason = held_up_by.map(flight => ": {flight.from}-{flight.to} {flight.takes()}") else ""
      "{origin}-{destination} leaves before the previous flight lands{reason}"
    }
    :flight_too_quick(flight) =>
      "{flight.from}-{flight.to} is too quick, since it {flight.takes()}: {advice}"
    :gap_too_quick(gap) => "{gap.from} // {gap.to} is too quick, since it {gap.takes()} overland"
  }
}

pub type LegError =
  | unknown_airport(Text)
  | no_such_time(airport: Text, date: time.Date)
  | past_the_calendar
  | impossible(Conflict)

pub fn LegError.message(self) -> Text {
  match self {
    :unknown_airport(code) => "{code} isn't in the airports file"
    :no_such_time(airport, date) =>
      "the clocks at {airport} skip that time on {routing.format_date(date)}"
    :past_the_calendar => "a date is too close to the end of the calendar"
    :impossible(conflict) => conflict.message()
  }
}

fn days_later(date: time.Date, days: Int) -> time.Date {
  date.plus_days(days) else fail LegError.past_the_calendar
}

// The window is when the city's own clocks show that date, and that time if there is one.
spec fn Window.is_local(
  self,
  city: City,
  date: time.Date,
  clock: time.TimeOfDay?,
  world: Airports,
) -> Bool {
  clocks = world.clocks_named(city.time_zone) else return false
  given = clock
    else return @is_whole_day
      and @earliest == clocks.start_of_day(date)
      and date.plus_days(1) is some(next)
      and @latest == clocks.start_of_day(next) - 1m

  not @is_whole_day and match clocks.to_moment(zone.LocalTime { date, time: given }) {
    :unique(moment) => @earliest == moment and @latest == moment
    :ambiguous(first, second) => @earliest == first and @latest == second
    :skipped(_, _) => false
  }
}

pub spec fn is_leg_for(leg: Leg, flight: Flight, world: Airports) -> Bool {
  origin = world.city_of(flight.origin) else return false
  destination = world.city_of(flight.destination) else return false
  schedule = flight.schedule
  arrival_date = schedule.date.plus_days(schedule.day_shift else 0) else return false
  leg.flight == flight
    and identical(leg.origin, origin)
    and identical(leg.destination, destination)
    and leg.departure.is_local(origin, schedule.date, schedule.times?.departure, world)
    and leg.arrival.is_local(destination, arrival_date, schedule.times?.arrival, world)
}

pub spec fn are_legs_for(legs: [Leg], flights: [Flight], world: Airports) -> Bool {
  legs.size == flights.size and every at, leg in legs { is_leg_for(leg, flights[at], world) }
}

// Returns none if the clocks skip the time, or the whole date.
fn window(clocks: zone.Zone, date: time.Date, clock: time.TimeOfDay?) -> Window? {
  (earliest, latest) = match clock {
    none => (clocks.start_of_day(date), clocks.start_of_day(days_later(date, 1)) - 1m)
    some(given) => match clocks.to_moment(zone.LocalTime { date, time: given }) {
      :unique(moment) => (moment, moment)
      :ambiguous(first, second) => (first, second)
      :skipped(_, _) => return none
    }
  }

  if earliest <= latest { Window { earliest, latest, is_whole_day: clock is none } } else { none }
}

fn locate(flight: Flight, world: Airports) -> Leg {
  claim if succeeds { is_leg_for(result, flight, world) }
  claim every leg: Leg {
    if is_leg_for(leg, flight, world) { succeeds and identical(result, leg) }
  }

  origin = world.city_of(flight.origin) else fail LegError.unknown_airport(flight.origin)
  destination =
    world.city_of(flight.destination) else fail LegError.unknown_airport(flight.destination)

  schedule = flight.schedule
  arrival_date = days_later(schedule.date, schedule.day_shift else 0)
  departure = window(world.clocks_in(origin), schedule.date, schedule.times?.departure)
    else fail LegError.no_such_time(flight.origin, schedule.date)
  arrival = window(world.clocks_in(destination), arrival_date, schedule.times?.arrival)
    else fail LegError.no_such_time(flight.destination, arrival_date)

  Leg { flight, origin, destination, departure, arrival }
}

// When a flight really leaves and lands.
pub data Passage { takeoff: Moment, landing: Moment }

pub spec fn is_time_to_travel(length: Duration, from: City, to: City) -> Bool {
  length >= 1m * (miles_between(from, to) / 12)
}

pub spec fn is_time_to_fly(length: Duration, from: City, to: City) -> Bool {
  length >= 1m and is_time_to_travel(length, from, to)
}

// Each flight keeps to its dates and times, and waits for the last one. No flight or gap is quicker
// than its miles allow.
pub spec fn is_timetable(passages: [Passage], legs: [Leg]) -> Bool {
  passages.size == legs.size and every at, passage in passages {
    legs[at].departure.includes(passage.takeoff)
      and legs[at].arrival.includes(passage.landing)
      and is_time_to_fly(passage.landing - passage.takeoff, legs[at].origin, legs[at].destination)
      and (at == 0
        or is_time_to_travel(
          passage.takeoff - passages[at - 1].landing,
          legs[at - 1].destination,
          legs[at].origin,
        ))
  }
}

pub spec fn can_be_flown(legs: [Leg]) -> Bool {
  any passages: List<Passage> { is_timetable(passages, legs) }
}

// Comparing neighbors isn't enough, since a flight with no times may fit either of two that don't
// fit each other. So this follows the earliest moment at which the traveler can be ready.
fn check_order(legs: [Leg]) {
  claim succeeds == can_be_flown(legs)
  claim succeeds or fails LegError.impossible(_)

  // The proof keeps the timetable that lands soonest. If that can't go on, then none can.
  spec var soonest = List<Passage>()
  prove is_timetable(soonest, legs[..0])
  var ready = (legs.first() else return).departure.earliest
  var held_up_by: Travel? = none
  for at, leg in legs {
    invariant is_timetable(soonest, legs[..at])
    invariant ready == if at == 0 { legs[0].departure.earliest } else { soonest[at - 1].landing }
    invariant every other: List<Passage> {
      if is_timetable(other, legs) and at > 0 { ready <= other[at - 1].landing }
    }

    flight = leg.flight
    if leg.departure.latest < ready {
      fail LegError.impossible(
        :leaves_before_arriving(flight.origin, flight.destination, held_up_by)
      )
    }

    if at > 0 {
      gap = Travel.between(legs[at - 1], leg)
      if leg.departure.latest - ready < gap.least { fail LegError.impossible(:gap_too_quick(gap)) }
      ready += gap.least
    }

    if leg.arrival.latest < leg.departure.earliest {
      fail LegError.impossible(:lands_before_leaving(flight.origin, flight.destination))
    }

    takeoff = leg.departure.first_from(ready)
    flown = Travel.of(leg)
    if leg.arrival.latest - takeoff < flown.least {
      fail LegError.impossible(:flight_too_quick(flown))
    }

    ready = leg.arrival.first_from(takeoff + flown.least)
    held_up_by = if ready - takeoff == flown.least { flown } else { none }
    spec soonest = soonest + [Passage { takeoff, landing: ready }]
  }
}

// Returns a leg for each flight, if they can be flown in that order.
pub fn of(flights: [Flight], world: Airports) -> List<Leg> {
  claim if succeeds {
    result.size == flights.size and every at, leg in result { leg.flight == flights[at] }
  }

  claim if succeeds {
    are_legs_for(result, flights, world) and can_be_flown(result)
  }

  // If its airports, dates and times all exist, a routing is refused just when it can't be flown.
  claim every located: List<Leg> {
    if are_legs_for(located, flights, world) {
      (fails LegError.impossible(_)) == not can_be_flown(located)
        and succeeds == can_be_flown(located)
    }
  }

  claim if fails LegError.impossible(_) {
    any located: List<Leg> { are_legs_for(located, flights, world) }
  }

  var legs = List<Leg>()
  for flight in flights { legs.push(locate(flight, world)) }

  prove every located: List<Leg> {
    if are_legs_for(located, flights, world) { identical(located, legs) }
  }

  check_order(legs)
  legs
}
