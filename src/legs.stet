// Puts a routing's flights on the map, and turns their local dates and times into real moments.
import time
import zone
import ./airports { Airports, City, miles_between }
import ./routing { Flight, Sector }

// When something may happen. With no time given, that's a span, which is empty if it ends before it
// begins. With a time, it's one moment, or either of two if the clocks repeat that time.
pub data Window { earliest: Moment, latest: Moment, is_span: Bool }
  where is_span or earliest <= latest

pub spec fn Window.includes(self, moment: Moment) -> Bool {
  if @is_span { @earliest <= moment <= @latest } else { moment == @earliest or moment == @latest }
}

// Returns whether the window has a moment that's at least `delay` after `start`.
pub fn Window.reaches(self, start: Moment, delay: Duration = 0m) -> Bool {
  @earliest <= @latest and @latest - start >= delay
}

// Returns the window's first moment that isn't before `start`.
pub fn Window.first_from(self, start: Moment) -> Moment {
  require @reaches(start)

  if start <= @earliest { return @earliest }
  if @is_span { start } else { @latest }
}

pub data Leg { flight: Flight, origin: City, destination: City, departure: Window, arrival: Window }
  where departure.earliest <= departure.latest

const fastest_miles_per_minute = 12
const slowest_miles_per_minute = 6
const longest_short_flight_miles = 1500
const allowed_overrun = 6h  // How far past its greatest time a flight may be written to land.

fn least_gap_time(from: City, to: City) -> Duration {
  1m * (miles_between(from, to) / fastest_miles_per_minute)
}

fn least_flight_time(from: City, to: City) -> Duration { max(1m, least_gap_time(from, to)) }

fn greatest_flight_time(from: City, to: City) -> Duration {
  1h + 1m * (miles_between(from, to) / slowest_miles_per_minute)
}

// What may explain why a flight leaves before this one lands.
pub data PreviousFlight {
  sector: Sector,
  least_time: Duration?,      // This is given only if it's what set the landing.
  may_land_day_before: Bool,  // Whether the dates suggest that it needs a -1.
}

// Why no timetable fits. `least` is the least time that the flight or the gap takes.
pub type Conflict =
  | lands_before_leaving(Sector)
  | leaves_before_arriving(Sector, PreviousFlight)
  | flight_too_quick(Sector, least: Duration)
  | gap_too_quick(from: Text, to: Text, least: Duration)

pub type LegError =
  | unknown_airport(Text)
  | no_such_time(airport: Text, date: time.Date)
  | past_the_calendar
  | impossible(Conflict)

fn days_later(date: time.Date, days: Int) -> time.Date {
  date.plus_days(days) else fail LegError.past_the_calendar
}

// The window is when the city's own clocks show that date, and that time if there is one.
spec fn Window.is_local(
  self,
  city: City,
  date: time.Date,
  clock: time.TimeOfDay?,
  world: Airports,
) -> Bool {
  clocks = world.clocks_named(city.time_zone) else return false
  given = clock
    else return @is_span
      and @earliest <= @latest
      and @earliest == clocks.start_of_day(date)
      and date.plus_days(1) is some(next)
      and @latest == clocks.start_of_day(next) - 1m

  not @is_span and match clocks.to_moment(zone.LocalTime { date, time: given }) {
    :unique(moment) => @earliest == moment and @latest == moment
    :ambiguous(first, second) => @earliest == first and @latest == second
    :skipped(_, _) => false
  }
}

// A flight with no times lands no sooner than its least time after its date begins, and not before
// the date that's marked. A long one with no day mark may go on past that date.
spec fn Leg.has_right_arrival(self, world: Airports) -> Bool {
  schedule = @flight.schedule
  date = schedule.date.plus_days(schedule.day_shift else 0) else return false
  if schedule.times is some(times) {
    return @arrival.is_local(@destination, date, times.arrival, world)
  }

  clocks = world.clocks_named(@destination.time_zone) else return false
  miles = miles_between(@origin, @destination)
  soonest = @departure.earliest + 1m * max(miles / 12, 1)
  @arrival.is_span
    and @arrival.earliest == max(clocks.start_of_day(date), soonest)
    and if miles > 1500 and schedule.day_shift is none {
      @arrival.latest == @departure.latest + (1h + 1m * (miles / 6))
    } else {
      date.plus_days(1) is some(next)
        and @arrival.latest == clocks.start_of_day(next) - 1m
        and clocks.start_of_day(date) <= @arrival.latest
    }
}

pub spec fn is_leg_for(leg: Leg, flight: Flight, world: Airports) -> Bool {
  origin = world.city_of(flight.origin) else return false
  destination = world.city_of(flight.destination) else return false
  schedule = flight.schedule
  leg.flight == flight
    and identical(leg.origin, origin)
    and identical(leg.destination, destination)
    and leg.departure.is_local(origin, schedule.date, schedule.times?.departure, world)
    and leg.has_right_arrival(world)
}

pub spec fn are_legs_for(legs: [Leg], flights: [Flight], world: Airports) -> Bool {
  legs.size == flights.size and every at, leg in legs { is_leg_for(leg, flights[at], world) }
}

// Returns none if the clocks skip the time, or the whole date.
fn window(clocks: zone.Zone, date: time.Date, clock: time.TimeOfDay?) -> Window? {
  (earliest, latest) = match clock {
    none => (clocks.start_of_day(date), clocks.start_of_day(days_later(date, 1)) - 1m)
    some(given) => match clocks.to_moment(zone.LocalTime { date, time: given }) {
      :unique(moment) => (moment, moment)
      :ambiguous(first, second) => (first, second)
      :skipped(_, _) => return none
    }
  }

  if earliest <= latest { Window { earliest, latest, is_span: clock is none } } else { none }
}

fn arrival_window(
  flight: Flight,
  origin: City,
  destination: City,
  departure: Window,
  world: Airports,
) -> Window {
  schedule = flight.schedule
  clocks = world.clocks_in(destination)
  soonest = departure.earliest + least_flight_time(origin, destination)

  // Agents seldom write the +1 or +2 on a long flight, so leaving it off rules out no later date.
  is_long = miles_between(origin, destination) > longest_short_flight_miles
  if is_long and schedule.times is none and schedule.day_shift is none {
    return Window {
      earliest: max(clocks.start_of_day(schedule.date), soonest),
      latest: departure.latest + greatest_flight_time(origin, destination),
      is_span: true,
    }
  }

  date = days_later(schedule.date, schedule.day_shift else 0)
  written = window(clocks, date, schedule.times?.arrival)
    else fail LegError.no_such_time(flight.destination, date)
  if schedule.times is not none { return written }
  Window { ..written, earliest: max(written.earliest, soonest) }
}

fn locate(flight: Flight, world: Airports) -> Leg {
  claim if succeeds { is_leg_for(result, flight, world) }
  claim every leg: Leg {
    if is_leg_for(leg, flight, world) { succeeds and identical(result, leg) }
  }

  origin = world.city_of(flight.origin) else fail LegError.unknown_airport(flight.origin)
  destination =
    world.city_of(flight.destination) else fail LegError.unknown_airport(flight.destination)

  schedule = flight.schedule
  departure = window(world.clocks_in(origin), schedule.date, schedule.times?.departure)
    else fail LegError.no_such_time(flight.origin, schedule.date)
  arrival = arrival_window(flight, origin, destination, departure, world)
  Leg { flight, origin, destination, departure, arrival }
}

// When a flight really leaves and lands.
pub data Passage { takeoff: Moment, landing: Moment }

pub spec fn is_time_to_travel(length: Duration, from: City, to: City) -> Bool {
  length >= 1m * (miles_between(from, to) / 12)
}

pub spec fn is_time_to_fly(length: Duration, from: City, to: City) -> Bool {
  length >= 1m and is_time_to_travel(length, from, to)
}

// Each flight keeps to its dates and times, and waits for the last one. No flight or gap is quicker
// than its miles allow.
pub spec fn is_timetable(passages: [Passage], legs: [Leg]) -> Bool {
  passages.size == legs.size and every at, passage in passages {
    legs[at].departure.includes(passage.takeoff)
      and legs[at].arrival.includes(passage.landing)
      and is_time_to_fly(passage.landing - passage.takeoff, legs[at].origin, legs[at].destination)
      and (at == 0
        or is_time_to_travel(
          passage.takeoff - passages[at - 1].landing,
          legs[at - 1].destination,
          legs[at].origin,
        ))
  }
}

pub spec fn can_be_flown(legs: [Leg]) -> Bool {
  any passages: List<Passage> { is_timetable(passages, legs) }
}

// A flight that crosses the date line can land the day before it leaves. That's suspected if it has
// no day mark, and the next flight is dated the day before.
fn may_land_day_before(flight: Flight, next: Flight) -> Bool {
  flight.schedule.day_shift is none and flight.schedule.date.plus_days(-1) == next.schedule.date
}

// Fails unless a traveler who lands from `before` at `landing` can be there in time for `leg`.
// Returns when they can be. `least_time` is that of `before`, if it's what set that landing.
fn ready_after(before: Leg, landing: Moment, least_time: Duration?, leg: Leg) -> Moment {
  if not leg.departure.reaches(landing) {
    fail LegError.impossible(:leaves_before_arriving(leg.flight.sector(), PreviousFlight {
      sector: before.flight.sector(),
      least_time,
      may_land_day_before: may_land_day_before(before.flight, leg.flight),
    }))
  }

  least = least_gap_time(before.destination, leg.origin)
  if not leg.departure.reaches(landing, least) {
    fail LegError.impossible(:gap_too_quick(before.flight.destination, leg.flight.origin, least))
  }

  landing + least
}

// Comparing neighbors isn't enough, since a flight with no times may fit either of two that don't
// fit each other. So this follows the earliest moment at which the traveler can be ready.
fn check_order(legs: [Leg]) {
  claim succeeds == can_be_flown(legs)
  claim succeeds or fails LegError.impossible(_)

  // The proof keeps the timetable that lands soonest. If that can't go on, then none can.
  spec var soonest = List<Passage>()
  prove is_timetable(soonest, legs[..0])
  var ready = (legs.first() else return).departure.earliest
  var least_time: Duration? = none
  for at, leg in legs {
    invariant is_timetable(soonest, legs[..at])
    invariant ready == if at == 0 { legs[0].departure.earliest } else { soonest[at - 1].landing }
    invariant every other: List<Passage> {
      if is_timetable(other, legs) and at > 0 { ready <= other[at - 1].landing }
    }

    if at > 0 { ready = ready_after(legs[at - 1], ready, least_time, leg) }
    if leg.arrival.latest < leg.departure.earliest {
      fail LegError.impossible(:lands_before_leaving(leg.flight.sector()))
    }

    takeoff = leg.departure.first_from(ready)
    least = least_flight_time(leg.origin, leg.destination)
    if not leg.arrival.reaches(takeoff, least) {
      fail LegError.impossible(:flight_too_quick(leg.flight.sector(), least))
    }

    ready = leg.arrival.first_from(takeoff + least)
    least_time = if ready - takeoff == least { least } else { none }
    spec soonest = soonest + [Passage { takeoff, landing: ready }]
  }
}

// Returns a leg for each flight, if they can be flown in that order.
pub fn of(flights: [Flight], world: Airports) -> List<Leg> {
  claim if succeeds {
    are_legs_for(result, flights, world) and can_be_flown(result)
  }

  // If its airports, dates and times all exist, a routing is refused just when it can't be flown.
  claim every located: List<Leg> {
    if are_legs_for(located, flights, world) {
      (fails LegError.impossible(_)) == not can_be_flown(located)
        and succeeds == can_be_flown(located)
    }
  }

  claim if fails LegError.impossible(_) {
    any located: List<Leg> { are_legs_for(located, flights, world) }
  }

  var legs = List<Leg>()
  for flight in flights { legs.push(locate(flight, world)) }

  prove every located: List<Leg> {
    if are_legs_for(located, flights, world) { identical(located, legs) }
  }

  check_order(legs)
  legs
}

// Whenever the flight leaves and lands, within its own dates and times, it takes over six hours
// more than its greatest time.
pub spec fn must_take_too_long(leg: Leg) -> Bool {
  greatest = 1h + 1m * (miles_between(leg.origin, leg.destination) / 6)
  every takeoff: Moment, landing: Moment {
    if leg.departure.includes(takeoff) and leg.arrival.includes(landing) {
      landing - takeoff > greatest + 6h
    }
  }
}

fn Leg.is_too_long(self) -> Bool {
  claim if @arrival.earliest <= @arrival.latest { result == must_take_too_long(self) }

  @arrival.earliest - @departure.latest
    > greatest_flight_time(@origin, @destination) + allowed_overrun
}

// Returns the first flight that's too long. The flights beside it play no part.
pub fn first_too_long(legs: [Leg]) -> Sector? {
  proved require can_be_flown(legs)
  claim (result is not none) == any leg in legs { must_take_too_long(leg) }
  claim if result is some(named) {
    any at, leg in legs {
      must_take_too_long(leg)
        and (every earlier in 0..at { not must_take_too_long(legs[earlier]) })
        and named.origin == leg.flight.origin
        and named.destination == leg.flight.destination
    }
  }

  for leg in legs {
    if leg.is_too_long() { return leg.flight.sector() }
  }

  none
}
