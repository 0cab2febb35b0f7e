// Puts a routing's flights on the map, and turns their local dates and times into real moments.
import time
import zone
import ./airports { Airports, City, miles_between }
import ./routing { Flight }

// When something may happen. With no time given, that's a span, which is empty if it ends before it
// begins. With a time, it's one moment, or either of two if the clocks repeat that time.
pub data Window { earliest: Moment, latest: Moment, is_span: Bool }
  where is_span or earliest <= latest

pub spec fn Window.includes(self, moment: Moment) -> Bool {
  if @is_span { @earliest <= moment <= @latest } else { moment == @earliest or moment == @latest }
}

// Returns whether the window has a moment that's at least `delay` after `start`.
pub fn Window.reaches(self, start: Moment, delay: Duration = 0m) -> Bool {
  @earliest <= @latest and @latest - start >= delay
}

// Returns the window's first moment that isn't before `start`.
pub fn Window.first_from(self, start: Moment) -> Moment {
  require @reaches(start)

  if start <= @earliest { return @earliest }
  if @is_span { start } else { @latest }
}

pub data Leg { flight: Flight, origin: City, destination: City, departure: Window, arrival: Window }
  where departure.earliest <= departure.latest

const fastest_miles_per_minute = 12
const slowest_miles_per_minute = 6
const longest_short_flight_miles = 1500

pub fn least_gap_time(from: City, to: City) -> Duration {
  1m * (miles_between(from, to) / fastest_miles_per_minute)
}

pub fn least_flight_time(from: City, to: City) -> Duration { max(1m, least_gap_time(from, to)) }

pub fn greatest_flight_time(from: City, to: City) -> Duration {
  1h + 1m * (miles_between(from, to) / slowest_miles_per_minute)
}

pub type LegError =
  | unknown_airport(Text)
  | no_such_time(airport: Text, date: time.Date)
  | past_the_calendar

fn days_later(date: time.Date, days: Int) -> time.Date {
  date.plus_days(days) else fail LegError.past_the_calendar
}

// The window is when the city's own clocks show that date, and that time if there is one.
spec fn Window.is_local(
  self,
  city: City,
  date: time.Date,
  clock: time.TimeOfDay?,
  world: Airports,
) -> Bool {
  clocks = world.clocks_named(city.time_zone) else return false
  given = clock
    else return @is_span
      and @earliest <= @latest
      and @earliest == clocks.start_of_day(date)
      and date.plus_days(1) is some(next)
      and @latest == clocks.start_of_day(next) - 1m

  not @is_span and match clocks.to_moment(zone.LocalTime { date, time: given }) {
    :unique(moment) => @earliest == moment and @latest == moment
    :ambiguous(first, second) => @earliest == first and @latest == second
    :skipped(_, _) => false
  }
}

// A flight with no times lands no sooner than its least time after its date begins, and not before
// the date that's marked. A long one with no day mark may go on past that date.
spec fn Leg.has_right_arrival(self, world: Airports) -> Bool {
  schedule = @flight.schedule
  date = schedule.date.plus_days(schedule.day_mark else 0) else return false
  if schedule.times is some(times) {
    return @arrival.is_local(@destination, date, times.arrival, world)
  }

  clocks = world.clocks_named(@destination.time_zone) else return false
  miles = miles_between(@origin, @destination)
  soonest = @departure.earliest + 1m * max(miles / 12, 1)
  @arrival.is_span
    and @arrival.earliest == max(clocks.start_of_day(date), soonest)
    and if miles > 1500 and schedule.day_mark is none {
      @arrival.latest == @departure.latest + (1h + 1m * (miles / 6))
    } else {
      date.plus_days(1) is some(next)
        and @arrival.latest == clocks.start_of_day(next) - 1m
        and clocks.start_of_day(date) <= @arrival.latest
    }
}

pub spec fn is_leg_for(leg: Leg, flight: Flight, world: Airports) -> Bool {
  origin = world.city_of(flight.origin) else return false
  destination = world.city_of(flight.destination) else return false
  schedule = flight.schedule
  leg.flight == flight
    and identical(leg.origin, origin)
    and identical(leg.destination, destination)
    and leg.departure.is_local(origin, schedule.date, schedule.times?.departure, world)
    and leg.has_right_arrival(world)
}

pub spec fn are_legs_for(legs: [Leg], flights: [Flight], world: Airports) -> Bool {
  legs.size == flights.size and every at, leg in legs { is_leg_for(leg, flights[at], world) }
}

// Returns none if the clocks skip the time, or the whole date.
fn window(clocks: zone.Zone, date: time.Date, clock: time.TimeOfDay?) -> Window? {
  (earliest, latest) = match clock {
    none => (clocks.start_of_day(date), clocks.start_of_day(days_later(date, 1)) - 1m)
    some(given) => match clocks.to_moment(zone.LocalTime { date, time: given }) {
      :unique(moment) => (moment, moment)
      :ambiguous(first, second) => (first, second)
      :skipped(_, _) => return none
    }
  }

  if earliest <= latest { Window { earliest, latest, is_span: clock is none } } else { none }
}

fn arrival_window(
  flight: Flight,
  origin: City,
  destination: City,
  departure: Window,
  world: Airports,
) -> Window {
  schedule = flight.schedule
  clocks = world.clocks_in(destination)
  soonest = departure.earliest + least_flight_time(origin, destination)

  // Agents seldom write the +1 or +2 on a long flight, so leaving it off rules out no later date.
  is_long = miles_between(origin, destination) > longest_short_flight_miles
  if is_long and schedule.times is none and schedule.day_mark is none {
    return Window {
      earliest: max(clocks.start_of_day(schedule.date), soonest),
      latest: departure.latest + greatest_flight_time(origin, destination),
      is_span: true,
    }
  }

  date = days_later(schedule.date, schedule.day_mark else 0)
  written = window(clocks, date, schedule.times?.arrival)
    else fail LegError.no_such_time(flight.destination, date)
  if schedule.times is not none { return written }
  Window { ..written, earliest: max(written.earliest, soonest) }
}

fn locate(flight: Flight, world: Airports) -> Leg {
  claim if succeeds { is_leg_for(result, flight, world) }
  claim every leg: Leg {
    if is_leg_for(leg, flight, world) { succeeds and identical(result, leg) }
  }

  origin = world.city_of(flight.origin) else fail LegError.unknown_airport(flight.origin)
  destination =
    world.city_of(flight.destination) else fail LegError.unknown_airport(flight.destination)

  schedule = flight.schedule
  departure = window(world.clocks_in(origin), schedule.date, schedule.times?.departure)
    else fail LegError.no_such_time(flight.origin, schedule.date)
  arrival = arrival_window(flight, origin, destination, departure, world)
  Leg { flight, origin, destination, departure, arrival }
}

// Returns a leg for each flight. It's for timetable.stet to say whether they can be flown.
pub fn place(flights: [Flight], world: Airports) -> List<Leg> {
  claim if succeeds { are_legs_for(result, flights, world) }
  claim every located: List<Leg> {
    if are_legs_for(located, flights, world) { succeeds and identical(result, located) }
  }

  var legs = List<Leg>()
  for flight in flights { legs.push(locate(flight, world)) }
  legs
}
