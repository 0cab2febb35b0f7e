// The proof that a report is true of the flights that are really taken, however little was written
// about them. What a real flight may do is taken from README.md.
import time
import zone
import ./airports { Airports, miles_between }
import ./legs
import ./overruns
import ./routing { Flight }
import ./timetable { Passage, is_time_to_fly, is_time_to_travel }
import ./trip { Trip }

// At that moment, the clocks show that date, and that time if there is one.
spec fn shows(clocks: zone.Zone, moment: Moment, date: time.Date, clock: time.TimeOfDay?) -> Bool {
  given = clock
    else return date.plus_days(1) is some(next)
      and clocks.start_of_day(date) <= moment <= clocks.start_of_day(next) - 1m

  match clocks.to_moment(zone.LocalTime { date, time: given }) {
    :unique(only) => moment == only
    :ambiguous(first, second) => moment == first or moment == second
    :skipped(_, _) => false
  }
}

spec fn keeps_limits(passage: Passage, flight: Flight, world: Airports) -> Bool {
  from = world.city_of(flight.origin) else return false
  to = world.city_of(flight.destination) else return false
  origin_clocks = world.clocks_named(from.time_zone) else return false
  destination_clocks = world.clocks_named(to.time_zone) else return false
  schedule = flight.schedule
  miles = miles_between(from, to)
  length = passage.landing - passage.takeoff
  shows(origin_clocks, passage.takeoff, schedule.date, schedule.times?.departure)
    and is_time_to_fly(length, from, to)
    and if schedule.times is none and schedule.day_mark is none and miles > 1500 {
      passage.landing >= destination_clocks.start_of_day(schedule.date)
        and length <= 1h + 1m * (miles / 6)
    } else {
      schedule.date.plus_days(schedule.day_mark else 0) is some(date)
        and shows(destination_clocks, passage.landing, date, schedule.times?.arrival)
    }
}

spec fn is_real_trip(passages: [Passage], flights: [Flight], world: Airports) -> Bool {
  passages.size == flights.size
    and (every at, passage in passages { keeps_limits(passage, flights[at], world) })
    and every at in 1..flights.size {
      world.city_of(flights[at - 1].destination) is some(from)
        and world.city_of(flights[at].origin) is some(to)
        and is_time_to_travel(passages[at].takeoff - passages[at - 1].landing, from, to)
    }
}

pub proof fn real_trip_is_not_impossible(passages: [Passage], flights: [Flight], world: Airports) {
  require is_real_trip(passages, flights, world)
  claim if timetable.legs_for(flights, world) fails timetable.Conflict(_) { false }
  claim if timetable.legs_for(flights, world) returns flown {
    timetable.is_timetable(passages, flown)
  }

  prove every located: List<legs.Leg> {
    if legs.are_legs_for(located, flights, world) { timetable.is_timetable(passages, located) }
  }
}

// A flight that's really no more than six hours over its greatest time is never blamed for a slip.
pub proof fn real_flight_is_not_too_long(passages: [Passage], flights: [Flight], world: Airports) {
  require is_real_trip(passages, flights, world)
  claim if timetable.legs_for(flights, world) returns flown {
    every at, leg in flown {
      length = passages[at].landing - passages[at].takeoff
      if length <= 7h + 1m * (miles_between(leg.origin, leg.destination) / 6) {
        not overruns.must_take_too_long(leg)
      }
    }
  }

  real_trip_is_not_impossible(passages, flights, world)
}

// Each stop's bounds hold its real length. If it's settled, it's flagged just if that length belies
// its x or its lack of one, and otherwise it isn't flagged.
pub proof fn real_stops_are_told_truly(
  passages: [Passage],
  flights: [Flight],
  world: Airports,
  max_connection: Duration,
) {
  require not flights.is_empty() and is_real_trip(passages, flights, world)
  claim if timetable.legs_for(flights, world) returns flown
      and Trip(flown, max_connection) returns route {
    every at, stop in route.stops {
      length = passages[at + 1].takeoff - passages[at].landing
      stop.length.shortest <= length <= stop.length.longest
        and if stop.kind == :unsettled {
          not stop.contradicts_x()
        } else {
          (stop.kind == :connection) == (length <= max_connection)
            and stop.contradicts_x() == (flights[at + 1].follows_x != (length <= max_connection))
        }
    }
  }

  real_trip_is_not_impossible(passages, flights, world)
}
