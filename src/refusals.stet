// Decides whether a routing is refused, and words the refusal.
import ./airports { Airports }
import ./dates { format_date }
import ./legs { Leg, LegError }
import ./overruns
import ./readings { max_unsettled }
import ./routing { Flight, Sector, SyntaxError }
import ./timetable { Conflict, PreviousFlight }
import ./trip { Trip }

// A routing with several faults is refused for the first that's listed here. `read_flights` finds
// the first case, and `accept` the others.
pub type Refusal =
  | unreadable(SyntaxError, never_leaves: Text?)
  | goes_nowhere(city: Text, also: Refusal?)
  | unplaced(LegError)
  | impossible(Conflict)
  | too_long(Sector)
  | too_many_unsettled(count: Int)

pub fn read_flights(text: Str, world: Airports) -> List<Flight> {
  claim if succeeds { not result.is_empty() }

  routing.parse(text) catch e { fail Refusal.unreadable(e, city_never_left(e, world)) }
}

// Returns the trip that these flights make, unless it's refused.
pub fn accept(flights: [Flight], world: Airports, max_connection: Duration) -> Trip {
  require not flights.is_empty()
  claim succeeds
    == (timetable.legs_for(flights, world) returns flown
      and not are_all_in(flown[0].origin.name, flights, world)
      and (every leg in flown { not overruns.must_take_too_long(leg) })
      and Trip(flown, max_connection).stops.count(stop => stop.kind == :unsettled) <= 10)
  claim if succeeds {
    identical(result, Trip(timetable.legs_for(flights, world), max_connection))
  }

  check_goes_somewhere(flights, world)
  flown = flyable_legs(flights, world)
  if overruns.first_too_long(flown) is some(sector) { fail Refusal.too_long(sector) }
  route = Trip(flown, max_connection)
  unsettled = route.unsettled_stops().size
  if unsettled > max_unsettled { fail Refusal.too_many_unsettled(unsettled) }
  route
}

fn flyable_legs(flights: [Flight], world: Airports) -> List<Leg> {
  timetable.legs_for(flights, world) catch e {
    match e {
      LegError(error) => fail Refusal.unplaced(error)
      Conflict(conflict) => fail Refusal.impossible(conflict)
    }
  }
}

pub spec fn are_all_in(city: Str, flights: [Flight], world: Airports) -> Bool {
  every flight in flights {
    world.city_of(flight.origin)?.name == city and world.city_of(flight.destination)?.name == city
  }
}

// Returns the city that has every one of a routing's airports, if one does.
fn only_city(flights: [Flight], world: Airports) -> Text? {
  require not flights.is_empty()
  claim every city: Text { (result == city) == are_all_in(city, flights, world) }

  home = (try world.city_of(flights[0].origin)).name
  for flight in flights {
    if world.city_of(flight.origin)?.name != home { return none }
    if world.city_of(flight.destination)?.name != home { return none }
  }

  home
}

// A trip to nowhere may be impossible as well, and then the agent is told both.
fn check_goes_somewhere(flights: [Flight], world: Airports) {
  require not flights.is_empty()

  city = only_city(flights, world) else return
  _ = flyable_legs(flights, world) catch e { fail Refusal.goes_nowhere(city, e) }
  fail Refusal.goes_nowhere(city, none)
}

// A flight from an airport to itself can't be read, but it may be a whole trip to nowhere, whose
// refusal has to name its city.
fn city_never_left(error: SyntaxError, world: Airports) -> Text? {
  :flight_to_itself(airport) = error else return none
  world.city_of(airport)?.name
}

pub fn Refusal.message(self) -> Text {
  match self {
    :unreadable(error, none) => error.message()
    :unreadable(error, some(city)) => "{error.message()}: it never leaves {city}"
    :goes_nowhere(city, none) => "the trip never leaves {city}"
    :goes_nowhere(city, some(also)) => "the trip never leaves {city}, and {also.message()}"
    :unplaced(error) => describe_leg_error(error)
    :impossible(conflict) => describe_conflict(conflict)
    :too_long(sector) => "{sector} takes too long: check its times and its day mark"
    :too_many_unsettled(count) => "{count} stops are unsettled, and the limit is {max_unsettled}: "
      + "give the landing dates or the times of the flights beside them, as in 01MAR27+1 or 1830-0630+1"
  }
}

fn describe_leg_error(error: LegError) -> Text {
  match error {
    :unknown_airport(code) => "{code} isn't in the airports file"
    :no_such_time(airport, date) => "the clocks at {airport} skip that time on {format_date(date)}"
    :past_the_calendar => "a date is too close to the end of the calendar"
  }
}

fn takes_at_least(least: Duration) -> Text {
  "takes at least {(least / 1m).with_noun("minute", "minutes")}"
}

fn hints_about(previous: PreviousFlight) -> Text {
  var hints = ""
  if previous.least_time is some(least) { hints.add(": {previous.sector} {takes_at_least(least)}") }
  if previous.may_land_day_before {
    hints.add(": if {previous.sector} lands the day before it leaves, add -1")
  }

  hints
}

fn describe_conflict(conflict: Conflict) -> Text {
  advice = "if it lands on a later date, add +1 or +2"
  match conflict {
    :lands_before_leaving(sector) => "{sector} lands before it leaves: {advice}"
    :leaves_before_arriving(sector, previous) =>
      "{sector} leaves before the previous flight lands{hints_about(previous)}"
    :flight_too_quick(sector, least) =>
      "{sector} is too quick, since it {takes_at_least(least)}: {advice}"
    :gap_too_quick(from, to, least) =>
      "{from} // {to} is too quick, since it {takes_at_least(least)} overland"
  }
}
