// The notation that agents write, such as
//
//     JFK BA178 01MAR27 1830-0630+1 xLHR BA304 02MAR CDG // FCO AZ 20MAR JFK
//
// This module knows how a routing is spelled, and nothing about the airports in it.
import time
import ./dates { DateError }

pub type AirportCode = Text where is_airport_code(it), "must be three capital letters"
pub type CarrierCode = Text where is_carrier_code(it), "must be a code such as BA or B6"

// How many dates later a flight lands, as in +1.
pub type DayMark = Int where -9 <= it <= 9

// What the clocks show at each end of a flight.
pub data Times { departure: time.TimeOfDay, arrival: time.TimeOfDay }

// The day mark is kept as it was written. A +0 after times doesn't change when the flight lands, so
// `format_schedule` drops it. But it's kept here, since a refusal advises adding -1 only to a
// flight that has no day mark.
pub data Schedule {
  date: time.Date,  // The local date of departure.
  times: Times? = none,
  day_mark: DayMark? = none,
}

// A routing is a list of these. An overland gap has no entry of its own: it's where one flight's
// destination isn't the next one's origin. So nothing can count it as a flight.
pub data Flight {
  origin: AirportCode,
  destination: AirportCode,
  carrier: CarrierCode,
  number: Text = "",
  schedule: Schedule,
  follows_x: Bool = false,  // Whether the stop before this flight has an x, for a connection.
}

// A flight's two airports, which messages name it by, as in JFK-LHR.
pub data Sector { origin: Text, destination: Text }

pub Sector is Shown {
  fn text(self) -> Text { "{@origin}-{@destination}" }
}

pub fn Flight.sector(self) -> Sector { Sector { origin: @origin, destination: @destination } }

pub table Part | description: Str {
  airport      | "an airport, such as LHR"
  carrier      | "a carrier, such as BA or BA178"
  first_date   | "a date with its year, such as 01MAR27"
  later_date   | "a date, such as 10MAR"
  times        | "a departure and an arrival time, such as 1830-0630+1"
}

pub type SyntaxError =
  | unexpected(Part, Text)
  | ends_early(Part)
  | x_at_end(Text)
  | gap_at_end
  | flight_to_itself(Text)
  | bad_date(DateError, word: Text)

pub fn SyntaxError.message(self) -> Text {
  match self {
    :unexpected(part, word) => "expected {part.description}, but found \"{word}\""
    :ends_early(part) => "expected {part.description}, but the routing ends"
    :x_at_end(airport) => "{airport} is marked x, but isn't between two flights"
    :gap_at_end => "an overland gap has to be between two flights"
    :flight_to_itself(airport) => "a flight can't go from {airport} to {airport}"
    :bad_date(error, word) => error.message(word)
  }
}

fn is_capital(byte: u8) -> Bool { byte is 'A'..='Z' }

fn is_airport_code(text: Str) -> Bool { text.size == 3 and text.bytes.all(is_capital) }

fn is_carrier_code(text: Str) -> Bool {
  text.size == 2
    and text.bytes.all(b => is_capital(b) or b.is_digit())
    and text.bytes.any(is_capital)
}

type Words { all: List<Text>, at: Size = 0 }

fn Words.peek(self) -> Str? { @all.get(@at) }

fn Words.next(edit self, part: Part) -> Text {
  word = copy (@peek() else fail SyntaxError.ends_early(part))
  if not word.is_ascii() { fail SyntaxError.unexpected(part, word) }
  @at += 1
  word
}

fn Words.skip(edit self, word: Str) -> Bool {
  is_next = @peek() == word
  if is_next { @at += 1 }
  is_next
}

// Returns an airport, and whether it has an x.
fn Words.airport(edit self) -> (AirportCode, Bool) {
  has_separate_x = @skip("X")
  word = @next(:airport)

  // XIY is an airport, and XXIY is a connection there.
  code = if word.size > 3 { word.strip_prefix("X/") else word.trim_prefix("X") } else { word[..] }
  airport = AirportCode.of(code) else fail SyntaxError.unexpected(:airport, word)
  (airport, has_separate_x or code != word)
}

// Returns a carrier and its flight number, which may be empty, and has no leading zeros.
fn Words.carrier(edit self) -> (CarrierCode, Text) {
  word = @next(:carrier)
  code = word.first_bytes(2)
  number = word[code.size..]
  carrier = CarrierCode.of(code) else fail SyntaxError.unexpected(:carrier, word)
  if not number.bytes.all(b => b.is_digit()) { fail SyntaxError.unexpected(:carrier, word) }
  first_kept = number.bytes.find_where(b => b != '0') else max(number.size - 1, 0)
  (carrier, number[first_kept..])
}

// Returns a date and any day mark on it. `previous` is the previous flight's date, if there is one.
fn Words.date(edit self, previous: time.Date?) -> (time.Date, DayMark?) {
  wanted: Part = if previous is none { :first_date } else { :later_date }
  word = @next(wanted)
  (text, day_mark) = split_day_mark(word)
  written = dates.parse(text) else fail SyntaxError.unexpected(wanted, word)
  date = written.resolve(previous) catch e { fail SyntaxError.bad_date(e, word) }
  (date, day_mark)
}

fn Words.schedule(edit self, previous: time.Date?) -> Schedule {
  (date, mark_on_date) = @date(previous)
  if mark_on_date is not none { return Schedule { date, day_mark: mark_on_date } }

  has_times = @peek() is some(word) and word.get(0) is some(first) and first.is_digit()
  if not has_times { return Schedule { date } }

  times_word = @next(:times)
  (times_text, day_mark) = split_day_mark(times_word)
  times = parse_times(times_text) else fail SyntaxError.unexpected(:times, times_word)
  Schedule { date, times, day_mark }
}

// Takes an ending such as +1 or -1 off a word.
fn split_day_mark(word: Str) -> (Str, DayMark?) {
  ending = word.last_bytes(2)
  if ending.get(0) is some('+' | '-') and ending.to_int() is some(days) {
    return (word[..word.size - ending.size], DayMark.of(days))
  }

  (word, none)
}

fn parse_times(text: Str) -> Times? {
  (departure, arrival) = text.cut('-')
  Times { departure: try parse_time(departure), arrival: try parse_time(try arrival) }
}

// Reads 0630 or 06:30.
fn parse_time(text: Str) -> time.TimeOfDay? {
  if not (text.size == 4 or (text.size == 5 and text[2] == ':')) { return none }
  hour = try text.first_bytes(2).parse_digits(10)
  minute = try text.last_bytes(2).parse_digits(10)
  time.TimeOfDay.of(hour, minute, 0)
}

// Returns a routing's flights, of which there's at least one.
pub fn parse(text: Str) -> List<Flight> {
  claim if succeeds { not result.is_empty() }

  spaced = text.upper_ascii().replace("//", " // ")
  var words = Words { all: spaced.words().map(word => copy word) }
  if words.skip("//") { fail SyntaxError.gap_at_end }

  var flights = List<Flight>()
  var (origin, follows_x) = words.airport()
  if follows_x { fail SyntaxError.x_at_end(origin) }

  loop {
    (carrier, number) = words.carrier()
    schedule = words.schedule(flights.last()?.schedule.date)
    (destination, has_x) = words.airport()
    if destination == origin { fail SyntaxError.flight_to_itself(origin) }
    flights.push(Flight { origin, destination, carrier, number, schedule, follows_x })

    if words.peek() is none {
      if has_x { fail SyntaxError.x_at_end(destination) }
      return flights
    }

    origin = destination
    follows_x = has_x
    if words.skip("//") {
      (far_side, far_side_has_x) = words.airport()
      if words.peek() is none { fail SyntaxError.gap_at_end }
      origin = far_side
      follows_x = has_x or far_side_has_x
    }
  }
}

fn format_time(clock: time.TimeOfDay) -> Text {
  "{clock.hour.zero_pad(2)}{clock.minute.zero_pad(2)}"
}

fn format_schedule(schedule: Schedule, previous: time.Date?) -> Text {
  var text = dates.format_after(schedule.date, previous)
  if schedule.times is some(times) {
    text.add(" {format_time(times.departure)}-{format_time(times.arrival)}")
  }

  // Times with no day mark already mean the same date.
  if schedule.day_mark is some(days) and (days != 0 or schedule.times is none) {
    text.add(if days < 0 { "{days}" } else { "+{days}" })
  }

  text
}

// Writes flights in the standard spelling, which `parse` reads back.
pub fn format(flights: [Flight]) -> Text {
  var text = ""
  for at, flight in flights {
    if at == 0 {
      text.add(flight.origin)
    } else if flights[at - 1].destination != flight.origin {
      text.add(" // {flight.origin}")
    }

    x = if flights.get(at + 1) is some(next) and next.follows_x { "x" } else { "" }
    previous = flights.get(at - 1)?.schedule.date
    text.add(" {flight.carrier}{flight.number} {format_schedule(flight.schedule, previous)}")
    text.add(" {x}{flight.destination}")
  }

  text
}
