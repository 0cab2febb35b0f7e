// The airports file. It has a row for each city, so a city's airports can't disagree about its
// zone, its clocks or its position.
import csv
import time
import tzdata
import unicode
import zone
import ./routing { AirportCode }

pub type Name = Text where not name_key(it).is_empty(), "can't be blank"
type Latitude = F64 where -90.0 <= it <= 90.0, "must be from -90 to 90"
type Longitude = F64 where -180.0 <= it <= 180.0, "must be from -180 to 180"

data Row {
  city: Name,
  airports: Name,
  zone: Name,
  time_zone: Name,
  latitude: Latitude,
  longitude: Longitude,
}

Row is csv.Csv

const row_options = csv.RecordOptions { trim_cells: true }

// No two cities in a file have the same name. `zone` is the program's award zone.
pub data City { name: Text, zone: Text, time_zone: Text, latitude: Latitude, longitude: Longitude }

pub type Airports { cities: Map<Text, City>, clocks: Map<Text, zone.Zone> }

pub type AirportsError =
  | malformed(Text)
  | bad_code(city: Text, code: Text)
  | repeated_airport(Text)
  | repeated_city(Text)
  | unknown_time_zone(city: Text, name: Text)
  | two_spellings(Text, Text)
  | far_from_time_zone(city: Text, name: Text, line: Size)

pub fn AirportsError.message(self) -> Text {
  match self {
    :malformed(reason) => reason
    :bad_code(city, code) => "{city}'s airport \"{code}\" isn't three letters"
    :repeated_airport(code) => "{code} is listed twice"
    :repeated_city(name) => "{name} has two rows: list a city's airports in one"
    :unknown_time_zone(city, name) =>
      "{city}'s time zone \"{name}\" isn't one such as Europe/London"
    :two_spellings(first, second) => "a zone is spelled both \"{first}\" and \"{second}\""
    :far_from_time_zone(city, name, line) =>
      "{city}'s longitude doesn't fit the time zone {name}, on line {line}"
  }
}

pub fn parse(text: Str) -> Airports {
  rows = csv.decode<Row>(text, ',', row_options) catch e { fail AirportsError.malformed("{e}") }

  check_names(rows)
  var airports = Airports { cities: Map(), clocks: Map() }
  for row in rows { airports.add(row) }
  if rows.first_where(row => not airports.fits_time_zone(row)) is some(row) {
    fail AirportsError.far_from_time_zone(row.city, row.time_zone, line_of(row.city, text))
  }

  airports
}

// Returns the line on which a city's row starts, in a file that has been read once already. Rows
// can't just be counted, since a blank one is skipped, and a quoted cell may have line breaks.
fn line_of(city: Str, text: Str) -> Size {
  {
    var reader = csv.named_reader(text, ',')
    while reader.next() {
      row = reader.decode<Row>(row_options) catch _ { continue }  // It's a blank row.
      if row.city == city { return reader.line }
    }
  } catch _ {
    panic("this text was read without a fault")
  }

  panic("the city came from this text")
}

// Two names have the same key if they differ only in case, spacing or invisible characters.
fn name_key(name: Str) -> Text {
  visible = unicode.split_where(name, unicode.is_default_ignorable).join("")
  unicode.name_key(unicode.words(visible).join(" "))
}

// Names are compared exactly from here on, so "London" and "LONDON" would be two places.
fn check_names(rows: [Row]) {
  var cities = Set<Text>(), zones = Map<Text, Text>()
  for row in rows {
    if not cities.add(name_key(row.city)) { fail AirportsError.repeated_city(row.city) }
    spelling = zones.get_or_insert(name_key(row.zone), row.zone)
    if spelling != row.zone { fail AirportsError.two_spellings(spelling, row.zone) }
  }
}

fn Airports.add(edit self, row: Row) {
  if not @clocks.has(row.time_zone) {
    @clocks[row.time_zone] =
      tzdata.load(row.time_zone) else fail AirportsError.unknown_time_zone(row.city, row.time_zone)
  }

  city = City {
    name: row.city,
    zone: row.zone,
    time_zone: row.time_zone,
    latitude: row.latitude,
    longitude: row.longitude,
  }

  for word in row.airports.words() {
    code = AirportCode.of(word.upper_ascii()) else fail AirportsError.bad_code(row.city, word)
    if @cities.has(code) { fail AirportsError.repeated_airport(code) }
    @cities[code] = city
  }
}

const max_degrees_from_clocks = 60.0
const seconds_per_degree = 240.0

// Clocks are compared at a fixed moment, so that a file's fate doesn't depend on the season.
const clocks_compared_at = time.Date { year: 2025, month: 1, day: 1 }.start_of_day() + 12h

// Returns whether a row's longitude is near where its clocks put it, either way around the world.
fn Airports.fits_time_zone(self, row: Row) -> Bool {
  clocks = @clocks.get(row.time_zone) else panic("a city's time zone is loaded with it")
  meridian = F64(clocks.offset_at(clocks_compared_at).seconds) / seconds_per_degree
  [meridian - 360.0, meridian, meridian + 360.0].any(
    middle => middle - max_degrees_from_clocks <= row.longitude <= middle + max_degrees_from_clocks
  )
}

pub fn Airports.city_of(self, airport: Str) -> read City? { @cities.get(airport) }

pub fn Airports.has_zone(self, name: Str) -> Bool { @cities.any((_, city) => city.zone == name) }

pub spec fn Airports.clocks_named(self, name: Str) -> zone.Zone? { @clocks.get(name) }

pub fn Airports.clocks_in(self, city: City) -> read zone.Zone {
  claim @clocks_named(city.time_zone) is some(clocks) and identical(result, clocks)

  @clocks.get(city.time_zone) else panic("a city's time zone is loaded with it")
}

const earth_radius_miles = 3958.8

pub type Miles = Int where 0 <= it <= 12_437  // Half of the way around the world.

// Returns the great-circle distance, by the haversine formula.
pub fn miles_between(from: City, to: City) -> Miles {
  north = ((to.latitude - from.latitude).to_radians() / 2.0).sin()
  east = ((to.longitude - from.longitude).to_radians() / 2.0).sin()
  narrowing = from.latitude.to_radians().cos() * to.latitude.to_radians().cos()

  // Rounding can take this just past 1 for opposite sides of the world.
  haversine = (north * north + narrowing * east * east).clamp(0.0, 1.0)
  miles = 2.0 * earth_radius_miles * haversine.sqrt().asin()
  miles.round().to_int(0, 12_437) else panic("no two places are farther apart")
}
