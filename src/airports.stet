// The airports file. It has a row for each city, so a city's airports can't disagree about its
// zone, its clocks or its position.
import csv
import tzdata
import unicode
import zone
import ./routing { AirportCode }

pub type Name = Text where not name_key(it).is_empty(), "can't be blank"
type Latitude = F64 where -90.0 <= it <= 90.0, "must be from -90 to 90"
type Longitude = F64 where -180.0 <= it <= 180.0, "must be from -180 to 180"

data Row {
  city: Name,
  airports: Name,
  zone: Name,
  time_zone: Name,
  latitude: Latitude,
  longitude: Longitude,
}

Row is csv.Csv

// No two cities in a file have the same name. `zone` is the program's award zone.
pub data City { name: Text, zone: Text, time_zone: Text, latitude: Latitude, longitude: Longitude }

pub type Airports { cities: Map<Text, City>, clocks: Map<Text, zone.Zone> }

pub type AirportsError =
  | malformed(Text)
  | bad_code(city: Text, code: Text)
  | repeated_airport(Text)
  | repeated_city(Text)
  | unknown_time_zone(city: Text, name: Text)
  | two_spellings(Text, Text)

pub fn AirportsError.message(self) -> Text {
  match self {
    :malformed(reason) => reason
    :bad_code(city, code) => "{city}'s airport \"{code}\" isn't three letters"
    :repeated_airport(code) => "{code} is listed twice"
    :repeated_city(name) => "{name} has two rows: list a city's airports in one"
    :unknown_time_zone(city, name) =>
      "{city}'s time zone \"{name}\" isn't one such as Europe/London"
    :two_spellings(first, second) => "a zone is spelled both \"{first}\" and \"{second}\""
  }
}

pub fn parse(text: Str) -> Airports {
  rows = csv.decode<Row>(text, ',', csv.RecordOptions { trim_cells: true }) catch e {
    fail AirportsError.malformed("{e}")
  }

  check_names(rows)
  var airports = Airports { cities: Map(), clocks: Map() }
  for row in rows { airports.add(row) }
  airports
}

// Two names have the same key if they differ only in case, spacing or invisible characters.
fn name_key(name: Str) -> Text {
  visible = unicode.split_where(name, unicode.is_default_ignorable).join("")
  unicode.name_key(unicode.words(visible).join(" "))
}

// Names are compared exactly from here on, so "London" and "LONDON" would be two places.
fn check_names(rows: [Row]) {
  var cities = Set<Text>(), zones = Map<Text, Text>()
  for row in rows {
    if not cities.add(name_key(row.city)) { fail AirportsError.repeated_city(row.city) }
    spelling = zones.get_or_insert(name_key(row.zone), row.zone)
    if spelling != row.zone { fail AirportsError.two_spellings(spelling, row.zone) }
  }
}

fn Airports.add(edit self, row: Row) {
  if not @clocks.has(row.time_zone) {
    @clocks[row.time_zone] =
      tzdata.load(row.time_zone) else fail AirportsError.unknown_time_zone(row.city, row.time_zone)
  }

  city = City {
    name: row.city,
    zone: row.zone,
    time_zone: row.time_zone,
    latitude: row.latitude,
    longitude: row.longitude,
  }

  for word in row.airports.words() {
    code = AirportCode.of(word.upper_ascii()) else fail AirportsError.bad_code(row.city, word)
    if @cities.has(code) { fail AirportsError.repeated_airport(code) }
    @cities[code] = city
  }
}

pub fn Airports.city_of(self, airport: Str) -> read City? { @cities.get(airport) }

pub fn Airports.has_zone(self, name: Str) -> Bool { @cities.any((_, city) => city.zone == name) }

pub spec fn Airports.clocks_named(self, name: Str) -> zone.Zone? { @clocks.get(name) }

pub fn Airports.clocks_in(self, city: City) -> read zone.Zone {
  claim @clocks_named(city.time_zone) is some(clocks) and identical(result, clocks)

  @clocks.get(city.time_zone) else panic("a city's time zone is loaded with it")
}

const earth_radius_miles = 3958.8

pub type Miles = Int where 0 <= it <= 12_437  // Half of the way around the world.

// Returns the great-circle distance, by the haversine formula.
pub fn miles_between(from: City, to: City) -> Miles {
  north = ((to.latitude - from.latitude).to_radians() / 2.0).sin()
  east = ((to.longitude - from.longitude).to_radians() / 2.0).sin()
  narrowing = from.latitude.to_radians().cos() * to.latitude.to_radians().cos()

  // Rounding can take this just past 1 for opposite sides of the world.
  haversine = (north * north + narrowing * east * east).clamp(0.0, 1.0)
  miles = 2.0 * earth_radius_miles * haversine.sqrt().asin()
  miles.round().to_int(0, 12_437) else panic("no two places are farther apart")
}
