import time
import ./samples

fn parse_rows(rows: Str) -> Airports {
  parse("city,airports,zone,time_zone,latitude,longitude\n{rows}")
}

fn miles(from: Str, to: Str) -> Int? {
  world = samples.world()
  miles_between(try world.city_of(from), try world.city_of(to))
}

test "a city's airports are one place" {
  airports = parse_rows("London, lhr  LGW , Europe, Europe/London, 51.5, -0.1\r\n")
  expect airports.city_of(each("LHR", "LGW"))?.name == "London"
  expect airports.city_of("LCY") is none
}

test "distances are close to the published ones" {
  expect miles("JFK", "EWR") == 0
  expect miles("JFK", "LHR") is some(3455..=3470)
  expect miles("LAX", "SYD") is some(7490..=7510)
  expect miles("HNL", "HND") is some(3845..=3865)  // This crosses the date line.
}

test "a distance is the same both ways" (a: City, b: City) {
  expect miles_between(a, b) == miles_between(b, a)
  expect miles_between(a, a) == 0
}

test "opposite sides of the world have a distance" (city: City) {
  longitude = if city.longitude > 0.0 { city.longitude - 180.0 } else { city.longitude + 180.0 }
  expect miles_between(city, City { ..city, latitude: -city.latitude, longitude }) == 12_437
}

test "a file that contradicts itself is refused" {
  london = "London,LHR,Europe,Europe/London,51.5,-0.1\n"
  expect parse_rows("{london}LONDON,LGW,Europe,UTC,0,0") fails :repeated_city("LONDON")
  expect parse_rows("{london}Paris,CDG lhr,Europe,UTC,0,0") fails :repeated_airport("LHR")
  expect parse_rows("{london}Paris,CDG,europe,UTC,0,0") fails :two_spellings("Europe", "europe")
}

test "a bad cell is refused" {
  expect parse_rows("Paris,LFPG,Europe,UTC,0,0") fails :bad_code("Paris", "LFPG")
  expect parse_rows("Paris,CDG,Europe,Paris,0,0") fails :unknown_time_zone("Paris", "Paris")
  row = each(
    "Paris,,Europe,UTC,0,0",
    "Paris,CDG,Europe,UTC,91,0",
    "Paris,CDG,Europe,UTC,0,NaN",
    "Paris",
  )
  expect parse_rows(row) fails :malformed(_)
}

// Longitudes are in hundredths of a degree here, and the world is 36,000 around.
type Hundredths = Int where -18_000 <= it <= 18_000

// Where the sun would agree with the zone's clocks, at noon UTC on 1 January 2025.
fn meridian_of(name: Str) -> Int {
  noon = time.Date { year: 2025, month: 1, day: 1 }.start_of_day() + 12h
  shown = (tzdata.load(name) else panic("it's in the database")).to_local(noon).time
  (Int(shown.hour) * 60 + shown.minute - 12 * 60) * 25
}

fn row_at(name: Str, hundredths: Int) -> Text {
  longitude = if hundredths.abs() <= 18_000 {
    hundredths
  } else {
    hundredths - 36_000 * hundredths.sign()
  }

  "Here,BBB,Z,{name},0,{(F64(longitude) / 100.0).to_fixed(2)}"
}

fn is_read(rows: Str) -> Bool {
  _ = parse_rows(rows) catch _ { return false }
  true
}

test "a city is read just if it's within 60 degrees of its clocks" (
  pick: u16,
  longitude: Hundredths,
) {
  names = tzdata.names()
  name = names[Int(pick) % names.size]
  apart = (longitude - meridian_of(name)).abs()
  expect is_read(row_at(name, longitude)) == (min(apart, 36_000 - apart) <= 6000)
}

test "every time zone reaches just 60 degrees each way" {
  for name in tzdata.names() {
    for way in [-1, 1] {
      expect is_read(row_at(name, meridian_of(name) + way * 6000))
      expect not is_read(row_at(name, meridian_of(name) + way * 6001))
    }
  }
}

test "a longitude's line counts every line of the file" {
  (above, line) =
    each(("", 2), ("\n\r\n", 4), (",,,,,,\n", 3), ("\"two\nlines\",0,0,UTC,Z,AAA,Los\n", 4))
  header = "\u{feff}note, longitude ,latitude,time_zone,zone,airports, city\r\n"
  rows = ",118.24,34,America/Los_Angeles,Z,LAX, Los Angeles \n,-139.69,36,Asia/Tokyo,Z,HND,Tokyo"
  expect parse("{header}{above}{rows}") fails :far_from_time_zone("Los Angeles", _, at)
    and at == line
}

test "a file's other faults come before a longitude that doesn't fit" {
  expect parse_rows("Tokyo,HND,Z,Asia/Tokyo,0,0\nAccra,HND,Z,UTC,0,0") fails :repeated_airport(
    "HND"
  )
}

// The proof that another airport changes nothing starts from this.
test "every airport has all of its own row's city" {
  world = samples.world()
  for row in samples.airports_file.utf8_lossy().lines()[1..] {
    [name, codes, zone, time_zone, latitude, longitude] =
      row.split(',').list() else panic("a row has six cells")
    for code in codes.words() {
      city = world.city_of(code) else panic("it's listed")
      expect city.name == name and city.zone == zone and city.time_zone == time_zone
      expect latitude.to_float() == city.latitude and longitude.to_float() == city.longitude
    }
  }
}

// The proof that flights are timed by their cities' clocks starts from this.
test "a city has the clocks of the time zone that its row names" {
  for name in tzdata.names() {
    world = parse_rows("Elsewhere,AAA,Z,Asia/Tokyo,0,135\n{row_at(name, meridian_of(name))}")
    clocks = world.clocks_in(world.city_of("BBB") else panic("it's listed"))
    named = tzdata.load(name) else panic("it's in the database")
    for month in [1, 7] {
      date = time.Date.of(2027, month, 1) else panic("it's a date")
      expect clocks.start_of_day(date) == named.start_of_day(date)
    }
  }
}

test "spacing that can't be seen doesn't make another city or zone" {
  york = "New York,JFK,North America,UTC,0,0\n"
  gap = each("  ", "\t", "\u{a0}", " \u{200b}")
  expect parse_rows("{york}New{gap}York,EWR,North America,UTC,0,0") fails :repeated_city(_)
  expect parse_rows("{york}Boston,BOS,North{gap}America,UTC,0,0") fails :two_spellings(_, _)
}

test "a zone that can't be seen is blank" {
  expect parse_rows("Boston,BOS,{each("\u{a0}", "\u{200b}")},UTC,0,0") fails :malformed(_)
}

fn is_unseen(char: Char) -> Bool { char.is_space() or unicode.is_default_ignorable(char) }

// The character makes a new name if it can be seen, and otherwise the file is refused.
fn try_in_names(char: Char) {
  cell = if char == '"' { "\"\"" } else { "{char}" }
  york = "New York,JFK,North America,UTC,0,0\n"
  for name in ["{cell}New York", "New{cell} York", "New {cell}York", "New York{cell}"] {
    rows = "{york}\"{name}\",EWR,North America,UTC,0,0"
    if is_unseen(char) {
      expect parse_rows(rows) fails :repeated_city(_)
    } else {
      expect parse_rows(rows).city_of("EWR")?.name != "New York"
    }
  }

  in_zone = "{york}Boston,BOS,\"North {cell}America\",UTC,0,0"
  alone = "Boston,BOS,\"{cell}\",UTC,0,0"
  if is_unseen(char) {
    expect parse_rows(in_zone) fails :two_spellings(_, _)
    expect parse_rows(alone) fails :malformed(_)
  } else {
    expect parse_rows(in_zone).has_zone("North {char}America")
    expect parse_rows(alone).has_zone("{char}")
  }
}

test "no character that can't be seen makes a new name" {
  for code in 0..=0x10ffff {
    if Char.of(u32(code)) is some(char) and is_unseen(char) { try_in_names(char) }
  }
}

test "a character makes a new name just if it can be seen" (char: Char) { try_in_names(char) }
