// What the tests share.
import time
import ./airports
import ./legs
import ./routing
import ./trip { Trip }

pub const airports_file: [u8] = embed "../examples/airports.csv"

pub fn world() -> airports.Airports { airports.parse(airports_file.utf8_lossy()) }

pub fn trip_of(text: Str, max_connection: Duration = 24h) -> Trip {
  Trip(legs.of(routing.parse(text), world()), max_connection)
}

// Writes out a path such as "JFK xLHR CDG//FCO JFK" as a routing. Each x is a stop within one date,
// and any other stop is five days. The dates fit only if the path doesn't cross the date line.
pub fn routing_for(path: Str) -> Text {
  var text = "", date = time.Date { year: 2027, month: 4, day: 1 }
  stops = path.words().list()
  for at, stop in stops {
    if at > 0 and not stop.starts_with("x") { date = date.plus_days(5) else panic("it's 2027") }
    text.add(if at == stops.size - 1 { stop } else { "{stop} BA {date} " })
  }

  text
}
