// What the tests share.
import time
import ./airports
import ./legs { Leg }
import ./routing { Sector }
import ./rules { Rules }
import ./timetable
import ./trip { Trip }

pub const airports_file: [u8] = embed "../examples/airports.csv"
pub const rules_file: [u8] = embed "../examples/rules.json"

pub fn world() -> airports.Airports { airports.parse(airports_file.utf8_lossy()) }

// Writes a rules file with connections of up to 24 hours, and just these rules. Each is a key and
// its value, as in `"max_stopovers": 1`.
pub fn rules_file_with(entries: [Str]) -> Text {
  var text = `{"program": "Example Miles", "max_connection_hours": 24`
  for entry in entries { text.add(", {entry}") }
  text + "}"
}

pub fn award_with(entries: [Str]) -> Rules { rules.parse(rules_file_with(entries), world()) }

pub fn legs_of(text: Str) -> List<Leg> { timetable.legs_for(routing.parse(text), world()) }

pub fn trip_of(text: Str, max_connection: Duration = 24h) -> Trip {
  Trip(legs_of(text), max_connection)
}

pub fn sector(origin: Str, destination: Str) -> Sector { Sector { origin, destination } }

// Writes out a path such as "JFK xLHR CDG//FCO JFK" as a routing. Each x is a stop within one date,
// and any other stop is four days. The dates fit only if there's time to reach each x on that date.
pub fn routing_for(path: Str) -> Text {
  var text = "", date = time.Date { year: 2027, month: 4, day: 1 }
  stops = path.words().list()
  for at, stop in stops {
    if at > 0 and not stop.starts_with("x") { date = date.plus_days(5) else panic("it's 2027") }
    text.add(stop)
    if stops.get(at + 1) is some(next) {
      text.add(" BA {date}{if next.starts_with("x") { "+0" } else { "+1" }} ")
    }
  }

  text
}

// Flies between New York and Boston on each day of June, so that every stop is unsettled.
pub fn daily_shuttle(stops: Int) -> Text {
  var text = "JFK"
  for day in 1..=stops + 1 {
    text.add(" AA {day.zero_pad(2)}JUN27 {if day % 2 == 1 { "BOS" } else { "JFK" }}")
  }

  text
}
