// What the tests share.
import ./airports
import ./legs
import ./routing
import ./trip { Trip }

pub const airports_file: [u8] = embed "../examples/airports.csv"

pub fn world() -> airports.Airports { airports.parse(airports_file.utf8_lossy()) }

pub fn trip_of(text: Str, max_connection: Duration = 24h) -> Trip {
  Trip(legs.of(routing.parse(text), world()), max_connection)
}
