// What the tests share.
import ./airports

pub const airports_file: [u8] = embed "../examples/airports.csv"

pub fn world() -> airports.Airports { airports.parse(airports_file.utf8_lossy()) }
