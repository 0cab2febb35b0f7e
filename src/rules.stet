// The rules file, in which a mileage program states its award rules.
import json { Json }
import time
import ./airports
import ./journey
import ./routing

pub type Limit = Int where it >= 0, "can't be negative"

// Travel between two zones, either way, that may not pass through any of the others.
pub data Transit { between: (Text, Text), via: List<Text> }

// Both dates are included.
pub data Blackout { from: time.Date, to: time.Date } where from <= to, "ends before it begins"

// A rule that's left out of the file forbids nothing. README.md says what each one means.
pub data Rules {
  program: airports.Name,
  max_connection_hours: Limit,
  journeys: List<journey.Kind>? = none,
  max_segments: Limit? = none,
  max_segments_each_way: Limit? = none,
  max_stopovers: Limit? = none,
  max_one_way_stopovers: Limit? = none,
  max_overland_gaps: Limit? = none,
  max_open_jaws: Limit? = none,
  open_jaws_within_zone: Bool = false,
  no_home_zone_stopovers: Bool = false,
  no_stopover_zones: List<Text> = [],
  forbidden_transits: List<Transit> = [],
  carriers: List<routing.CarrierCode>? = none,
  blackouts: List<Blackout> = [],
  max_trip_days: Limit? = none,
}

Rules is Json

pub fn Rules.max_connection(self) -> Duration { 1h * @max_connection_hours }

pub type RulesError = malformed(Text) | unknown_zone(Text)

pub fn RulesError.message(self) -> Text {
  match self {
    :malformed(reason) => reason
    :unknown_zone(name) => "no airport is in the zone \"{name}\""
  }
}

fn Rules.zones(self) -> List<Text> {
  var names = copy @no_stopover_zones
  for transit in @forbidden_transits {
    names.extend([transit.between.0, transit.between.1])
    names.extend(transit.via)
  }

  names
}

// A misspelled rule or zone is refused, since skipping it would pass trips that break it.
pub fn parse(text: Str, world: airports.Airports) -> Rules {
  award = json.decode_strict<Rules>(text) catch e { fail RulesError.malformed("{e}") }
  for name in award.zones() {
    if not world.has_zone(name) { fail RulesError.unknown_zone(name) }
  }

  award
}
