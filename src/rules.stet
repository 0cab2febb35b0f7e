// The rules file, in which a mileage program states its award rules.
import json { Json }
import ./airports
import ./journey

pub type Limit = Int where it >= 0, "can't be negative"

// A rule that's left out of the file forbids nothing. README.md says what each one means.
pub data Rules {
  program: airports.Name,
  max_connection_hours: Limit,
  journeys: List<journey.Kind>? = none,
  max_segments: Limit? = none,
  max_segments_each_way: Limit? = none,
  max_stopovers: Limit? = none,
  max_one_way_stopovers: Limit? = none,
  max_overland_gaps: Limit? = none,
  max_open_jaws: Limit? = none,
}

Rules is Json

pub fn Rules.max_connection(self) -> Duration { 1h * @max_connection_hours }

pub type RulesError = malformed(Text)

pub fn RulesError.message(self) -> Text {
  match self {
    :malformed(reason) => reason
  }
}

// A misspelled rule is refused, since skipping it would pass trips that break it.
pub fn parse(text: Str) -> Rules {
  json.decode_strict<Rules>(text) catch e { fail RulesError.malformed("{e}") }
}
