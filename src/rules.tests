import ./samples

test "the connection limit is in hours" {
  expect parse(`{"program": "P", "max_connection_hours": 4}`, samples.world()).max_connection()
    == 240m
}

test "a rule that's left out has no limit" {
  expect parse(`{"program": "P", "max_connection_hours": 4}`, samples.world()) == Rules {
    program: "P",
    max_connection_hours: 4,
    journeys: none,
    max_segments: none,
    max_segments_each_way: none,
    max_stopovers: none,
    max_one_way_stopovers: none,
    max_overland_gaps: none,
    max_open_jaws: none,
    open_jaws_within_zone: false,
    no_home_zone_stopovers: false,
    no_stopover_zones: [],
    forbidden_transits: [],
    carriers: none,
    blackouts: [],
    max_trip_days: none,
  }
}

test "a rule that's missing, misspelled, repeated or out of range is refused" {
  rest = each(
    "",
    `, "max_connection_hours": 24, "carriers": ["ba"]`,
    `, "max_connection_hours": 24, "blackouts": [{"from": "2027-12-31", "to": "2027-01-01"}]`,
    `, "max_connection_hours": 24, "blackouts": [{"from": "2027-12-20", "to": "03JAN"}]`,
    `, "max_connection_hours": 24, "journeys": ["return"]`,
    `, "max_connection_hours": -1`,
    `, "max_connection_hours": 24, "max_segment": 4`,
    `, "max_connection_hours": 24, "max_connection_hours": 4`,
  )
  expect parse(`{"program": "P"` + rest + "}", samples.world()) fails :malformed(_)
}

test "a zone that no airport is in is refused" {
  rule = each(
    `"no_stopover_zones": ["Asia", "Eruope"]`,
    `"forbidden_transits": [{"between": ["Eruope", "Asia"], "via": ["Africa"]}]`,
    `"forbidden_transits": [{"between": ["Asia", "Eruope"], "via": ["Africa"]}]`,
    `"forbidden_transits": [{"between": ["Asia", "Africa"], "via": ["Eruope"]}]`,
  )
  text = `{"program": "P", "max_connection_hours": 24, ` + rule + "}"
  expect parse(text, samples.world()) fails :unknown_zone("Eruope")
}
