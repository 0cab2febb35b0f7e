{
  "program": "Example Miles",
  "max_connection_hours": 24,
  "journeys": ["one_way", "round_trip", "open_jaw"],
  "max_segments": 6,
  "max_segments_each_way": 4,
  "max_stopovers": 1,
  "max_one_way_stopovers": 0,
  "max_overland_gaps": 1,
  "max_open_jaws": 1,
  "open_jaws_within_zone": true,
  "no_home_zone_stopovers": true,
  "no_stopover_zones": ["Hawaii"],
  "forbidden_transits": [
    { "between": ["North America", "Europe"], "via": ["Asia", "Middle East", "South America"] }
  ],
  "carriers": ["AA", "AF", "AZ", "BA", "CX", "IB", "JL", "QF", "QR"],
  "blackouts": [{ "from": "2027-12-20", "to": "2028-01-03" }],
  "max_trip_days": 365
}
