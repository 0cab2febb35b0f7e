import ./samples { routing_for, trip_of }

// Returns the reasons that a path breaks a rules file's only rule.
fn reasons(rule: Str, value: Str, path: Str) -> List<Text> {
  award = samples.award_with(["\"{rule}\": {value}"])
  route = trip_of(routing_for(path))
  broken = find(award, route, journey.classify(route))
  expect broken.all(breach => breach.rule.name == rule)
  broken.flat_map(breach => breach.reasons)
}

test "a program may offer only some kinds of journey" {
  expect reasons("journeys", `["round_trip"]`, "JFK LHR EWR") == []
  expect reasons("journeys", `["round_trip"]`, "JFK LHR BOS")
    == ["open jaw journeys aren't allowed"]
  expect reasons("journeys", "[]", "JFK LHR") == ["one way journeys aren't allowed"]
  expect reasons("journeys", `["one_way"]`, "JFK EWR") == ["round trip journeys aren't allowed"]
}

test "only flights are segments" {
  path = "JFK xLHR//LGW CDG//FCO JFK"
  expect reasons("max_segments", "3", path) == []
  expect reasons("max_segments", "2", path) == ["3 flown segments, and the limit is 2"]
}

test "each direction has its own count of segments" {
  path = "JFK xLHR CDG//FCO JFK"
  expect reasons("max_segments_each_way", "2", path) == []
  expect reasons("max_segments_each_way", "0", path) == [
    "2 flown segments on the outbound, and the limit is 0",
    "1 flown segment on the return, and the limit is 0",
  ]
  expect reasons("max_segments_each_way", "1", "JFK LHR DEL")
    == ["2 flown segments on the trip, and the limit is 1"]
}

test "the turnaround and connections use up no stopover" {
  expect reasons("max_stopovers", "0", "JFK xLHR DEL JFK") == []
  expect reasons("max_stopovers", "1", "JFK LHR DEL JFK") == []
  expect reasons("max_stopovers", "0", "JFK LHR DEL JFK") == ["1 stopover, and the limit is 0"]
}

test "one-way trips may have a lower limit" {
  expect reasons("max_one_way_stopovers", "0", "JFK LHR DEL JFK") == []
  expect reasons("max_one_way_stopovers", "0", "JFK LHR DEL")
    == ["1 stopover on a one-way trip, and the limit is 0"]
}

test "a change of airport in one city is no gap between cities" {
  expect reasons("max_overland_gaps", "0", "JFK LHR//LGW JFK") == []
  expect reasons("max_overland_gaps", "0", "JFK LHR//CDG JFK")
    == ["1 overland gap between cities, and the limit is 0"]
}

test "each open end is a jaw" {
  expect reasons("max_open_jaws", "0", "JFK LHR") == []
  expect reasons("max_open_jaws", "1", "JFK LHR//CDG EWR") == []
  expect reasons("max_open_jaws", "1", "JFK LHR//CDG BOS") == ["2 open jaws, and the limit is 1"]
}

test "a jaw may have to stay in one zone" {
  expect reasons("open_jaws_within_zone", "true", "JFK LHR//CDG BOS") == []
  expect reasons("open_jaws_within_zone", "false", "JFK DEL//DXB GRU") == []
  expect reasons("open_jaws_within_zone", "true", "JFK DEL//DXB GRU") == [
    "Delhi is in Asia, but Dubai is in Middle East",
    "São Paulo is in South America, but New York is in North America",
  ]
}

test "stopovers may be barred from the zone where the trip starts" {
  expect reasons("no_home_zone_stopovers", "true", "JFK xORD LAX xORD JFK") == []
  expect reasons("no_home_zone_stopovers", "false", "JFK BOS LHR") == []
  expect reasons("no_home_zone_stopovers", "true", "JFK BOS LHR CDG")
    == ["the stopover at BOS is in North America"]
}

test "a stopover is in the zones at both ends of its gap" {
  expect reasons("no_stopover_zones", `["Europe", "Asia"]`, "JFK xLHR DEL JFK") == []
  expect reasons("no_stopover_zones", `["Europe", "Middle East"]`, "JFK IST//DXB SIN")
    == ["the stopover at IST // DXB is in Europe", "the stopover at IST // DXB is in Middle East"]
}

test "a transit is judged in each direction, by the zones at its ends" {
  rule = `[{"between": ["North America", "Asia"], "via": ["Africa", "Europe"]}]`
  expect reasons("forbidden_transits", rule, "JFK xDXB DEL JFK") == []
  expect reasons("forbidden_transits", rule, "JFK xLHR DXB xLHR JFK") == []
  expect reasons("forbidden_transits", rule, "JFK xLHR DEL JNB JFK") == []  // It turns at JNB.
  expect reasons("forbidden_transits", rule, "JFK xLHR SIN JNB JFK") == [
    "the outbound from North America to Asia passes through Europe at LHR",
    "the return from Asia to North America passes through Africa at JNB",
  ]
}

test "each flight on another carrier is named, and a gap has none" {
  expect reasons("carriers", `["AA", "BA"]`, "JFK LHR//CDG JFK") == []
  expect reasons("carriers", `["AA"]`, "JFK LHR//CDG JFK")
    == ["JFK-LHR is on BA, which isn't allowed", "CDG-JFK is on BA, which isn't allowed"]
}

// This trip leaves on 1 April, and comes back on the 6th.
test "a blackout covers departures on its first and last dates" {
  expect reasons("blackouts", `[{"from": "2027-04-02", "to": "2027-04-05"}]`, "JFK LHR JFK") == []
  expect reasons("blackouts", `[{"from": "2027-04-01", "to": "2027-04-06"}]`, "JFK LHR JFK") == [
    "JFK-LHR leaves on 01APR27, in the blackout from 01APR27 to 06APR27",
    "LHR-JFK leaves on 06APR27, in the blackout from 01APR27 to 06APR27",
  ]
}

test "a trip's days run from its first departure to its last" {
  expect reasons("max_trip_days", "5", "JFK LHR JFK") == []
  expect reasons("max_trip_days", "4", "JFK LHR JFK")
    == ["5 days from the first departure to the last, and the limit is 4"]
}

table Zone | title: Str {
  america  | "North America"
  europe   | "Europe"
  gulf     | "Middle East"
  asia     | "Asia"
}

// An entry in one of the rules file's lists. A blackout's dates are in April.
type Entry = no_stopover(Zone) | transit(Zone, Zone, List<Zone>) | blackout(from: Day, days: Day)
type Day = Int where 1 <= it <= 6

fn rules_with(entries: [Entry]) -> Rules {
  var award = Rules { program: "P", max_connection_hours: 24 }
  for entry in entries {
    match entry {
      :no_stopover(zone) => award.no_stopover_zones.push(zone.title)
      :transit(one, other, via) => award.forbidden_transits.push(Transit {
        between: (one.title, other.title),
        via: via.map(zone => copy zone.title),
      })
      :blackout(day, days) => {
        from = time.Date { year: 2027, month: 4, day }
        award.blackouts.push(Blackout { from, to: time.Date { ..from, day: day + days } })
      }
    }
  }

  award
}

// No two of this trip's stops or flights read the same, so no two of its lines should.
test "each fault has one line, where it's first forbidden" (entries: List<Entry>) {
  route = trip_of(routing_for("JFK LHR CDG//DXB SIN DOH FRA BOS JFK"))
  found = journey.classify(route)
  for rule in Rule.all {
    var expected = List<Text>()
    for entry in entries {
      for reason in reasons_against(rule, rules_with([entry]), route, found) {
        expected.push_unique(reason)
      }
    }

    expected.sort_by(reason => reason.starts_with("the return"))
    expect reasons_against(rule, rules_with(entries), route, found) == expected
  }
}
