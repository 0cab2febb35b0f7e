import ./samples { trip_of }

fn findings_for(text: Str, entries: [Str] = []) -> Findings {
  check_all(samples.award_with(entries), trip_of(text))
}

fn turnarounds(text: Str) -> List<Size?> {
  findings_for(text).outlines.map(outline => outline.turnaround)
}

const by_way_of_london = "JFK BA 01MAR27 LHR BA 02MAR27 FCO AZ 10MAR27 LHR BA 11MAR27 JFK"
const maybe_one_way = "JFK BA 01MAR27 LHR BA 03MAR27 BOS"

test "every combination of stays is tried, and connections come first" {
  expect subsets([]) == [[]]
  expect subsets([1, 4, 6]) == [[], [6], [4], [4, 6], [1], [1, 6], [1, 4], [1, 4, 6]]
}

test "the verdict goes by all the readings" {
  expect findings_for(by_way_of_london, [`"max_stopovers": 2`]).verdict == :valid
  expect findings_for(by_way_of_london, [`"max_stopovers": 1`]).verdict
    == :undecided([Condition { at: 0, is_stay: false }])
  expect findings_for(by_way_of_london, [`"max_segments": 3`]).verdict == :broken
  expect findings_for(maybe_one_way, [`"journeys": ["open_jaw"]`, `"max_open_jaws": 0`]).verdict
    == :never_valid
}

test "a rule is broken only if every reading breaks it" {
  findings = findings_for(maybe_one_way, [`"journeys": ["open_jaw"]`, `"max_segments": 1`])
  expect findings.broken.map(breach => breach.rule) == [:max_segments]
}

// Frankfurt is the turnaround unless Rome is a stay, and then it's a second stopover in Europe.
test "a rule's reasons come from the reading with no unsettled stays" {
  text = "JFK BA 01MAR27 LHR BA 05MAR27 FRA LH 10MAR27 FCO AZ 11MAR27 JFK"
  findings = findings_for(text, [`"no_stopover_zones": ["Europe"]`])
  expect findings.broken[0].reasons == ["the stopover at LHR is in Europe"]
  expect findings.assumed.is_empty()
}

// Unless Rome is a stay, the trip turns in Frankfurt, and comes back by way of Rome.
test "a reason is assumed if a reading breaks its rule only in another way" {
  text = "JFK BA 01MAR27 LHR BA 05MAR27 FRA LH 10MAR27 FCO AZ 11MAR27 JFK"
  findings = findings_for(text, [`"max_segments_each_way": 1`, `"max_segments": 1`])
  expect findings.assumed.keys() == [
    (:max_segments_each_way, "2 flown segments on the outbound, and the limit is 1"),
    (:max_segments_each_way, "2 flown segments on the return, and the limit is 1"),
  ]
}

test "each turnaround is given once, in routing order, and none comes first" {
  expect turnarounds(by_way_of_london) == [1]
  expect turnarounds(maybe_one_way) == [none, 0]
  expect turnarounds("JFK BA 01MAR27 LHR BA 02MAR27 FCO AZ 03MAR27 CDG AF 04MAR27 JFK") == [0, 1, 2]
}

test "a stay where some reading turns isn't a certain stopover" {
  text = "JFK AA 01MAR27 BOS BA 05MAR27 LHR BA 10MAR27 FCO AZ 11MAR27 JFK"
  expect turnarounds(text) == [1, 2]
  expect findings_for(text).stopovers == [0]
}

// Each stop in London has one day, so it doesn't matter that the second's shortest length is more.
test "in a tie, an unsettled stop goes by its days like any other" {
  route = trip_of("JFK BA 01MAR27 LHR BA 02MAR27 xCDG AF 02MAR27 LGW BA 03MAR27 JFK")
  expect route.unsettled_stops() == [0, 2]
  expect journey.classify(route.reading([0, 2])).turnaround == 0
}

test "all 10 stops may need a condition" {
  :undecided(conditions) = findings_for(samples.daily_shuttle(10), [`"max_stopovers": 0`]).verdict
    else panic("it's valid with no stays")
  expect conditions.map(condition => condition.at) == [0, 1, 2, 3, 4, 5, 6, 7, 8, 9]
  expect conditions.all(condition => not condition.is_stay)
}

test "10 unsettled stops are checked" {
  expect findings_for(samples.daily_shuttle(10)).verdict == :valid
}

// Which readings of four unsettled stops break a rule. Any pattern may be drawn, even one that no
// rule has today. The stops aren't neighbors, so that their positions matter.
type Pattern = [Bool; 16]

type Number = Int where 0 <= it < 16

const four_stops: List<Size> = [1, 2, 5, 11]

// A reading's number has a bit for each of its stays.
fn number_of(stays: [Size]) -> Int {
  stays.sum(at => 1 << (four_stops.find(at) else panic("it's one of the four")))
}

fn ignoring(bits: Number, pattern: Pattern) -> Pattern {
  var blurred = pattern
  for number in 0..16 { blurred[number] = pattern[number | bits] }
  blurred
}

fn digests_with(pattern: Pattern) -> List<Digest> {
  subsets(four_stops).map(stays => Digest {
    stays,
    outline: Outline { turnaround: none, kind: :one_way },
    broken: if pattern[number_of(stays)] { [:carriers] } else { [] },
  })
}

test "a rule depends on a stop if changing that stop alone ever matters" (
  drawn: Pattern,
  ignored: Number,
) {
  // Few drawn patterns would ignore a stop by chance.
  pattern = ignoring(ignored, drawn)
  var stops = List<Size>()
  for bit, at in four_stops {
    for number in 0..16 {
      if pattern[number] != pattern[number ^ (1 << bit)] { stops.push_unique(at) }
    }
  }

  expected: List<Risk> = if stops.is_empty() { [] } else { [Risk { rule: :carriers, stops }] }
  expect risks_in(digests_with(pattern), four_stops) == expected
}

// `stops` has a bit for each stop with a condition, and `stays` for each that has to be a stay.
fn conditions_for(stops: Number, stays: Number) -> List<Condition> {
  var conditions = List<Condition>()
  for bit, at in four_stops {
    if (stops >> bit) % 2 == 1 {
      conditions.push(Condition { at, is_stay: (stays >> bit) % 2 == 1 })
    }
  }

  conditions
}

test "the conditions are the fewest, then the earliest, and then prefer connections" (
  drawn: Pattern,
  ignored: Number,
) {
  pattern = ignoring(ignored, drawn)
  var enough = List<List<Condition>>()
  for stops in 0..16 {
    for stays in 0..16 {
      if every number in 0..16 { (number & stops) != (stays & stops) or not pattern[number] } {
        enough.push(conditions_for(stops, stays))
      }
    }
  }

  best = enough.min_by(
    conditions => (
      conditions.size,
      conditions.map(one => one.at),
      conditions.map(one => one.is_stay),
    )
  )
  expect verdict_on(digests_with(pattern), [], four_stops) == match best {
    none => :never_valid
    some(conditions) => if conditions.is_empty() { :valid } else { :undecided(conditions) }
  }
}
