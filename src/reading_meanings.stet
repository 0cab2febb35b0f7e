// What a trip's readings are, and what it means for something to hold in some or all of them, for
// the claims in readings.stet and judging.stet. This is written from README.md, and lists no
// readings itself. It does use `classify`, whose own claims say what it returns.
import ./breaches { Rule }
import ./journey { classify }
import ./readings { Condition, Findings, Outline, Verdict }
import ./rule_meanings { is_broken }
import ./rules { Rules }
import ./trip { Stop, Trip }

// A reading is the same trip, but with each unsettled stop as a connection or a stay.
pub spec fn is_reading_of(reading: Trip, route: Trip) -> Bool {
  identical(reading.legs, route.legs) and every at, stop in route.stops {
    kind = reading.stops[at].kind
    identical(reading.stops[at], Stop { ..stop, kind })
      and if stop.kind == :unsettled { kind != :unsettled } else { kind == stop.kind }
  }
}

pub spec fn breaks(rule: Rule, award: Rules, reading: Trip) -> Bool {
  opaque
  is_broken(rule, award, reading, classify(reading))
}

pub spec fn always_breaks(rule: Rule, award: Rules, route: Trip) -> Bool {
  every reading: Trip {
    if is_reading_of(reading, route) { breaks(rule, award, reading) }
  }
}

pub spec fn may_break(rule: Rule, award: Rules, route: Trip) -> Bool {
  any reading: Trip {
    is_reading_of(reading, route) and breaks(rule, award, reading)
  }
}

pub spec fn is_valid(award: Rules, reading: Trip) -> Bool {
  every rule: Rule { not breaks(rule, award, reading) }
}

pub spec fn is_always_valid(award: Rules, route: Trip) -> Bool {
  every reading: Trip {
    if is_reading_of(reading, route) { is_valid(award, reading) }
  }
}

pub spec fn may_be_valid(award: Rules, route: Trip) -> Bool {
  any reading: Trip { is_reading_of(reading, route) and is_valid(award, reading) }
}

pub spec fn meets(reading: Trip, conditions: [Condition]) -> Bool {
  every condition in conditions {
    reading.stops.get(condition.at) is some(stop)
      and stop.kind == if condition.is_stay { :stay } else { :connection }
  }
}

// Every reading that meets the conditions is valid, and at least one does.
pub spec fn are_enough(conditions: [Condition], award: Rules, route: Trip) -> Bool {
  (any reading: Trip { is_reading_of(reading, route) and meets(reading, conditions) })
    and every reading: Trip {
      if is_reading_of(reading, route) and meets(reading, conditions) { is_valid(award, reading) }
    }
}

pub spec fn is_verdict_on(verdict: Verdict, award: Rules, route: Trip) -> Bool {
  (verdict is :valid) == is_always_valid(award, route)
    and (verdict is :broken | :never_valid) == not may_be_valid(award, route)
    and (verdict is :broken) == (any rule: Rule { always_breaks(rule, award, route) })
    and if verdict is :undecided(conditions) { are_enough(conditions, award, route) }
}

pub spec fn has_outline(reading: Trip, outline: Outline) -> Bool {
  found = classify(reading)
  found.turnaround == outline.turnaround and found.kind == outline.kind
}

// Every reading's turnaround and kind of trip are listed, and no others.
pub spec fn are_outlines_of(outlines: [Outline], route: Trip) -> Bool {
  every outline: Outline {
    outlines.has(outline) == any reading: Trip {
      is_reading_of(reading, route) and has_outline(reading, outline)
    }
  }
}

pub spec fn stops_over_at(at: Size, reading: Trip) -> Bool { classify(reading).stopovers.has(at) }

// Each stop that's a stopover in every reading is listed once, and no other is.
pub spec fn are_certain_stopovers(listed: [Size], route: Trip) -> Bool {
  (every i in 1..listed.size { listed[i - 1] < listed[i] }) and every at: Size {
    listed.has(at) == every reading: Trip {
      if is_reading_of(reading, route) { stops_over_at(at, reading) }
    }
  }
}

pub spec fn are_findings_for(findings: Findings, award: Rules, route: Trip) -> Bool {
  are_outlines_of(findings.outlines, route)
    and are_certain_stopovers(findings.stopovers, route)
    and (every rule: Rule {
      (any breach in findings.broken { breach.rule == rule }) == always_breaks(rule, award, route)
        and (any risk in findings.risks { risk.rule == rule })
          == (may_break(rule, award, route) and not always_breaks(rule, award, route))
    })
    and is_verdict_on(findings.verdict, award, route)
}
