// Why what's found from the list of digests is true of every reading that there is.
part of readings

// It has this reading's journey, and just the rules that the reading breaks, each with a reason.
spec fn Assessment.is_right_for(self, reading: Trip, award: Rules) -> Bool {
  (journey.classify(reading) returns _)
    and identical(@found, journey.classify(reading))
    and (every breach in @broken { not breach.reasons.is_empty() })
    and every rule: Rule {
      (any breach in @broken { breach.rule == rule }) == meanings.breaks(rule, award, reading)
    }
}

spec fn are_stays_of(stays: [Size], reading: Trip, route: Trip) -> Bool {
  is_reading_of(reading, route) and every at, stop in route.stops {
    if stop.kind == :unsettled { (reading.stops[at].kind == :stay) == stays.has(at) }
  }
}

spec fn Digest.stands_for(self, reading: Trip, award: Rules, route: Trip) -> Bool {
  are_stays_of(@stays, reading, route)
    and (journey.classify(reading) returns _)
    and meanings.has_outline(reading, @outline)
    and every rule: Rule { @broken.has(rule) == meanings.breaks(rule, award, reading) }
}

// Each of these stands for a reading of the trip, and no reading is left out.
spec fn cover_every_reading(digests: [Digest], award: Rules, route: Trip) -> Bool {
  not digests.is_empty()
    and (every digest in digests {
      any reading: Trip { digest.stands_for(reading, award, route) }
    })
    and every reading: Trip {
      if is_reading_of(reading, route) {
        any digest in digests { digest.stands_for(reading, award, route) }
      }
    }
}

proof fn stays_fix_a_reading(stays: [Size], one: Trip, other: Trip, route: Trip) {
  require are_stays_of(stays, one, route) and are_stays_of(stays, other, route)
  claim identical(one, other)

  prove every at, stop in one.stops { identical(stop, other.stops[at]) }
}

proof fn none_is_left_out(digests: [Digest], unsettled: [Size], award: Rules, route: Trip) {
  require are_unsettled_stops(unsettled, route) and not digests.is_empty()
  require every digest in digests {
    any reading: Trip { digest.stands_for(reading, award, route) }
  }

  require every wanted: List<Size> {
    any digest in digests { digest.stays == unsettled.filter(at => wanted.has(at)) }
  }

  claim cover_every_reading(digests, award, route)

  prove every reading: Trip {
    if is_reading_of(reading, route) {
      any digest in digests { digest.stands_for(reading, award, route) }
    }
  } by {
    wanted = unsettled.filter(at => reading.stops[at].kind == :stay)
    stays = unsettled.filter(at => wanted.has(at))
    prove are_stays_of(stays, reading, route)
    prove every other: Trip {
      if are_stays_of(stays, other, route) { identical(other, reading) }
    } by {
      // Only one reading has these stays, so the digest that has them stands for it.
      stays_fix_a_reading(stays, other, reading, route)
    }
  }
}

proof fn rules_go_by_readings(digests: [Digest], award: Rules, route: Trip) {
  require cover_every_reading(digests, award, route)
  claim every rule: Rule {
    meanings.always_breaks(rule, award, route) == every digest in digests { digest.breaks(rule) }
  }

  claim every rule: Rule {
    meanings.may_break(rule, award, route) == any digest in digests { digest.breaks(rule) }
  }
}

proof fn stopovers_are_certain(listed: [Size], first: Journey, outlines: [Outline], route: Trip) {
  require meanings.are_outlines_of(outlines, route)
  require every reading: Trip {
    if is_reading_of(reading, route) { journey.classify(reading) returns _ }
  }

  require any reading: Trip {
    are_stays_of([], reading, route) and identical(first, journey.classify(reading))
  }

  require listed
    == first.stopovers.filter(at => every outline in outlines { outline.turnaround != at })
  claim meanings.are_certain_stopovers(listed, route)

  prove every at: Size {
    first.stopovers.has(at)
      == (at < route.stops.size and route.stops[at].kind == :stay and first.turnaround != at)
  }

  prove outlines.has(Outline { turnaround: first.turnaround, kind: first.kind })
  prove every i in 1..first.stopovers.size { first.stopovers[i - 1] < first.stopovers[i] }
  prove every i in 1..listed.size { listed[i - 1] < listed[i] }
  prove every reading: Trip {
    if is_reading_of(reading, route) {
      every at in listed { meanings.stops_over_at(at, reading) }
    }
  } by {
    found = journey.classify(reading)
    prove outlines.has(Outline { turnaround: found.turnaround, kind: found.kind })
  }
}

spec fn follows_from(
  verdict: Verdict,
  digests: [Digest],
  broken: [Breach],
  unsettled: [Size],
) -> Bool {
  match verdict {
    :broken => not broken.is_empty()
    :valid => broken.is_empty() and every digest in digests { digest.is_valid() }
    :never_valid => broken.is_empty() and every digest in digests { not digest.is_valid() }
    :undecided(conditions) => broken.is_empty()
      and (any digest in digests { not digest.is_valid() })
      and (every condition in conditions { unsettled.has(condition.at) })
      and (any digest in digests { digest.meets(conditions) })
      and every digest in digests {
        if digest.meets(conditions) { digest.is_valid() }
      }
  }
}

proof fn verdict_goes_by_readings(
  verdict: Verdict,
  digests: [Digest],
  broken: [Breach],
  unsettled: [Size],
  award: Rules,
  route: Trip,
) {
  require cover_every_reading(digests, award, route) and are_unsettled_stops(unsettled, route)
  require follows_from(verdict, digests, broken, unsettled)
  require every rule: Rule {
    (any breach in broken { breach.rule == rule }) == meanings.always_breaks(rule, award, route)
  }

  claim meanings.is_verdict_on(verdict, award, route)

  prove every digest in digests {
    every reading: Trip {
      if digest.stands_for(reading, award, route) {
        digest.is_valid() == meanings.is_valid(award, reading)
      }
    }
  }

  // So all the readings are valid just if all the digests are.
  prove meanings.is_always_valid(award, route) == every digest in digests { digest.is_valid() }

  // And some reading is valid just if some digest is.
  prove meanings.may_be_valid(award, route) == any digest in digests { digest.is_valid() }
  prove broken.is_empty() or meanings.always_breaks(broken[0].rule, award, route)

  if verdict is :undecided(conditions) {
    prove every digest in digests {
      every reading: Trip {
        if digest.stands_for(reading, award, route) {
          digest.meets(conditions) == meanings.meets(reading, conditions)
        }
      }
    }

    prove meanings.are_enough(conditions, award, route)
  }
}
