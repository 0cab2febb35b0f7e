// Takes a routing's flights through the other modules, to a report and an exit code.
import ./airports { Airports }
import ./breaches
import ./overruns
import ./reading_meanings {
  always_breaks, are_certain_stopovers, are_outlines_of, is_always_valid, is_verdict_on,
  may_be_valid, may_break,
}
import ./readings
import ./refusals
import ./report
import ./routing { Flight }
import ./rules { Rules }
import ./timetable
import ./trip { Trip }

pub data Outcome { lines: List<report.Line>, exit_code: u8 }

// The summary is this trip's, and just a wrong or missing x is flagged. The rules that are named,
// the verdict and the exit code go by the readings alone.
spec fn is_outcome_for(
  outcome: Outcome,
  award: Rules,
  route: Trip,
  findings: readings.Findings,
) -> Bool {
  report.summarizes(outcome.lines, route, findings)
    and are_outlines_of(findings.outlines, route)
    and are_certain_stopovers(findings.stopovers, route)
    and report.flags_each_wrong_x(outcome.lines, route)
    and (every rule: breaches.Rule {
      report.names_as_broken(outcome.lines, rule) == always_breaks(rule, award, route)
        and report.names_as_at_risk(outcome.lines, rule)
          == (may_break(rule, award, route) and not always_breaks(rule, award, route))
    })
    and report.ends_with_verdict(outcome.lines, findings.verdict)
    and is_verdict_on(findings.verdict, award, route)
    and outcome.exit_code
      == if is_always_valid(award, route) { 0 } else if may_be_valid(award, route) { 4 } else { 1 }
}

fn exit_code_for(verdict: readings.Verdict) -> u8 {
  match verdict {
    :valid => 0
    :broken | :never_valid => 1
    :undecided(_) => 4
  }
}

pub fn judge(flights: [Flight], world: Airports, award: Rules) -> Outcome {
  require not flights.is_empty()
  claim succeeds
    == (timetable.legs_for(flights, world) returns flown
      and not refusals.are_all_in(flown[0].origin.name, flights, world)
      and (every leg in flown { not overruns.must_take_too_long(leg) })
      and Trip(flown, 1h * award.max_connection_hours).stops.count(stop => stop.kind == :unsettled)
        <= 10)
  claim if succeeds {
    route = Trip(timetable.legs_for(flights, world), 1h * award.max_connection_hours)
    is_outcome_for(result, award, route, readings.check_all(award, route))
      and result.lines[0]
        == report.Line { label: :routing, value: routing.format(route.standard_flights()) }
  }

  route = refusals.accept(flights, world, award.max_connection())
  findings = readings.check_all(award, route)
  Outcome {
    lines: report.lines(route, findings, award.program),
    exit_code: exit_code_for(findings.verdict),
  }
}
