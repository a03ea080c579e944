// Finds the signals among a shift's points and those of the shifts before it. signals_spec.stet
// says what the claims' terms mean.
part signals_spec, proofs/charts, proofs/carrying

import ./alert { Chart }
import ./run_rules { Rule }
import ./shift { Place, Point, Shift, is_in_arrival_order }
import ./zones { Side, Sigmas, Zone }

pub data Signal { rule: Rule, side: Side, points: List<Point> } where points.size > 0

// The claims have `last_place` for this, so that they don't rely on the code that they check.
fn Signal.end(self) -> Place { @points[@points.size - 1].place }

// Returns the signals whose last point is in this shift.
pub fn signals_of(shift: Shift) -> List<Signal> {
  claim result == all_signals(shift).filter(signal => last_place(signal).shift == shift.number)

  var signals = all_signals(shift)
  signals.retain(signal => signal.end().shift == shift.number)
  signals
}

// Whether the signals up to this shift are just those of `other`, less the ones that end in
// `withdrawn`.
pub fn has_signals_of(shift: Shift, other: Shift, withdrawn: Size) -> Bool {
  claim result
    == (all_signals(shift)
      == all_signals(other).filter(signal => last_place(signal).shift != withdrawn))

  var kept = all_signals(other)
  kept.retain(signal => signal.end().shift != withdrawn)
  all_signals(shift) == kept
}

// Returns the signals of every chart, in the order in which they were completed, and then by rule.
// Those of earlier shifts are found again, since they say which points are used up.
fn all_signals(shift: Shift) -> List<Signal> {
  // Every signal is real, and names its points in order of arrival.
  claim are_real(result, shift.points)

  // No message is in two signals of the same rule, even on different sides.
  claim share_no_point(result)

  // No signal is missed or late, on any chart.
  claim every run: Signal { covers(result, shift.points, run) }

  // The signals are in the order of their last points, and then by rule.
  claim every at in 1..result.size { are_in_order(result[at - 1], result[at]) }

  var signals = List<Signal>()
  charts = shift.points.group_by(point => point.alert.chart)
  for chart, points in charts {
    invariant are_real(signals, shift.points) and share_no_point(signals)
    invariant every signal in signals { not _rest.has(signal.points[0].alert.chart) }
    invariant every run: Signal {
      _rest.has(run.points[0].alert.chart) or covers(signals, shift.points, run)
    }

    prove identical(points, on_chart(shift.points, chart))
    proof chart_is_in_order(shift.points, chart)
    found = chart_signals(points)
    proof chart_signals_hold_overall(shift.points, chart, found)
    proof apart_signals_join(shift.points, signals, found)
    signals.append(found)
  }

  signals.sort_by(signal => (signal.end(), signal.rule.number))
  signals
}

fn chart_signals(points: [Point]) -> List<Signal> {
  proved require is_one_chart(points)
  claim are_real(result, points) and share_no_point(result)
  claim every run: Signal { covers(result, points, run) }

  zones = points.map(point => point.alert.subgroup.zone())
  var signals = List<Signal>()
  for at, rule in Rule.all {
    invariant are_real(signals, points) and share_no_point(signals)
    invariant every signal in signals { Int(signal.rule) < at }
    invariant every run: Signal { Int(run.rule) >= at or covers(signals, points, run) }

    above = rule_signals(rule, :above, points, zones)
    below = rule_signals(rule, :below, points, zones)
    proof apart_signals_join(points, above, below)
    signals.append(above)
    signals.append(below)
  }

  signals
}

fn rule_signals(rule: Rule, side: Side, points: [Point], zones: [Zone]) -> List<Signal> {
  proved require is_one_chart(points) and are_zones_of(zones, points)
  claim every signal in result { signal.rule == rule and signal.side == side }
  claim are_real(result, points) and share_no_point(result)
  claim every run: Signal {
    if run.rule == rule and run.side == side { covers(result, points, run) }
  }

  found = run_rules.find_signals(rule, side, zones)
  signals = found.map(indexes => Signal { rule, side, points: indexes.map(at => points[at]) })
  prove every at in 0..signals.size { breaks(points, rule, side, signals[at].points) } by {
    indexes_break_alike(points, zones, rule, side, found[at], signals[at].points)
  }

  prove every run: Signal {
    if run.rule == rule and run.side == side { covers(signals, points, run) }
  } by {
    run_is_found(points, zones, found, signals, run)
  }

  signals
}
