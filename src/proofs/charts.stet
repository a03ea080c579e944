// Lemmas that carry what's proved of one chart's zones over to all the points that were plotted.
part of signals

spec fn on_chart(plotted: [Point], chart: Chart) -> [Point] {
  plotted.filter(point => point.alert.chart == chart)
}

spec fn are_zones_of(zones: [Zone], points: [Point]) -> Bool {
  zones.size == points.size and every at in 0..points.size {
    every side: Side {
      every sigmas: Sigmas {
        zones[at].is_beyond(side, sigmas) == points[at].alert.subgroup.is_past(side, sigmas)
      }
    }
  }
}

spec fn are_at(named: [Point], points: [Point], indexes: [Size]) -> Bool {
  named.size == indexes.size and every at in 0..indexes.size {
    indexes[at] < points.size and named[at] == points[indexes[at]]
  }
}

spec fn indexes_of(named: [Point], points: [Point]) -> [Size] {
  require points.size <= 1 << 48, every point in named { points.has(point) }
  claim are_at(named, points, result)

  named.map(point => points.find(point) else 0)
}

proof fn chart_is_in_order(plotted: [Point], chart: Chart) {
  require is_in_arrival_order(plotted)
  claim is_one_chart(on_chart(plotted, chart))
}

// In a list of just one chart's points, a point's position is its index.
proof fn position_is_index(points: [Point], at: Int) {
  require is_one_chart(points), 0 <= at < points.size
  claim position(points, points[at]) == at
}

// Indexes break a rule just when the points at those indexes do.
proof fn indexes_break_alike(
  points: [Point],
  zones: [Zone],
  rule: Rule,
  side: Side,
  indexes: [Size],
  named: [Point],
) {
  require is_one_chart(points), are_zones_of(zones, points), are_at(named, points, indexes)
  claim run_rules.breaks(rule, side, zones, indexes) == breaks(points, rule, side, named)

  if indexes.size > 0 {
    position_is_index(points, indexes[0])
    position_is_index(points, indexes[indexes.size - 1])
  }
}

proof fn other_charts_are_ignored(
  plotted: [Point],
  chart: Chart,
  rule: Rule,
  side: Side,
  points: [Point],
) {
  claim breaks(on_chart(plotted, chart), rule, side, points)
    == (breaks(plotted, rule, side, points) and points[0].alert.chart == chart)
}

// A message is on just one chart, and on just one side of its center line.
proof fn charts_and_sides_are_apart(plotted: [Point], a: Signal, b: Signal) {
  require is_in_arrival_order(plotted)
  require breaks(plotted, a.rule, a.side, a.points), breaks(plotted, b.rule, b.side, b.points)
  require a.side != b.side or a.points[0].alert.chart != b.points[0].alert.chart
  claim are_apart(a, b)
}

proof fn apart_signals_join(plotted: [Point], first: [Signal], second: [Signal]) {
  require is_in_arrival_order(plotted), are_real(first, plotted), are_real(second, plotted)
  require share_no_point(first), share_no_point(second)
  require every a in first {
    every b in second {
      a.side != b.side or a.points[0].alert.chart != b.points[0].alert.chart
    }
  }

  claim share_no_point(first + second)

  prove every a in first {
    every b in second { are_apart(a, b) }
  } by {
    charts_and_sides_are_apart(plotted, a, b)
  }
}

proof fn chart_signals_hold_overall(plotted: [Point], chart: Chart, signals: [Signal]) {
  require are_real(signals, on_chart(plotted, chart))
  require every run: Signal { covers(signals, on_chart(plotted, chart), run) }
  claim every signal in signals {
    breaks(plotted, signal.rule, signal.side, signal.points)
      and signal.points[0].alert.chart == chart
  } by {
    other_charts_are_ignored(plotted, chart, signal.rule, signal.side, signal.points)
  }

  claim every run: Signal {
    if run.points[0].alert.chart == chart { covers(signals, plotted, run) }
  }
}

// A run of points is also a run of indexes, which `find_signals` doesn't miss.
proof fn run_is_found(
  points: [Point],
  zones: [Zone],
  found: [List<Size>],
  signals: [Signal],
  run: Signal,
) {
  require is_one_chart(points), are_zones_of(zones, points), signals.size == found.size
  require points.size <= 1 << 48  // No list in the code is longer, so an index fits in a Size.
  require run_rules.misses_nothing(found, run.rule, run.side, zones)
  require every at in 0..signals.size {
    signals[at].rule == run.rule
      and signals[at].side == run.side
      and are_at(signals[at].points, points, found[at])
  }

  claim covers(signals, points, run)

  if breaks(points, run.rule, run.side, run.points) {
    indexes = indexes_of(run.points, points)
    indexes_break_alike(points, zones, run.rule, run.side, indexes, run.points)
  }
}
