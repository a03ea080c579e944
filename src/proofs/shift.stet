// Lemmas that carry what's proved of one chart's zones over to a whole shift's messages.
part of shift

spec fn on_chart(plotted: [Point], chart: Chart) -> [Point] {
  plotted.filter(point => point.alert.chart == chart)
}

spec fn are_zones_of(chart: [Zone], points: [Point]) -> Bool {
  chart.size == points.size and every at in 0..points.size {
    every side: Side {
      every sigmas: Sigmas {
        chart[at].is_beyond(side, sigmas) == points[at].alert.subgroup.is_past(side, sigmas)
      }
    }
  }
}

spec fn are_at(named: [Point], points: [Point], indexes: [Size]) -> Bool {
  named.size == indexes.size and every at in 0..indexes.size {
    indexes[at] < points.size and named[at] == points[indexes[at]]
  }
}

proof fn chart_is_in_order(plotted: [Point], chart: Chart) {
  require is_in_file_order(plotted)
  claim is_one_chart(on_chart(plotted, chart))
}

// In a list of just one chart's points, a point's position is its index.
proof fn position_is_index(points: [Point], at: Int) {
  require is_one_chart(points), 0 <= at < points.size
  claim position(points, points[at]) == at
}

// Indexes break a rule just when the points at those indexes do.
proof fn indexes_break_alike(
  points: [Point],
  chart: [Zone],
  rule: Rule,
  side: Side,
  indexes: [Size],
  named: [Point],
) {
  require is_one_chart(points), are_zones_of(chart, points), are_at(named, points, indexes)
  claim run_rules.breaks(rule, side, chart, indexes) == breaks(points, rule, side, named)

  if indexes.size > 0 {
    position_is_index(points, indexes[0])
    position_is_index(points, indexes[indexes.size - 1])
  }
}

proof fn other_charts_are_ignored(
  plotted: [Point],
  chart: Chart,
  rule: Rule,
  side: Side,
  points: [Point],
) {
  claim breaks(on_chart(plotted, chart), rule, side, points)
    == (breaks(plotted, rule, side, points) and points[0].alert.chart == chart)
}

// A message is on just one chart, and on just one side of its center line.
proof fn charts_and_sides_are_apart(plotted: [Point], a: Signal, b: Signal) {
  require is_in_file_order(plotted)
  require breaks(plotted, a.rule, a.side, a.points), breaks(plotted, b.rule, b.side, b.points)
  require a.side != b.side or a.points[0].alert.chart != b.points[0].alert.chart
  claim are_apart(a, b)
}
