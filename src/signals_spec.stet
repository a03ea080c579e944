// What it means for signals to be right. It's kept apart from the code that finds them, so that a
// slip in either is caught.
part of signals

// What it means for these points, of all that were plotted so far, to break a rule. It's
// written from the spec, and uses neither the table of rules nor the zones.
spec fn breaks(plotted: [Point], rule: Rule, side: Side, points: [Point]) -> Bool {
  match rule {
    :one_point => is_cluster(plotted, points, 1, 1) and are_past(points, side, 3)
    :two_of_three => is_cluster(plotted, points, 2, 3) and are_past(points, side, 2)
    :four_of_five => is_cluster(plotted, points, 4, 5) and are_past(points, side, 1)
    :eight_in_a_row => is_cluster(plotted, points, 8, 8) and are_past(points, side, 0)
  }
}

// The points are `count` out of `out_of` in a row on one chart.
spec fn is_cluster(plotted: [Point], points: [Point], count: Int, out_of: Int) -> Bool {
  points.size == count > 0
    and is_one_chart(points)
    and (every point in points { plotted.has(point) })
    and position(plotted, points[count - 1]) - position(plotted, points[0]) < out_of
}

// How many points came before this one on its own chart.
spec fn position(plotted: [Point], point: Point) -> Int {
  plotted.count(other => other.alert.chart == point.alert.chart and other.place < point.place)
}

spec fn are_past(points: [Point], side: Side, sigmas: Sigmas) -> Bool {
  every point in points { point.alert.subgroup.is_past(side, sigmas) }
}

// The points have the same sender and chart name, and are in order of arrival.
spec fn is_one_chart(points: [Point]) -> Bool {
  is_in_arrival_order(points)
    and every point in points { point.alert.chart == points[0].alert.chart }
}

// A signal is complete at its last point.
spec fn last_place(signal: Signal) -> Place { signal.points[signal.points.size - 1].place }

spec fn are_real(signals: [Signal], plotted: [Point]) -> Bool {
  every signal in signals { breaks(plotted, signal.rule, signal.side, signal.points) }
}

spec fn share_no_point(signals: [Signal]) -> Bool {
  every later in 0..signals.size {
    every earlier in 0..later { are_apart(signals[earlier], signals[later]) }
  }
}

spec fn are_apart(a: Signal, b: Signal) -> Bool {
  a.rule != b.rule or every x in a.points {
    every y in b.points { x.place != y.place }
  }
}

// If the run's points break its rule, the first of them is in a signal of that rule, which is
// complete by the last of them.
spec fn covers(signals: [Signal], plotted: [Point], run: Signal) -> Bool {
  not breaks(plotted, run.rule, run.side, run.points) or any signal in signals {
    signal.rule == run.rule
      and signal.side == run.side
      and signal.points.has(run.points[0])
      and last_place(signal) <= last_place(run)
  }
}

spec fn are_in_order(a: Signal, b: Signal) -> Bool {
  last_place(a) < last_place(b) or (last_place(a) == last_place(b) and Int(a.rule) <= Int(b.rule))
}
