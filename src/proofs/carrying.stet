// Lemmas that show that it doesn't matter where the shifts divide the points. Signals that are
// real, share no point and miss nothing can be chosen in just one way, whatever points come later.
part of signals

// A shift has just those signals, of all the points up to any later shift, that end in it.
pub proof fn later_shifts_agree(shift: Shift, later: Shift) {
  require continues(later.points, shift.points, shift.number)
  claim every signal: Signal {
    signals_of(shift).has(signal)
      == (all_signals(later).has(signal) and last_place(signal).shift == shift.number)
  }

  if all_signals(shift) returns own and all_signals(later) returns joined {
    still_right(later.points, shift.points, shift.number, own)
    agree_in_first(later.points, shift.points, shift.number, own, joined)
  }
}

// `plotted` has these points, and then only those of shifts after `number`.
spec fn continues(plotted: [Point], first: [Point], number: Int) -> Bool {
  first.size <= plotted.size
    and plotted[..first.size] == first
    and every at, point in plotted { (point.place.shift <= number) == (at < first.size) }
}

// The signals are real and share no point, and miss nothing up to the end of this shift.
spec fn are_right_until(signals: [Signal], plotted: [Point], number: Int) -> Bool {
  are_real(signals, plotted) and share_no_point(signals) and every run: Signal {
    if last_place(run).shift <= number { covers(signals, plotted, run) }
  }
}

proof fn later_points_are_ignored(plotted: [Point], first: [Point], number: Int, run: Signal) {
  require is_in_arrival_order(plotted), continues(plotted, first, number)
  claim breaks(first, run.rule, run.side, run.points)
    == (breaks(plotted, run.rule, run.side, run.points) and last_place(run).shift <= number)

  prove every point in first { position(plotted, point) == position(first, point) } by {
    prove plotted == first + plotted[first.size..]
    prove position(plotted[first.size..], point) == 0
  }
}

proof fn still_right(plotted: [Point], first: [Point], number: Int, signals: [Signal]) {
  require is_in_arrival_order(plotted), continues(plotted, first, number)
  require are_real(signals, first), share_no_point(signals)
  require every run: Signal { covers(signals, first, run) }
  claim are_right_until(signals, plotted, number)

  prove every signal in signals { breaks(plotted, signal.rule, signal.side, signal.points) } by {
    later_points_are_ignored(plotted, first, number, signal)
  }
}

proof fn agree_in_first(plotted: [Point], first: [Point], number: Int, a: [Signal], b: [Signal]) {
  require is_in_arrival_order(plotted), continues(plotted, first, number)
  require are_right_until(a, plotted, number), are_right_until(b, plotted, number)
  claim every signal: Signal {
    if last_place(signal).shift <= number { a.has(signal) == b.has(signal) }
  }

  agree_before(plotted, number, a, b, first.size)
  prove every signal in a {
    if last_place(signal).shift <= number { b.has(signal) }
  } by {
    last_point_is_plotted(plotted, signal)
  }

  prove every signal in b {
    if last_place(signal).shift <= number { a.has(signal) }
  } by {
    last_point_is_plotted(plotted, signal)
  }
}

proof fn last_point_is_plotted(plotted: [Point], signal: Signal) {
  require breaks(plotted, signal.rule, signal.side, signal.points)
  claim plotted.has(signal.points[signal.points.size - 1])
}

// Each of `a`'s signals that ends at one of the first `count` points is one of `b`'s.
spec fn are_among(a: [Signal], b: [Signal], plotted: [Point], count: Int) -> Bool {
  every signal in a {
    every at, point in plotted {
      if at < count and point.place == last_place(signal) { b.has(signal) }
    }
  }
}

proof fn agree_before(plotted: [Point], number: Int, a: [Signal], b: [Signal], count: Int) {
  require is_in_arrival_order(plotted), 0 <= count <= plotted.size
  require every at in 0..count { plotted[at].place.shift <= number }
  require are_right_until(a, plotted, number), are_right_until(b, plotted, number)
  claim are_among(a, b, plotted, count) and are_among(b, a, plotted, count)

  if count > 0 {
    agree_before(plotted, number, a, b, count - 1)
    end = plotted[count - 1].place
    prove agree_until(a, b, end) and agree_until(b, a, end)
    prove every signal in a {
      if last_place(signal) == end { b.has(signal) }
    } by {
      next_is_shared(plotted, number, a, b, signal)
    }

    // The same goes the other way round.
    prove every signal in b {
      if last_place(signal) == end { a.has(signal) }
    } by {
      next_is_shared(plotted, number, b, a, signal)
    }
  }
}

spec fn agree_until(a: [Signal], b: [Signal], end: Place) -> Bool {
  every signal in a {
    if last_place(signal) < end { b.has(signal) }
  }
}

// Whether `other` is of the same rule and side, and has the signal's first point and its last.
spec fn spans(other: Signal, signal: Signal) -> Bool {
  other.rule == signal.rule
    and other.side == signal.side
    and other.points.has(signal.points[0])
    and other.points[other.points.size - 1] == signal.points[signal.points.size - 1]
}

proof fn next_is_shared(plotted: [Point], number: Int, a: [Signal], b: [Signal], signal: Signal) {
  require is_in_arrival_order(plotted), a.has(signal), last_place(signal).shift <= number
  require are_right_until(a, plotted, number), are_right_until(b, plotted, number)
  require agree_until(a, b, last_place(signal)), agree_until(b, a, last_place(signal))
  claim b.has(signal)

  next_is_spanned(plotted, number, a, b, signal)
  other = b.first_where(candidate => spans(candidate, signal)) else signal
  next_is_spanned(plotted, number, b, a, other)
  third = a.first_where(candidate => spans(candidate, other)) else signal
  sharing_is_same(a, signal, third, signal.points[signal.points.size - 1])
  has_spanned_points(plotted, number, b, other, signal)
  has_spanned_points(plotted, number, a, signal, other)
  same_points_in_order(signal.points, other.points)
}

// Some signal of `b` has this one's first point. If it ended sooner, it would be in `a` as well.
proof fn next_is_spanned(plotted: [Point], number: Int, a: [Signal], b: [Signal], signal: Signal) {
  require is_in_arrival_order(plotted), a.has(signal), last_place(signal).shift <= number
  require are_right_until(a, plotted, number), are_right_until(b, plotted, number)
  require agree_until(b, a, last_place(signal))
  claim any other in b { spans(other, signal) }

  prove covers(b, plotted, signal)  // So one has its first point, and ends no later.
  prove every other in b {
    if other.rule == signal.rule and other.points.has(signal.points[0]) {
      last_place(other) >= last_place(signal)
    }
  } by {
    sharing_is_same(a, signal, other, signal.points[0])
  }

  // Two points that have one place are the same point.
  prove every other in b {
    if last_place(other) == last_place(signal) {
      other.points[other.points.size - 1] == signal.points[signal.points.size - 1]
    }
  } by {
    last_point_is_plotted(plotted, other)
    last_point_is_plotted(plotted, signal)
  }
}

proof fn sharing_is_same(signals: [Signal], a: Signal, b: Signal, point: Point) {
  require share_no_point(signals), signals.has(a), a.points.has(point)
  claim if signals.has(b) and a.rule == b.rule and b.points.has(point) { a == b }
}

proof fn has_spanned_points(
  plotted: [Point],
  number: Int,
  signals: [Signal],
  signal: Signal,
  run: Signal,
) {
  require is_in_arrival_order(plotted), are_right_until(signals, plotted, number)
  require signals.has(signal), last_place(signal).shift <= number
  require breaks(plotted, run.rule, run.side, run.points), spans(signal, run)
  claim every point in run.points { signal.points.has(point) } by {
    skips_no_point(plotted, number, signals, signal, point)
  }
}

proof fn same_points_in_order(a: [Point], b: [Point]) {
  require is_in_arrival_order(a), is_in_arrival_order(b), a.size == b.size
  require every point in a { b.has(point) }, every point in b { a.has(point) }
  claim a == b

  if a.size > 0 { same_points_in_order(a[1..], b[1..]) }
}

// A signal has every point between its ends that's past its boundary. If it skipped one, the rule
// would have been broken sooner.
proof fn skips_no_point(
  plotted: [Point],
  number: Int,
  signals: [Signal],
  signal: Signal,
  point: Point,
) {
  require is_in_arrival_order(plotted), are_right_until(signals, plotted, number)
  require signals.has(signal), last_place(signal).shift <= number
  require plotted.has(point), point.alert.chart == signal.points[0].alert.chart
  require point.alert.subgroup.is_past(signal.side, signal.rule.sigmas)
  require signal.points[0].place <= point.place <= last_place(signal)
  claim signal.points.has(point)

  if not signal.points.has(point) {
    points = signal.points
    at = points.find_where(other => point.place < other.place) else 0
    prove 0 < at < points.size and points[at - 1].place < point.place < points[at].place
    sooner = Signal { ..signal, points: points[..at] + [point] + points[at..points.size - 1] }
    prove is_in_arrival_order(sooner.points)
    prove last_place(sooner) < last_place(signal)
    prove position(plotted, sooner.points[points.size - 1])
      <= position(plotted, points[points.size - 1])
    prove breaks(plotted, sooner.rule, sooner.side, sooner.points)
    prove covers(signals, plotted, sooner)
  }
}
