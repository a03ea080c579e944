// A shift's messages, numbered from 1 in the order of the file, and the signals among them and the
// points of the shifts before it.
part proofs/shift, proofs/carrying

import ./alert { Alert, Chart, Identity, Outcome, Unreadable }
import ./copy_wording
import ./run_rules { Rule }
import ./zones { Side, Sigmas, Zone }

pub data Place { shift: Size, message: Size }
pub Place is Ordered

pub data Point { place: Place, alert: Alert }
pub data Skipped { message: Size, email: Unreadable }
pub data Signal { rule: Rule, side: Side, points: List<Point> } where points.size > 0

fn Signal.end(self) -> Place { @points[@points.size - 1].place }

// The first `carried` of the points are those of earlier shifts. `originals` has the place of each
// point that could be copied.
pub type Shift {
  pub readonly number: Size,
  pub readonly points: List<Point> = [],
  pub readonly carried: Size = 0,
  pub readonly skipped: List<Skipped> = [],
  originals: Map<Identity, Place> = Map(),
}
  claim @carried <= @points.size
  claim every at, point in @points {
    if at < @carried { point.place.shift < @number } else { point.place.shift == @number }
  }
  // Every message is a point or is skipped as unreadable, and only once.
  claim every message: Int {
    @points.count(point => point.place.shift == @number and point.place.message == message)
        + @skipped.count(skip => skip.message == message)
      == if 1 <= message <= @points.size - @carried + @skipped.size { 1 } else { 0 }
  }
  // The points are in the order of their shifts, and then of their messages.
  claim every point in @points {
    point.place.shift < @number or point.place.message <= @points.size - @carried + @skipped.size
  }
  claim is_in_file_order(@points)
  claim has_no_copies(@points)
  claim are_originals(@originals, @points)

pub fn Shift.new() -> Shift { Shift { number: 1 } }

// Starts a shift that carries on from these points. Returns none if earlier shifts can't have left
// them.
pub fn Shift.after(take earlier: List<Point>, number: Size) -> Shift? {
  claim if result is some(shift) {
    shift.number == number and shift.points == old earlier and shift.message_count() == 0
  }

  var originals = Map<Identity, Place>()
  for at, point in earlier {
    invariant is_in_file_order(earlier[..at]) and has_no_copies(earlier[..at])
    invariant are_originals(originals, earlier[..at])

    if point.place.shift >= number { return none }
    if at > 0 and earlier[at - 1].place >= point.place { return none }
    if point.alert.identity() is some(identity) {
      if originals.has(identity) { return none }
      originals[identity] = point.place
    }
  }

  Shift { number, carried: earlier.size, points: earlier, originals }
}

pub fn Shift.own_points(self) -> [Point] { @points[@carried..] }

pub fn Shift.message_count(self) -> Size { @points.size - @carried + @skipped.size }

// Records what came of the file's next message.
pub fn Shift.add(edit self, take outcome: Outcome) {
  claim @has_start_of(old self)

  // An alert is a point unless it's a copy of one. A copy leaves the points as they were.
  claim match old outcome {
    :point(alert) => if (old @points).any(point => is_copy(alert, point.alert)) {
      any point in @points {
        is_copy(alert, point.alert)
          and @adds_skipped(old self, copy_notice(alert, point.place, @number))
      }
    } else {
      @adds_point(old self, alert)
    }
    :unreadable(email) => @adds_skipped(old self, email)
  }

  message = @message_count() + 1
  place = Place { shift: @number, message }
  match take outcome {
    :point(alert) => {
      if alert.identity() is some(identity) {
        if @originals.get(identity) is some(original) {
          @skipped.push(Skipped { message, email: copy_notice(alert, original, @number) })
          return
        }

        @originals[identity] = place
      }

      @points.push(Point { place, alert })
    }
    :unreadable(email) => @skipped.push(Skipped { message, email })
  }
}

fn copy_notice(alert: Alert, original: Place, current_shift: Size) -> Unreadable {
  reason = copy_wording.reason(original.shift, original.message, current_shift)
  Unreadable { subject: alert.subject, reason }
}

// The two have the same number, and carry on from the same points.
pub spec fn Shift.has_start_of(self, other: Shift) -> Bool {
  @number == other.number and @points[..@carried] == other.points[..other.carried]
}

spec fn Shift.is_own(self, point: Point) -> Bool { point.place.shift == @number }

spec fn is_copy(alert: Alert, earlier: Alert) -> Bool {
  alert.identity() is not none and alert.identity() == earlier.identity()
}

spec fn has_no_copies(points: [Point]) -> Bool {
  every later in 0..points.size {
    every earlier in 0..later { not is_copy(points[later].alert, points[earlier].alert) }
  }
}

// `originals` has every point that has an identity, and nothing else.
spec fn are_originals(originals: Map<Identity, Place>, points: [Point]) -> Bool {
  (every point in points {
    if point.alert.identity() is some(identity) { originals.get(identity) == point.place }
  })
    and every identity, place in originals {
      any point in points { point.place == place and point.alert.identity() == identity }
    }
}

spec fn Shift.adds_point(self, before: Shift, alert: Alert) -> Bool {
  @points.size == before.points.size + 1
    and @points.last()?.alert == alert
    and @points[..@points.size - 1] == before.points
    and @skipped == before.skipped
}

spec fn Shift.adds_skipped(self, before: Shift, email: Unreadable) -> Bool {
  @skipped.size == before.skipped.size + 1
    and @skipped.last()?.email == email
    and @skipped[..@skipped.size - 1] == before.skipped
    and @points == before.points
}

// Returns the signals whose last point is in this shift.
pub fn Shift.signals(self) -> List<Signal> {
  claim result == @all_signals().filter(signal => @is_own(signal.points[signal.points.size - 1]))

  var signals = @all_signals()
  signals.retain(signal => signal.end().shift == @number)
  signals
}

// Whether the signals so far are just those of `other`, less the ones that end in `withdrawn`.
pub fn Shift.has_signals_of(self, other: Shift, withdrawn: Size) -> Bool {
  claim result
    == (@all_signals()
      == other.all_signals().filter(signal => last_place(signal).shift != withdrawn))

  var kept = other.all_signals()
  kept.retain(signal => signal.end().shift != withdrawn)
  @all_signals() == kept
}

// Returns the signals of every chart, in the order in which they were completed, and then by rule.
// Those of earlier shifts are found again, since they say which points are used up.
fn Shift.all_signals(self) -> List<Signal> {
  // Every signal is real, and names its points in the order of the file.
  claim are_real(result, @points)

  // No message is in two signals of the same rule, even on different sides.
  claim share_no_point(result)

  // No signal is missed or late, on any chart.
  claim every run: Signal { covers(result, @points, run) }

  // The signals are in the order of their last points, and then by rule.
  claim every at in 1..result.size { are_in_order(result[at - 1], result[at]) }

  var signals = List<Signal>()
  charts = @points.group_by(point => point.alert.chart)
  for chart, points in charts {
    invariant are_real(signals, @points) and share_no_point(signals)
    invariant every signal in signals { not _rest.has(signal.points[0].alert.chart) }
    invariant every run: Signal {
      _rest.has(run.points[0].alert.chart) or covers(signals, @points, run)
    }

    prove identical(points, on_chart(@points, chart))
    proof chart_is_in_order(@points, chart)
    found = chart_signals(points)
    proof chart_signals_hold_in_shift(@points, chart, found)
    proof apart_signals_join(@points, signals, found)
    signals.append(found)
  }

  signals.sort_by(signal => (signal.end(), signal.rule.number))
  signals
}

fn chart_signals(points: [Point]) -> List<Signal> {
  proved require is_one_chart(points)
  claim are_real(result, points) and share_no_point(result)
  claim every run: Signal { covers(result, points, run) }

  chart = points.map(point => point.alert.subgroup.zone())
  var signals = List<Signal>()
  for at, rule in Rule.all {
    invariant are_real(signals, points) and share_no_point(signals)
    invariant every signal in signals { Int(signal.rule) < at }
    invariant every run: Signal { Int(run.rule) >= at or covers(signals, points, run) }

    above = rule_signals(rule, :above, points, chart)
    below = rule_signals(rule, :below, points, chart)
    proof apart_signals_join(points, above, below)
    signals.append(above)
    signals.append(below)
  }

  signals
}

fn rule_signals(rule: Rule, side: Side, points: [Point], chart: [Zone]) -> List<Signal> {
  proved require is_one_chart(points) and are_zones_of(chart, points)
  claim every signal in result { signal.rule == rule and signal.side == side }
  claim are_real(result, points) and share_no_point(result)
  claim every run: Signal {
    if run.rule == rule and run.side == side { covers(result, points, run) }
  }

  found = run_rules.find_signals(rule, side, chart)
  signals = found.map(indexes => Signal { rule, side, points: indexes.map(at => points[at]) })
  prove every at in 0..signals.size { breaks(points, rule, side, signals[at].points) } by {
    indexes_break_alike(points, chart, rule, side, found[at], signals[at].points)
  }

  prove every run: Signal {
    if run.rule == rule and run.side == side { covers(signals, points, run) }
  } by {
    run_is_found(points, chart, found, signals, run)
  }

  signals
}

// What it means for these points, of all that were plotted in a shift, to break a rule. It's
// written from the spec, and uses neither the table of rules nor the zones.
spec fn breaks(plotted: [Point], rule: Rule, side: Side, points: [Point]) -> Bool {
  match rule {
    :one_point => is_cluster(plotted, points, 1, 1) and are_past(points, side, 3)
    :two_of_three => is_cluster(plotted, points, 2, 3) and are_past(points, side, 2)
    :four_of_five => is_cluster(plotted, points, 4, 5) and are_past(points, side, 1)
    :eight_in_a_row => is_cluster(plotted, points, 8, 8) and are_past(points, side, 0)
  }
}

// The points are `count` out of `out_of` in a row on one chart.
spec fn is_cluster(plotted: [Point], points: [Point], count: Int, out_of: Int) -> Bool {
  points.size == count > 0
    and is_one_chart(points)
    and (every point in points { plotted.has(point) })
    and position(plotted, points[count - 1]) - position(plotted, points[0]) < out_of
}

// How many points came before this one on its own chart.
spec fn position(plotted: [Point], point: Point) -> Int {
  plotted.count(other => other.alert.chart == point.alert.chart and other.place < point.place)
}

spec fn are_past(points: [Point], side: Side, sigmas: Sigmas) -> Bool {
  every point in points { point.alert.subgroup.is_past(side, sigmas) }
}

// The points have the same sender and chart name, and are in the order of the file.
spec fn is_one_chart(points: [Point]) -> Bool {
  is_in_file_order(points) and every point in points { point.alert.chart == points[0].alert.chart }
}

spec fn is_in_file_order(points: [Point]) -> Bool {
  every later in 0..points.size {
    every earlier in 0..later { points[earlier].place < points[later].place }
  }
}

spec fn are_real(signals: [Signal], plotted: [Point]) -> Bool {
  every signal in signals { breaks(plotted, signal.rule, signal.side, signal.points) }
}

spec fn share_no_point(signals: [Signal]) -> Bool {
  every later in 0..signals.size {
    every earlier in 0..later { are_apart(signals[earlier], signals[later]) }
  }
}

spec fn are_apart(a: Signal, b: Signal) -> Bool {
  a.rule != b.rule or every x in a.points {
    every y in b.points { x.place != y.place }
  }
}

// If the run's points break its rule, the first of them is in a signal of that rule, which is
// complete by the last of them.
spec fn covers(signals: [Signal], plotted: [Point], run: Signal) -> Bool {
  not breaks(plotted, run.rule, run.side, run.points) or any signal in signals {
    signal.rule == run.rule
      and signal.side == run.side
      and signal.points.has(run.points[0])
      and signal.points[signal.points.size - 1].place <= run.points[run.points.size - 1].place
  }
}

spec fn are_in_order(a: Signal, b: Signal) -> Bool {
  a_end = a.points[a.points.size - 1].place
  b_end = b.points[b.points.size - 1].place
  a_end < b_end or (a_end == b_end and Int(a.rule) <= Int(b.rule))
}
