// The four Western Electric run rules, for one chart. A point is an index into the chart's zones,
// which are in order of arrival.
import ./zones { Side, Sigmas, Zone }

type RunLength = Int where 1 <= it <= 8

// A rule is broken when `needed` of `window` points in a row are beyond `sigmas`, on one side.
pub table Rule   | number: Int | needed: RunLength | window: RunLength | sigmas: Sigmas | title: Str {
  one_point      | 1           | 1                 | 1                 | 3              | "one point beyond 3 sigma"
  two_of_three   | 2           | 2                 | 3                 | 2              | "two of three beyond 2 sigma"
  four_of_five   | 3           | 4                 | 5                 | 1              | "four of five beyond 1 sigma"
  eight_in_a_row | 4           | 8                 | 8                 | 0              | "eight in a row"
}

// Returns the points of each signal of this rule on this side.
pub fn find_signals(rule: Rule, side: Side, zones: [Zone]) -> List<List<Size>> {
  // Every signal is real, and names its points in order.
  claim every signal in result { breaks(rule, side, zones, signal) }

  // Each signal is over before the next begins, so no point is in two of them.
  claim every later in 0..result.size {
    every earlier in 0..later {
      every a in result[earlier] {
        every b in result[later] { a < b }
      }
    }
  }

  // No signal is missed or late.
  claim misses_nothing(result, rule, side, zones)

  outliers = points_beyond(zones, side, rule.sigmas)
  var signals = List<List<Size>>(), next = 0
  while next + rule.needed <= outliers.size {
    invariant every at in 0..next {
      if starts_cluster(outliers, at, rule) {
        is_signaled(signals, outliers[at], outliers[at + rule.needed - 1])
      }
    }

    end = next + rule.needed
    if outliers[end - 1] - outliers[next] < rule.window {
      signals.push(outliers[next..end])
      next = end  // These points are used up.
    } else {
      next += 1
    }
  }

  prove every points: List<Size> {
    if breaks(rule, side, zones, points) {
      is_signaled(signals, points[0], points[points.size - 1])
    }
  } by {
    if breaks(rule, side, zones, points) {
      // The first point is an outlier, and it starts a cluster with the outliers right after it.
      prove outliers.has(points[0])
      at = outliers.find(points[0]) else 0
      neighbors_are_closest(outliers, at, points, rule.needed - 1)
      prove starts_cluster(outliers, at, rule)  // So the loop's invariant applies to it.
    }
  }

  signals
}

fn points_beyond(zones: [Zone], side: Side, sigmas: Sigmas) -> List<Size> {
  claim is_rising(result)
  claim every point in result { point < zones.size and zones[point].is_beyond(side, sigmas) }
  claim every point in 0..zones.size {
    if zones[point].is_beyond(side, sigmas) { result.has(point) }
  }

  var points = List<Size>()
  for point, zone in zones {
    if zone.is_beyond(side, sigmas) { points.push(point) }
  }

  points
}

// What it means for these points to break a rule. The numbers are the spec's, and are kept apart
// from the table's so that a slip in either is caught.
pub spec fn breaks(rule: Rule, side: Side, zones: [Zone], points: [Size]) -> Bool {
  match rule {
    :one_point => is_cluster(points, 1, 1) and are_beyond(zones, points, side, 3)
    :two_of_three => is_cluster(points, 2, 3) and are_beyond(zones, points, side, 2)
    :four_of_five => is_cluster(points, 4, 5) and are_beyond(zones, points, side, 1)
    :eight_in_a_row => is_cluster(points, 8, 8) and are_beyond(zones, points, side, 0)
  }
}

spec fn is_cluster(points: [Size], count: RunLength, out_of: Int) -> Bool {
  points.size == count and is_rising(points) and points[count - 1] - points[0] < out_of
}

spec fn are_beyond(zones: [Zone], points: [Size], side: Side, sigmas: Sigmas) -> Bool {
  every point in points { point < zones.size and zones[point].is_beyond(side, sigmas) }
}

spec fn is_rising(points: [Size]) -> Bool {
  every later in 0..points.size {
    every earlier in 0..later { points[earlier] < points[later] }
  }
}

// Of any points that break the rule, the first is in a signal that's complete by the last.
pub spec fn misses_nothing(signals: [List<Size>], rule: Rule, side: Side, zones: [Zone]) -> Bool {
  every points: List<Size> {
    if breaks(rule, side, zones, points) {
      is_signaled(signals, points[0], points[points.size - 1])
    }
  }
}

pub spec fn is_signaled(signals: [List<Size>], point: Size, deadline: Size) -> Bool {
  any signal in signals { signal.has(point) and signal[signal.size - 1] <= deadline }
}

spec fn starts_cluster(outliers: [Size], at: Int, rule: Rule) -> Bool {
  0 <= at <= outliers.size - rule.needed
    and outliers[at + rule.needed - 1] - outliers[at] < rule.window
}

// Points that skip some outliers spread at least as far as neighboring outliers do, which is why
// `find_signals` only has to try neighbors.
proof fn neighbors_are_closest(outliers: [Size], at: Int, points: [Size], step: Int) {
  require is_rising(outliers), is_rising(points), every point in points { outliers.has(point) }
  require 0 <= step < points.size, 0 <= at < outliers.size, outliers[at] == points[0]
  claim at + step < outliers.size and outliers[at + step] <= points[step]

  if step > 0 { neighbors_are_closest(outliers, at, points, step - 1) }
}
