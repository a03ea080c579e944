// A shift's messages, numbered from 1 in the order of the file, and the signals among them.
import ./alert { Alert, Outcome, Unreadable }
import ./run_rules { Rule }
import ./zones { Side }

pub data Point { message: Size, alert: Alert }
pub data Skipped { message: Size, email: Unreadable }
pub data Signal { rule: Rule, side: Side, points: List<Point> } where points.size > 0

pub type Shift { pub readonly points: List<Point> = [], pub readonly skipped: List<Skipped> = [] }
  // Every message is a point or is skipped as unreadable, and only once.
  claim every number: Int {
    @points.count(point => point.message == number) + @skipped.count(skip => skip.message == number)
      == if 1 <= number <= @points.size + @skipped.size { 1 } else { 0 }
  }
  // The points are in the order of their messages.
  claim every point in @points { point.message <= @points.size + @skipped.size }
  claim every at in 1..@points.size { @points[at - 1].message < @points[at].message }

pub fn Shift.new() -> Shift { Shift {} }

pub fn Shift.message_count(self) -> Size { @points.size + @skipped.size }

// Records what came of the file's next message.
pub fn Shift.add(edit self, take outcome: Outcome) {
  claim match old outcome {
    :point(alert) => @points.size == (old @points).size + 1
      and @points.last()?.alert == alert
      and @points[..@points.size - 1] == old @points
      and @skipped == old @skipped
    :unreadable(email) => @skipped.size == (old @skipped).size + 1
      and @skipped.last()?.email == email
      and @skipped[..@skipped.size - 1] == old @skipped
      and @points == old @points
  }

  message = @message_count() + 1
  match take outcome {
    :point(alert) => @points.push(Point { message, alert })
    :unreadable(email) => @skipped.push(Skipped { message, email })
  }
}

// Returns the signals of every chart, in the order in which they were completed, and then by rule.
pub fn Shift.signals(self) -> List<Signal> {
  var signals = List<Signal>()
  for _, points in @points.group_by(point => point.alert.chart) {
    signals.append(chart_signals(points))
  }

  signals.sort_by(signal => (signal.points[signal.points.size - 1].message, signal.rule.number))
  signals
}

fn chart_signals(points: [Point]) -> List<Signal> {
  chart = points.map(point => point.alert.subgroup.zone())
  var signals = List<Signal>()
  for rule in Rule.all {
    for side in Side.all {
      for found in run_rules.find_signals(rule, side, chart) {
        signals.push(Signal { rule, side, points: found.map(at => points[at]) })
      }
    }
  }

  signals
}
