// The text that the engineer reads.
import printf
import ./alert { Chart }
import ./shift { Point, Shift, Skipped }
import ./signals { Signal, signals_of }

// A finding is a signal or an unreadable email.
pub data Report { lines: List<Text>, has_findings: Bool }

pub fn Report.of(shift: Shift) -> Report {
  signals = signals_of(shift)
  has_findings = not (signals.is_empty() and shift.skipped.is_empty())
  Report { lines: lines(shift, signals), has_findings }
}

fn lines(shift: Shift, signals: [Signal]) -> List<Text> {
  // Each signal has its heading, and right below that a line for each of its points.
  claim every at, signal in signals { shows(result, line_count(signals[..at]), heading(signal)) }
  claim every at, signal in signals {
    every row, point in signal.points {
      shows(result, line_count(signals[..at]) + 1 + row, point_line(point, shift.number))
    }
  }

  // Each unreadable email has a line after those.
  claim every row, skipped in shift.skipped {
    shows(result, line_count(signals) + 1 + row, skipped_line(skipped))
  }

  var report = List<Text>()
  for at, signal in signals {
    invariant report.size == line_count(signals[..at])
    invariant every done in 0..at {
      has_at(report, line_count(signals[..done]), heading(signals[done]))
    }

    invariant every done in 0..at {
      every row, point in signals[done].points {
        has_at(report, line_count(signals[..done]) + 1 + row, point_line(point, shift.number))
      }
    }

    report.push(heading(signal))
    report.append(signal.points.map(point => point_line(point, shift.number)))
    report.push("")
  }

  if not shift.skipped.is_empty() {
    report.push("Unreadable emails")
    report.append(shift.skipped.map(skipped_line))
    report.push("")
  }

  report.push(summary(shift, signals.size))

  // Text from an email mustn't forge a line of the report, or send commands to the terminal.
  report.map(line => printf.replace_control_chars(line))
}

// A signal takes a heading, a line for each point and a blank line.
spec fn line_count(signals: [Signal]) -> Int { signals.sum(signal => signal.points.size + 2) }

spec fn has_at(report: [Text], at: Int, line: Text) -> Bool {
  0 <= at < report.size and report[at] == line
}

spec fn shows(report: [Text], at: Int, line: Text) -> Bool {
  0 <= at < report.size and report[at] == printf.replace_control_chars(line)
}

fn heading(signal: Signal) -> Text {
  chart = chart_title(signal.points[0].alert.chart)
  "Rule {signal.rule.number}: {signal.rule.title}, {signal.side.name} the center line, on {chart}"
}

fn chart_title(chart: Chart) -> Text {
  sender = if chart.sender.is_empty() { "an unknown sender" } else { chart.sender }
  if chart.name is some(name) { "{name} from {sender}" } else { "the chart from {sender}" }
}

fn point_line(point: Point, current_shift: Size) -> Text {
  subgroup = point.alert.subgroup
  label = point.alert.label.map(name => ", subgroup {name}") else ""
  limits = "center line {subgroup.center_line.text()}, sigma {subgroup.sigma.text()}"
  shift = if point.place.shift == current_shift { "" } else { "shift {point.place.shift}, " }
  "  {shift}message {point.place.message}{label}: mean {subgroup.rounded_mean().text()} ({limits})"
}

// A copy's line is part of the history's format, as copy_wording.stet says.
fn skipped_line(skipped: Skipped) -> Text {
  subject = skipped.email.subject.map(text => ", \"{text}\"") else ""
  "  message {skipped.message}{subject}: {skipped.email.reason}"
}

fn summary(shift: Shift, signal_count: Size) -> Text {
  messages = shift.message_count().with_noun("message", "messages")
  own = shift.own_points()
  points = own.size.with_noun("point", "points")
  charts = Set.of(own.map(point => point.alert.chart)).size.with_noun("chart", "charts")
  signals = signal_count.with_noun("signal", "signals")
  "{messages}: {points} on {charts}, {shift.skipped.size.with_commas()} unreadable. {signals}."
}
