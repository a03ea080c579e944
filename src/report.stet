// The text that the engineer reads.
import printf
import ./alert { Chart }
import ./shift { Point, Shift, Signal, Skipped }

pub fn lines(shift: Shift, signals: [Signal]) -> List<Text> {
  var report = List<Text>()
  for signal in signals {
    report.push(heading(signal))
    for point in signal.points { report.push(point_line(point)) }
    report.push("")
  }

  if not shift.skipped.is_empty() {
    report.push("Unreadable emails")
    for skipped in shift.skipped { report.push(skipped_line(skipped)) }
    report.push("")
  }

  report.push(summary(shift, signals.size))

  // Text from an email mustn't forge a line of the report, or send commands to the terminal.
  report.map(line => printf.replace_control_chars(line))
}

fn heading(signal: Signal) -> Text {
  chart = chart_title(signal.points[0].alert.chart)
  "Rule {signal.rule.number}: {signal.rule.title}, {signal.side.name} the center line, on {chart}"
}

fn chart_title(chart: Chart) -> Text {
  sender = if chart.sender.is_empty() { "an unknown sender" } else { chart.sender }
  if chart.name is some(name) { "{name} from {sender}" } else { "the chart from {sender}" }
}

fn point_line(point: Point) -> Text {
  subgroup = point.alert.subgroup
  label = point.alert.label.map(name => ", subgroup {name}") else ""
  limits = "center line {subgroup.center_line.text()}, sigma {subgroup.sigma.text()}"
  "  message {point.message}{label}: mean {subgroup.rounded_mean().text()} ({limits})"
}

fn skipped_line(skipped: Skipped) -> Text {
  subject = skipped.email.subject.map(text => ", \"{text}\"") else ""
  "  message {skipped.message}{subject}: {skipped.email.reason}"
}

fn summary(shift: Shift, signal_count: Size) -> Text {
  messages = shift.message_count().with_noun("message", "messages")
  points = shift.points.size.with_noun("point", "points")
  charts = Set.of(shift.points.map(point => point.alert.chart)).size.with_noun("chart", "charts")
  signals = signal_count.with_noun("signal", "signals")
  "{messages}: {points} on {charts}, {shift.skipped.size.with_commas()} unreadable. {signals}."
}
