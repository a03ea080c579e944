// Alerts that were saved more than once.
import server/scenarios { run_command }
import ../main { expect_findings, with_tool }
import ../model
import ../samples { alert_email, unnumbered_signals }

test "an alert that's saved twice doesn't raise a signal" with scenarios {
  saved = alert_email("10.24, 10.26", subgroup: 101, id: "a")
  report = """
    Unreadable emails
      message 2, "Subgroup 101": a copy of message 1

    2 messages: 1 point on 1 chart, 1 unreadable. 0 signals.

    """
  expect_findings([saved, saved], report)
}

test "copies neither join a run nor break it" with scenarios {
  emails = [
    alert_email("10.25", subgroup: 101, id: "a"),
    alert_email("10.0", subgroup: 102, id: "b"),
    alert_email("10.0", subgroup: 102, id: "b").replace("From: ", "Status: RO\nFrom: "),
    alert_email("10.250", subgroup: 101, id: "a", sigma: "0.10"),
    alert_email("10.0", subgroup: 102, id: "b"),
    alert_email("10.27", subgroup: 103, id: "c"),
  ]
  report = """
    Rule 2: two of three beyond 2 sigma, above the center line, on the chart from line3@plant.example
      message 1, subgroup 101: mean 10.25 (center line 10, sigma 0.1)
      message 6, subgroup 103: mean 10.27 (center line 10, sigma 0.1)

    Unreadable emails
      message 3, "Subgroup 102": a copy of message 2
      message 4, "Subgroup 101": a copy of message 1
      message 5, "Subgroup 102": a copy of message 2

    6 messages: 3 points on 1 chart, 3 unreadable. 1 signal.

    """
  expect_findings(emails, report)
}

test "a Message-ID that's reused or missing doesn't make a copy" with scenarios {
  without_id = alert_email("10.22", sender: "line4", subgroup: 7)
  emails = [
    alert_email("10.25", subgroup: 101, id: "a"),
    alert_email("10.25", subgroup: 102, id: "a"),
    alert_email("10.01", subgroup: 102, id: "a"),
    alert_email("10.25", chart: "Bore", subgroup: 101, id: "a"),
    without_id,
    without_id,
  ]
  report = """
    Rule 2: two of three beyond 2 sigma, above the center line, on the chart from line3@plant.example
      message 1, subgroup 101: mean 10.25 (center line 10, sigma 0.1)
      message 2, subgroup 102: mean 10.25 (center line 10, sigma 0.1)

    Rule 2: two of three beyond 2 sigma, above the center line, on the chart from line4@plant.example
      message 5, subgroup 7: mean 10.22 (center line 10, sigma 0.1)
      message 6, subgroup 7: mean 10.22 (center line 10, sigma 0.1)

    6 messages: 6 points on 3 charts, 0 unreadable. 2 signals.

    """
  expect_findings(emails, report)
}

test "a whole alert after a damaged save is a point, even if it's marked as deleted"
    with scenarios {
  whole = alert_email("10.41, 10.43", subgroup: 101, id: "a")
  emails = [
    alert_email("10.41, ERR", subgroup: 101, id: "a"),
    whole.replace("From: ", "X-Status: D\nFrom: "),
    whole,
  ]
  report = """
    Rule 1: one point beyond 3 sigma, above the center line, on the chart from line3@plant.example
      message 2, subgroup 101: mean 10.42 (center line 10, sigma 0.1)

    Unreadable emails
      message 1, "Subgroup 101": Measurements has "ERR" where a number should be
      message 3, "Subgroup 101": a copy of message 2

    3 messages: 1 point on 1 chart, 2 unreadable. 1 signal.

    """
  expect_findings(emails, report)
}

type Copies = List<(u8, u8)> where 1 <= it.size <= 8

test "copies of alerts, anywhere after them, don't change the signals" (
  stretches: model.Stretches,
  copies: Copies,
) with scenarios {
  emails = model.emails(model.messages_of(stretches))
  if emails.is_empty() { return }

  var with_copies = copy emails
  for (original, distance) in copies {
    at = Int(original) % with_copies.size
    with_copies.insert(at + 1 + Int(distance) % (with_copies.size - at), with_copies[at])
  }

  with_tool(() => {
    expect unnumbered_signals(run_command("-", input: with_copies.join("")).stdout)
      == unnumbered_signals(run_command("-", input: emails.join("")).stdout)
  })
}

// Each save differs from the one before in at most one thing, so that many are copies or nearly so.
type Change =
  | id(model.Id)
  | source(model.Source)
  | label(model.Label?)
  | center_line(model.Limit)
  | sigma(model.Limit)
  | readings(model.Readings)
  | zeros(model.Zeros)

fn saves_of(changes: [Change]) -> List<model.Save> {
  var save = model.Save {}, saves: List<model.Save> = [save]
  for change in changes {
    match change {
      :id(id) => save.id = id
      :source(source) => save.source = source
      :label(label) => save.label = label
      :center_line(center_line) => save.center_line = center_line
      :sigma(sigma) => save.sigma = sigma
      :readings(readings) => save.readings = readings
      :zeros(zeros) => save.zeros = zeros
    }

    saves.push(save)
  }

  saves
}

type Changes = List<Change> where it.size <= 30

test "just the alerts that repeat an earlier one are listed, as copies of the first" (
  changes: Changes,
) with scenarios {
  saves = saves_of(changes)
  var file = "", expected = List<Text>()
  for at, save in saves {
    file.add(save.email("Save {at + 1}"))
    if saves[..at].find_where(earlier => save.repeats(earlier)) is some(first) {
      expected.push("  message {at + 1}, \"Save {at + 1}\": a copy of message {first + 1}")
    }
  }

  with_tool(() => {
    output = run_command("-", input: file).stdout
    expect output.lines().filter(line => line.has('"')).join("\n") == expected.join("\n")
    expect output.contains(": {saves.size - expected.size} point")
  })
}
