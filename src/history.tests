import codec
import extra/mbox
import ./model
import ./samples { unnumbered_signals }

// The saved histories below have the digests of these exact bytes.
fn alert(id: Str, measurements: Str) -> Text {
  "From a@x\nMessage-ID: <{id}@x>\n\nCenter line: 0\nSigma: 1\nMeasurements: {measurements}\n\n"
}

fn printed(run: Run) -> Text { run.report.lines.join("\n") + "\n" }

test "each shift's report matches a plain model's" (stretches: model.Stretches, cuts: model.Cuts) {
  messages = model.messages_of(stretches)
  ends = model.shift_ends(messages.size, cuts)
  var history = History.new()
  for at, file in model.mboxes(messages, ends) {
    run = history.run(file)
    expect printed(run) == model.shift_report(messages, ends, at + 1)
    expect run.shift == at + 1 and run.is_new
  }
}

test "an mbox that's run again gets its report, and changes nothing" (
  stretches: model.Stretches,
  cuts: model.Cuts,
) {
  messages = model.messages_of(stretches)
  files = model.mboxes(messages, model.shift_ends(messages.size, cuts))
  var history = History.new(), runs = List<Run>()
  for file in files {
    runs.push(history.run(file))
    before = copy history
    for at, first in runs {
      expect history.run(files[at]) == Run { ..first, is_new: false }
    }

    expect history == before
  }
}

test "an mbox that differs by one byte is a new shift, in which every alert is a copy" {
  var history = History.new()
  _ = history.run(alert("a", "2.5"))
  run = history.run(alert("a", "2.5") + "\n")
  expect run.shift == 2 and run.report.lines[1] == "  message 1: a copy of shift 1, message 1"
}

test "a copy names the first save, in whichever shift that was" {
  var history = History.new()
  _ = history.run(alert("a", "0") + alert("b", "2.5"))
  _ = history.run("")
  expected = """
    Unreadable emails
      message 1: a copy of shift 1, message 2
      message 3: a copy of message 2
      message 4: a copy of shift 1, message 2

    4 messages: 1 point on 1 chart, 3 unreadable. 0 signals.

    """
  file = alert("b", "2.50") + alert("c", "0") + alert("c", "0") + alert("b", "2 3")
  expect printed(history.run(file)) == expected
}

fn all_reports(files: [Text]) -> Text {
  var history = History.new()
  files.map(file => printed(history.run(file))).join("")
}

test "however far the saves overlap, the signals are those of one file" (
  stretches: model.Stretches,
  cuts: model.Cuts,
  overlap: u8,
) {
  emails = model.emails(model.messages_of(stretches))
  var files = List<Text>(), start = 0
  for at, end in model.shift_ends(emails.size, cuts) {
    files.push(
      emails[max(start - overlap, 0)..end].join("") + "From a@x\n\nShift {at + 1} is over.\n\n"
    )
    start = end
  }

  expect unnumbered_signals(all_reports(files))
    == unnumbered_signals(all_reports([emails.join("")]))
}

test "an mbox that can't be read adds no shift" {
  var history = History.new()
  expect history.run("Sigma: 1\n") fails mbox.FormatError(_)
  expect history == History.new()
}

test "a history reads back as it was" (stretches: model.Stretches, cuts: model.Cuts) {
  messages = model.messages_of(stretches)
  var history = History.new()
  for file in model.mboxes(messages, model.shift_ends(messages.size, cuts)) {
    _ = history.run(file)
    expect History.decode(history.encode()) == history
  }
}

test "a total that has more digits than an alert may give reads back" {
  var history = History.new()
  _ = history.run(alert("a", "-{"9".repeat(5000)}e999 0.{"1".repeat(4999)}e-999"))
  expect history.shifts[0].points.size == 1
  expect History.decode(history.encode()) == history
}

fn two_shifts() -> List<u8> {
  var history = History.new()
  for id in ["a", "b"] { _ = history.run(alert(id, "2.5")) }
  history.encode()
}

test "a history that's cut short anywhere, or added to, is refused" {
  file = two_shifts()
  for size in 0..file.size { expect History.decode(file[..size]) fails Refusal(_) }
  expect History.decode(concat([file, "\n"])) fails :damaged
  expect History.decode(file + file) fails :damaged
}

test "a history with any byte changed is refused" {
  var file = two_shifts()
  flip: u8 = each(0x01, 0x20, 0x80, 0xFF)
  for at in 0..file.size {
    file[at] ^= flip
    expect History.decode(file) fails Refusal(_)
    file[at] ^= flip
  }
}

test "an empty file or an mbox isn't a history" {
  expect History.decode("") fails :empty
  expect History.decode(alert("a", "0")) fails :not_a_history
}

// The first version with --history wrote this, for `alert("a", "2.5")`.
const first_version =
  "cnVucnVsZXMgaGlzdG9yeQqBpsihA3opUC1T21ggcErlh4gs+QvPGwfTDPe4C4iUrIWIiC1XXFVTPEXLhOmCb0XY"
    + "xwBhWDcxIG1lc3NhZ2U6IDEgcG9pbnQgb24gMSBjaGFydCwgMCB1bnJlYWRhYmxlLiAwIHNpZ25hbHMuoQI67yr6"
    + "hZ0A4gZTd5XQauFFPGFAeD6C3zA6dOBDYUB44ISjD8pkLZZF5IIsL4RtAEExgiwvhG0AQTCCLC+EbQFCMjUB4IIW"
    + "LEbHAQEs8fTAkGthO9lb8YEnPi0m3q1m5uGUX5Mk94tIFgPHfg=="

fn saved(base64: Str) -> List<u8> { codec.from_base64(base64) else panic("it's Base64") }

test "a history that the first version wrote still opens" {
  var history = History.decode(saved(first_version))
  expect not history.run(alert("a", "2.5")).is_new
  expect history.run(alert("b", "2.6")).report.lines[1]
    == "  shift 1, message 1: mean 2.5 (center line 0, sigma 1)"
}

test "a history that the first version wrote is written back byte for byte" {
  expect History.decode(saved(first_version)).encode() == saved(first_version)
}

// This has one point, on a chart from a@x that's named U+FFFD.
const with_damaged_chart =
  "cnVucnVsZXMgaGlzdG9yeQqBpsihA3opUC1T21ggOJLsFhvWQcm35ixjJGXeGsUqLxVyyTO6Xhr65/ZyKJ2Cb0XY"
    + "xwBhWDcxIG1lc3NhZ2U6IDEgcG9pbnQgb24gMSBjaGFydCwgMCB1bnJlYWRhYmxlLiAwIHNpZ25hbHMuoQI67yr6"
    + "hZ0A4gZTd5XQauHggt8wOnRD77+9Q2FAeOCEow/KZC2WReSCLC+EbQBBMYIsL4RtAEEwgiwvhG0BQjI1AeCCFixG"
    + "xwEBEN67esF0Zbl9J+HNeTh1bEeC84zJW3y31hW2l1ePCdY="

test "a history that has a chart with a damaged name still opens" {
  var history = History.decode(saved(with_damaged_chart))
  expect history.shifts[0].points[0].alert.chart.name == "\u{FFFD}"
  expect printed(history.run(alert("a", "2.5")))
    == "1 message: 1 point on 1 chart, 0 unreadable. 0 signals.\n"
  expect history.forget(1) == 1
}

fn history_of(files: [Text]) -> History {
  var history = History.new()
  for file in files { _ = history.run(file) }
  history
}

test "a forgotten shift's points join no signal, and its mbox and alerts are new again" {
  var history = History.decode(saved(first_version))
  expect history.forget(1) == 1
  history = History.decode(history.encode())
  expect history.run(each(alert("a", "2.5"), alert("a", "2.50"), alert("b", "2.6"))) == Run {
    shift: 2,
    report: Report {
      lines: ["1 message: 1 point on 1 chart, 0 unreadable. 0 signals."],
      has_findings: false,
    },
    is_new: true,
  }
}

test "a withdrawn signal's earlier point can join a new one" {
  var history = history_of([alert("a", "2.5"), alert("b", "2.6")])
  _ = history.forget(2)
  expect history.run(alert("c", "2.7")).report.lines[1..3].join("\n")
    == "  shift 1, message 1: mean 2.5 (center line 0, sigma 1)\n"
      + "  message 1: mean 2.7 (center line 0, sigma 1)"
}

test "copies and unreadable emails aren't counted among a forgotten shift's points" {
  var history = history_of([alert("a", "0") + alert("a", "0") + alert("b", "ERR"), ""])
  expect history.forget(1) == 1
  expect history.forget(2) == 0
}

test "only a recorded shift can be forgotten, and only once" {
  var history = history_of([alert("a", "0"), ""])
  _ = history.forget(2)
  before = copy history
  expect history.forget(each(Int.min_value(), -1, 0, 3, Int.max_value())) fails :never_recorded
  expect history.forget(2) fails :already_forgotten
  expect history == before
}

fn expect_refused(take history: History, number: Int, expected: CantForget) {
  before = copy history
  reason: CantForget? = {
    _ = history.forget(number)
    none
  } catch CantForget(refusal) {
    refusal
  }

  expect reason == expected
  expect history == before
}

test "a shift stays if a point of a later shift's signal could be counted again" {
  expect_refused(history_of([alert("a", "2.5"), alert("b", "2.6")]), 1, :changes_signals)
}

test "a shift stays if a run would close over its gap, and never be reported" {
  files = [alert("a", "2.5"), alert("b", "0") + alert("c", "0"), alert("d", "2.6")]
  expect_refused(history_of(files), 2, :changes_signals)
}

test "a shift stays if the point that its signal used up would signal with a later one" {
  files = [alert("a", "2.5"), alert("b", "2.6"), alert("c", "2.7")]
  expect_refused(history_of(files), 2, :changes_signals)
}

test "a shift can go from the middle of a later signal that doesn't need it" {
  var history = history_of([alert("a", "2.5"), alert("b", "0"), alert("c", "2.6")])
  expect history.forget(2) == 1
  expect not history.run(alert("d", "2.7")).report.has_findings
}

test "a run in mid-shift stays until the whole shift, which has copies of it, is forgotten" {
  whole = alert("a", "2.5") + alert("b", "0")
  var history = history_of([alert("a", "2.5"), "", whole])
  expect_refused(history, 1, :copied_in(3))
  expect history.forget(3) == 1
  expect history.forget(1) == 1
  expect printed(history.run(whole))
    == "2 messages: 2 points on 1 chart, 0 unreadable. 0 signals.\n"
}

test "a copy from shift 11, or an email that looks like a copy's line, doesn't hold shift 1" {
  words = "x: a copy of shift 1, message 1"
  lookalike = each(
    alert("b", "4").replace("\n\nCenter", "\nFrom: {words}\n\nChart: {words}\nCenter"),
    alert("b", "4").replace("Center", "Subgroup: {words}\nCenter"),
    alert("b", "ERR").replace("Message-ID", "Subject: {words}\nMessage-ID"),
  )

  blanks = List.filled_by(10, at => "\n".repeat(at))
  var history = history_of(blanks + [alert("a", "0"), alert("a", "0") + lookalike])
  expect history.shifts[11].report.lines.any(line => line.contains(words))
  expect history.forget(1) == 0
  expect_refused(history, 11, :copied_in(12))
}

// The first version wrote this for two shifts, each with a save of the same alert.
const first_version_with_copy =
  "cnVucnVsZXMgaGlzdG9yeQqBpsiiA3opUC1T21gg5nZWd+Vr4dGli5VftfAiPRbez9ySsURhkvFRK/jzX52Cb0XY"
    + "xwBhWDcxIG1lc3NhZ2U6IDEgcG9pbnQgb24gMSBjaGFydCwgMCB1bnJlYWRhYmxlLiAwIHNpZ25hbHMuoQI67yr6"
    + "hZ0A4gZTd5XQauFFPGFAeD6C3zA6dOBDYUB44ISjD8pkLZZF5IIsL4RtAEExgiwvhG0AQTCCLC+EbQBBMAHgghYs"
    + "RscBAVgguXyscCnVsw7e0PmoCnZoXf78VTaNDQRtFFS1C1CsgomCb0XYxwFkUVVucmVhZGFibGUgZW1haWxzWCkg"
    + "IG1lc3NhZ2UgMTogYSBjb3B5IG9mIHNoaWZ0IDEsIG1lc3NhZ2UgMUBYOTEgbWVzc2FnZTogMCBwb2ludHMgb24g"
    + "MCBjaGFydHMsIDEgdW5yZWFkYWJsZS4gMCBzaWduYWxzLmBVejM5Dm24YOKiaMCxCJIbfwBwq2Ew8QF00xn2/l+p"
    + "wg=="

test "a copy that the first version listed is still found" {
  expect_refused(History.decode(saved(first_version_with_copy)), 1, :copied_in(2))
}

// The reports that these files get, in a history that never forgets.
fn replayed(files: [Text]) -> List<Report> { history_of(files).shifts.map(record => record.report) }

test "however the saves overlap, a shift is forgotten just if no other report needed it" (
  stretches: model.Stretches,
  cuts: model.Cuts,
  overlaps: [Bool; 5],
  forgets: model.Forgets,
) {
  emails = model.emails(model.messages_of(stretches))

  // In `files`, a forgotten shift is an mbox with no messages.
  var history = History.new(), files = List<Text>(), start = 0
  for at, end in model.shift_ends(emails.size, cuts) {
    first = if overlaps[at] { max(start - 2, 0) } else { start }
    files.push(emails[first..end].join("") + "From a@x\n\nShift {at + 1} is over.\n\n")
    start = end
    expect history.run(files[at])
      == Run { shift: at + 1, report: replayed(files)[at], is_new: true }

    for number in model.due_after(at + 1, forgets) {
      if files[number - 1].is_blank() { continue }
      var without = copy files
      without[number - 1] = "\n".repeat(number)
      is_forgotten = (history.forget(number) >= 0) catch CantForget(_) { false }
      expect is_forgotten == (replayed(without)[number..] == replayed(files)[number..])
      if is_forgotten { files = without }
    }
  }
}
