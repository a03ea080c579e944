// How a report words a copy. These words are part of the history's format, so don't change them.
//
// A copy isn't recorded as a point, so its line in its shift's kept report is all that a history
// has of it, and `--forget` has to find that line in the reports of every earlier version:
//
//       message 1, "Bore 105": a copy of shift 1, message 6

// The reason that `current_shift`'s report gives for a copy, whose original is `message` of
// `shift`.
pub fn reason(shift: Size, message: Size, current_shift: Size) -> Text {
  if shift == current_shift {
    "a copy of message {message}"
  } else {
    "{from_earlier(shift)} {message}"
  }
}

// Whether a report lists a copy of a point of this earlier shift. No other reason, and no point's
// line, can end in the same way.
pub fn lists_copy_from(report: [Text], shift: Size) -> Bool {
  words = ": {from_earlier(shift)}"
  report.any(line => line.starts_with("  message ") and line.cut_last(' ').0.ends_with(words))
}

fn from_earlier(shift: Size) -> Text { "a copy of shift {shift}, message" }
