// Every message is a point or is listed, even if it's any bytes at all.
import extra/mbox
import server/scenarios { run_command }
import ../alert
import ../emails
import ../main { with_tool }
import ../samples { in_sigmas, separator }

// A long search can draw bytes that make a real alert.
fn is_alert(bytes: [u8]) -> Bool { alert.read_message(mbox.Message { bytes }) is :point(_) }

// It can also draw a separator that's appended to an unfinished line, which starts another email.
fn emails_in(bytes: [u8]) -> List<List<u8>> {
  if not bytes.split('\n').any(line => line.find_last_bytes("From ") is some(at) and at > 0) {
    return [concat([bytes, "\n"])]
  }

  var saved = List<u8>()
  mbox.write(mbox.Message { bytes }, edit saved)
  escaped = saved[saved.find_or_end('\n') + 1..saved.size - 1]
  emails.split(mbox.Message { bytes: escaped }).map(email => email.bytes)
}

test "an appended separator starts an email even among junk" with scenarios {
  junk = "\u{0}From a ThuJan1 0:0:0 0000\nsubject:"
  expect emails_in(junk).size == 2
  with_tool(() => {
    expect listed_as_unreadable(run_command("-", input: "{separator("a")}{junk}\n\n").stdout)
      == ["1", "2"]
  })
}

// A signal's points look the same as these lines, but are above the heading.
fn listed_as_unreadable(report: Str) -> List<Text> {
  lines = report.lines()
  heading = lines.find("Unreadable emails") else return []
  lines[heading..].filter_map(
    line => line.strip_prefix("  message ").map(rest => copy rest.cut(':').0.cut(',').0)
  )
}

test "an email that's only three header fields can signal, and isn't listed as unreadable"
    with scenarios {
  input = "{separator("a")}Centerline:0\nSigma:1\nMeasurements:4\n\n{separator("a")}\nLunch?\n\n"
  with_tool(() => {
    output = run_command("-", input: input).stdout
    expect output.lines()[1] == "  message 1: mean 4 (center line 0, sigma 1)"
    expect listed_as_unreadable(output) == ["2"]
  })
}

test "every message is a point or is listed, whatever it holds" (contents: List<List<u8>?>)
    with scenarios {
  var file = List<u8>(), junk_numbers = List<Text>(), count = 0
  for content in contents {
    if content is some(bytes) {
      mbox.write(mbox.Message { bytes }, edit file)
      for found in emails_in(bytes) {
        count += 1
        if not is_alert(found) { junk_numbers.push("{count}") }
      }
    } else {
      count += 1
      file.extend(in_sigmas("0"))
    }
  }

  with_tool(() => {
    scenarios.write_file("in", file)
    output = run_command("in").stdout
    expect listed_as_unreadable(output) == junk_numbers
    expect output.contains(": {count - junk_numbers.size} point")
  })
}
