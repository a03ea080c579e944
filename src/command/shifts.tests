// Four shifts' mboxes and a history file, for the tests of --history and --forget.
import server/scenarios { CommandResult, run_command }
import ../main { with_files }
import ../samples { alert_email }

pub fn bore(subgroup: Int, measurements: Str) -> Text {
  alert_email(
    measurements,
    chart: "Bore",
    subgroup: subgroup,
    id: "bore{subgroup}",
    center_line: "10.00",
    sigma: "0.10",
  )
}

fn length(subgroup: Int, measurements: Str) -> Text {
  alert_email(
    measurements,
    chart: "Length",
    subgroup: subgroup,
    id: "length{subgroup}",
    center_line: "50.0",
    sigma: "0.5",
  )
}

pub const days = bore(101, "10.04, 10.06")
  + bore(102, "10.02, 10.04")
  + length(7, "48.7, 48.9")
  + bore(103, "10.09, 10.11")
  + bore(104, "10.05, 10.07")
  + bore(105, "10.24, 10.26")

pub const evening = bore(105, "10.24, 10.26")
  + bore(106, "10.21, 10.23")
  + bore(107, "10.01, 10.03")
  + bore(108, "10.26, 10.28")
  + bore(109, "10.23, ERR")

const night = bore(109, "10.23, 10.25") + length(8, "48.8, 49.0") + bore(110, "10.03, 10.05")
const morning = bore(111, "10.06, 10.08")

pub const days_report = "6 messages: 6 points on 2 charts, 0 unreadable. 0 signals.\n"

pub fn with_shifts(scene: fn()) {
  files: List<(Str, [u8])> = [
    ("days.mbox", days),
    ("evening.mbox", evening),
    ("night.mbox", night),
    ("morning.mbox", morning),
  ]
  with_files(files, scene)
}

pub fn run_shift(arguments: Str, input: Str = "") -> CommandResult {
  run_command("--history line3.history {arguments}", input: input)
}

pub fn saved_history() -> List<u8>? { scenarios.read_file_bytes("line3.history") }
