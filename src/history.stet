// The shifts that were run with one history file.
import bytes { Bytes }
import sha256
import ./copy_wording { lists_copy_from }
import ./mailbox
import ./report { Report }
import ./shift { Point, Shift }
import ./signals { has_signals_of }

// The report is kept, and not made again, so that it's the same even if a later version of the
// program would read the mbox differently.
pub data Record { mbox_digest: [u8; 32]?, points: List<Point>, report: Report }

// This takes a forgotten shift's place, so that its number is never used again.
const forgotten = Record {
  mbox_digest: none,
  points: [],
  report: Report { lines: [], has_findings: false },
}

fn Record.is_forgotten(self) -> Bool { @mbox_digest is none }

spec fn Record.is_of(self, mbox: [u8]) -> Bool { @mbox_digest == sha256.sha256(mbox) }

spec fn points_of(shifts: [Record]) -> [Point] { shifts.flat_map(record => record.points) }

// Shift 1 is first.
pub type History { pub readonly shifts: List<Record> = [] }
History is Bytes { is_saved = true }

pub table Refusal | reason: Str {
  empty           | "it's empty"
  not_a_history   | "it's some other kind of file"
  damaged         | "it's damaged or cut short"
}

pub type CantForget = never_recorded | already_forgotten | copied_in(Size) | changes_signals

pub fn CantForget.reason(self) -> Text {
  advice = "To take it out, first forget the later shifts, newest first. Then run them again."
  match self {
    :never_recorded => "it was never recorded"
    :already_forgotten => "it's forgotten already"
    :copied_in(later) => "shift {later} has copies of its alerts, and they'd be lost. {advice}"
    :changes_signals => "a later shift would have had other signals without it. {advice}"
  }
}

pub data Run { shift: Size, report: Report, is_new: Bool }

pub fn History.new() -> History { History {} }

// Adds the mbox as the next shift, unless it's that of a recorded one.
pub fn History.run(edit self, mbox: [u8]) -> Run {
  // An mbox is new just if no recorded shift has its digest, and only a new one changes anything.
  claim if succeeds {
    result.is_new == (old @shifts).all(record => not record.is_of(mbox))
  }

  claim if fails or not result.is_new { identical(self, old self) }

  // A new shift comes after the recorded ones, which stay as they were.
  claim if succeeds and result.is_new {
    @shifts.size == result.shift and @shifts[..@shifts.size - 1] == old @shifts
  }

  // Its report is made from all the recorded points and its own, and all of its own are recorded.
  claim if succeeds and result.is_new {
    any Report.of(shift) returned report {
      report == result.report
        and shift.number == result.shift
        and shift.points[..shift.carried] == points_of(old @shifts)
        and shift.points[shift.carried..] == @shifts[@shifts.size - 1].points
    }
  }

  // Either way, the report is the one that's kept for the first shift with this mbox.
  claim if succeeds {
    @shifts.find_where(record => record.is_of(mbox)) == result.shift - 1
      and @shifts[result.shift - 1].report == result.report
  }

  mbox_digest = sha256.sha256(mbox)
  if @shifts.find_where(record => record.mbox_digest == mbox_digest) is some(at) {
    return Run { shift: at + 1, report: @shifts[at].report, is_new: false }
  }

  var shift = @next_shift(points_in(@shifts))
  var unread: List<u8>? = copy mbox
  mailbox.read_into(edit shift, () => unread.take())

  report = Report.of(shift)
  @shifts.push(Record { mbox_digest, points: shift.own_points(), report })
  Run { shift: shift.number, report, is_new: true }
}

// Takes a shift out, and returns how many points it had. Later shifts' reports have been filed, so
// it's refused if one of them would have been different without this shift.
pub fn History.forget(edit self, number: Int) -> Size {
  claim if fails { identical(self, old self) }

  // Only a recorded shift is forgotten, and the others keep their places, so no number is freed.
  claim if succeeds {
    1 <= number <= @shifts.size
      and @shifts.size == (old @shifts).size
      and not (old @shifts)[number - 1].is_forgotten()
      and result == (old @shifts)[number - 1].points.size
      and every at, record in @shifts { at == number - 1 or record == (old @shifts)[at] }
  }

  // It's left with no point for a later run to start from, and with no mbox to be known by.
  claim if succeeds { @shifts[number - 1].points.is_empty() }
  claim if succeeds {
    every mbox: List<u8> { not @shifts[number - 1].is_of(mbox) }
  }

  // The points that are left give the signals that there were, apart from the shift's own.
  claim if succeeds {
    any has_signals_of(remaining, all, withdrawn) returned true {
      remaining.points == points_of(@shifts)
        and all.points == points_of(old @shifts)
        and withdrawn == number
    }
  }

  claim if succeeds {
    every record in @shifts[number..] { not lists_copy_from(record.report.lines, number) }
  }

  if not 1 <= number <= @shifts.size { fail CantForget.never_recorded }
  if @shifts[number - 1].is_forgotten() { fail CantForget.already_forgotten }

  earlier = @shifts[..number - 1]
  later = @shifts[number..]

  // A copy wasn't recorded as a point, so its subgroup would drop out of its chart.
  if later.find_where(record => lists_copy_from(record.report.lines, number)) is some(at) {
    fail CantForget.copied_in(number + 1 + at)
  }

  // The next run finds the old signals again, to know which points are used up. If they weren't the
  // ones that were reported, it could count a point twice, or pass over a signal as old.
  before = @next_shift(points_in(@shifts))
  after = @next_shift(points_in(earlier) + points_in(later))
  if not has_signals_of(after, before, withdrawn: number) { fail CantForget.changes_signals }

  proof forgetting_leaves_the_rest(@shifts, number - 1)
  record = replace(edit @shifts[number - 1], forgotten)
  record.points.size
}

proof fn forgetting_leaves_the_rest(shifts: [Record], at: Int) {
  require 0 <= at < shifts.size
  claim points_of(shifts[..at] + [forgotten] + shifts[at + 1..])
    == points_of(shifts[..at]) + points_of(shifts[at + 1..])
}

fn points_in(shifts: [Record]) -> List<Point> { shifts.flat_map(record => record.points) }

fn History.next_shift(self, take earlier: List<Point>) -> Shift {
  Shift.after(earlier, @shifts.size + 1) else fail Refusal.damaged
}

// A history file has this line, then the shifts, and then the SHA-256 of all that.
const first_line = "runrules history\n"
const checksum_size = 32

pub fn History.encode(self) -> List<u8> {
  var file = copy first_line.bytes
  bytes.encode_to(self, edit file)
  file.extend(sha256.sha256(file))
  file
}

pub fn History.decode(file: [u8]) -> History {
  if file.is_empty() { fail Refusal.empty }
  if not file.starts_with(first_line) { fail Refusal.not_a_history }

  end = file.size - checksum_size
  if end < first_line.size or file[end..] != sha256.sha256(file[..end]) { fail Refusal.damaged }
  bytes.try_decode<History>(file[first_line.size..end]) else fail Refusal.damaged
}

// What's written is never refused, and gives the same history.
pub proof fn reads_back(history: History) {
  claim (History.decode(history.encode()) == history) catch _ { false }
}
