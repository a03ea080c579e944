// A plain model of a shift, written from the spec. It shares no code with the program.

// Some of these have the same sender, and some have the same name.
pub table Source | sender: Str | chart_name: Str? {
  a_unnamed      | "a@x"       | none
  a_bore         | "a@x"       | "Bore"
  a_depth        | "a@x"       | "Depth"
  b_bore         | "b@x"       | "Bore"
}

// A mean is given in half sigmas from the center line, so that it's often on a boundary.
pub type HalfSigmas = Int where -7 <= it <= 7
pub type Message = mean(Source, HalfSigmas) | junk

// Repeating one or two messages makes the long runs that rules 3 and 4 need.
pub type Repeats = Int where 1 <= it <= 9
pub type Stretch = (Message, Message?, Repeats)
pub type Stretches = List<Stretch> where it.size <= 8

pub fn messages_of(stretches: [Stretch]) -> List<Message> {
  var messages = List<Message>()
  for (first, second, repeats) in stretches {
    for _ in 0..repeats {
      messages.push(first)
      if second is some(message) { messages.push(message) }
    }
  }

  messages
}

// Each signal is its rule's number, its side and its messages.
pub type Summary = (Int, Text, List<Int>)

// What an engineer does by hand: plot each mean, look back over each rule's window, and cross off
// the points of a signal.
pub fn signals(messages: [Message]) -> List<Summary> {
  var found = List<Summary>(), charts = Map<Source, List<(Int, Int)>>(), used = Set<(Int, Int)>()
  for at, message in messages {
    :mean(source, halves) = message else continue
    edit plotted = charts.get_or_insert(source, [])
    plotted.push((at + 1, halves))
    for (rule, needed, window, sigmas) in [(1, 1, 1, 3), (2, 2, 3, 2), (3, 4, 5, 1), (4, 8, 8, 0)] {
      for (side, sign) in [("above", 1), ("below", -1)] {
        fresh = plotted.last_items(window)
          .filter(((number, mean)) => sign * mean > 2 * sigmas and not used.has((rule, number)))
          .map(((number, _)) => number)
        if fresh.size < needed { continue }
        for number in fresh { _ = used.add((rule, number)) }
        found.push((rule, side, fresh))
      }
    }
  }

  found
}

pub type Cuts = List<u8> where it.size <= 4

// Divides messages into shifts, which may be empty, and returns the number of each one's last.
pub fn shift_ends(count: Int, cuts: [u8]) -> List<Int> {
  cuts.map(cut => Int(cut) % (count + 1)).sorted() + [count]
}

fn shift_of(number: Int, ends: [Int]) -> Int { 1 + ends.count(end => end < number) }

// How many messages came before this shift.
fn start_of(shift: Int, ends: [Int]) -> Int {
  if shift == 1 { 0 } else { ends[shift - 2] }
}

// The signals of all the messages in one file, whose last point is in this shift.
pub fn signals_in_shift(messages: [Message], ends: [Int], shift: Int) -> List<Summary> {
  signals(messages).filter(((_, _, numbers)) => shift_of(numbers[numbers.size - 1], ends) == shift)
}

// Each is a shift to forget, and how many shifts have been run by then.
pub type ShiftNumber = Int where 1 <= it <= 5
pub type Forgets = List<(ShiftNumber, ShiftNumber)> where it.size <= 6

pub fn due_after(shift: Int, forgets: Forgets) -> List<Int> {
  forgets
    .filter(((number, time)) => number <= time and time == shift)
    .map(((number, _)) => Int(number))
}

// The messages as if this shift was never run. Its own become junk, so the rest keep their numbers.
pub fn without_shift(messages: [Message], ends: [Int], shift: Int) -> List<Message> {
  List.filled_by(messages.size, at => if shift_of(at + 1, ends) == shift {
    :junk
  } else {
    messages[at]
  })
}

// What's printed when this shift is forgotten.
pub fn forgot_line(messages: [Message], ends: [Int], shift: Int) -> Text {
  points = messages[start_of(shift, ends)..ends[shift - 1]].count(message => message is not :junk)
  "Forgot shift {shift}, which had {counted(points, "point")}.\n"
}

// Each message has limits of its own, so a point that's shown or judged with another's is noticed.
fn center_line(number: Int) -> Int { 10 * number - 50 }

fn half_sigma(number: Int) -> Int { 1 + number % 3 }

fn mean(number: Int, halves: HalfSigmas) -> Int {
  center_line(number) + halves * half_sigma(number)
}

// Returns each message as it's saved in an mbox. Their Message-IDs are reused.
pub fn emails(messages: [Message]) -> List<Text> {
  var saved = List<Text>()
  for at, message in messages {
    number = at + 1
    var text = "From mailer@x Thu Jan  7 06:00:00 2027\nSubject: Email {number}\n"
    text.add("Message-ID: <{number % 2}@x>\n")
    match message {
      :junk => text.add("\nLunch?\n\n")
      :mean(source, halves) => {
        text.add("From: {source.sender}\n\n")
        if source.chart_name is some(name) { text.add("Chart: {name}\n") }
        text.add("Subgroup: S{number}\nCenter line: {center_line(number)}\n")
        text.add("Sigma: {2 * half_sigma(number)}.0\n")
        middle = mean(number, halves)
        text.add("Measurements: {middle - 1}, {10 * middle + 3}e-1, {100 * middle + 70}e-2\n\n")
      }
    }

    saved.push(text)
  }

  saved
}

// Returns each shift's mbox. One with no messages has as many blank lines as there were shifts
// before it, so that it isn't taken for one of those.
pub fn mboxes(messages: [Message], ends: [Int]) -> List<Text> {
  saved = emails(messages)
  List.filled_by(ends.size, at => {
    file = saved[start_of(at + 1, ends)..ends[at]].join("")
    if file.is_empty() { "\n".repeat(at) } else { file }
  })
}

// Returns all that the program should print for these messages.
pub fn report(messages: [Message]) -> Text { shift_report(messages, [messages.size], 1) }

// The same for one of several shifts, as far as the summary.
pub fn shift_report(messages: [Message], ends: [Int], shift: Int) -> Text {
  found = signals_in_shift(messages, ends, shift)
  start = start_of(shift, ends)
  own = messages[start..ends[shift - 1]]
  var text = "", sources = List<Source>(), unreadable = List<Text>()
  for signal in found { text.add(signal_text(messages, signal, ends, shift)) }
  for at, message in own {
    match message {
      :mean(source, _) => sources.push(source)
      :junk => unreadable.push(
        "  message {at + 1}, \"Email {start + at + 1}\": no value for Measurements\n"
      )
    }
  }

  if not unreadable.is_empty() { text.add("Unreadable emails\n{unreadable.join("")}\n") }
  text.add("{counted(own.size, "message")}: {counted(sources.size, "point")} ")
  text.add("on {counted(Set.of(sources).size, "chart")}, {unreadable.size} unreadable. ")
  text + "{counted(found.size, "signal")}.\n"
}

fn signal_text(messages: [Message], signal: Summary, ends: [Int], shift: Int) -> Text {
  (rule, side, numbers) = signal
  titles = [
    "one point beyond 3 sigma",
    "two of three beyond 2 sigma",
    "four of five beyond 1 sigma",
    "eight in a row",
  ]

  var chart = "", points = ""
  for number in numbers {
    :mean(source, halves) = messages[number - 1] else panic("a signal names only points")
    chart = "{source.chart_name else "the chart"} from {source.sender}"
    its_shift = shift_of(number, ends)
    points.add(if its_shift < shift { "  shift {its_shift}, " } else { "  " })
    points.add("message {number - start_of(its_shift, ends)}, ")
    points.add("subgroup S{number}: mean {mean(number, halves)} ")
    points.add("(center line {center_line(number)}, sigma {2 * half_sigma(number)})\n")
  }

  "Rule {rule}: {titles[rule - 1]}, {side} the center line, on {chart}\n{points}\n"
}

fn counted(count: Int, noun: Str) -> Text {
  if count == 1 { "1 {noun}" } else { "{count.with_commas()} {noun}s" }
}

// Ways to write a Message-ID, and the ID that each one is.
pub table Id | line: Str                         | id: Str? {
  plain      | "Message-ID: <a@x>\n"             | "<a@x>"
  spaced     | "message-id:\n \t<a@x> \n"        | "<a@x>"
  capital    | "Message-ID: <A@x>\n"             | "<A@x>"
  encoded    | "Message-ID: =?utf-8?Q?<a@x>?=\n" | "=?utf-8?Q?<a@x>?="
  blank      | "Message-ID: \n"                  | none
  missing    | ""                                | none
}

pub type Label = Int where 1 <= it <= 2
pub type Limit = Int where 1 <= it <= 2
pub type Reading = Int where -1 <= it <= 2
pub type Readings = List<Reading> where 1 <= it.size <= 3
pub type Zeros = Int where 0 <= it <= 2

// One save of an alert. Its numbers are in tenths, and are written with `zeros` after them.
pub data Save {
  id: Id = :plain,
  source: Source = :a_unnamed,
  label: Label? = none,
  center_line: Limit = 1,
  sigma: Limit = 1,
  readings: Readings = [1],
  zeros: Zeros = 0,
}

pub fn Save.email(self, subject: Str) -> Text {
  chart = @source.chart_name.map(name => "Chart: {name}\n") else ""
  subgroup = @label.map(label => "Subgroup: {label}\n") else ""
  "From {@source.sender}\nSubject: {subject}\n{@id.line}\n{chart}{subgroup}"
    + "Center line: {@written(@center_line)}\nSigma: {@written(@sigma)}\n"
    + "Measurements: {@readings.map(reading => @written(reading)).join(" ")}\n\n"
}

fn Save.written(self, tenths: Int) -> Text { "{tenths}.{"0".repeat(@zeros)}e-1" }

pub fn Save.repeats(self, earlier: Save) -> Bool {
  @id.id is not none
    and @id.id == earlier.id.id
    and @source == earlier.source
    and @label == earlier.label
    and @center_line == earlier.center_line
    and @sigma == earlier.sigma
    and @readings.sum() * earlier.readings.size == earlier.readings.sum() * @readings.size
}
