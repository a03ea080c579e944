import codec

const body = "Center line: 10\nSigma: 0.1\nMeasurements: 10.1, 10.25\n"

fn outcome_of(email: [u8]) -> Outcome {
  read_message(mbox.Message { bytes: copy email, sender: "envelope@plant.example" })
}

// Returns the subgroup's total and count, or why the email is unreadable.
fn summary(email: [u8]) -> Text {
  match outcome_of(email) {
    :point(alert) => "{alert.subgroup.total.text()}/{alert.subgroup.count}"
    :unreadable(unreadable) => unreadable.reason
  }
}

fn chart_of(email: Str) -> Chart? {
  if outcome_of(email) is :point(alert) { alert.chart } else { none }
}

const alternatives = "Content-Type: multipart/alternative; boundary=b\n\n--b\n\n{body}"
  + "--b\nContent-Type: text/html\n\n<pre>\n{body}</pre>\n"

test "the text is decoded, whichever way it was sent" {
  expect summary("Subject: a\n\n{body}") == "20.35/2"
  expect summary("Subject: a\n\n{body}".replace("\n", "\r\n")) == "20.35/2"
  expect summary("Subject: a\n\n\u{FEFF}{body}") == "20.35/2"
  expect summary("Content-Transfer-Encoding: base64\n\n{codec.base64(body.trim())}\n") == "20.35/2"
  expect summary(
    "Content-Transfer-Encoding: quoted-printable\n\n20 =B0C\n" + body.replace(".25", "=2E2=\n5")
  ) == "20.35/2"
  expect summary("{alternatives}--b--") == "20.35/2"
}

test "fields can be in the header, or in both places if they agree" {
  expect summary("X-Center-Line: 10\nSigma: 0.1\nx-measurements: 10.1,\n 10.25\n\n") == "20.35/2"
  expect summary("X-Center-Line: 10\nX-Sigma: 0.1\n\nMeasurements: 10.1, 10.25\n") == "20.35/2"
  expect summary("X-Sigma: 0.1\n\n{body}") == "20.35/2"
  expect summary("X-Sigma: 0.2\n\n{body}") == "the header and the text disagree about Sigma"
  expect summary("X-Sigma: 0.1\nX-Sigma: 0.2\n\n{body}") == "Sigma is given more than once"
}

test "the header and the text agree if they write the same numbers differently" {
  expect summary(each("X-Sigma: 0.10", "X-Measurements: 10.1,10.25") + "\n\n{body}") == "20.35/2"
}

test "a header's list is read whole if it's folded between encoded words" {
  email = "X-Measurements: =?utf-8?Q?10.1,_10.2?=\n =?utf-8?Q?5?=\n\nCenter line: 10\nSigma: 0.1\n"
  expect summary(email.replace("\n", each("\n", "\r\n"))) == "20.35/2"
}

test "a damaged email is unreadable, even if its numbers look fine" {
  expect summary("Subject: a\n\n{body[..body.size - 2]}") == EmailError.cut_off.reason()
  expect summary(alternatives).starts_with("the email is malformed: ")
  expect summary("From: <a@plant.example\n\n{body}")
    == "the email is malformed: an address has a < with no >"
  expect summary("Content-Transfer-Encoding: base64\n\n{codec.base64(body)}\n*?\n")
    == "the email is malformed: a part's Base64, quoted-printable or uuencode is damaged"
}

test "an email that isn't an alert is unreadable" {
  expect outcome_of("Subject: =?utf-8?Q?Caf=C3=A9?=\n\nLunch?\n")
    == :unreadable(Unreadable { subject: "Café", reason: "no value for Measurements" })
  expect summary(each("", "Content-Type: text/html\n\n{body}")) == EmailError.no_plain_text.reason()
}

test "a chart is known by its sender's address and its name" {
  expect chart_of("From: Line 3 <Line3@Plant.example>\n\nChart: Bore\n{body}")
    == Chart { sender: "line3@plant.example", name: "Bore" }
  expect chart_of("Subject: a\n\n{body}") == Chart { sender: "envelope@plant.example", name: none }
}

test "a number that a mail program broke across two lines is joined again" {
  header = "Content-Type: text/plain; format=flowed; DelSp=Yes\n\n"
  wrapped = each(
    body.replace("10.25", "10.2 \n5"),
    body.replace(", ", ",  \n"),
    body.replace(", ", " \n").replace("10.25", "  10.25"),
    "> Quoted \n{body}-- \nLine 4\n",
  )
  expect summary((header + wrapped).replace("\n", each("\n", "\r\n"))) == "20.35/2"
  expect summary(header + "Center line: 10\nSigma: 0.1\nMeasurements: 10.1 10.2 \n5\n") == "20.35/2"
}

test "a chart's name that a mail program wrapped at a space is read whole" {
  expect chart_of("Content-Type: text/plain; format=flowed\n\nChart: Bore \ndepth\n{body}")?.name
    == "Bore depth"
}

test "wrapping flowed text at any of its spaces doesn't change the alert" (
  breaks: [Bool; 20],
  deletes_space: Bool,
) {
  text = "See the control chart: page 2\nChart: Bore depth\nSubgroup: 7 A\n{body}"
  var wrapped = ""
  for at, word in text.split(' ').list() {
    if at > 0 {
      wrapped.add(if not breaks[at] { " " } else if deletes_space { "  \n" } else { " \n" })
    }

    wrapped.add(word)
  }

  header = "Subject: a\nContent-Type: text/plain; format=flowed"
    + if deletes_space { "; delsp=yes" } else { "" }
  expect outcome_of("{header}\n\n{wrapped}") is :point(_)
  expect outcome_of("{header}\n\n{wrapped}") == outcome_of("Subject: a\n\n{text}")
}

test "a space at the end of a field doesn't join it to a signature or a quotation" {
  header = "Content-Type: text/plain; format=flowed" + each("", "; delsp=yes")
  expect chart_of("{header}\n\n{body}Chart: Bore \n{each("-- ", "> Hi")}\nAnn\n")?.name == "Bore"
}

test "a line break that flowed text doesn't delete separates measurements, even after a space" {
  header = "Content-Type: text/plain" + each("", "; format=flowed", "; delsp=yes")
  expect summary("{header}\n\nCenter line: 10\nSigma: 0.1\nMeasurements: 10.1 10.2 \n5\n")
    == "25.3/3"
}

test "every part of the text is read, each on its own, and attachments aren't" {
  parts = [
    "\nMeasurements: 10.1 10.25",
    "\n7 parts\nCenter line: 10",
    "Content-Disposition: attachment\n\nSigma: 9",
    "\nSigma: 0.1",
  ]
  expect summary(
    "Content-Type: multipart/mixed; boundary=b\n\n--b\n{parts.join("\n--b\n")}\n--b--\n"
  ) == "20.35/2"
}

test "a chart is the same however its name and its sender were sent" {
  email = each(
    "From: a@x\n\nChart: Bore \u{D8}\n{body}",
    "From: A@X\nX-Chart: =?utf-8?Q?Bore_=C3=98?=\n\n{body}",
    "Content-Type: text/plain; charset=iso-8859-1\nContent-Transfer-Encoding: quoted-printable\n\n"
      + "Chart: Bore =D8\n{body}",
  )
  expect read_message(mbox.Message { bytes: copy email.bytes, sender: "A@x" }) is :point(alert)
    and alert.chart == Chart { sender: "a@x", name: "Bore \u{D8}" }
}

test "an email that's plainly whole needs no blank line after it" {
  email = each(
    "Subject: a\n\n{body}",
    "Content-Transfer-Encoding: base64\n\n{codec.base64(body.trim())}\n",
    "Content-Type: multipart/mixed; boundary=b\n\n--b\n\n{body}--b--\n",
    "Center-Line: 10\nSigma: 0.1\nMeasurements: 10.1\n\n",
  )
  expect read_message(mbox.Message { bytes: copy email.bytes }, may_be_cut: true) is :point(_)
}

test "flowed text that's cut off inside its Base64 is unreadable" {
  email =
    "Content-Type: text/plain; format=flowed; delsp=yes\nContent-Transfer-Encoding: base64\n\n"
      + "{codec.base64(body[..51])}\n"
  expect read_message(mbox.Message { bytes: copy email.bytes }, may_be_cut: true)
    == :unreadable(Unreadable { subject: none, reason: EmailError.cut_off.reason() })
}

fn identity_of(id: [u8], measurements: Str = "1") -> Identity? {
  email =
    concat(["Message-ID: ", id, "\n\nCenter line: 0\nSigma: 1\nMeasurements: {measurements}\n"])
  :point(alert) = outcome_of(email) else panic("it's a whole alert")
  alert.identity()
}

test "a copy has exactly the same mean, and not just the same rounded one" {
  expect identity_of("a", "0 0 1") == identity_of("a", "0 0 0 0 0.500 1.5")
  expect identity_of("a", "0 0 1") != identity_of("a", each("0.33", "0 0 -1", "0 1"))
  expect identity_of("a", "-0.00") == identity_of("a", "-1 1")
}

test "Message-IDs differ if their bytes do, even if they'd be shown alike" {
  expect identity_of([0xD8]) != identity_of("\u{D8}")
  expect identity_of("<a b@x>") != identity_of("<a  b@x>")
}

// Where an alert has its list. If it's in both places, the other has the numbers set plainly apart.
type Place = in_text | in_header | in_text_too | in_header_too

fn email_with_list(list: Str, place: Place, plain_list: Str) -> Text {
  in_header = "X-Measurements: {list.replace("\n", "\n ")}\n"
  in_text = "Measurements: {list}\n"
  (header, text) = match place {
    :in_text => ("", in_text)
    :in_header => (in_header, "")
    :in_text_too => ("X-Measurements: {plain_list}\n", in_text)
    :in_header_too => (in_header, "Measurements: {plain_list}\n")
  }

  "Subject: a\n{header}\nCenter line: 10\nSigma: 0.1\n{text}".replace("\n", each("\n", "\r\n"))
}

type Thousands = Int where -999 <= it <= 999
type Units = Int where 0 <= it <= 999

test "one reading never counts as two, whichever way it's punctuated" (
  thousands: Thousands,
  units: Units,
  fraction: u8,
  place: Place,
) {
  group = units.zero_pad(3)
  reading = each(
    "{thousands},{fraction}",
    "{thousands},{fraction}E-2",
    "{thousands},{group}",
    "{thousands},{group}.{fraction}",
    "{thousands}.{group},{fraction}",
  )
  expect summary(email_with_list(reading, place, reading.replace(",", "; ")))
    == "Measurements has \"{reading}\", which may be one number"
}

data Item { value: i16, has_point: Bool, starts_line: Bool }
type Items = List<Item> where 1 <= it.size <= 6

test "a list with bare commas is read whole, unless a comma may be part of a number" (
  items: Items,
  place: Place,
) {
  all_have_points = each(true, false)
  numbers =
    items.map(item => "{item.value}" + if all_have_points or item.has_point { ".0" } else { "" })
  var list = copy numbers[0]
  for at in 1..items.size {
    list.add((if items[at].starts_line { ",\n" } else { "," }) + numbers[at])
  }

  breaks = list.count("\n")
  is_doubtful = not numbers.all(number => number.has('.'))
    and (0 < breaks < items.size - 1 or (items.size == 2 and breaks == 0))
  email = email_with_list(list, place, numbers.join("; "))
  if is_doubtful {
    expect outcome_of(email) is :unreadable(_)
  } else {
    expect summary(email) == "{items.sum(item => Int(item.value))}/{items.size}"
  }
}

// The ways to send a chart's name, all of which say that it's UTF-8.
type Carrier = raw_text | base64_text | q_word | b_word

fn email_with_chart(name: [u8], carrier: Carrier, header: Str = "") -> List<u8> {
  start = "{header}Content-Type: text/plain; charset=utf-8\n"
  text = concat(["Chart: ", name, "\n", body])
  match carrier {
    :raw_text => concat([start, "\n", text])
    :base64_text => concat([start, "Content-Transfer-Encoding: base64\n\n{codec.base64(text)}\n"])
    :q_word => {
      escapes = name.map(byte => "={byte.hex(2)}").join("")
      concat([start, "X-Chart: =?utf-8?Q?{escapes}?=\n\n{body}"])
    }
    :b_word => concat([start, "X-Chart: =?utf-8?B?{codec.base64(name)}?=\n\n{body}"])
  }
}

// Some runs of these are UTF-8, and most aren't.
table NameByte | byte: u8 {
  letter       | 'a'
  lead         | 0xC3
  long_lead    | 0xE4
  follower     | 0xA4
  never_valid  | 0xFF
}

type NameBytes = List<NameByte> where 1 <= it.size <= 4

test "a point's chart has just the name that was sent, or else the email is unreadable" (
  parts: NameBytes,
  carrier: Carrier,
) {
  name = parts.map(part => part.byte)
  email = email_with_chart(name, carrier)
  if name.utf8() is some(sent) {
    expect outcome_of(email) is :point(alert) and alert.chart.name == sent
  } else {
    expect summary(email) == "Chart has a damaged encoding"
  }
}

test "a damaged name is the reason even if the header has it whole, and a damaged label is read" {
  expect summary(email_with_chart([0xFF], :raw_text, header: "X-Chart: Bore\n"))
    == "Chart has a damaged encoding"
  expect summary("X-Subgroup: =?utf-8?Q?7=FF?=\n\n{body}") == "20.35/2"
}

table HeaderField | name: Str        | title: Str     | value: Str {
  measurements    | "X-Measurements" | "Measurements" | "10.0 10.0 10.9 10.9"
  center_line     | "centre_line"    | "Center line"  | "10.05"
  sigma           | "X-SIGMA"        | "Sigma"        | "0.1255"
  subgroup        | "X-Subgroup"     | "Subgroup"     | "1041"
  chart           | "Chart"          | "Chart"        | "Bore >>>???"
}

// The outcome of an alert that's all in its header, with this value for one field.
fn outcome_with(field: HeaderField, value: Str) -> Outcome {
  lines = HeaderField.all.map(it => "{it.name}: {if it == field { value } else { it.value }}\n")
  outcome_of("{lines.join("")}\nAlert\n")
}

fn damaged(field: HeaderField) -> Outcome {
  :unreadable(Unreadable { subject: none, reason: "{field.title} has a damaged encoding" })
}

// What may come before a word's Base64. None of it adds anything to the value.
table WordStart | text: Str {
  usual         | "=?utf-8?B?"
  lower_case    | "=?ISO-8859-1*en?b?"
  second_word   | "=?utf-8?Q??=\n =?utf-8?B?"
}

test "Base64 that's cut short is damaged, unless a shorter value would have been sent that way" (
  field: HeaderField,
  start: WordStart,
) {
  whole = codec.base64(field.value)
  for size in 0..=whole.size {
    left = whole[..size]
    sent = List.filled_by(field.value.size + 1, end => copy field.value[..end]).filter(value => {
      padded = codec.base64(value)
      [padded[..], padded.trim_suffix("="), padded.trim_suffix("==")].has(left)
    })

    expected = if sent is [value] { outcome_with(field, value) } else { damaged(field) }
    expect outcome_with(field, "{start.text}{left}?=") == expected
  }
}

test "a character that isn't Base64's is damage, wherever it is in whichever field" (
  field: HeaderField,
  start: WordStart,
  replaces: Bool,
) {
  stray = each("*", "-", "_", "?", " ", "\n\t", "\u{E4}")
  whole = codec.base64(field.value)
  for at in 0..whole.size {
    spoiled = whole[..at] + stray + whole[if replaces { at + 1 } else { at }..]
    expect outcome_with(field, "{start.text}{spoiled}?=") == damaged(field)
  }
}

test "a chart's name that has lost a piece of its encoded word doesn't start a chart of its own" {
  word = each("=?utf-8?B?TMOkbmdl?=", "=?utf-8?Q?L=C3=A4nge?=")
  expect outcome_with(:chart, word) == outcome_with(:chart, "L\u{E4}nge")
  for size in "=?utf-8?B?".size..word.size {
    expect outcome_with(:chart, word[..size]) == damaged(:chart)
  }

  expect outcome_with(:chart, "=?utf-8?Q?L{each("=", "=C", "=Z3=A4", "?")}x?=") == damaged(:chart)
}

test "Base64's padding may be missing, but not too long or in the middle" {
  expect outcome_with(:sigma, "=?utf-8?B?{each("MC4xMg==", "MC4xMg=", "MC4xMg")}?=")
    == outcome_with(:sigma, "0.12")
  expect outcome_with(:sigma, "=?utf-8?B?{each("MC4xMg===", "MC4x=", "MC4x====", "MQ==MQ==")}?=")
    == damaged(:sigma)
}

test "what only looks like part of an encoded word isn't damage" {
  name = each("a=?b", "Bore?B?1", "=?utf-8?B?YQ==?= or?b?c", "=?utf-8?q?=c3=a4_b?==?utf-8?B?YQ?=")
  expect outcome_with(:chart, name) is :point(_)
}

test "damage doesn't matter in a field that isn't an alert's" {
  name = each("Subject", "X-Mailer", "X-Chart-Title")
  expect summary("{name}: =?utf-8?B?QWxlcnQhI?=\n\n{body}") == "20.35/2"
}
