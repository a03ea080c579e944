# runrules

runrules is a command for quality engineers, who need to know whether a production line has drifted
out of control.

Each line has a controller that now and then measures a few parts, which are called a subgroup. It
then emails an alert, which has those measurements and the center line and sigma of its control
chart. An engineer saves a shift's alerts in an mbox, which is one file of many emails, and gives it
to runrules. It takes each subgroup's mean as a point on its chart, in the order of the file, and
applies the four Western Electric run rules. It reports a signal when:

1. one point is beyond 3 sigma,
2. two of three are beyond 2 sigma, on one side of the center line,
3. four of five are beyond 1 sigma, on one side, or
4. eight in a row are on one side.

A mean that's exactly on a boundary isn't beyond it. No point is counted in two signals of the same
rule, so one wild point doesn't fire a rule again and again.

Finding the signals is [proved](#whats-proved) to be right. Reading the emails, wording the report
and surviving a crash are [only tested](#whats-only-tested), and there are some [limits](#limits).

## Checking a shift

Run `stet build` in this folder, which writes the program to `tmp/main`. Then give it an mbox, or
`-` for standard input:

    $ tmp/main examples/shift.mbox
    Rule 1: one point beyond 3 sigma, above the center line, on the chart from line3@plant.example
      message 4, subgroup 104: mean 10.41 (center line 10, sigma 0.1)

    Rule 2: two of three beyond 2 sigma, above the center line, on the chart from line3@plant.example
      message 2, subgroup 102: mean 10.3 (center line 10, sigma 0.1)
      message 4, subgroup 104: mean 10.41 (center line 10, sigma 0.1)

    Unreadable emails
      message 3, "Subgroup 103": Measurements has "ERR" where a number should be

    5 messages: 4 points on 1 chart, 1 unreadable. 2 signals.

The report has each signal with its points, and then each email that couldn't be read. Messages are
numbered from 1 in the order of the file, whatever their dates.

The program exits with 0 if there's nothing to look into, and with 1 if there's a signal or an
unreadable email. It exits with 2 if its options are wrong, or if it couldn't read the file, use the
history, forget the shift or write the report.

## What an alert has to say

An alert has these lines in its plain text, or as header fields such as `X-Center-Line`. Other lines
are ignored, and HTML and attachments aren't read.

    Chart: Bore diameter
    Subgroup: 104
    Center line: 10.00
    Sigma: 0.10
    Measurements: 10.41, 10.38, 10.44

`Chart` and `Subgroup` are optional. `Sigma` is the sigma of the plotted means, so it isn't divided
by the square root of the subgroup's size. The measurements are separated by commas, semicolons or
spaces. A list such as `10,1` or `1,201.5` may be one number, so its email is unreadable. Each
sender's address has its own chart, or one for each `Chart` that it names, and the rules are applied
to each chart separately. NOTES.md has the finer points.

An alert that was saved twice counts once. It's a copy if an earlier point has the same Message-ID,
chart, `Subgroup` (or neither has one), center line, sigma and mean, and it's then listed among the
unreadable emails as `a copy of message N`. An alert with no Message-ID, or a blank one, is never a
copy.

An email is also unreadable if its chart's name has U+FFFD in it once it's decoded, as when its
charset is wrong, or if one of the five fields has damaged Base64 in the header. The reason is then
`Chart has a damaged encoding`, or whichever field it is.

## From one shift to the next

A run of points may start in one shift and end in the next. With `--history FILE`, the program
records each mbox in FILE as the next shift, and each chart carries on from its recorded points.
FILE is created if it's missing, and the old mboxes aren't needed. To try it, record the shift above
in a new history:

    $ tmp/main --history tmp/line3.history examples/shift.mbox
    Rule 1: one point beyond 3 sigma, above the center line, on the chart from line3@plant.example
      message 4, subgroup 104: mean 10.41 (center line 10, sigma 0.1)

    Rule 2: two of three beyond 2 sigma, above the center line, on the chart from line3@plant.example
      message 2, subgroup 102: mean 10.3 (center line 10, sigma 0.1)
      message 4, subgroup 104: mean 10.41 (center line 10, sigma 0.1)

    Unreadable emails
      message 3, "Subgroup 103": Measurements has "ERR" where a number should be

    5 messages: 4 points on 1 chart, 1 unreadable. 2 signals.
    Recorded as shift 1.

The evening's mbox has the last of those alerts again, and one new one:

    $ tmp/main --history tmp/line3.history examples/evening.mbox
    Rule 2: two of three beyond 2 sigma, above the center line, on the chart from line3@plant.example
      shift 1, message 5, subgroup 105: mean 10.227 (center line 10, sigma 0.1)
      message 2, subgroup 106: mean 10.22 (center line 10, sigma 0.1)

    Rule 3: four of five beyond 1 sigma, above the center line, on the chart from line3@plant.example
      shift 1, message 2, subgroup 102: mean 10.3 (center line 10, sigma 0.1)
      shift 1, message 4, subgroup 104: mean 10.41 (center line 10, sigma 0.1)
      shift 1, message 5, subgroup 105: mean 10.227 (center line 10, sigma 0.1)
      message 2, subgroup 106: mean 10.22 (center line 10, sigma 0.1)

    Unreadable emails
      message 1, "Subgroup 105": a copy of shift 1, message 5

    2 messages: 1 point on 1 chart, 1 unreadable. 2 signals.
    Recorded as shift 2.

- The report has only the signals whose last point is in this shift. An earlier shift's point is
  named with its shift.
- An mbox that's byte for byte that of a recorded shift gets the report that it got then, and
  `Already recorded as shift 2.` A shift is recorded before its report is printed, so that's also
  how to get back a report that was lost.
- For a look in mid-shift, add `--preview`. It gives the same report, and records nothing.
- A FILE that's empty, or isn't a whole and undamaged history, is refused and left alone. It can't
  be edited by hand.
- If two commands use FILE at once on one machine, the second waits. Each needs to be able to write
  in FILE's folder, even for a preview or an mbox that's already recorded.

## Taking a shift out

If the wrong file was run, forget its shift. This takes out the evening that was recorded above:

    $ tmp/main --history tmp/line3.history --forget 2
    Forgot shift 2, which had 1 point.

The shift then counts as never run, and its own signals are withdrawn. Its points join no new
signal, and its alerts and its mbox are new again. The other shifts keep their numbers and their
reports, and a forgotten number is never used again.

It's refused, with exit code 2 and no change to FILE, if the shift was never recorded or is
forgotten already, or if FILE is missing or damaged. It's also refused if a later shift's report
depends on it, since a point could then be counted twice, or a signal missed or invented. That's
when:

- a later shift would have had other signals without it, or
- a later shift listed an alert as a copy of one of its points.

To take such a shift out, first forget the later ones, newest first. Then run their mboxes again, in
order, for corrected reports under new numbers. Make sure that you still have those mboxes, as
forgetting can't be undone.

If `--preview` was left off in mid-shift, and the whole shift was run next, the alerts that both had
were listed as copies. So each counts once, if it has a Message-ID, and nothing needs forgetting.

Once a shift has been forgotten, a runrules from before `--forget` calls that history damaged.

## Limits

Most of these can give a wrong answer with no warning. The ones that you're likeliest to meet come
first.

### Running shifts

- **Shifts must be run in order.** Dates are ignored, so an mbox that's run late is plotted after
  the recorded ones, which can invent a run or hide one.
- **Saves may overlap only if alerts have a Message-ID.** One that has none counts twice if it's in
  two shifts' mboxes.
- **A mistyped history name starts a new history,** so no run is carried on. The only hint is
  `Recorded as shift 1.` A hard link to a history becomes a separate one at the next save.
- **A history on a shared drive can lose a shift,** as runs on different machines may not wait for
  each other. Run them on one machine, or one at a time.
- **A repeated option takes its last value,** so `--forget 4 --forget 3` forgets only shift 3.
- **`--forget` can exit with 2 after it has forgotten the shift,** if it can't print.

### Which chart a point is on

- **Controllers that share an address are one sender,** as `Line 3 <alerts@x>` and
  `Line 4 <alerts@x>` are. Unless each names its `Chart`, their points are on one chart, which can
  invent a run or hide one.
- **A forwarded alert is on the forwarder's chart,** so it's missing from its controller's runs. A
  reply that includes an alert without `>` marks is likewise a point on the replier's chart.
- **A chart's name is exact in case,** so `Bore` and `bore` are two charts. The name has to be in
  the header or on the plain text's `Chart:` line. It isn't found on the line below, or in HTML.
- **Only an address's ASCII letters ignore case,** so `prüfer@x` and `PRÜFER@x` are two senders. So
  is one address in two charsets.
- **A malformed From can merge senders.** `SPC; Line 3 <a@x>` is read as just `spc`, and every From
  such as `Line 3 <>` is the one unknown sender.

### Which measurements count

- **Any number in or just below the list is a measurement.** That includes the numbers of a numbered
  list, a tolerance as in `10.0 +0.1 -0.1`, and each part of `1 201.5` or `10,1,10,2`.
- **Any `Name:` line ends the list,** and the numbers on or below a line such as `ERR: 2` are taken
  to be that line's own. If they were measurements, the mean lacks them.
- **A controller that reuses a Message-ID and gives no `Subgroup` loses equal means.** A subgroup
  with a mean that it has had before is listed as a copy.

### Cut or damaged files

- **A file that's cut exactly at the end of a line of text is taken as whole,** so its last mean may
  lack measurements. An email that was cut off at any line's end also looks whole once more mail is
  appended, even if that's only a copy.
- **Some damage can't be seen.** Base64 that lost whole groups of characters, or had one changed for
  another, may still be valid, and then gives other numbers. A name in the wrong charset may decode
  without U+FFFD, and is then another chart. So is an encoded word whose start is damaged, or whose
  charset is unknown.
- **Bad bytes outside a chart's name aren't refused.** Two From addresses that differ only in such
  bytes are one sender, and a line with one in its field's name is ignored.

### Where one email ends and the next begins

In an mbox, each email starts at a separator, which is a line such as
`From line3@plant.example Thu Jan  7 06:00:00 2027`. If a save was cut off in the middle of a line
and more mail was appended, the cut email is still counted, and the next is read as it would be
alone. To find it, `From `, one word and the usual date at the end of any line are taken for a
separator, if a header follows. They aren't after `>` marks, or as the whole value of
`X-Mailbox-Line`. These rare cases still go wrong.

- **An unusual separator needs a known header.** A line such as `From root`, or a separator that was
  appended to an unfinished line, starts a message only if the header below it has `From`,
  `Subject`, `Message-ID`, `X-Measurements` or `Content-Type`. An email with none of those is taken
  for part of the one before it, and isn't counted.
- **A line that ends in a whole separator can't be told from a cut,** as in
  `Subject: Alert From line3 Thu Jan  7 06:00:00 2027`. If one of those five header fields follows,
  the email is split there. Its first half is listed, and the rest may be a point on the chart from
  `line3`.
- **A cut can look like a quotation.** If an email stops right after a line's `>` marks, or after
  `X-Mailbox-Line:`, the next is taken for part of it. That alert is lost, or is on the cut one's
  chart.
- **Other separators aren't found inside a line.** One that has no date, another kind of date or a
  sender that isn't one word starts no message there, so its email is taken for part of the cut one.
  That includes a separator that was itself cut short, so two cuts in a row may be counted as one.
- **An email that stops before the space in its separator's `From ` isn't counted** once more mail
  is appended, and the one before it may be listed as unreadable instead. If it's the first, the
  file is refused. So is a file whose first line stops between its CR and LF.
- **An email that stops in a `From :` field,** with a space before the colon, is read as if it ended
  with the line above, once more mail is appended.

## What's proved

The compiler proves these for every input, when you run `stet prove`.

The proofs start from the numbers and the chart that were read from each email. Each is about one
step of the work. Passing one step's result on to the next, such as the signals to the report, is
only tested.

These hold of the signals:

- A subgroup's total is the exact sum of its measurements. Its mean is beyond a zone boundary
  exactly when it's strictly past it, however many decimal places its numbers have. So a mean on a
  boundary is in the inner zone.
- Over a whole shift and any recorded before it, with all of their charts, rules and sides:
  - Every signal is real. Its points are on one chart, break its rule, and are named in the order of
    the shifts and their files.
  - No signal is missed or late. Of any points that break a rule, the first is in a signal of that
    rule, which is complete by the last of them.
  - No message is in two signals of the same rule.
  - The signals are in the order of their last points, and then by rule.
- It doesn't matter where the shifts divide the points. A shift gets just those signals that would
  end in it if all the shifts' points were in one file.

These hold of the messages and the report:

- As many messages are counted as were found in the file. Each is either a point or unreadable, and
  the points are in the order of their messages' numbers. Finding the messages, and giving each its
  right number, is only tested.
- No point is a copy of another, in any shift. A copy of a point counts as unreadable, and any other
  readable alert is a point. Telling whether two alerts are the same is only tested.
- The report has a heading for each signal, a line below that for each of its points, and a line for
  each unreadable email. Unless writing fails, all of its lines are printed.

These hold of the history:

- A new shift starts from all the recorded points, and is recorded with all of its own. The shifts
  before it stay as they were.
- An mbox with the SHA-256 of a recorded one gets that shift's report, and leaves the shifts as they
  were. So an mbox is only recorded once, unless its shift is forgotten.
- A forgotten shift has no points left, and its mbox is new again. Every other shift stays as it
  was, under its number. A refusal changes no shift.
- A history reads back as it was written.
- No file is written without `--history`. With it, you get a report or `Forgot` only once a save has
  succeeded, unless it's a preview. A preview never has a save that succeeds.

Those rules are proved of the history that the program holds in memory. That the changed history is
what gets saved in FILE, and that `--forget` takes out the shift that you named, is only tested.

The proofs don't say that a good mbox or history is never refused. Nor do they say that the program
always finishes, or never panics or runs out of memory.

## What's only tested

`stet test --scripts` checks the rest on examples and on generated inputs.

- The tests cover splitting the mbox into messages, decoding them, finding their fields and reading
  their numbers. That includes which chart an email belongs to, and whether it's unreadable.
  Generated emails are cut at every byte and have mail appended, and the header's Base64 is cut and
  spoiled at every place.
- They check whether two alerts are the same, and that the signals of a file with copies are those
  of the file without them.
- They check what each line of the report says, including the rules' titles, the rounded means, a
  copy's reason and the summary, and that the report has no other lines.
- They run the command as a whole, and compare its output and exit code with a plain model's on
  generated mbox files. They also run this page's examples.
- They check that a history that's cut short or changed is refused, and that a preview leaves it as
  it was.
- They check that `--forget` refuses a shift only for the reasons above, and that it finds a later
  shift's copies of its points, which are read from that shift's kept report.
- They check that the history is as it was, or has gained or lost the whole shift, after a kill, a
  power cut or a failing disk, and that two runs at once act as if one ran after the other.

The speed was measured by hand. A file of 100,000 alerts takes about a second. With 100,000 points
recorded, an ordinary shift takes about 0.3 s and 200 MB, or 0.9 s and 500 MB if every point was in
signals. Both grow with the history, which takes about 170 bytes for each point and keeps every
report. Forgetting a shift takes up to twice as long as adding one, and half as much memory again.

## What's checked at run time

A subgroup has at least one measurement and a sigma above zero, and a signal has at least one point.
Before a shift is added, the recorded points are checked to be in order and to have no copies.
Before one is forgotten, the points that would be left are checked to give the signals that there
were, apart from that shift's own. It's proved that no shift is forgotten without passing that
check.
