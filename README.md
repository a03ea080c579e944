# runrules

Reads a shift's controller alerts from an mbox, and applies the Western Electric run rules to the
subgroup means, in the order of the file. It prints each signal, and each email it couldn't read.

1. One point beyond 3 sigma.
2. Two of three beyond 2 sigma, on one side.
3. Four of five beyond 1 sigma, on one side.
4. Eight in a row on one side.

Build it with `stet build`, and give it a file, or `-` for standard input:

    $ tmp/main examples/shift.mbox
    Rule 1: one point beyond 3 sigma, above the center line, on the chart from line3@plant.example
      message 4, subgroup 104: mean 10.41 (center line 10, sigma 0.1)

    Rule 2: two of three beyond 2 sigma, above the center line, on the chart from line3@plant.example
      message 2, subgroup 102: mean 10.3 (center line 10, sigma 0.1)
      message 4, subgroup 104: mean 10.41 (center line 10, sigma 0.1)

    Unreadable emails
      message 3, "Subgroup 103": Measurements has "ERR" where a number should be

    5 messages: 4 points on 1 chart, 1 unreadable. 2 signals.

It exits with 0 if there's nothing to look into, 1 if there's a signal or an unreadable email, and 2
if it couldn't read the file or write the report.

## An alert

An alert has these lines in its plain text, or as header fields such as `X-Center-Line`. Other lines
are ignored.

    Chart: Bore diameter
    Subgroup: 104
    Center line: 10.00
    Sigma: 0.10
    Measurements: 10.41, 10.38, 10.44

`Chart` and `Subgroup` are optional. `Sigma` is the sigma of the plotted means. The measurements are
separated by commas, semicolons or spaces. A list such as `10,1` or `1,201.5` may be one number, so
its email is unreadable. Each sender has its own chart, or one for each `Chart` that it names, and
the rules are applied to each chart separately. NOTES.md has the finer points.

An alert that was saved twice counts once. It's a copy if an earlier point has the same Message-ID,
chart, `Subgroup` (or neither has one), center line, sigma and mean, and it's then listed among the
unreadable emails as `a copy of message N`. An alert with no Message-ID, or a blank one, is never a
copy.

## Limits

These can give a wrong answer with no warning.

- **Shared addresses.** `Line 3 <alerts@x>` and `Line 4 <alerts@x>` are one sender. Unless each names
  its `Chart`, their points are on one chart, which can invent a run or hide one.
- **Forwarded alerts.** An alert that a colleague forwarded is on the colleague's chart, so it's
  missing from its controller's runs.
- **Cut files.** A file that's cut exactly at the end of a line of text is taken as whole, so its
  last mean may lack measurements. An email that was cut off at any line's end also looks whole once
  more mail is appended, even if that's only a copy.
- **Numbers below a line such as `ERR: 2`** are taken to be that line's own. If they were
  measurements, the mean lacks them.
- **Unusual separators.** A line such as `From root`, or a separator that was appended to an
  unfinished line, starts a message only if the header below it has `From`, `Subject`, `Message-ID`,
  `X-Measurements` or `Content-Type`. An email with none of those is taken for part of the one before
  it, and isn't counted.

## What's proved

The proofs start from the numbers and the chart that were read from each email.

- A subgroup's total is the exact sum of its measurements. Its mean is beyond a zone boundary exactly
  when it's strictly past it, however many decimal places its numbers have. So a mean on a boundary
  is in the inner zone.
- Over a whole shift, with all of its charts, rules and sides:
  - Every signal is real. Its points are on one chart, break its rule, and are named in the order of
    the file.
  - No signal is missed or late. Of any points that break a rule, the first is in a signal of that
    rule, which is complete by the last of them.
  - No message is in two signals of the same rule.
  - The signals are in the order of their last points, and then by rule.
- Every message that was found in the file is recorded exactly once, as a point or as unreadable, and
  the points stay in their order. Finding the messages is only tested.
- No point is a copy of another. An alert that's a copy of a point is recorded as unreadable, and
  leaves the points as they were. Any other readable alert is a point. Telling whether two alerts
  are the same is only tested, and so is the reason that a copy is listed with.
- The report has a heading for each signal that it's given, a line below that for each of its points,
  and a line for each unreadable email. Unless writing fails, all of its lines are printed.

The proofs don't say that the program always finishes, or never panics or runs out of memory.

## What's only tested

- Splitting the mbox into messages, decoding them, finding their fields and reading their numbers.
  That includes which chart an email belongs to, and whether it's unreadable.
- Whether two alerts are the same, and that the signals of a file with copies are those of the file
  without them.
- What each line of the report says, including the rules' titles, the rounded means and the summary,
  and that the report has no other lines.
- That the command hands each step's result to the next, and its exit codes. Its whole output is
  compared with a plain model's, on generated mbox files.
- Its speed. A file of 100,000 alerts takes about a second.

## What's checked at run time

A subgroup has at least one measurement and a sigma above zero, and a signal has at least one point.
