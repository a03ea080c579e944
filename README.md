# runrules

Reads a shift's controller alerts from an mbox, and applies the Western Electric run rules to the
subgroup means, in the order of the file. It prints each signal, and each email it couldn't read.

1. One point beyond 3 sigma.
2. Two of three beyond 2 sigma, on one side.
3. Four of five beyond 1 sigma, on one side.
4. Eight in a row on one side.

Build it with `stet build`, and give it a file, or `-` for standard input:

    $ tmp/main examples/shift.mbox
    Rule 1: one point beyond 3 sigma, above the center line, on the chart from line3@plant.example
      message 4, subgroup 104: mean 10.41 (center line 10, sigma 0.1)

    Rule 2: two of three beyond 2 sigma, above the center line, on the chart from line3@plant.example
      message 2, subgroup 102: mean 10.3 (center line 10, sigma 0.1)
      message 4, subgroup 104: mean 10.41 (center line 10, sigma 0.1)

    Unreadable emails
      message 3, "Subgroup 103": Measurements has "ERR" where a number should be

    5 messages: 4 points on 1 chart, 1 unreadable. 2 signals.

It exits with 0 if there's nothing to look into, 1 if there's a signal or an unreadable email, and 2
if it couldn't read the file or write the report.

## An alert

An alert has these lines in its plain text, or as header fields such as `X-Center-Line`. Other lines
are ignored.

    Chart: Bore diameter
    Subgroup: 104
    Center line: 10.00
    Sigma: 0.10
    Measurements: 10.41, 10.38, 10.44

`Chart` and `Subgroup` are optional. `Sigma` is the sigma of the plotted means. The measurements are
separated by commas, semicolons or spaces. Each sender has its own chart, or one for each `Chart`
that it names, and the rules are applied to each chart separately. NOTES.md has the finer points.

## What's proved

- Given a subgroup's total, count and limits as whole numbers on one scale, its mean is beyond a zone
  boundary exactly when it's strictly past it. So a mean on a boundary is in the inner zone.
- Given a chart's zones, the search for each rule's signals:
  - only finds points that break the rule, and names them in order.
  - counts no point in two signals of that rule.
  - misses nothing: of any points that break the rule, the first is in one of its signals.
- Each message that's handed to the shift is recorded exactly once, as a point or as unreadable, and
  the points stay in that order.

## What's only tested

- Splitting the mbox into messages, decoding them, and reading their fields.
- Reading numbers, adding them up and putting them on one scale, all without rounding.
- Sorting points into charts, running every rule on each, and matching the signals to their messages.
  These are compared with a plain model on generated shifts.
- The report and the exit codes. A file of 100,000 alerts takes about a second.
