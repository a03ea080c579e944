# Notes

## Rules that must always hold
1. Every signal is real: the subgroups that it names do break its rule.
2. No signal is missed: whenever subgroups break a rule, I'm told, unless one of them has already
   been counted in a signal of that rule.
3. No point is counted in two signals of the same rule.
4. A mean that's exactly on a zone boundary counts in the inner zone.
5. Signals name points in the order of their shifts, and then of the messages in the file.
6. Every message is either used as a point or reported as unreadable.
7. Adding a copy of an alert anywhere after it never adds, removes or changes a signal, apart from
   the messages' numbers.
8. Shift by shift, with a history, I get exactly the signals that all the shifts' points would give
   in one file, each in the shift of its last point. A forgotten shift counts as never run: its own
   signals are withdrawn, and no new signal names any of its points.
9. Running the same file again never changes the history, or any later report, unless its shift has
   been forgotten.
10. If a command fails or is killed, the history is as it was, or has gained or lost just that whole
    shift. I see `Recorded` only once the shift is in, and `Forgot` only once it's out.
11. `--forget` is refused if a later shift would have had other signals without that shift, or
    listed a copy of one of its points.
12. When mail is appended to a cut-off email, that email is still counted and the next is read as it
    would be alone, within README.md's limits.
13. A damaged encoding that can be seen never changes a mean, or puts a point on another chart,
    within README.md's limits.

## Other rules

### Signals
- A signal fires as soon as it has enough points, even at the start of a chart, and names only those
  that are beyond its boundary. So 16 in a row are two signals of rule 4, and 15 are one.
- A point may be in signals of different rules, so one beyond three sigma can also be one of rule
  2's two points.
- A mean that's exactly on the center line is on neither side, and breaks a run of eight.
- Each point is judged by the limits in its own email. A change of limits doesn't restart a run.
- An unreadable email isn't a point, so it neither joins a run nor breaks it.
- A mean is rounded only for printing, and never onto a boundary that it's beyond.

### Where a message starts
- A message starts at a `From ` line whose rest has a time and a year, is just an address, is empty
  or starts with a dash.
- Any other separator starts one if the file ends in it, or if a header with one of the five fields
  in README.md's limits follows. That's a later line such as `From root`, or a separator inside a
  line. `X-Mailbox-Line` quotes a separator even if it's folded.
- The usual date is written as `Thu Jan  7 06:00:00 2027`, perhaps with an offset such as `+0100`,
  or as `07-Jan-2027 06:00:00 +0000`.
- An email that was cut off in its separator, anywhere from the space after `From`, is listed as
  having no plain text once more mail is appended, even if it's the file's first.

### Reading an email
- An alert that's marked as deleted still counts, since its subgroup was really sampled.
- The sender is the From address, or the mbox separator's if there's no From.
- An alert's field or a subject that isn't encoded in the header is read as UTF-8 or Windows-1252,
  whatever the text's charset. An address is only read as UTF-8.
- Text that's sent as `format=flowed` has its wrapped lines joined before it's read.
- An email is unreadable if its MIME structure or encoding is damaged, or if it ends in the middle
  of a line and isn't a complete multipart. So is a last email whose decoded text ends in the middle
  of a line, unless a blank line or Base64's padding closes it.
- Base64 in the header is damaged if no encoder would write it, apart from missing padding. That
  includes a space or a fold inside an encoded word, a word with no `?=` at its end, and a last
  character that holds part of a lost byte.
- A chart's name has a damaged encoding even if U+FFFD is what was sent. So does one that has a `Q`
  encoded word with no end, or with an `=` that lacks its two hex digits.

### Fields and measurements
- Case, spaces, hyphens and underscores don't matter in a field's name, and "Centre line" works too.
- An email is unreadable if it gives a field twice in its text or twice in its header, if the two
  disagree, or if its sigma isn't above zero. Numbers agree if they're equal, as 0.1 and 0.10 are.
- A number has a decimal point and no unit, and may have an exponent up to ±999 and up to 5,000
  digits. A comma is never part of one, so `1,234,567` is three measurements.
- Measurements go on over lines until a blank line, a `--` line or another `Name: value` line. If
  the next thing after that is a line of just numbers, the email is unreadable, as the list may go
  on. Numbers below prose are ignored, and those below a line such as `History:` are that line's
  own.
- A list has one kind of separator throughout, and one bad measurement makes the email unreadable.
- A list of just two numbers, with a comma and no space between them, is unreadable unless both have
  a decimal point. That holds in the text and in the header, even if the other gives the list
  plainly.
- A line break in a list counts as a space, so `1,2,` with `3,4` on the next line is unreadable. But
  a list with commas and no spaces may break after a comma if every measurement has a decimal point.
  Space at the ends of its lines doesn't count, so a header's list may be folded.

### Copies
- To find a copy, numbers are compared by their exact values, and Message-IDs byte for byte, apart
  from space around them. If an email has several Message-IDs, the first counts.
- Only a point can have copies, so a whole alert that follows a damaged save of itself is a point,
  in the same shift or a later one. It joins its chart where it was saved whole.

### The history
- An mbox with no points is recorded as a shift too, and a second empty one is the same mbox again.
- A chart's runs go on from its recorded points, however many shifts it was silent for.
- A report's summary and exit code count only its own signals, and its own mbox's messages. An mbox
  that's run again gets the exit code that it got then.
- A preview doesn't try to save, so it doesn't notice a full disk or a read-only file.
- A point that was in one of a forgotten shift's signals is free to join a new one.
