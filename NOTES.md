# Notes

## Open questions
1. Should a bad byte in the From address make an email unreadable, as one in a chart's name does?
   `prüfer@x` and `präfer@x` in Windows-1252 are one sender, and a bad byte in the word `Chart`
   leaves a point on the unnamed chart. Both go against rule 15. But the owner asked that a bad byte
   outside a chart's name be treated as before, so they're among README.md's limits for now.

## Rules that must always hold
1. Every signal is real: the subgroups that it names do break its rule.
2. No signal is missed: whenever subgroups break a rule, I'm told, unless one of them has already
   been counted in a signal of that rule.
3. No point is counted in two signals of the same rule.
4. A mean that's exactly on a zone boundary counts in the inner zone.
5. Signals name points in the order of their shifts, and then of the messages in the file.
6. Every message is either used as a point or reported as unreadable.
7. Adding a copy of an alert anywhere after it never adds, removes or changes a signal, apart from
   the messages' numbers.
8. Shift by shift, with a history, I get exactly the signals that all the shifts' points would give
   in one file, each in the shift of its last point. A forgotten shift counts as never run, and its
   own signals are withdrawn.
9. Running the same file again never changes the history, or any later report, unless its shift has
   been forgotten.
10. If a run fails or is killed, the history is as it was or has the whole shift. I see `Recorded`
    only once it has.
11. Once a shift is forgotten, no new signal names any of its points.
12. I see `Forgot` only once the shift is out. If the command fails or is killed, the history is as
    it was or lacks just that shift.
13. `--forget` is refused if a later shift would have had other signals without that shift, or
    listed a copy of one of its points.
14. When mail is appended to a cut-off email, that email is still counted and the next is read as it
    would be alone, within README.md's limits.
15. A damaged encoding that can be seen never changes a mean, or puts a point on another chart.

## Other rules
- An alert is `Name: value` lines, in the text or the header.
- Sigma is that of the means. It isn't divided by the square root of the subgroup's size.
- A chart is a sender's address and a `Chart` name. So controllers that share an address must name
  their charts, and a forwarded alert is the forwarder's.
- A point may be in signals of different rules, so one beyond three sigma can also be one of rule
  2's two points.
- Messages are numbered from 1 in the order of the file. Their dates are ignored.
- A signal fires as soon as it has enough points, even at the start of a chart, and names only those
  that are beyond its boundary. So 16 in a row are two signals of rule 4, and 15 are one.
- Signals are printed in the order of their last points, and then by rule.
- A mean that's exactly on the center line is on neither side, and breaks a run of eight.
- Each point is judged by the limits in its own email. A change of limits doesn't restart a run.
- An unreadable email isn't a point, so it neither joins a run nor breaks it.
- To find a copy, numbers are compared by their exact values, and Message-IDs byte for byte, apart
  from space around them. If an email has several Message-IDs, the first counts.
- Only a point can have copies, so a whole alert that follows a damaged save of itself is a point,
  in the same shift or a later one. It joins its chart where it was saved whole.
- An alert that's marked as deleted still counts, since its subgroup was really sampled.
- The sender is the From address, in any case, or the mbox separator's if there's no From.
- Case, spaces, hyphens and underscores don't matter in a field's name, and "Centre line" works too.
- Measurements go on over lines until a blank line, a `--` line or another `Name: value` line. They
  have one kind of separator throughout, and one bad measurement makes the email unreadable.
- If the next thing after such an ending is a line of just numbers, the email is unreadable, as the
  list may go on. Numbers below prose are ignored. So are those below a line such as `History:` or
  `ERR: 2`, which are that line's own.
- A list of just two numbers, with a comma and no space between them, is unreadable unless both have
  a decimal point, as `10,1` or `1,201.5` may be one number. That holds in the text and in the header,
  even if the other one gives the list plainly.
- A list with commas and no spaces, whose lines break after a comma, is read whole if every
  measurement has a decimal point. Space at the ends of its lines doesn't count, so a header's list
  may be folded.
- Any other line break in a list counts as a space. So `1,2,` with `3,4` on the next line is
  unreadable, as it could be two numbers with decimal commas.
- Text that's sent as `format=flowed` has its wrapped lines joined before it's read.
- A number has a decimal point and no unit, and may have an exponent up to ±999 and up to 5,000
  digits. A comma is never part of one, so `1,234,567` is three measurements.
- An email is unreadable if it gives a field twice in its text or twice in its header, if the two
  disagree, if its sigma isn't above zero, or if its MIME structure or encoding is damaged.
- Numbers in the header and the text agree if they're equal, as 0.1 and 0.10 are.
- An email that ends in the middle of a line is unreadable, unless it's a complete multipart.
  So is a last email whose decoded text does, unless a blank line or Base64's padding closes it.
- A file that's cut exactly at the end of a line of text is taken as whole. So is an email that was
  cut off at any line's end, once more mail is appended, even if that's only a copy.
- A message starts at a `From ` line whose rest has a time and a year, is just an address, is empty
  or starts with a dash. After the first, any other such as `From root` starts one if the file ends
  in it, or if a header with From, Subject, Message-ID, X-Measurements or Content-Type follows.
- Inside a line, a separator is `From `, one word and the usual date, which ends the line. It too
  starts a message if the file ends in it, or if such a header follows. It doesn't if its line has
  only `>` marks before it, or if it's the whole value of `X-Mailbox-Line`, folded or not.
- An email that was cut off in its separator, anywhere from the space after `From`, is listed as
  having no plain text once more mail is appended, even if it's the file's first.
- The usual date is written as `Thu Jan  7 06:00:00 2027`, perhaps with an offset such as `+0100`, or
  as `07-Jan-2027 06:00:00 +0000`.
- A header field that isn't encoded is read as UTF-8 or Windows-1252, whatever the text's charset.
- U+FFFD in a chart's name makes an email unreadable even if that's what was sent. Such a chart in
  an old history keeps its points, and gets no more.
- Base64 in the header is damaged if no encoder would write it, apart from missing padding. That
  includes a space or a fold inside an encoded word, a word with no `?=` at its end, and a last
  character that holds part of a lost byte.
- A chart's name also has a damaged encoding if it has a `Q` encoded word with no end, or with an
  `=` that lacks its two hex digits.
- HTML and attachments aren't read.
- A mean is rounded only for printing, and never onto a boundary that it's beyond.
- With `--history`, each run's mbox is recorded as the next shift, even if it has no points. A chart's
  runs go on from its recorded points, however many shifts it was silent for.
- A report has only the signals whose last point is in its shift. Its summary and exit code count
  only those, and its own mbox's messages.
- An earlier shift's point is named with its shift, in a signal and in a copy's reason.
- An mbox with the same bytes as a recorded one gets the report and exit code that it got then, and
  isn't recorded again. That goes for a second empty mbox too.
- A preview, or a file that's run again, needs the same access to the history's folder as a run that
  records. A preview doesn't try to save, so it doesn't notice a full disk or a read-only file.
- A history that isn't whole and undamaged is refused, and left as it is. So is an empty file.
- Of two runs with one history, the second waits for the first, even if either is a preview or a
  `--forget`.
- The shift is recorded before its report is printed, so a report that was lost can be had by
  running the same file again.
- A point that was in one of a forgotten shift's signals is free to join a new one.
- A shift is forgotten before `Forgot` is printed, so it's out even if that line is lost.
