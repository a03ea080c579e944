# Reviews

## 2027-01-07, at 265d155

Two bugs, both in where one message ends and the next begins. Each needs rare input. None was found
in the run rules, the history or `--forget`.

### What was tried

- 400 random sequences of 16 runs, reruns and forgets, with a preview before each run, and with
  copies and means on boundaries. Every signal, shift number and refusal matched a separate model.
- Plain, header-only, Base64 and multipart alerts, cut at every byte, with and without mail appended.
- Odd numbers, lists, senders and line endings, attachments, and text that resembles a separator.
- A history reached through links, given as its own mbox, shared by 30 runs at once, and killed
  during a forget. Closed streams, named pipes, and a report piped back in.
- 100,000 charts, 200,000 copies, a 100 MB attachment and 4,800-digit numbers. None took over 2 s.
- Not tried: two user accounts, or a shared drive.

### Bug 1. A cut-off email vanishes, and moves the next alert onto its own chart

Line 3's email was cut off just after `X-Mailer:`, and more mail was appended.

    From line4@plant.example Thu Jan  7 06:00:00 2027
    From: line4@plant.example
    Subject: Alert

    Center line: 10
    Sigma: 0.1
    Measurements: 10.25

    From line3@plant.example Thu Jan  7 06:00:00 2027
    From: line3@plant.example
    X-Mailer: From line4@plant.example Thu Jan  7 06:00:00 2027
    From: line4@plant.example
    Subject: Alert

    Center line: 10
    Sigma: 0.1
    Measurements: 10.25

- **Right:** three messages, with message 2 unreadable, a rule 2 signal on line 4's messages 1 and
  3, and exit code 1. NOTES.md says that a separator with the usual date starts a message when it's
  appended to an unfinished line, and SPEC.md that every message is a point or is reported. The
  program gives this answer if the cut is one byte later, after `X-Mailer: P`.
- **Got:** `2 messages: 2 points on 2 charts, 0 unreadable. 0 signals.` and exit code 0. Line 4's
  second point is on line 3's chart, and the signal is missed with no warning.

It's the same after the colon of the other `X-` fields that I tried, and after the indent of a line,
as in a folded `Received`. If the cut is after `X-Sigma:`, or after an indent in a multipart's body,
the two emails are listed as one unreadable one, and the whole alert is lost.

### Bug 2. A subject with `From` and a date splits a good email, and can invent a signal

This mbox is whole and well formed.

    From line3@plant.example Thu Jan  7 06:00:00 2027
    From: line3@plant.example
    Subject: Alert From Line 3 Thu Jan  7 06:00:00 2027
    Message-ID: <3@plant.example>

    Center line: 10
    Sigma: 0.1
    Measurements: 10.25

    From line4@plant.example Thu Jan  7 06:00:00 2027
    From: line4@plant.example
    Subject: Alert From Line 4 Thu Jan  7 06:00:00 2027
    Message-ID: <4@plant.example>

    Center line: 10
    Sigma: 0.1
    Measurements: 10.25

- **Right:** `2 messages: 2 points on 2 charts, 0 unreadable. 0 signals.` and exit code 0, as the
  program gives with `Alert from Line 3 …`. There are two emails, from two addresses, and each
  chart has only one point. Every signal has to be real.
- **Got:** `4 messages: 2 points on 1 chart, 2 unreadable. 1 signal.` and exit code 1. It's a rule 2
  signal "on the chart from line", of messages 2 and 4. Messages 1 and 3 are said to end in the
  middle of a line.

A date such as `07-Jan-2027 06:00:00 +0000` does it too. Six other ways to write the date didn't. A
controller that words its subjects this way is hit every time.

### For the owner to decide

These aren't counted as bugs. I saw each of them. The center line is 10, and sigma is 0.1.

Gaps that README.md or NOTES.md names:

1. **`--forget` is refused if a later shift depends on the mistaken one** (NOTES.md's open question).
   With shifts of 10.25, 10.0 and 10.25, shift 1 can't be forgotten. The way round needs the later
   mboxes, and the ticket for `--history` said that old ones are overwritten. A wrong shift that's
   noticed the next day may then stay for good.
2. **A save that's cut at a line's end** is taken as whole. If it's recorded, and the whole alert is
   in the next shift, the means differ and it counts twice despite its Message-ID. `10.25 10.25`, and
   then that with a second line `10.24 10.24`, gave a rule 2 signal from one subgroup.
3. **Measurements are dropped with no warning** after `10.0 10.0`, if what follows is `ERR: 2` and a
   line of numbers, `ERR:timeout 10.9 10.9`, `#2: 10.9`, or a blank line and `10.9 ERR 10.9`. Each
   gave no signal, and exit code 0. README.md's limits give only the first.
4. **Commas in a longer list.** `1,201.5,1,202.5` has a mean of 101.5, and `10,1,10,2` of 5.75.
5. **False rule 2 signals** came from an alert with no Message-ID in two shifts, from shifts run out
   of order, and from two lines that share an address. A forwarded alert hid one.
6. **An email after an unusual separator vanishes,** with exit code 0, if its header has none of the
   five fields that README.md lists. So can one whose separator has no date and was appended to an
   unfinished line, whatever its header has: a header-only alert of 10.4 was lost after another.

Gaps that neither names:

7. **A malformed From can merge two controllers.** `SPC; Line 3 <line3@x>` and
   `SPC; Line 4 <line4@x>` are both the sender `spc`, and gave a false rule 2 signal.
8. **Chart names can split a chart.** `Bore` and `bore` are two charts. And in alerts that name no
   chart, a line such as `chart: http://spc/104` puts each on a chart of its own. Both hid a signal.
9. **A numbered list** such as `1. 10.02`, `2. 10.01`, `3. 9.98` on three lines is six measurements,
   with a mean of 6.002 and a rule 1 signal.
10. **`--forget 4 --forget 3` forgets only shift 3,** and exits with 0. Its line does say which.
11. **A hard link to a history** becomes a separate history at the first save, so both names went on
    to record a shift 3. Symbolic links work.

## 2027-01-07, second review, at 54919da

The code is as it was, so all of the above still stands, and the numbers here carry on from it. Four
more bugs, all in reading an email. Each needs damaged or rare input, and gives a wrong answer with
no warning. None was found in the run rules, the history or `--forget`.

### What was tried

- 3,000 alerts of known means, written by Python's mail libraries, with folded and encoded headers,
  several charsets and encodings, and prose that resembles a separator. All were read right.
- 6,000 mutated mboxes, each run plainly, recorded, run again, forgotten and recorded again. None
  panicked, and the history never changed a report.
- 150 histories written by a build from before `--forget`. Forgetting and carrying on gave the same
  output as with today's histories.
- Cuts in the separator line itself, damaged header encodings, wrong charsets, 34 forms of From,
  kinds of multipart, uuencode, and a pipe that paused at every byte.
- Odd history paths, dangling links, a failed save, a full standard output, and 1,100 shifts.
- A million measurements in one alert, 2 million recorded points, and a 2.3 GB mbox.
- Not tried: two user accounts, or a shared drive.

### Bug 3. An email that's cut off in its separator vanishes, and can move the next alert

The second email was cut off after `From line3@pla`, and more mail was appended.

    From line3@plant.example Thu Jan  7 06:00:00 2027
    Subject: Alert

    Center line: 10
    Sigma: 0.1
    Measurements: 10.25

    From line3@plaFrom line3@plant.example Thu Jan  7 06:00:00 2027
    Subject: Alert

    Center line: 10
    Sigma: 0.1
    Measurements: 10.25

- **Right:** three messages, with message 2 unreadable, a rule 2 signal on messages 1 and 3, and exit
  code 1. NOTES.md says that a separator with the usual date starts a message when it's appended to
  an unfinished line, and SPEC.md that every message is a point or is reported. The program does
  list message 2 before the mail is appended, and gives the right answer if the cut is after the
  separator's line break.
- **Got:** `2 messages: 2 points on 2 charts, 0 unreadable. 0 signals.` and exit code 0. The last
  alert's sender is made of both separators, so the signal is missed.

It's the same for every cut from `From ` to the end of the date. If the emails have a From field, the
signal is found, but the lost email still isn't counted or listed. A cut after `F` to `From` is
listed, but it's the whole alert before it that's called unreadable, so that point is lost.

### Bug 4. Two chart names that aren't valid in their charset become one chart

This controller says UTF-8, but sends `Длина` (length) and `Масса` (mass) in Windows-1251.

    From line3@plant.example Thu Jan  7 06:00:00 2027
    Content-Type: text/plain; charset=utf-8
    Content-Transfer-Encoding: quoted-printable

    Chart: =C4=EB=E8=ED=E0
    Center line: 10
    Sigma: 0.1
    Measurements: 10.25

    From line3@plant.example Thu Jan  7 06:00:00 2027
    Content-Type: text/plain; charset=utf-8
    Content-Transfer-Encoding: quoted-printable

    Chart: =CC=E0=F1=F1=E0
    Center line: 10
    Sigma: 0.1
    Measurements: 10.25

- **Right:** no signal. Either there are two charts of one point each, as with
  `charset=windows-1251`, or both emails are unreadable for their damaged encoding. The names have
  different bytes, and every signal has to be real.
- **Got:** `2 messages: 2 points on 1 chart, 0 unreadable. 1 signal.` It's a rule 2 signal on a chart
  whose name is five U+FFFD marks.

It's the same with raw bytes in the text, and with an encoded word in `X-Chart`. A controller that
labels its text wrongly is hit every time, if two of its names differ only in such letters.

### Bug 5. Damaged Base64 in a header field drops measurements

The whole field was `=?utf-8?B?MTAuMCAxMC4wIDEwLjkgMTAuOQ==?=`, or `10.0 10.0 10.9 10.9`, which is a
rule 1 signal. Here it has 13 characters left, a length that Base64 can't have.

    From line3@plant.example Thu Jan  7 06:00:00 2027
    X-Center-Line: 10
    X-Sigma: 0.1
    X-Measurements: =?utf-8?B?MTAuMCAxMC4wI?=

    Alert

- **Right:** the email is unreadable, and the exit code is 1. NOTES.md says so of an email whose
  encoding is damaged, and the program does refuse damaged Base64 in the text.
- **Got:** `1 message: 1 point on 1 chart, 0 unreadable. 0 signals.` and exit code 0. The mean is 10.

A character that isn't Base64 can do it too, as in `MTAuMCAxMC4wIDEwLjkgMTAu*Q==`. In most other
places, that spoils a number and the email is refused.

### Bug 6. An address with a letter outside ASCII can split a chart, or merge two

    From a@plant.example Thu Jan  7 06:00:00 2027
    From: prüfer@plant.example

    Center line: 10
    Sigma: 0.1
    Measurements: 10.25

    From a@plant.example Thu Jan  7 06:00:00 2027
    From: PRÜFER@plant.example

    Center line: 10
    Sigma: 0.1
    Measurements: 10.25

- **Right:** one chart, a rule 2 signal and exit code 1. NOTES.md says that the sender is the From
  address "in any case".
- **Got:** `2 messages: 2 points on 2 charts, 0 unreadable. 0 signals.` and exit code 0.

NOTES.md also says that a header field is read as UTF-8 or Windows-1252. But `prüfer@x` in one is a
different sender from `prüfer@x` in the other. And in Windows-1252, `prüfer@x` and `präfer@x` are one
sender, and gave a false rule 2 signal.

### For the owner to decide

These aren't counted as bugs. I saw each of them. The center line is 10, and sigma is 0.1.

Gaps that README.md or NOTES.md names:

12. **A controller that reuses one Message-ID, and gives no `Subgroup`,** loses every subgroup whose
    mean it has had before. Of `10.01 10.02 10.01 10.03 10.02 10.01 10.04 10.02`, sent as eight
    alerts, four were listed as copies, and the rule 4 signal was missed.
13. **A gap like 6, for separators that do have a date.** `Thu Jan  7 06:00:00 CET 2027` and
    `Thu, 07 Jan 2027 06:00:00 GMT` aren't "the usual date". After an unfinished line, a header-only
    alert of 10.4 with such a separator vanished, with exit code 0.
14. **A reply that includes the alert without `>` marks** is a point on the replier's chart. One
    subgroup of 10.4 gave two rule 1 signals.
15. **A chart that's named only in HTML,** with the numbers in the header, has no name. Two such
    charts gave a false rule 2 signal.
16. **`--forget` can exit with 2 after it has forgotten the shift,** if standard output can't be
    written. It says only "the report is incomplete", and 2 otherwise means that FILE is untouched.
17. **A history only grows.** At 2 million points, a shift of 100 alerts took 10 s and 3.7 GB, and
    forgetting it took 16 s and 5.3 GB. Twenty charts that are sampled every five minutes get there
    in a year. With `--history`, a 2.3 GB mbox took 6.6 GB, and without it under 0.3 GB.

Gaps that neither names:

18. **A mistyped history name starts a new history,** so no run is carried on. `Recorded as shift 1.`
    is the only hint, and a preview gives none.
19. **`Chart:` with its name on the next line** has no name. `Bore` and `Length` written that way were
    one chart, and gave a false rule 2 signal. So did `Line 3 <>` and `Line 4 <>` as From fields,
    though their separators had different addresses.
20. **Any number in or just below the list is a measurement.** `1 201.5 1 200.5` has a mean of 101,
    `10.0 +0.1 -0.1` of 3.33, and `10.4` with `2027` on the next line of 1018.7.
