# Reviews

## 2027-01-07, at 265d155

Two bugs, both in where one message ends and the next begins. Each needs rare input. None was found
in the run rules, the history or `--forget`.

### What was tried

- 400 random sequences of 16 runs, reruns and forgets, with a preview before each run, and with
  copies and means on boundaries. Every signal, shift number and refusal matched a separate model.
- Plain, header-only, Base64 and multipart alerts, cut at every byte, with and without mail appended.
- Odd numbers, lists, senders and line endings, attachments, and text that resembles a separator.
- A history reached through links, given as its own mbox, shared by 30 runs at once, and killed
  during a forget. Closed streams, named pipes, and a report piped back in.
- 100,000 charts, 200,000 copies, a 100 MB attachment and 4,800-digit numbers. None took over 2 s.
- Not tried: two user accounts, or a shared drive.

### Bug 1. A cut-off email vanishes, and moves the next alert onto its own chart

Line 3's email was cut off just after `X-Mailer:`, and more mail was appended.

    From line4@plant.example Thu Jan  7 06:00:00 2027
    From: line4@plant.example
    Subject: Alert

    Center line: 10
    Sigma: 0.1
    Measurements: 10.25

    From line3@plant.example Thu Jan  7 06:00:00 2027
    From: line3@plant.example
    X-Mailer: From line4@plant.example Thu Jan  7 06:00:00 2027
    From: line4@plant.example
    Subject: Alert

    Center line: 10
    Sigma: 0.1
    Measurements: 10.25

- **Right:** three messages, with message 2 unreadable, a rule 2 signal on line 4's messages 1 and
  3, and exit code 1. NOTES.md says that a separator with the usual date starts a message when it's
  appended to an unfinished line, and SPEC.md that every message is a point or is reported. The
  program gives this answer if the cut is one byte later, after `X-Mailer: P`.
- **Got:** `2 messages: 2 points on 2 charts, 0 unreadable. 0 signals.` and exit code 0. Line 4's
  second point is on line 3's chart, and the signal is missed with no warning.

It's the same after the colon of the other `X-` fields that I tried, and after the indent of a line,
as in a folded `Received`. If the cut is after `X-Sigma:`, or after an indent in a multipart's body,
the two emails are listed as one unreadable one, and the whole alert is lost.

### Bug 2. A subject with `From` and a date splits a good email, and can invent a signal

This mbox is whole and well formed.

    From line3@plant.example Thu Jan  7 06:00:00 2027
    From: line3@plant.example
    Subject: Alert From Line 3 Thu Jan  7 06:00:00 2027
    Message-ID: <3@plant.example>

    Center line: 10
    Sigma: 0.1
    Measurements: 10.25

    From line4@plant.example Thu Jan  7 06:00:00 2027
    From: line4@plant.example
    Subject: Alert From Line 4 Thu Jan  7 06:00:00 2027
    Message-ID: <4@plant.example>

    Center line: 10
    Sigma: 0.1
    Measurements: 10.25

- **Right:** `2 messages: 2 points on 2 charts, 0 unreadable. 0 signals.` and exit code 0, as the
  program gives with `Alert from Line 3 …`. There are two emails, from two addresses, and each
  chart has only one point. Every signal has to be real.
- **Got:** `4 messages: 2 points on 1 chart, 2 unreadable. 1 signal.` and exit code 1. It's a rule 2
  signal "on the chart from line", of messages 2 and 4. Messages 1 and 3 are said to end in the
  middle of a line.

A date such as `07-Jan-2027 06:00:00 +0000` does it too. Six other ways to write the date didn't. A
controller that words its subjects this way is hit every time.

### For the owner to decide

These aren't counted as bugs. I saw each of them. The center line is 10, and sigma is 0.1.

Gaps that README.md or NOTES.md names:

1. **`--forget` is refused if a later shift depends on the mistaken one** (NOTES.md's open question).
   With shifts of 10.25, 10.0 and 10.25, shift 1 can't be forgotten. The way round needs the later
   mboxes, and the ticket for `--history` said that old ones are overwritten. A wrong shift that's
   noticed the next day may then stay for good.
2. **A save that's cut at a line's end** is taken as whole. If it's recorded, and the whole alert is
   in the next shift, the means differ and it counts twice despite its Message-ID. `10.25 10.25`, and
   then that with a second line `10.24 10.24`, gave a rule 2 signal from one subgroup.
3. **Measurements are dropped with no warning** after `10.0 10.0`, if what follows is `ERR: 2` and a
   line of numbers, `ERR:timeout 10.9 10.9`, `#2: 10.9`, or a blank line and `10.9 ERR 10.9`. Each
   gave no signal, and exit code 0. README.md's limits give only the first.
4. **Commas in a longer list.** `1,201.5,1,202.5` has a mean of 101.5, and `10,1,10,2` of 5.75.
5. **False rule 2 signals** came from an alert with no Message-ID in two shifts, from shifts run out
   of order, and from two lines that share an address. A forwarded alert hid one.
6. **An email after an unusual separator vanishes,** with exit code 0, if its header has none of the
   five fields that README.md lists. So can one whose separator has no date and was appended to an
   unfinished line, whatever its header has: a header-only alert of 10.4 was lost after another.

Gaps that neither names:

7. **A malformed From can merge two controllers.** `SPC; Line 3 <line3@x>` and
   `SPC; Line 4 <line4@x>` are both the sender `spc`, and gave a false rule 2 signal.
8. **Chart names can split a chart.** `Bore` and `bore` are two charts. And in alerts that name no
   chart, a line such as `chart: http://spc/104` puts each on a chart of its own. Both hid a signal.
9. **A numbered list** such as `1. 10.02`, `2. 10.01`, `3. 9.98` on three lines is six measurements,
   with a mean of 6.002 and a rule 1 signal.
10. **`--forget 4 --forget 3` forgets only shift 3,** and exits with 0. Its line does say which.
11. **A hard link to a history** becomes a separate history at the first save, so both names went on
    to record a shift 3. Symbolic links work.
