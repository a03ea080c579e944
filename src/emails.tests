fn split_text(text: Str) -> List<Text> {
  split(mbox.Message { bytes: copy text.bytes, sender: "a@x" })
    .map(email => "{email.sender}|{email.bytes.utf8_lossy()}")
}

test "an email that was hidden gets its own lines and its separator's sender" {
  header = "Received: by x\n\tfor y\n"
    + each("From: b@x", "SUBJECT: b", "Message-ID: <1@x>", "x-measurements: 1", "Content-Type: a/b")
  expect split_text("Hi\nFrom root\n{header}\n") == ["a@x|Hi\n", "root|{header}\n"]
  expect split_text("HiFrom b@x Thu Jan  7 06:00:00 2027\n{header}\n")
    == ["a@x|Hi", "b@x|{header}\n"]
}

test "an appended separator's sender may be any one word" {
  sender = each("-", "MAILER-DAEMON", "From", "xFrom")
  expect split_text("HiFrom {sender}  Thu Jan  7 06:00:00 2027\nSubject: b\n")
    == ["a@x|Hi", "{sender}|Subject: b\n"]
}

test "a separator inside a line is only quoted after > marks, or as all of X-Mailbox-Line" {
  rest = "From b@x Thu Jan  7 06:00:00 2027\nSubject: b\n"
  quoting = each("> ", " >\t> ", "X-Mailbox-Line: ", "x-mailbox-line :", "X-Mailbox-Line: \r\n\t")
  expect split_text(quoting + rest) == ["a@x|{quoting}{rest}"]

  cut = each("To: <a@x>", "> Hi ", "X-Mailbox-Line: >", "X-Mailbox-Line: a\n ", "X-Mailbox-Lines: ")
  expect split_text(cut + rest) == ["a@x|{cut}", "b@x|Subject: b\n"]
}

test "an email is found even if the one field that marks its header was cut off" {
  expect split_text("Hi\nFrom root\nSubject: AlFrom b@x Thu Jan  7 06:00:00 2027\nSubject: b\n")
    == ["a@x|Hi\n", "root|Subject: Al", "b@x|Subject: b\n"]
}

test "a line doesn't start an email just for having From in it" {
  text = each(
    "From : b@x\nSubject: b\n",
    "Subject: From line 3\nFrom: b@x\n",
    "\u{0}From ThuJan1 0:0:0 0000\nsubject:",
    "Subject: From b@x Thu Jan  7 06:00:00 2027 again\nFrom: b@x\n",
    "From line 3\n\nSubject: b\n",
    "From line 3\nCenter line: 1\nSubject: b\n",
    "From line 3\nSigma: 1\nMeasurements: 1\n",
    "From line 3\n--b\nContent-Type: text/html\n",
    "From line 3\n--part:1\nContent-Type: text/html\n",
  )
  expect split_text(text) == ["a@x|{text}"]
}

test "an escaped From line loses one >, and no other line does" {
  expect split_text(">From a\n>>From b\n> From c\n>d\n") == ["a@x|From a\n>From b\n> From c\n>d\n"]
}
