#!/bin/sh
# Tests the output and exit codes of the built program, $PROGRAM. It runs in an empty folder.
set -eu
. "$(dirname "$0")/checks.sh"

alert() {
  printf 'From a@plant.example Thu Jan  7 06:00:00 2027\nSubject: Alert\n\n'
  printf 'Center line: 10\nSigma: 0.1\nMeasurements: %s\n\n' "$1"
}

alert 10.3 > in
expect_exit 0 "$PROGRAM" in
expect_text out '1 message: 1 point on 1 chart, 0 unreadable. 0 signals.'

alert 10.31 >> in
expect_exit 1 "$PROGRAM" - < in
expect_text out '2 messages: 2 points on 1 chart, 0 unreadable. 2 signals.'

# A report that was lost mustn't look like a finished one.
if [ -w /dev/full ]; then
  expect_exit 2 sh -c '"$PROGRAM" in > /dev/full'
  expect_text err 'the report is incomplete'
fi

expect_exit 2 "$PROGRAM" missing
expect_text err 'no such file or folder'

expect_exit 0 "$PROGRAM" --help
expect_text out usage

# A history that's a pipe is refused, and not waited for.
mkfifo pipe
expect_exit 2 "$PROGRAM" --history pipe in
expect_text err history
expect_exit 2 "$PROGRAM" --history pipe --preview in
expect_text err history

# A preview leaves nothing behind, and needs the history's folder as a run does.
mkdir folder
expect_exit 1 "$PROGRAM" --history folder/new --preview in
expect_text out 'Preview: not recorded.'
rmdir folder
expect_exit 2 "$PROGRAM" --history folder/new --preview in
expect_text err 'no such file or folder'
