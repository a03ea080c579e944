#!/bin/sh
# Runs the built program with a history: many runs at once, and 100,000 points to follow and forget.
set -eu

# Prints an mbox of the alerts from $1 to $2, on ten charts. Each is beyond 3 sigma.
alerts() {
  awk -v first="$1" -v last="$2" 'BEGIN {
    for (i = first; i <= last; i++) {
      printf "From line%d@plant.example Thu Jan  7 06:00:00 2027\n", i % 10
      printf "Subject: Alert\nMessage-ID: <%d@plant.example>\n\nSubgroup: %d\n", i, i
      printf "Center line: 10\nSigma: 0.1\nMeasurements: 10.4, 10.5, 10.6\n\n"
    }
  }'
}

# Runs the program, which has to find something, and keeps the report's last two lines in a file.
run() {
  ending=$1
  shift
  code=0
  "$PROGRAM" "$@" > "$ending.all" || code=$?
  [ "$code" = 1 ] || { echo "$*: expected exit code 1, but got $code"; exit 1; }
  tail -n 2 "$ending.all" > "$ending"
}

expect_text() {
  grep -qxF -- "$2" "$1" || { echo "expected '$2' in $1, but got: $(cat "$1")"; exit 1; }
}

# Each of 20 runs at once gets a number of its own, and keeps it. Half of them go through a link.
ln -s shared.history link.history
for n in $(seq 20); do alerts "$n" "$n" > "$n.mbox"; done
for n in $(seq 20); do
  if [ $((n % 2)) = 0 ]; then name=shared.history; else name=link.history; fi
  run "$n.out" --history "$name" "$n.mbox" &
done
wait

for n in $(seq 20); do
  number=$(sed -n 's/^Recorded as shift //p' "$n.out")
  run again --history shared.history "$n.mbox"
  expect_text again "Already recorded as shift $number"
done

# With every point in four signals, the history is about as large and slow as it can be. The first
# shift leaves each chart one point short of a signal of every rule.
alerts 1 100070 > first.mbox
run out --history large.history first.mbox
expect_text out 'Recorded as shift 1.'

alerts 100061 100080 > second.mbox
run out --history large.history second.mbox
expect_text out '20 messages: 10 points on 10 charts, 10 unreadable. 40 signals.'
expect_text out 'Recorded as shift 2.'
expect_text out.all '  message 1, "Alert": a copy of shift 1, message 100061'

# The large shift can be forgotten, but only once the one that has copies of its alerts is out.
code=0
"$PROGRAM" --history large.history --forget 1 2> err || code=$?
[ "$code" = 2 ] || { echo "--forget 1: expected exit code 2, but got $code"; exit 1; }
"$PROGRAM" --history large.history --forget 2 > out
expect_text out 'Forgot shift 2, which had 10 points.'
"$PROGRAM" --history large.history --forget 1 > out
expect_text out 'Forgot shift 1, which had 100,070 points.'

run out --history large.history second.mbox
expect_text out '20 messages: 20 points on 10 charts, 0 unreadable. 30 signals.'
expect_text out 'Recorded as shift 3.'
