#!/bin/sh
# Runs the built program with a history: many runs at once, and 100,000 points to follow and forget.
set -eu
. "$(dirname "$0")/checks.sh"

# Prints an mbox of the alerts from $1 to $2, on ten charts. Each is beyond 3 sigma.
alerts() {
  awk -v first="$1" -v last="$2" 'BEGIN {
    for (i = first; i <= last; i++) {
      printf "From line%d@plant.example Thu Jan  7 06:00:00 2027\n", i % 10
      printf "Subject: Alert\nMessage-ID: <%d@plant.example>\n\nSubgroup: %d\n", i, i
      printf "Center line: 10\nSigma: 0.1\nMeasurements: 10.4, 10.5, 10.6\n\n"
    }
  }'
}

# Each of 20 runs at once gets a number of its own, and keeps it. Half of them go through a link.
ln -s shared.history link.history
runs=
for n in $(seq 20); do alerts "$n" "$n" > "$n.mbox"; done
for n in $(seq 20); do
  if [ $((n % 2)) = 0 ]; then name=shared.history; else name=link.history; fi
  (mkdir "$n" && cd "$n" && expect_exit 1 "$PROGRAM" --history "../$name" "../$n.mbox") &
  runs="$runs $!"
done
for run in $runs; do wait "$run"; done

for n in $(seq 20); do
  number=$(sed -n 's/^Recorded as shift //p' "$n/out")
  expect_exit 1 "$PROGRAM" --history shared.history "$n.mbox"
  expect_ending "Already recorded as shift $number"
done

# With every point in four signals, the history is about as large and slow as it can be. The first
# shift leaves each chart one point short of a signal of every rule.
alerts 1 100070 > first.mbox
expect_exit 1 "$PROGRAM" --history large.history first.mbox
expect_ending 'Recorded as shift 1.'

alerts 100061 100080 > second.mbox
expect_exit 1 "$PROGRAM" --history large.history second.mbox
expect_ending '20 messages: 10 points on 10 charts, 10 unreadable. 40 signals.' \
  'Recorded as shift 2.'
expect_line out '  message 1, "Alert": a copy of shift 1, message 100061'

# The large shift can be forgotten, but only once the one that has copies of its alerts is out.
expect_exit 2 "$PROGRAM" --history large.history --forget 1
expect_exit 0 "$PROGRAM" --history large.history --forget 2
expect_ending 'Forgot shift 2, which had 10 points.'
expect_exit 0 "$PROGRAM" --history large.history --forget 1
expect_ending 'Forgot shift 1, which had 100,070 points.'

expect_exit 1 "$PROGRAM" --history large.history second.mbox
expect_ending '20 messages: 20 points on 10 charts, 0 unreadable. 30 signals.' \
  'Recorded as shift 3.'
