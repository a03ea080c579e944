#!/bin/sh
# Runs the built program on far more than a shift: 100,000 alerts, and one with 500,000 measurements.
set -eu
. "$(dirname "$0")/checks.sh"

awk 'BEGIN {
  for (i = 1; i <= 100000; i++) {
    printf "From line%d@plant.example Thu Jan  7 06:00:00 2027\nSubject: Alert\n\n", i % 10
    printf "Center line: 10\nSigma: 0.1\nMeasurements: 10.4, 10.5, 10.6\n\n"
  }
  printf "From wide@plant.example Thu Jan  7 06:00:00 2027\nSubject: Alert\n\n"
  printf "Center line: 10\nSigma: 0.1\nMeasurements:\n"
  for (i = 1; i <= 250000; i++) printf "10.1 10.5\n"
}' > in

# Every small alert is beyond 3 sigma, so the rules fire on every 1st, 2nd, 4th and 8th. The wide
# one's mean is exactly on the 3 sigma boundary.
expect_exit 1 "$PROGRAM" in
expect_ending '100,001 messages: 100,001 points on 11 charts, 0 unreadable. 187,500 signals.'

# Copies are found quickly even if every alert has the same Message-ID, and only the means differ.
awk 'BEGIN {
  for (i = 0; i < 100000; i++) {
    printf "From line@plant.example Thu Jan  7 06:00:00 2027\nMessage-ID: <a@plant.example>\n\n"
    printf "Center line: 10\nSigma: 0.1\nMeasurements: 10.%06d\n\n", i
  }
}' > once
cat once once > in

# The first mean is on the center line, and the rest are within 1 sigma above it.
expect_exit 1 "$PROGRAM" in
expect_ending '200,000 messages: 100,000 points on 1 chart, 100,000 unreadable. 12,499 signals.'

# Emails that were cut off one after another are found quickly, though the mbox reader takes them all
# for one message. Half of them stop in their header, and the rest are all in one line.
awk 'BEGIN {
  separator = "From line@plant.example Thu Jan  7 06:00:00 2027"
  for (i = 0; i < 100000; i++) printf "%s\nFrom: line@plant.example\nX-Mailer: ", separator
  for (i = 0; i < 100000; i++) printf "%s", separator
  printf "%s\nSubject: Alert\n\nCenter line: 10\nSigma: 0.1\nMeasurements: 10\n\n", separator
}' > in

expect_exit 1 "$PROGRAM" in
expect_ending '200,001 messages: 1 point on 1 chart, 200,000 unreadable. 0 signals.'
