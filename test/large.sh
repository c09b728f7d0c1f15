#!/bin/sh
# Runs the built program, $PROGRAM, on far more than a real night holds.
set -eu

setup='point A 01:00:00 -30:00:00
filter V
binning 1x1
readout fast'

exposures_in() {
  cat "$1"/*.obs | awk '$1 == "expose" { sum += $2 } END { printf "%d", sum }'
}

# The longest line that's allowed: a day of millisecond frames, with no time to read them out.
printf '%s\nexptime 0.001\nbias 100\nexpose 86400000\n' "$setup" > fast.obs
echo 'frame 0' > overheads
"$PROGRAM" fast.obs --overheads overheads --limit 10m --out fast > report
test "$(exposures_in fast)" = 86400000

# A script of about 130,000 lines.
{
  printf '%s\nexptime 1\nbias 5\n' "$setup"
  awk 'BEGIN {
    for (i = 0; i < 25000; i++) {
      if (i % 10 == 0) printf "filter F%d\nflat 2\n", i % 7
      printf "offset %d 0\ninseparable\nexpose 2\nend\nwait 1\n", i % 5
    }
  }'
} > long.obs
"$PROGRAM" long.obs --out long > report
test "$(exposures_in long)" = 50000

# 20,000 targets, each with a settling wait, a flat and its dark, and as many unmatched overheads.
{
  printf '%s\n' "$setup"
  awk 'BEGIN {
    for (i = 0; i < 20000; i++) {
      printf "point T#%d 01:00:00 -30:00:00\nwait 20\n", i
      printf "exptime %d\ndark\nflat\nexptime 30\nexpose 2\n", 1 + i % 9
    }
  }'
} > survey.obs
awk 'BEGIN { for (i = 0; i < 20000; i++) printf "frame fast#%d 1\n", i }' > overheads
"$PROGRAM" survey.obs --overheads overheads --out survey > report
test "$(exposures_in survey)" = 40000
test "$(grep -c 'of the overheads: frame fast#' report)" = 20000
test "$(grep -c 'no block' report)" = 0

frames_in() {
  cat "$1"/calibration-*.obs | awk '$1 ~ /^(bias|dark|flat)$/ { sum += $2 } END { printf "%d", sum }'
}

# The same survey, with its flats and darks shared.
"$PROGRAM" survey.obs --share dark,flat --out shared > report
test "$(exposures_in shared)" = 40000
test "$(frames_in shared)" = 40000

# The longest lines that can be shared. Each of 4,115 blocks needs all 901 calibration blocks.
printf '%s\nexptime 0.001\nbias 86400000\ndark 86400000\nexpose 86400000\n' "$setup" > darks.obs
echo 'frame 0' > overheads
"$PROGRAM" darks.obs --overheads overheads --limit 100s --share bias,dark --out darks > report
test "$(frames_in darks)" = 172800000
test "$(grep -c ' C1-C901$' report)" = 4115

# 20,000 visits to three targets in turn, each followed by a slew to a standard that no block needs.
{
  printf '%s\nexptime 1\n' "$setup"
  awk 'BEGIN {
    for (i = 0; i < 20000; i++) {
      printf "point T 0%d:00:00 -30:00:00\nwait 20\nfilter V\nexpose\n", i % 3
      printf "point S 09:00:00 +10:00:00\nwait 30\nfilter R\nstandard\n"
      printf "point T 0%d:00:00.0 -30:00:00\nfilter V\nexpose\n", i % 3
    }
  }'
} > tour.obs
"$PROGRAM" tour.obs --one-target > report
grep -q '^40,000 science exposures in 20,000 blocks' report
test "$(grep -c "'wait 30' is in no block" report)" = 20000

# The long script stays on one target, so the switch changes none of its many blocks.
"$PROGRAM" long.obs --limit 10m > plain
"$PROGRAM" long.obs --limit 10m --one-target > report
cmp plain report

# 50,000 dithers, and each of their 100,000 blocks waits for its own offset to settle.
{
  printf '%s\nexptime 60\nexpose\n' "$setup"
  awk 'BEGIN { for (i = 0; i < 50000; i++) printf "offset %d 0\nwait 10\nexpose 2\n", 1 + i % 9 }'
} > dithers.obs
"$PROGRAM" dithers.obs --limit 4m > report
test "$(grep -c ' ready .* 0:00:10$' report)" = 100000

# One sequence with 100,000 darks, which all come after its slew.
{
  printf '%s\nexptime 0.001\ninseparable\n' "$setup"
  awk 'BEGIN { for (i = 0; i < 100000; i++) print "dark"; print "expose\nend" }'
} > sequence.obs
"$PROGRAM" sequence.obs --overheads overheads --out sequence > report
test "$(sed -n 3p sequence/block-001.obs)" = 'point A 01:00:00 -30:00:00'

# 50,000 pauses in a row, which the second block's arc goes without.
{
  printf '%s\nexptime 60\nexpose\narc\n' "$setup"
  awk 'BEGIN { for (i = 0; i < 50000; i++) print "wait 0.01"; print "expose 50" }'
} > pauses.obs
"$PROGRAM" pauses.obs > report
test "$(grep -c "isn't copied along with line 7" report)" = 50000

# 20,000 sequences that each leave one target and come back, between single exposures at it.
{
  printf '%s\nexptime 1\n' "$setup"
  awk 'BEGIN {
    for (i = 0; i < 20000; i++) {
      printf "expose\ninseparable\nexpose\npoint B 02:00:00 -30:00:00\nexpose\n"
      printf "point A 01:00:00 -30:00:00\nexpose\nend\n"
    }
  }'
} > nods.obs
"$PROGRAM" nods.obs --one-target > report
grep -q '^80,000 science exposures in 40,000 blocks' report
