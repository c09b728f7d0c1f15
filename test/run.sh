#!/bin/sh
# Runs the built program, $PROGRAM, on a real disk.
set -eu

cat > night.obs <<'END'
point NGC 253 00:47:33.1 -25:17:18
filter V
binning 1x1
readout slow
exptime 600
expose 12
END

# An empty folder will do as well as a new one, and keeps its mode.
mkdir queue
chmod 2770 queue
"$PROGRAM" night.obs --out queue/ > report
diff report queue/report.txt
test "$(ls -ld queue | cut -c 1-10)" = drwxrws---
test "$(ls -A queue | tr '\n' ' ')" = "block-001.obs block-002.obs block-003.obs report.txt "

# Each block is a whole script, which needs no further cut.
for block in queue/*.obs; do
  "$PROGRAM" "$block" > report
  grep -q 'in 1 block: 1 ready' report
done

# The switch takes no value, so the script may follow it.
"$PROGRAM" --one-target night.obs > report
diff report queue/report.txt

# A report that can't be printed is a failure, though the folder is saved by then.
code=0
"$PROGRAM" night.obs --out unprinted >&- 2> errors || code=$?
test "$code" = 3
grep -q "couldn't print the report" errors
diff queue unprinted

"$PROGRAM" --help > help
grep -q usage help
grep -q -e --one-target help
