#!/bin/sh
# Runs the built program, $PROGRAM, on real files and a named pipe. It starts in an empty folder.
set -eu
. "$(dirname "$0")/helpers.sh"

printf 'species,live_kg\nCOD,1.2\n' > logbook.csv
printf 'species,form,factor\nCOD,gutted,1.17\n' > factors.csv

# Reconciles the session in the file $1.
reconcile() {
  "$PROGRAM" L-1 --logbook logbook.csv --factors factors.csv --scale "$1" --tolerance 10
}

# Expects the session $1, a printf format, to be refused with the message $2.
expect_bad_session() {
  printf "$1" > session
  expect_refusal "$2" reconcile session
}

cat > expected <<'END'
Landing L-1, tolerance 10%

Species  Weighings  Logbook kg  Landed kg  Gap kg  Allowed kg  Result
COD              1       1.200      1.170   0.030       0.117  ok

0 of 1 species flagged, 0 weighings unassigned, 0 rejected.
END

# A byte-order mark, CR LF, padding and a missing last newline make no difference.
printf '\357\273\277OPEN L-1\r\nST  cod\tGutted   +1000 g\r\nCLOSE' > session
expect_exit 0 reconcile session
diff expected out

# A live scale pauses, even in the middle of a line.
mkfifo live
timeout 30 sh -c "{ printf 'OPEN L-1\nST COD gutted 10'; sleep 1; printf '00 g\nCLOSE\n'; } > live" &
expect_exit 0 reconcile live
wait
diff expected out

# A scale that was waiting for a run may be done as soon as the pipe is open, even with no session.
timeout 30 sh -c "cat session > live" &
sleep 1
expect_exit 0 reconcile live
wait
diff expected out

timeout 30 sh -c ": > live" &
expect_refusal 'the scale opened no session' reconcile live
wait

# The CSV files may come from pipes too.
timeout 30 sh -c "cat factors.csv > live" &
cat logbook.csv |
  "$PROGRAM" L-1 --logbook /dev/stdin --factors live --scale session --tolerance 10 > out
wait
diff expected out

expect_bad_session '' 'the scale opened no session'
expect_bad_session 'ST COD whole 5 g\nCLOSE\n' 'line 1: expected OPEN'
expect_bad_session 'OPEN L-10\nCLOSE\n' 'this session is for L-10, not L-1'
expect_bad_session 'OPEN L-1\nOPEN L-2\nCLOSE\n' 'line 2: expected CLOSE'
expect_bad_session 'OPEN L-1\nST COD whole 5' 'line 2: expected CLOSE'
expect_bad_session 'OPEN L-1\nOL COD whole 5 g\nCLOSE\n' 'line 2: expected CLOSE'
expect_bad_session 'OPEN L-1\nST C\377D whole 5 g\nCLOSE\n' "line 2: it isn't UTF-8"
expect_bad_session 'OPEN L-1\nST COD whole 1.5 g\nCLOSE\n' 'line 2: the weight must be a whole number'
expect_bad_session 'OPEN L-1\nST COD whole 9223372036854775808 g\nCLOSE\n' 'fits in 64 bits'
expect_bad_session 'OPEN L-1\nST COD gutted 9223372036854775807 g\nCLOSE\n' 'COD is too large'

# A landing's name has to match exactly.
expect_bad_session 'OPEN l-1\nCLOSE\n' 'this session is for l-1, not L-1'
expect_bad_session 'OPEN L-\nCLOSE\n' 'this session is for L-, not L-1'
expect_bad_session 'OPEN L-1 B\nCLOSE\n' 'line 1: expected OPEN'

# If a line break is lost, the weighing after it isn't dropped.
expect_bad_session 'OPEN L-1 ST COD whole 5 g\nCLOSE\n' 'line 1: expected OPEN'
expect_bad_session 'OPEN L-1\nST COD whole 5 g ST COD whole 6 g\nCLOSE\n' 'line 2: expected CLOSE'
expect_bad_session 'OPEN L-1\nST COD whole 5 g\rST COD whole 6 g\nCLOSE\n' 'line 2: expected CLOSE'
expect_bad_session 'OPEN L-1\nCLOSE ST COD whole 5 g\n' 'line 2: expected CLOSE'

# Nothing may follow CLOSE, even if it's another session or can't be read.
expect_bad_session 'OPEN L-1\nCLOSE\n\nOPEN L-1\nST COD whole 5 g\nCLOSE\n' "line 4: there's more after"
expect_bad_session 'OPEN L-1\nCLOSE\nCLOSE\n' "line 3: there's more after"
expect_bad_session 'OPEN L-1\nCLOSE\n\377\n' "line 3: it isn't UTF-8"

# That goes for a weighing that a live scale sends late, too.
timeout 30 sh -c "{ printf 'OPEN L-1\nCLOSE\n'; sleep 1; printf 'ST COD whole 5 g\n'; } > live" &
expect_refusal "line 3: there's more after" reconcile live
wait

# A session that's cut off at any byte gives no report.
printf 'OPEN L-1\nST COD gutted 1000 g\n\nUS COD whole -5 g\nCLOSE' > whole
expect_exit 0 reconcile whole
for size in $(seq 0 $(($(wc -c < whole) - 1))); do
  dd if=whole of=session bs=1 count="$size" 2> /dev/null
  expect_exit 2 reconcile session
  expect_no_report
done

printf 'OPEN L-1\nST COD whole 9223372036854775807 g\nST COD whole -9223372036854775808 g\nCLOSE\n' \
  > session
expect_exit 1 reconcile session
expect_text out '9223372036854775.807'
expect_text out '-9223372036854775.808  negative'

expect_refusal 'missing: No such file' reconcile missing

# A read that fails isn't taken for the end of the session.
mkdir folder
expect_refusal 'folder: Is a directory' reconcile folder

# A landing that's all clear doesn't exit with 0 if its report is lost.
if [ -c /dev/full ]; then
  printf 'OPEN L-1\nST COD gutted 1000 g\nCLOSE\n' > session
  ln -sf /dev/full out
  expect_refusal 'the report is incomplete' reconcile session
  rm out
fi

# One very long code, as from a damaged logbook, doesn't make every other row as long.
{
  printf 'species,live_kg\n%020000d,1\n' 0
  seq 10000 | sed 's/$/,1/'
} > logbook.csv
printf 'OPEN L-1\nCLOSE\n' > session
expect_exit 1 reconcile session
size=$(wc -c < out)
[ "$size" -lt 1000000 ] || fail "a logbook of 90 kB gave a report of $size bytes"
expect_text out '10001 of 10001 species flagged'
