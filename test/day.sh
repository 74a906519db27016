#!/bin/sh
# Runs the built program, $PROGRAM, on a day's folder with odd entries. It starts in an empty folder.
set -eu
. "$(dirname "$0")/helpers.sh"

printf 'landing,species,live_kg\nL-1,COD,1\nL-2,COD,1\n' > logbook.csv
printf 'species,form,factor\n' > factors.csv

# Ranks the folder $1.
rank() {
  timeout 60 "$PROGRAM" --day "$1" --logbook logbook.csv --factors factors.csv --tolerance 10
}

# Links and pipes aren't read, so L-1 has one session, L-2 has none, and nothing waits for a writer.
mkdir day day/folder day/.hidden
printf '\357\273\277\nOPEN  L-1\r\nST COD whole 1000 g\r\nCLOSE' > 'day/a b\c'
printf 'OPEN L-2\nST COD whole 1000 g\nCLOSE\n' > elsewhere
cp elsewhere day/.copy
cp elsewhere day/folder/inside
ln -s 'a b\c' day/link-in
ln -s ../elsewhere day/link-out
ln -s nowhere day/link-to-nothing
mkfifo day/pipe day/.pipe

# A file belongs to a landing once its OPEN line is read, whatever follows.
printf 'OPEN L-3\n\377\n' > day/binary
printf 'OPEN L-4\nCLOSE\nOPEN L-1\nCLOSE\n' > day/joined
printf 'OPEN L-1 B\nCLOSE\n' > day/two-words
printf 'OPEN L-5\nST COD whole 1.5 g\nCLOSE\n' > day/fraction
printf 'OPEN L-6\nST COD whole 9223372036854775807 g\nST COD whole 1 g\nCLOSE\n' > day/heavy

cat > expected <<'END'
Day's landings, tolerance 10%

Landing  File   Logbook kg  Landed kg  In doubt kg  Worst species  Gap kg  Result
L-3      -               -          -            -  -                   -  REFUSED
L-4      -               -          -            -  -                   -  REFUSED
L-5      -               -          -            -  -                   -  REFUSED
L-6      -               -          -            -  -                   -  REFUSED
L-2      -           1.000          -        1.000  -                   -  NOT WEIGHED
L-1      a b\c       1.000      1.000        0.000  -                   -  ok

Refused files
File             Landing  Reason
binary           L-3      line 2: it isn't UTF-8
folder           -        not a plain file
fraction         L-5      line 2: the weight must be a whole number of grams that fits in 64 bits
heavy            L-6      the total weight of COD is too large
joined           L-4      line 3: there's more after the session was closed
link-in          -        not a plain file
link-out         -        not a plain file
link-to-nothing  -        not a plain file
pipe             -        not a plain file
two-words        -        line 1: expected OPEN and the landing's name

5 of 6 landings need attention, 10 files refused.
END

# The folder itself may be named through a link.
ln -s day today
for folder in day day/ today; do
  expect_exit 1 rank "$folder"
  diff expected out
done

expect_refusal 'missing: no such file or folder' rank missing
expect_refusal "elsewhere: it isn't a folder" rank elsewhere
expect_refusal "day/pipe: it isn't a folder" rank day/pipe
expect_refusal 'has to be UTF-8' rank "$(printf 'day\377')"

# A name that isn't UTF-8 is read like any other, and sorted by its own bytes. A Mac can't have one.
printf 'landing,species,live_kg\n' > logbook.csv
mkdir bytes
if touch "$(printf 'bytes/\200')" 2> /dev/null; then
  printf 'OPEN L-1\n' > "$(printf 'bytes/\200')"
  printf 'OPEN L-2\n' > "$(printf 'bytes/\303\251')"
  expect_exit 1 rank bytes
  order=$(grep "wasn't closed" out | grep -o 'L-.' | tr -d '\n')
  [ "$order" = L-1L-2 ] || fail "expected L-1's file and then L-2's: $(cat out)"
fi

# An empty day passes, unless its report is lost.
mkdir empty
expect_exit 0 rank empty
printf "Day's landings, tolerance 10%%\n\n0 of 0 landings need attention, 0 files refused.\n" |
  diff - out
if [ -c /dev/full ]; then
  ln -sf /dev/full out
  expect_refusal 'the report is incomplete' rank empty
  rm out
fi

# One very long reason or landing's name doesn't make every other row as long.
mkdir long
for number in $(seq 2000); do echo "OPEN L-$number" > "long/$number"; done
printf 'OPEN %0100000d\n' 0 > long/name
printf 'OPEN L-0\nST %0100000d whole 9223372036854775807 g\nST %0100000d whole 1 g\nCLOSE\n' 0 0 \
  > long/reason
expect_exit 1 rank long
size=$(wc -c < out)
[ "$size" -lt 1000000 ] || fail "a day of 330 kB gave a report of $size bytes"
grep -q '^reason  L-0      the total weight of 0' out || fail "a long reason is out of line"
