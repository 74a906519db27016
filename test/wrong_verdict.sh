#!/bin/sh
# Checks that the guarded claims on Session.next stop the program when the Rust library misjudges a
# weighing. A Stet test can't give such an answer, so this builds a copy of the program whose
# library reverses its verdict on the species WRONG. It starts in an empty folder.
set -eu
. "$(dirname "$0")/helpers.sh"

project=$(dirname "$0")/..
cp -R "$project/src" "$project/package.stet" "$project/Cargo.toml" .
sed 's/^fn judge(/fn right_verdict(/' "$project/src/scale.rs" > src/scale.rs
cat >> src/scale.rs <<'END'

fn judge(reading: ScaleReading) -> Arrival {
    match right_verdict(reading) {
        Arrival::Accepted(reading) if reading.species == "WRONG" => Arrival::Rejected(reading),
        Arrival::Rejected(reading) if reading.species == "WRONG" => Arrival::Accepted(reading),
        verdict => verdict,
    }
}
END

# It isn't a --dev build, since that would keep guards that the real one might drop.
stet build -o misjudging

printf 'species,live_kg\n' > logbook.csv
printf 'species,form,factor\n' > factors.csv

# Weighs $1 after a good weighing.
weigh() {
  printf 'OPEN L-1\nST COD whole 1000 g\n%s g\nCLOSE\n' "$1" > session
  ./misjudging L-1 --logbook logbook.csv --factors factors.csv --scale session --tolerance 10
}

for status in ST US; do
  for grams in -9223372036854775808 -1 0 1 9223372036854775807; do
    # The right verdict gets through, and the undeclared cod is flagged.
    expect_exit 1 weigh "$status HAD whole $grams"

    wrong="$status WRONG whole $grams"
    expect_exit 101 weigh "$wrong"
    expect_no_report

    # The type Weighing would stop some of these later on, which would hide a loosened claim.
    head -n 1 err | grep -qF 'at src/scale.stet:' ||
      fail "$wrong: it wasn't stopped as it arrived: $(cat err)"
  done
done
