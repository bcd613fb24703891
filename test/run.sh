#!/bin/sh
# Tests the output and exit codes of the built program, $PROGRAM. It runs in an empty folder.
set -e
set -u

# Runs a command, saves what it prints in the files out and err, and checks its exit code.
expect_exit() {
  expected_code=$1
  shift
  code=0
  "$@" > out 2> err || code=$?
  if [ "$code" != "$expected_code" ]; then
    echo "$*: expected exit code $expected_code, but got $code: $(cat err)"
    exit 1
  fi
}

expect_text() {
  grep -qF -- "$2" "$1" || { echo "expected '$2' in $1, but got: $(cat "$1")"; exit 1; }
}

example="$(dirname "$0")/../examples/two-ridges.csv"

expect_exit 0 "$PROGRAM" "$example" --mhz 5800 -o hop.svg
diff - err <<'END'
From Tallo Gaun school (A) to Mathlo Gaun health post (B), 7.2 km at 5800 MHz
CLEAR: Build 12 m (4 sections) at A and 12 m (4 sections) at B.
Limiting ridges, with masts of 12 m and 12 m:
  1. Deurali pass at 1.7 km: 1.9 m to spare
  2. Salla Danda at 5.6 km: 1.1 m to spare
END
expect_text hop.svg 'Vertical exaggeration ×4<'

# Each example's chart is pinned, so that it never changes by accident.
test "$(cksum < hop.svg)" = '2776456500 93654'

expect_exit 1 "$PROGRAM" "$example" --mhz 2400 --section 2.5 --max-sections 8 --stock 10
expect_text out '>BLOCKED<'

grep -v '^4.00,' "$example" > gap.csv
expect_exit 1 "$PROGRAM" - --mhz 5800 < gap.csv
expect_text out '>UNCONFIRMED<'
expect_text err 'It runs from 3.9 km to 5 km.'

expect_exit 2 "$PROGRAM" missing --mhz 5800
expect_text err 'no such file or folder'

# The chart never replaces the survey, even by way of a link or of standard input.
cat "$example" > own.csv
ln -s own.csv link.csv
expect_exit 2 "$PROGRAM" own.csv --mhz 5800 -o link.csv
expect_text err 'would overwrite the survey'
expect_exit 2 "$PROGRAM" - --mhz 5800 -o own.csv < own.csv
expect_text err 'would overwrite the survey'
cmp own.csv "$example"

# It does replace an earlier chart.
expect_exit 0 "$PROGRAM" - --mhz 5800 -o hop.svg < own.csv
cat own.csv | expect_exit 0 "$PROGRAM" - --mhz 5800 -o hop.svg

# It replaces nothing else, and a link is judged by the file that it leads to.
ln -s own.csv link.svg
for name in own.csv link.svg; do
  cat own.csv | expect_exit 2 "$PROGRAM" - --mhz 5800 -o "$name"
  expect_text err "would replace a file that isn't a chart"
done
expect_exit 2 sh -c '"$@" >> own.csv' sh "$PROGRAM" "$example" --mhz 5800 -o /dev/stdout
cmp own.csv "$example"

echo '<svg/>' > old.svg
for name in old.svg new.svg; do
  ln -s "$name" "to-$name"
  expect_exit 0 "$PROGRAM" own.csv --mhz 5800 -o "to-$name"
  test -L "to-$name"
  cmp "$name" hop.svg
done

# A folder, a device and a pipe aren't read.
expect_exit 3 "$PROGRAM" own.csv --mhz 5800 -o .
expect_exit 0 "$PROGRAM" own.csv --mhz 5800 -o /dev/null
expect_exit 0 "$PROGRAM" own.csv --mhz 5800 -o /dev/stdout
cmp out hop.svg
cat own.csv | "$PROGRAM" - --mhz 5800 -o /dev/stdout 2> err | cmp - hop.svg
mkfifo pipe
timeout 60 cmp pipe hop.svg &
expect_exit 0 timeout 60 "$PROGRAM" own.csv --mhz 5800 -o pipe
wait $!

expect_exit 0 "$PROGRAM" --help
expect_text out usage

# The longest path, with a point every 5 m and the most pairs of masts. Every pair works, so each
# is checked against every point.
awk 'BEGIN {
  print "distance_m,ground_m,trees_m"
  for (i = 0; i <= 100000; i++) print i * 5 "," (i % 100000 ? i % 97 - 1000 : 9000) ",0"
}' > long.csv
expect_exit 0 "$PROGRAM" long.csv --mhz 5800 --max-sections 100
test "$(grep -c "<circle class='clear'" out)" -eq 10001  # and one in the legend
test "$(wc -c < out)" -lt 1000000

# The same path, with the tallest building at every point.
sed '1s/$/,roof_m/; 2,$s/$/,100/' long.csv > town.csv
expect_exit 0 "$PROGRAM" town.csv --mhz 5800 --max-sections 100
expect_text err 'on the 100 m roof at B.'
test "$(wc -c < out)" -lt 1000000

expect_exit 0 "$PROGRAM" "$(dirname "$example")/over-the-pass.csv" --mhz 5800 --relays 2 -o route.svg
diff - err <<'END'
From Tallo Gaun school (A) to Pari Gaun health post (B), 4.4 km at 5800 MHz
CLEAR: Build 3 masts, with 6 sections in all.
  A: 6 m (2 sections)
  R1 at 2.4 km (Deurali pass): 9 m (3 sections)
  B: 3 m (1 section)
Hop A to R1, 2.4 km
Limiting ridges, with masts of 6 m and 9 m:
  1. Salla Danda at 1.4 km: 1 m to spare
  2. Ridge at 2.3 km: 4.6 m to spare
Hop R1 to B, 2 km
Limiting ridges, with masts of 9 m and 3 m:
  1. Shrine at 3.3 km: 2.8 m to spare
END
test "$(cksum < route.svg)" = '1053389810 132107'

expect_exit 0 "$PROGRAM" "$(dirname "$example")/school.csv" --mhz 5800 -o school.svg
diff - err <<'END'
From site A to site B, 0.4 km at 5800 MHz
CLEAR: Build 3 m (1 section) on the 6 m roof at A and 6 m (2 sections) at B.
Limiting ridges, with masts of 3 m and 6 m:
  1. Ridge at 0.2 km: 0.1 m to spare
END
test "$(cksum < school.svg)" = '77243296 64259'

# Writes a survey of $1 points, 10 m apart, over a dome that's $2 m high.
dome() {
  awk -v count="$1" -v height="$2" 'BEGIN {
    print "distance_m,ground_m,trees_m"
    for (i = 0; i < count; i++) print i * 10 "," 4 * height * i * (count - 1 - i) / (count - 1) ^ 2 ",0"
  }' > dome.csv
}

# 500 points have to take under 10 seconds. Then come the most points, relays and sections.
dome 500 150
expect_exit 0 timeout 10 "$PROGRAM" dome.csv --mhz 5800 --relays 3
expect_text err 'Build 5 masts, with 21 sections in all.'
dome 1000 3500
expect_exit 0 "$PROGRAM" dome.csv --mhz 5800 --relays 3 --max-sections 100
expect_text err 'Build 5 masts, with 341 sections in all.'
