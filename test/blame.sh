#!/bin/sh
# Times the built program, $PROGRAM, on large fronts that have no layout. Finding the openings to
# blame takes many searches, and a badly chosen one can take minutes.
set -eu

cpu_seconds=10
. "$(dirname "$0")/fronts.sh"

expect_blame() {
  front "$@" | expect_no_layout '  window: ' "the front with $*"
}

for order in 0 1 2; do
  expect_blame order=$order
  expect_blame order=$order wall=100000
  expect_blame order=$order wall=100000 height=1500 sill=600 bays=2570,2070
  expect_blame order=$order width=2400 pitch=3300 sill=600 across=3000
done

front up=4000 | expect_plan '98 bays, 82 lifts and 4,518 ties' 'the front with up=4000'

# Sets $drawn to one of its arguments.
seed=1
draw() {
  seed=$(((seed * 75 + 74) % 65537))
  shift $((seed % $#))
  drawn=$1
}

# Any regular front is answered as promptly. These have such narrow piers that most have no layout.
blamed=0
for order in $(seq 24); do
  draw 60000 100000 150000; settings="order=$order wall=$drawn"
  draw 30 40 50; settings="$settings floors=$drawn"
  draw 2800 3000 3200; settings="$settings storey=$drawn"
  draw 600 750 900; settings="$settings sill=$drawn"
  draw 1400 1500 1800; settings="$settings height=$drawn"
  draw 3300 3600 4000 4500; pitch=$drawn
  draw 600 900 1100; settings="$settings pitch=$pitch width=$((pitch - drawn))"
  draw 3070,2570,2070 2570,2070 2500,2000; settings="$settings bays=$drawn"
  draw 3000 4000; settings="$settings across=$drawn"

  front $settings | answer
  [ "$(cat code)" != 0 ] || continue
  check_answer 1 '  window: ' "the front with $settings"
  blamed=$((blamed + 1))
done

[ "$blamed" -ge 12 ] || { echo "only $blamed of the drawn fronts have no layout"; exit 1; }

# Prints a job for a tall front whose windows are so scattered that a search for its lifts takes
# minutes. An atrium at the height $1 rules out every layout by itself, and is listed last.
scattered_front() {
  awk -v atrium="$1" '
    function below(n) { seed = (seed * 48271 + 11) % 2147483647; return seed % n }
    BEGIN {
      seed = 4
      print "{\"wall\": {\"length\": 20000, \"height\": 90700}, \"openings\": ["
      for (i = 0; i < 150; i++) {
        printf "{\"name\": \"window\", \"left\": %d, ", below(18500)
        printf "\"bottom\": %d, \"width\": 1500, \"height\": 1400},\n", 590 * i + below(590)
      }
      printf "{\"name\": \"atrium\", \"left\": 9000, \"bottom\": %d, ", atrium
      print "\"width\": 5000, \"height\": 4500}],"
      print "\"bays\": [{\"length\": 3070, \"parts\": {}}, {\"length\": 2570, \"parts\": {}},"
      print "{\"length\": 2070, \"parts\": {}}, {\"length\": 1090, \"parts\": {}}],"
      print "\"lifts\": [{\"height\": 1981}, {\"height\": 1524}, {\"height\": 991}],"
      print "\"ties\": {\"across\": 4000, \"up\": 3000}}"
    }'
}

# Blaming the atrium mustn't wait for a layout of the floors below it, or of those above.
for height in 0 45000 85000; do
  scattered_front $height |
    expect_no_layout 'atrium: 9000 to 14000 across' "the front with an atrium at $height"
done
