#!/bin/sh
# Runs the built program, $PROGRAM, on fronts as large as any real one, and on the longest allowed.
set -eu

cpu_seconds=60
. "$(dirname "$0")/fronts.sh"

# A front with small windows, four sizes of bay and a wide spacing, so that it's easy to tie.
roomy_front() {
  front width=1500 sill=600 pitch=3400 bays=3070,2570,2070,1090 up=4000 "$@"
}

# The piers match the longest bay, so these are the fewest bays and lifts that cover each wall.
roomy_front wall=300000 floors=50 pitch=3070 | expect_plan '98 bays, 77 lifts'
roomy_front wall=10000000 floors=2 pitch=3070 | expect_plan '3,258 bays, 4 lifts'

# Here the longest bays drift into the windows, so shorter ones have to be mixed in.
roomy_front wall=300000 floors=50 | expect_plan '105 bays, 77 lifts'

# An obstacle at the top has to be found without trying every stack of lifts below it.
roomy_front wall=60000 floors=20 jitter=1800 atrium=55000 |
  expect_no_layout 'atrium: 9000 to 14000 across'

# Each of these 20,000 lines can pass its window to the top lift only once the next line has, so the
# second is the last to move.
awk 'BEGIN {
  print "{\"wall\": {\"length\": 10000000, \"height\": 5900}, \"openings\": ["
  for (x = 500; x < 10000000; x += 500) {
    printf "%s{\"name\": \"window\", \"left\": %d, ", comma, x - 10
    print "\"bottom\": 3600, \"width\": 200, \"height\": 1400}"
    comma = ","
  }
  print "], \"bays\": [{\"length\": 500, \"parts\": {}}], \"lifts\": [{\"height\": 2000}],"
  print "\"ties\": {\"across\": 510, \"up\": 4000, \"reach\": 30, \"clearance\": 10}}"
}' | expect_plan ' 500      480  4000'

# With a reach as long as the wall, these lines start out on the first 2,500 pairs, and all but the
# first have to be handed on to the pairs beside them.
echo '{"wall": {"length": 10000000, "height": 5900}, "openings": [], "lifts": [{"height": 2000}],
  "bays": [{"length": 500, "parts": {}}],
  "ties": {"across": 4000, "up": 4000, "reach": 10000000}}' | expect_plan ' 9996000  9995900  4000'

# Adds stretches to the job on standard input, one every 6 m of its `wall`, and stocks a `beam`.
# Every third is a drive that's wider than any bay.
with_entrances() {
  sed '$ s/}$/,/'
  awk 'END {
    printf "\"beams\": [{\"length\": %d, \"parts\": {\"bridge\": 1}}], \"keep_clear\": [\n", beam
    for (x = 1500; x + 4000 < wall; x += 6000) {
      printf "%s{\"name\": \"entrance %d\", \"left\": %d, ", comma, ++count, x
      printf "\"width\": %d, \"headroom\": 1900}\n", count % 3 == 0 ? 3500 : 1000
      comma = ","
    }
    print "]}"
  }' "$@" /dev/null
}

# Only the drives are bridged.
roomy_front wall=60000 floors=10 | with_entrances wall=60000 beam=6200 |
  expect_plan ' 3  bridge'
roomy_front wall=10000000 floors=2 | with_entrances wall=10000000 beam=6200 |
  expect_plan ' 555  bridge'
roomy_front wall=60000 floors=10 | with_entrances wall=60000 beam=3499 |
  expect_no_layout "this stretch can't"

# Prints a job for the longest wall, with this `reach`, and with every other pair hung, apart from
# the outer ones. With is_glazed=1, it's all glass but for one spot at each pair under a beam.
bridges() {
  awk -v is_glazed=0 'END {
    print "{\"wall\": {\"length\": 10000000, \"height\": 5900}, \"openings\": ["
    for (x = 0; is_glazed && x < 10000000; x += 1000) {
      printf "%s{\"name\": \"glass\", \"left\": %d, ", x ? "," : "", x + 100
      print "\"bottom\": 0, \"width\": 800, \"height\": 5900}"
    }
    print "], \"keep_clear\": ["
    for (x = 1490; x < 9999000; x += 1000)
      print (x > 1490 ? "," : "") "{\"name\": \"drain\", \"left\": " x ", \"width\": 20}"
    print "], \"bays\": [{\"length\": 500, \"parts\": {}}], \"lifts\": [{\"height\": 2000}],"
    print "\"beams\": [{\"length\": 1000, \"parts\": {}}], \"overhang\": {\"side\": 0},"
    print "\"ties\": {\"across\": 4000, \"up\": 4000, \"reach\": " reach "}}"
  }' "$@" /dev/null
}

# The beams rest on 9,999 pairs. The end pairs are tied too, unless those need every spot.
bridges reach=300 | expect_plan '10,001 ties'
bridges reach=10000000 | expect_plan '10,001 ties'
bridges reach=1200 is_glazed=1 | expect_plan '9,999 ties'

# Each of these 100,000 stretches covers the whole wall, and mustn't be walked along in turn.
awk 'BEGIN {
  print "{\"wall\": {\"length\": 10000000, \"height\": 5900}, \"openings\": [], \"keep_clear\": ["
  for (i = 0; i < 100000; i++)
    print (i ? "," : "") "{\"name\": \"road\", \"left\": 0, \"width\": 10000000}"
  print "], \"bays\": [{\"length\": 2500, \"parts\": {}}], \"lifts\": [{\"height\": 2000}],"
  print "\"ties\": {\"across\": 4000, \"up\": 4000}}"
}' | expect_no_layout 'road: 0 to 10000000 across'

# These two bays have 10 km to spare, and are tried at every millimeter of it for a second line.
echo '{"wall": {"length": 10000000, "height": 5900}, "openings": [], "lifts": [{"height": 2000}],
  "bays": [{"length": 9999999, "parts": {}}], "overhang": {"side": 10000000},
  "ties": {"across": 10000000, "up": 4000}}' | expect_plan '2 bays, 3 lifts and 2 ties'
