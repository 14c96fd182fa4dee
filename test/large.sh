#!/bin/sh
# Runs the built program, $PROGRAM, on fronts as large as any real one, and on the longest allowed.
set -eu

# Prints a job for a front of $1 mm with $2 floors. Its windows come every $3 mm, and are shifted by
# up to $4 mm so that they don't line up. $5 is any further opening, followed by a comma.
front() {
  awk -v length_="$1" -v floors="$2" -v pitch="$3" -v shift="$4" -v extra="$5" '
    function jitter() { seed = (seed * 75 + 74) % 65537; return seed % (shift + 1) }
    BEGIN {
      printf "{\"wall\": {\"length\": %d, \"height\": %d}, ", length_, floors * 3000 + 700
      printf "\"openings\": [%s\n", extra
      for (floor = 0; floor < floors; floor++)
        for (x = 600; x + 1500 + shift < length_; x += pitch) {
          printf "%s{\"name\": \"window %d\", \"left\": %d, ", comma, ++count, x + jitter()
          printf "\"bottom\": %d, ", floor * 3000 + 600 + jitter() / 3
          print "\"width\": 1500, \"height\": 1400}"
          comma = ","
        }
      print "], \"bays\": [{\"length\": 3070, \"parts\": {}}, {\"length\": 2570, \"parts\": {}},"
      print "{\"length\": 2070, \"parts\": {}}, {\"length\": 1090, \"parts\": {}}],"
      print "\"lifts\": [{\"height\": 1981}, {\"height\": 1524}, {\"height\": 991}],"
      print "\"ties\": {\"across\": 4000, \"up\": 4000}}"
    }'
}

# Plans the job on standard input, and expects the exit code $1 and the text $2 within a minute.
expect_answer() {
  code=0
  timeout 60 "$PROGRAM" - > out || code=$?
  if [ "$code" != "$1" ] || ! grep -qF -- "$2" out; then
    echo "expected exit code $1 and '$2', but got $code: $(head -c 500 out)"
    exit 1
  fi
}

# The piers match the longest bay, so these are the fewest bays and lifts that cover each wall.
front 300000 50 3070 0 '' | expect_answer 0 '98 bays, 77 lifts'
front 10000000 2 3070 0 '' | expect_answer 0 '3,258 bays, 4 lifts'

# Here the longest bays drift into the windows, so shorter ones have to be mixed in.
front 300000 50 3400 0 '' | expect_answer 0 '105 bays, 77 lifts'

# An obstacle at the top has to be found without trying every stack of lifts below it.
atrium='{"name": "atrium", "left": 9000, "bottom": 55000, "width": 5000, "height": 4500},'
front 60000 20 3400 1800 "$atrium" | expect_answer 1 'atrium: 9000 to 14000 across'

# Each of these 20,000 lines can pass its window to the top lift only once the next line has, so the
# second is the last to move.
awk 'BEGIN {
  print "{\"wall\": {\"length\": 10000000, \"height\": 5900}, \"openings\": ["
  for (x = 500; x < 10000000; x += 500) {
    printf "%s{\"name\": \"window\", \"left\": %d, ", comma, x - 10
    print "\"bottom\": 3600, \"width\": 200, \"height\": 1400}"
    comma = ","
  }
  print "], \"bays\": [{\"length\": 500, \"parts\": {}}], \"lifts\": [{\"height\": 2000}],"
  print "\"ties\": {\"across\": 510, \"up\": 4000, \"reach\": 30, \"clearance\": 10}}"
}' | expect_answer 0 ' 500      480  4000'

# With a reach as long as the wall, these lines start out on the first 2,500 pairs, and all but the
# first have to be handed on to the pairs beside them.
echo '{"wall": {"length": 10000000, "height": 5900}, "openings": [], "lifts": [{"height": 2000}],
  "bays": [{"length": 500, "parts": {}}],
  "ties": {"across": 4000, "up": 4000, "reach": 10000000}}' | expect_answer 0 ' 9996000  9995900  4000'

# Adds stretches to the job on standard input, one every 6 m of its $1 mm, and a beam of $2 mm.
# Every third is a drive that's wider than any bay.
with_entrances() {
  sed '$ s/}$/,/'
  awk -v length_="$1" -v beam="$2" 'BEGIN {
    printf "\"beams\": [{\"length\": %d, \"parts\": {\"bridge\": 1}}], \"keep_clear\": [\n", beam
    for (x = 1500; x + 4000 < length_; x += 6000) {
      printf "%s{\"name\": \"entrance %d\", \"left\": %d, ", comma, ++count, x
      printf "\"width\": %d, \"headroom\": 1900}\n", count % 3 == 0 ? 3500 : 1000
      comma = ","
    }
    print "]}"
  }'
}

# Only the drives are bridged.
front 60000 10 3400 0 '' | with_entrances 60000 6200 | expect_answer 0 ' 3  bridge'
front 10000000 2 3400 0 '' | with_entrances 10000000 6200 | expect_answer 0 ' 555  bridge'
front 60000 10 3400 0 '' | with_entrances 60000 3499 | expect_answer 1 "this stretch can't"

# Prints a job for the longest wall, with a reach of $1 mm, and with every other pair hung, apart
# from the outer ones. If $2 is 1, it's all glass but for one spot at each pair that carries a beam.
bridges() {
  awk -v reach="$1" -v is_glazed="$2" 'BEGIN {
    print "{\"wall\": {\"length\": 10000000, \"height\": 5900}, \"openings\": ["
    for (x = 0; is_glazed && x < 10000000; x += 1000) {
      printf "%s{\"name\": \"glass\", \"left\": %d, ", x ? "," : "", x + 100
      print "\"bottom\": 0, \"width\": 800, \"height\": 5900}"
    }
    print "], \"keep_clear\": ["
    for (x = 1490; x < 9999000; x += 1000)
      print (x > 1490 ? "," : "") "{\"name\": \"drain\", \"left\": " x ", \"width\": 20}"
    print "], \"bays\": [{\"length\": 500, \"parts\": {}}], \"lifts\": [{\"height\": 2000}],"
    print "\"beams\": [{\"length\": 1000, \"parts\": {}}], \"overhang\": {\"side\": 0},"
    print "\"ties\": {\"across\": 4000, \"up\": 4000, \"reach\": " reach "}}"
  }'
}

# The beams rest on 9,999 pairs. The end pairs are tied too, unless those need every spot.
bridges 300 0 | expect_answer 0 '10,001 ties'
bridges 10000000 0 | expect_answer 0 '10,001 ties'
bridges 1200 1 | expect_answer 0 '9,999 ties'

# Each of these 100,000 stretches covers the whole wall, and mustn't be walked along in turn.
awk 'BEGIN {
  print "{\"wall\": {\"length\": 10000000, \"height\": 5900}, \"openings\": [], \"keep_clear\": ["
  for (i = 0; i < 100000; i++)
    print (i ? "," : "") "{\"name\": \"road\", \"left\": 0, \"width\": 10000000}"
  print "], \"bays\": [{\"length\": 2500, \"parts\": {}}], \"lifts\": [{\"height\": 2000}],"
  print "\"ties\": {\"across\": 4000, \"up\": 4000}}"
}' | expect_answer 1 'road: 0 to 10000000 across'

# These two bays have 10 km to spare, and are tried at every millimeter of it for a second line.
echo '{"wall": {"length": 10000000, "height": 5900}, "openings": [], "lifts": [{"height": 2000}],
  "bays": [{"length": 9999999, "parts": {}}], "overhang": {"side": 10000000},
  "ties": {"across": 10000000, "up": 4000}}' | expect_answer 0 '2 bays, 3 lifts and 2 ties'
