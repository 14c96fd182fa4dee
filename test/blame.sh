#!/bin/sh
# Times the built program, $PROGRAM, on large fronts that have no layout. Finding the openings to
# blame takes many searches, and a badly chosen one can take minutes.
set -eu

# Prints a job for a regular front. Each argument changes one of the settings below, as in `up=3000`.
# Unless `order` is 0, it's the seed by which the windows, the bays and the lifts are shuffled.
front() {
  awk -v wall=300000 -v floors=50 -v storey=3000 -v sill=900 -v pitch=4000 -v width=2900 \
    -v height=1400 -v bays=3070,2570,2070 -v across=4000 -v up=2000 -v order=0 '
    function below(n) { order = (order * 75 + 74) % 65537; return order % n }
    function print_list(name, items, count, format,    i, j, item) {
      for (i = count; is_shuffled && i > 1; i--) {
        j = 1 + below(i); item = items[i]; items[i] = items[j]; items[j] = item
      }
      printf "\"%s\": [\n", name
      for (i = 1; i <= count; i++) printf "%s" format "\n", (i > 1 ? "," : ""), items[i]
      print "],"
    }
    END {
      is_shuffled = order > 0
      for (floor = 0; floor < floors; floor++)
        for (x = 600; x + width < wall; x += pitch)
          windows[++count] = sprintf("\"left\": %d, \"bottom\": %d", x, floor * storey + sill)
      printf "{\"wall\": {\"length\": %d, \"height\": %d},\n", wall, floors * storey + 700
      size = "\"width\": " width ", \"height\": " height
      print_list("openings", windows, count, "{\"name\": \"window\", %s, " size "}")
      print_list("bays", lengths, split(bays, lengths, ","), "{\"length\": %d, \"parts\": {}}")
      print_list("lifts", heights, split("1981,1524,991", heights, ","), "{\"height\": %d}")
      printf "\"ties\": {\"across\": %d, \"up\": %d}}\n", across, up
    }' "$@" /dev/null
}

# Answers the job on standard input within ten seconds of processor time, which doesn't count
# waiting on a busy machine. Expects the exit code $1 and the text $2. $3 names the job.
expect_answer() {
  code=0
  (ulimit -t 10; exec "$PROGRAM" - > out) || code=$?
  if [ "$code" != "$1" ] || ! grep -qF -- "$2" out; then
    echo "$3: expected exit code $1 and '$2', but got $code: $(head -c 500 out)"
    exit 1
  fi
}

expect_blame() { front "$@" | expect_answer 1 '  window: ' "the front with $*"; }

for order in 0 1 2; do
  expect_blame order=$order
  expect_blame order=$order wall=100000
  expect_blame order=$order wall=100000 height=1500 sill=600 bays=2570,2070
  expect_blame order=$order width=2400 pitch=3300 sill=600 across=3000
done

front up=4000 | expect_answer 0 '98 bays, 82 lifts and 4,518 ties' 'the front with up=4000'
