# What blame.sh and large.sh share: a job for a regular front, and a check on the program's answer.
# A script sets cpu_seconds, the processor time that one answer may take, and then reads this in.

# Prints a job for a front with rows of equal windows. Each argument changes a setting, as in
# `front wall=60000 floors=10`. Sizes are in millimeters.
#   wall, floors, storey  the wall's length, how many floors it has, and the height of each
#   width, height         the size of a window
#   pitch, sill           how far apart the windows start, and how far above their floor
#   jitter                how far each window may be shifted, so that they don't line up
#   atrium                if given, the bottom of an opening that's too large to tie around
#   bays, across, up      the stock lengths, and the spacing of ties
#   order                 unless 0, the seed by which the openings, bays and lifts are shuffled
front() {
  awk -v wall=300000 -v floors=50 -v storey=3000 -v width=2900 -v height=1400 -v pitch=4000 \
    -v sill=900 -v jitter=0 -v atrium= -v bays=3070,2570,2070 -v across=4000 -v up=2000 -v order=0 '
    function below(n) { order = (order * 75 + 74) % 65537; return order % n }
    function shift() { seed = (seed * 75 + 74) % 65537; return seed % (jitter + 1) }
    function add_opening(name, left, bottom, wide, high) {
      openings[++count] = sprintf("\"name\": \"%s\", \"left\": %d, \"bottom\": %d, ", name, left,
        bottom) sprintf("\"width\": %d, \"height\": %d", wide, high)
    }
    function print_list(name, items, size, format,    i, j, item) {
      for (i = size; is_shuffled && i > 1; i--) {
        j = 1 + below(i); item = items[i]; items[i] = items[j]; items[j] = item
      }
      printf "\"%s\": [\n", name
      for (i = 1; i <= size; i++) printf "%s" format "\n", (i > 1 ? "," : ""), items[i]
      print "],"
    }
    END {
      is_shuffled = order > 0
      if (atrium != "") add_opening("atrium", 9000, atrium, 5000, 4500)
      for (floor = 0; floor < floors; floor++)
        for (x = 600; x + width + jitter < wall; x += pitch) {
          left = x + shift()
          add_opening("window", left, floor * storey + sill + shift() / 3, width, height)
        }
      printf "{\"wall\": {\"length\": %d, \"height\": %d},\n", wall, floors * storey + 700
      print_list("openings", openings, count, "{%s}")
      print_list("bays", lengths, split(bays, lengths, ","), "{\"length\": %d, \"parts\": {}}")
      print_list("lifts", heights, split("1981,1524,991", heights, ","), "{\"height\": %d}")
      printf "\"ties\": {\"across\": %d, \"up\": %d}}\n", across, up
    }' "$@" /dev/null
}

# Answers the job on standard input within a minute, and within $cpu_seconds of processor time,
# which doesn't count waiting on a busy machine. Saves the answer in the file out, and the exit code
# in the file code.
answer() {
  code=0
  (ulimit -t "$cpu_seconds"; exec timeout 60 "$PROGRAM" - > out) || code=$?
  echo "$code" > code
}

# Expects the last answer to have the exit code $1 and the text $2. $3 may name the job.
check_answer() {
  if [ "$(cat code)" != "$1" ] || ! grep -qF -- "$2" out; then
    echo "${3:-a job}: expected exit code $1 and '$2', but got $(cat code): $(head -c 500 out)"
    exit 1
  fi
}

# These answer the job on standard input, and expect the text $1. $2 may name the job.
expect_plan() { answer; check_answer 0 "$@"; }
expect_no_layout() { answer; check_answer 1 "$@"; }
