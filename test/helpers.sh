# What the scripts in this folder share.

most_seconds=0  # To timeout, this means no limit.

# Runs a check, such as `expect_exit 0 door`, and fails if the program takes over $1 seconds in it.
within() {
  most_seconds=$1
  shift
  "$@"
  most_seconds=0
}

# Runs the program, saves what it prints in the files out and err, and sets $code to its exit code.
run() {
  code=0
  timeout "$most_seconds" "$PROGRAM" "$@" > out 2> err || code=$?
  [ "$code" != 124 ] || { echo "$*: took over $most_seconds seconds"; exit 1; }
}

expect_exit() {
  expected=$1
  shift
  run "$@"
  [ "$code" = "$expected" ] || { echo "$*: exited with $code, not $expected: $(cat err)"; exit 1; }
}

expect_text() {
  grep -qF -- "$1" out || { echo "expected '$1', but got: $(cut -c1-200 out)"; exit 1; }
}

expect_count() {
  [ "$(grep -c -- "$2" out)" = "$1" ] || { echo "expected $1 of '$2' in: $(cat out)"; exit 1; }
}

# Runs the awk program $1, in which draw(k) gives a number below k. The numbers follow from `seed`,
# which is 1 unless the other arguments, which are awk's options, set it.
drawing_awk() {
  program=$1
  shift
  awk -v seed=1 "$@" "function draw(k) { seed = seed * 48271 % 2147483647; return seed % k }
    $program"
}

# The options that keep the first $1 buttons, if those are called b0, b1 and so on.
keep_first() {
  awk -v count="$1" 'BEGIN { for (j = 0; j < count; j++) print "--keep b" j }'
}

# Lights Out on a square of side $1, where each button flips its own light and those beside it.
# The goal is to light them all, or only the first if $2 is "corner".
lights_out() {
  awk -v side="$1" -v goal="$2" 'BEGIN {
    for (i = 0; i < side * side; i++) {
      print "dial d" i " size 2 start 0 goal " (goal == "all" || i == 0)
      line = "button b" i " d" i "+1"
      if (i % side > 0) line = line " d" (i - 1) "+1"
      if (i % side < side - 1) line = line " d" (i + 1) "+1"
      if (i >= side) line = line " d" (i - side) "+1"
      if (i < side * (side - 1)) line = line " d" (i + side) "+1"
      print line
    }
  }'
}

# A door with $1 dials of up to 10,000 positions and $2 buttons, from the seed $3. Every button
# turns every dial by any amount, unless $4 names one of these kinds:
#   pairs   Every second button undoes the one before.
#   split   Two buttons have half of the dials to themselves.
#   lone    One button has nine dials in ten to itself.
#   stairs  Each button turns fewer dials than the one before.
#   prime   Dials of one prime size outnumber the buttons by one, so any of them might be rewired.
drawn_door() {
  drawing_awk '
  function is_wired(j, i) {
    if (kind == "split") return (j < 2) == (i < dials / 2)
    if (kind == "lone") return (j == 0) == (i < dials * 0.9)
    return kind != "stairs" || i / dials >= j / buttons
  }
  BEGIN {
    for (i = 0; i < dials; i++) size[i] = kind == "prime" && i <= buttons ? 9973 : 2 + draw(9999)
    for (i = 0; i < dials; i++) print "dial d" i " size " size[i] " start 0 goal " draw(size[i])
    for (j = 0; j < buttons; j++) {
      line = "button b" j
      for (i = 0; i < dials; i++) {
        turn[i] = kind == "pairs" && j % 2 ? (size[i] - turn[i]) % size[i] : draw(size[i])
        if (is_wired(j, i)) line = line " d" i "+" turn[i]
      }
      print line
    }
  }' -v dials="$1" -v buttons="$2" -v seed="$3" -v kind="${4:-any}"
}

# Runs a drawn door, which has to be solved or rescued. The file's name says which, if that fails.
expect_drawn_door_opens() {
  file="drawn_door $*"
  drawn_door "$@" > "$file"
  run "$file"
  [ "$code" -le 1 ] || { echo "$file: exited with $code: $(cat err)"; exit 1; }
  expect_text " opens in "
}
