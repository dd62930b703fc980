# What the scripts in this folder share.

# Runs the program, saves what it prints in the files out and err, and checks its exit code.
expect_exit() {
  expected=$1
  shift
  code=0
  "$PROGRAM" "$@" > out 2> err || code=$?
  [ "$code" = "$expected" ] || { echo "$*: exited with $code, not $expected: $(cat err)"; exit 1; }
}

expect_text() {
  grep -qF -- "$1" out || { echo "expected '$1', but got: $(cut -c1-200 out)"; exit 1; }
}

expect_count() {
  [ "$(grep -c -- "$2" out)" = "$1" ] || { echo "expected $1 of '$2' in: $(cat out)"; exit 1; }
}

# The options that keep the first $1 buttons, if those are called b0, b1 and so on.
keep_first() {
  awk -v count="$1" 'BEGIN { for (j = 0; j < count; j++) print "--keep b" j }'
}

# Lights Out on a square of side $1, where each button flips its own light and those beside it.
# The goal is to light them all, or only the first if $2 is "corner".
lights_out() {
  awk -v side="$1" -v goal="$2" 'BEGIN {
    for (i = 0; i < side * side; i++) {
      print "dial d" i " size 2 start 0 goal " (goal == "all" || i == 0)
      line = "button b" i " d" i "+1"
      if (i % side > 0) line = line " d" (i - 1) "+1"
      if (i % side < side - 1) line = line " d" (i + 1) "+1"
      if (i >= side) line = line " d" (i - side) "+1"
      if (i < side * (side - 1)) line = line " d" (i + side) "+1"
      print line
    }
  }'
}
