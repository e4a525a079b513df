# What the large_*.sh scripts share. Each of those ports more than any real system has.
# To run one alone, start it in an empty folder, with the built program's path in PROGRAM.

# Begins a run, with no layouts and a target that has these lines and the keys k0 to k99.
start_with_target() {
  rm -rf layouts
  mkdir layouts
  printf '%s\n' "$@" > target
  awk 'BEGIN {
    for (key = 0; key < 100; key++) printf "%s k%d", key % 20 ? "" : "\nrow", key
  }' >> target
}

# Ports the layouts, and checks the exit code. What's printed goes to `summary` and `refusal`.
expect_exit() {
  code=0
  "$PROGRAM" target layouts reduced > summary 2> refusal || code=$?
  test "$code" = "$1" || { echo "expected exit code $1, but got $code: $(cat refusal)"; exit 1; }
}

# Checks that a whole line of a file matches an extended regular expression.
expect_line() {
  grep -qxE "$2" "$1" || { echo "expected '$2' in $1, but got: $(cat "$1")"; exit 1; }
}

expect_written() {
  expect_exit 0
  expect_line summary "$1"
}

expect_refused() {
  expect_exit 1
  expect_line refusal "$1"
}

# Prints 100 keys with six layers. The last is a dead key on 20 of them, and empty on the rest.
six_layers() {
  awk 'BEGIN {
    print "layers plain shift a b c d"
    for (key = 0; key < 100; key++) {
      printf "key k%d", key
      for (layer = 0; layer < 5; layer++) printf " U+%X", 44032 + layer * 100 + key
      print key < 20 ? " dead:d" key : ""
    }
  }'
}
