#!/bin/sh
# Tests the output and exit codes of the built program, $PROGRAM. It runs in an empty folder.
set -eu

# Runs a command, saves what it prints in the files out and err, and checks its exit code.
expect_exit() {
  expected_code=$1
  shift
  code=0
  "$@" > out 2> err || code=$?
  if [ "$code" != "$expected_code" ]; then
    echo "$*: expected exit code $expected_code, but got $code: $(cat err)"
    exit 1
  fi
}

expect_text() {
  grep -qF -- "$2" "$1" || { echo "expected '$2' in $1, but got: $(cat "$1")"; exit 1; }
}

mkdir layouts
printf 'layers plain shift altgr\nstrokes 1\nrow a\n' > target
printf 'layers plain shift fn meta\nkey a a A ä @\nrequire ä\n' > layouts/de.layout
expect_exit 0 "$PROGRAM" target layouts new/reduced
expect_text new/reduced/de.layout 'key a   a      A      ä'
expect_text new/reduced/changes.txt 'lost     @  meta+a'

echo 'require @' >> layouts/de.layout
expect_exit 1 "$PROGRAM" target layouts new/reduced
expect_text err 'de: refused'
test ! -e new/reduced/de.layout

ln -s layouts link
expect_exit 2 "$PROGRAM" target layouts link
expect_text err 'different folders'

# A source that's a link to an earlier result isn't replaced or removed along with the results.
mkdir linked
echo 'key a a A' > linked/us.layout
for results in inner ../outer; do
  expect_exit 0 "$PROGRAM" target linked "linked/$results"
  mv "linked/$results/us.layout" "linked/$results/kept.layout"
  ln -s "$results/kept.layout" linked/kept.layout
  expect_exit 2 "$PROGRAM" target linked "linked/$results"
  expect_text err 'linked/kept.layout'
  expect_text linked/kept.layout 'key a'
  rm linked/kept.layout
done

# Nor is a source written through a link among the results.
mkdir trap
ln -s ../linked/us.layout trap/us.layout
expect_exit 3 "$PROGRAM" target linked trap
test "$(cat linked/us.layout)" = 'key a a A'

expect_exit 2 "$PROGRAM" missing layouts new/reduced
expect_text err 'no such file or folder'

expect_exit 0 "$PROGRAM" --help
expect_text out usage
