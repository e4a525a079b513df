#!/bin/sh
# Ports the example that README.md shows, and then ports the result, which should change nothing.
set -e
example=$(dirname "$0")/../example

"$PROGRAM" "$example/recovery.target" "$example/layouts" reduced
diff "$example/changes.txt" reduced/changes.txt

# Each summary and change that README.md shows for that command is one that it wrote.
sed -n '/^## Porting layouts/,/^## The target/s/^    //p' "$example/../README.md" |
  grep -v -e '^stet ' -e '^tmp/main ' > shown
test -z "$(grep -vxFf reduced/changes.txt shown)"

"$PROGRAM" "$example/recovery.target" reduced again
diff reduced/de.layout again/de.layout

# README.md's other example has a compose key.
"$PROGRAM" "$example/compose/recovery.target" "$example/compose/layouts" composed
diff "$example/compose/changes.txt" composed/changes.txt
