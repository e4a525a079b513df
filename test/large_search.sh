#!/bin/sh
# Ports layouts on which the search for room gives up, with and without a compose key.
set -e
. "$(dirname "$0")/large_helpers.sh"

# There are 20 free strokes for 40 letters, and each two of those make a character after the one
# dead key. No 20 of them make all 500, but there are too many choices for the search to tell.
dense() {
  awk 'BEGIN {
    print "layers plain shift fn meta\nkey k20 dead:x dead:x\nrequire U+4E00..U+4FF3"
    for (n = 0; n < 20; n++) printf "key k%d a -- U+%X U+%X\n", n, 44032 + n, 44052 + n
    for (n = 0; n < 1600; n++) {
      printf "chain dead:x U+%X U+%X -> U+%X\n", 44032 + n % 40, 44032 + n / 40, 19968 + n % 500
    }
  }'
}

gave_up='dense: refused: gave up looking for places for these required characters: .+'

start_with_target 'layers plain shift' 'strokes 3'
dense > layouts/dense.layout
expect_refused "$gave_up"

# With a compose key, the first attempt is used. It places 42, and has 21 x 21 compose sequences.
start_with_target 'layers plain shift' 'strokes 3' 'compose menu'
dense > layouts/dense.layout
expect_refused 'dense: refused: the compose key has no room for these required characters:( [^ ]+){17}'

# With two more letters, the search still gives up.
start_with_target 'layers plain shift' 'strokes 3'
{ dense; echo 'key k21 b B'; } > layouts/dense.layout
expect_refused "$gave_up"

# But those letters make enough compose sequences.
start_with_target 'layers plain shift' 'strokes 3' 'compose menu'
{ dense; echo 'key k21 b B'; } > layouts/dense.layout
expect_written 'dense: .*, 0 characters lost, 496 only by compose'
