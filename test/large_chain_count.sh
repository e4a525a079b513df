#!/bin/sh
# Ports a layout with 20,000 long chains: as it is, with a compose key, all required, and with pins.
set -e
. "$(dirname "$0")/large_helpers.sh"

# Each pair of dead keys begins 50 of the chains.
many_chains() {
  six_layers
  awk 'BEGIN {
    for (n = 0; n < 20000; n++) {
      printf "chain dead:d%d dead:d%d U+%X -> U+%X\n", n % 20, n / 20 % 20, 44032 + n / 400, 19968 + n
    }
  }'
}

require_all() {
  echo 'require U+4E00..U+9C1F'
}

many_pins() {
  awk 'BEGIN {
    for (n = 0; n < 50000; n++) printf "pin altgr+k%d -> U+%X\n", 17 + n, 19968 + n % 20000
  }'
}

# 20,300 characters need a place. There are 80 strokes, and 20 dead keys before each of 300 symbols.
start_with_target 'layers plain shift altgr' 'strokes 2'
many_chains > layouts/huge.layout
expect_written 'huge: 6,100 sequences changed, 14,220 characters lost'

# A compose key rescues one more for each of the 280 characters on a stroke.
start_with_target 'layers plain shift altgr' 'strokes 2' 'compose menu'
many_chains > layouts/huge.layout
expect_written 'huge: 6,380 sequences changed, 13,940 characters lost, 280 only by compose'

# With three strokes, the chains share their pairs, so they can all be required.
start_with_target 'layers plain shift altgr' 'strokes 3'
{ many_chains; require_all; } > layouts/huge.layout
expect_written 'huge: 20,320 sequences changed, 0 characters lost'

# Of 50,000 pins, 83 are on free strokes. There are 100 of those, and dead keys need 18.
start_with_target 'layers plain shift altgr' 'strokes 3'
{ many_chains; require_all; many_pins; } > layouts/huge.layout
expect_written 'huge: 20,320 sequences changed, 0 characters lost, 49,918 pins skipped'
