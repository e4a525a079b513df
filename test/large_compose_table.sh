#!/bin/sh
# Ports a layout with 40,000 compose lines, and 50,000 characters that need a compose sequence.
set -e
. "$(dirname "$0")/large_helpers.sh"

# The 200 characters on strokes make 40,000 sequences, so each has a line.
start_with_target 'layers plain shift' 'strokes 3' 'compose menu'
awk 'BEGIN {
  for (n = 0; n < 100; n++) printf "key k%d U+%X U+%X\n", n, 44032 + n, 44132 + n
  print "layers fn"
  for (n = 0; n < 50000; n++) printf "key extra%d U+%X\n", n, 131072 + n
  for (n = 0; n < 40000; n++) {
    printf "compose U+%X U+%X -> U+%X\n", 44032 + n % 200, 44032 + n / 200, 161072 + n % 15000
  }
}' > layouts/table.layout

expect_written 'table: 40,000 sequences changed, 10,000 characters lost, 40,000 only by compose'
