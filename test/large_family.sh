#!/bin/sh
# Ports 500 generations of layouts.
set -e
. "$(dirname "$0")/large_helpers.sh"

start_with_target 'layers plain shift altgr' 'strokes 2'
six_layers > layouts/0.layout
for generation in $(seq 499); do
  echo "inherit $((generation - 1))" > "layouts/$generation.layout"
done

expect_exit 0
test "$(grep -c ', 0 characters lost' summary)" = 500
