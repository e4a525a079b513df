#!/bin/sh
# Ports a chain of 1,000 dead keys. Each is on two strokes, so there are 2^1000 ways to type it.
set -e
. "$(dirname "$0")/large_helpers.sh"

long_chain() {
  awk 'BEGIN {
    printf "key k0 a A\nkey k1 dead:x dead:x\nchain"
    for (n = 0; n < 1000; n++) printf " dead:x"
    print " a -> U+E4"
  }'
}

# All the ways break.
start_with_target 'layers plain shift altgr' 'strokes 2'
long_chain > layouts/chain.layout
expect_written 'chain: 1 sequence changed, 0 characters lost'

# All the ways fit.
start_with_target 'layers plain shift altgr' 'strokes 1001'
long_chain > layouts/chain.layout
expect_written 'chain: 0 sequences changed, 0 characters lost'
