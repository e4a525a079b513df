#!/bin/sh
# Ports more than any real system has: 500 generations of layouts, and one with 20,000 long chains.
set -e
mkdir deep wide

awk 'BEGIN {
  print "layers plain shift altgr\nstrokes 2"
  for (key = 0; key < 100; key++) printf "%s k%d", key % 20 ? "" : "\nrow", key
}' > target

# Each of 100 keys has six layers. The last is a dead key on 20 of them, and empty on the rest.
awk 'BEGIN {
  print "layers plain shift a b c d"
  for (key = 0; key < 100; key++) {
    printf "key k%d", key
    for (layer = 0; layer < 5; layer++) printf " U+%X", 44032 + layer * 100 + key
    print key < 20 ? " dead:d" key : ""
  }
}' > deep/0.layout

for generation in $(seq 499); do
  echo "inherit $((generation - 1))" > "deep/$generation.layout"
done

"$PROGRAM" target deep reduced > summary
test "$(grep -c ', 0 characters lost' summary)" = 500

cp deep/0.layout wide/huge.layout
awk 'BEGIN {
  for (n = 0; n < 20000; n++) {
    printf "chain dead:d%d dead:d%d U+%X -> U+%X\n", n % 20, n / 20 % 20, 44032 + n / 400, 19968 + n
  }
}' >> wide/huge.layout

# 20,300 characters need a place. There are 80 strokes, and 20 dead keys before each of 300 symbols.
"$PROGRAM" target wide reduced > summary
grep -qx "huge: 6,100 sequences changed, 14,220 characters lost" summary

# A compose key rescues one more for each of the 280 characters on a stroke.
{ cat target; printf '\ncompose menu\n'; } > composing
"$PROGRAM" composing wide reduced > summary
grep -qx "huge: 6,380 sequences changed, 13,940 characters lost, 280 only by compose" summary

# Each pair of dead keys begins 50 of those chains, so with three strokes they can all be required.
sed 's/strokes 2/strokes 3/' target > longer
echo "require U+4E00..U+9C1F" >> wide/huge.layout
"$PROGRAM" longer wide reduced > summary
grep -qx "huge: 20,320 sequences changed, 0 characters lost" summary

# Of 50,000 pins, 83 are on free strokes. There are 100 of those, and dead keys need 18.
awk 'BEGIN {
  for (n = 0; n < 50000; n++) printf "pin altgr+k%d -> U+%X\n", 17 + n, 19968 + n % 20000
}' >> wide/huge.layout

"$PROGRAM" longer wide reduced > summary
grep -qx "huge: 20,320 sequences changed, 0 characters lost, 49,918 pins skipped" summary

# There are 20 free strokes for 40 letters, and each two of those make a character after the one
# dead key. No 20 of them make all 500, but there are too many choices for the search to tell.
mkdir hard
awk 'BEGIN {
  print "layers plain shift fn meta\nkey k20 dead:x dead:x\nrequire U+4E00..U+4FF3"
  for (n = 0; n < 20; n++) printf "key k%d a -- U+%X U+%X\n", n, 44032 + n, 44052 + n
  for (n = 0; n < 1600; n++) {
    printf "chain dead:x U+%X U+%X -> U+%X\n", 44032 + n % 40, 44032 + n / 40, 19968 + n % 500
  }
}' > hard/dense.layout

sed 's/ altgr//' longer > narrow
code=0
"$PROGRAM" narrow hard reduced 2> refusal || code=$?
test "$code" = 1
grep -q "^dense: refused: gave up looking for places for these required characters: " refusal

# With a compose key, the first attempt is used. It places 42, and has 21 x 21 compose sequences.
sed 's/ altgr//; s/strokes 2/strokes 3/' composing > narrow_composing
code=0
"$PROGRAM" narrow_composing hard reduced 2> refusal || code=$?
test "$code" = 1
grep -qxE "dense: refused: the compose key has no room for these required characters:( [^ ]+){17}" refusal

# Two more letters make enough of them, though the search still gives up.
echo "key k21 b B" >> hard/dense.layout
"$PROGRAM" narrow hard reduced 2>&1 | grep -q "^dense: refused: gave up"
"$PROGRAM" narrow_composing hard reduced > summary
grep -q ", 0 characters lost, 496 only by compose" summary

# 200 characters make 40,000 compose sequences. Each has a line, and 50,000 characters need one.
mkdir full
awk 'BEGIN {
  for (n = 0; n < 100; n++) printf "key k%d U+%X U+%X\n", n, 44032 + n, 44132 + n
  print "layers fn"
  for (n = 0; n < 50000; n++) printf "key extra%d U+%X\n", n, 131072 + n
  for (n = 0; n < 40000; n++) {
    printf "compose U+%X U+%X -> U+%X\n", 44032 + n % 200, 44032 + n / 200, 161072 + n % 15000
  }
}' > full/table.layout

"$PROGRAM" narrow_composing full reduced > summary
grep -qx "table: 40,000 sequences changed, 10,000 characters lost, 40,000 only by compose" summary

# A chain of 1,000 dead keys, each on two strokes, has 2^1000 ways. They all break, and then all fit.
mkdir long
awk 'BEGIN {
  printf "key k0 a A\nkey k1 dead:x dead:x\nchain"
  for (n = 0; n < 1000; n++) printf " dead:x"
  print " a -> U+E4"
}' > long/chain.layout

"$PROGRAM" target long reduced > summary
grep -qx "chain: 1 sequence changed, 0 characters lost" summary

sed 's/strokes 2/strokes 1001/' target > longest
"$PROGRAM" longest long reduced > summary
grep -qx "chain: 0 sequences changed, 0 characters lost" summary
