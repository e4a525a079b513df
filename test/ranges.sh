#!/bin/sh
# Ports 1,000 layouts that prefer every character. That takes well under a second, or minutes if
# each of them goes through the whole range.
set -e
mkdir layouts
printf 'layers plain shift altgr\nstrokes 1\nrow a\n' > target
cat > layouts/base.layout <<END
partial
layers plain shift fn fn+shift meta+shift
key a a A € ä ä
prefer U+0020..U+10FFFF
END

# Half of them have such a line of their own too.
for number in $(seq 500); do
  echo 'inherit base' > "layouts/shared$number.layout"
  printf 'inherit base\nprefer U+0100..U+10FFFF\n' > "layouts/own$number.layout"
done

timeout 20 "$PROGRAM" target layouts reduced > summary
test "$(grep -cx 'shared[0-9]*: 2 sequences changed, 1 character lost' summary)" = 500
test "$(grep -cx 'own[0-9]*: 1 sequence changed, 1 character lost' summary)" = 500
