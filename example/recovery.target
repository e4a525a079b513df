# The recovery screen knows Shift and AltGr, and can wait after one dead key.
layers plain shift altgr altgr+shift
strokes 2

# It lacks the extra key that European keyboards have beside the left Shift.
row 1 2 3 4 5 6 7 8     9      0         minus    equal     grave
row q w e r t y u i     o      p         lbracket rbracket
row a s d f g h j k     l      semicolon quote    backslash
row z x c v b n m comma period slash
row space
