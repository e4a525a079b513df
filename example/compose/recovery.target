# This recovery screen knows only Shift, but sets the Menu key aside. It has a few keys, for brevity.
layers plain shift
strokes 3
compose menu

row 2
row e
row a l
row z x comma period
