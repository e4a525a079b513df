# What the Latin layouts have in common.
partial
require space !..~

key 1  1 !
key 2  2 @
key 3  3 #
key 4  4 $
key 5  5 %
key 6  6 ^
key 7  7 &
key 8  8 *
key 9  9 (
key 0  0 )

key a  a A
key b  b B
key c  c C
key d  d D
key e  e E
key f  f F
key g  g G
key h  h H
key i  i I
key j  j J
key k  k K
key l  l L
key m  m M
key n  n N
key o  o O
key p  p P
key q  q Q
key r  r R
key s  s S
key t  t T
key u  u U
key v  v V
key w  w W
key x  x X
key y  y Y
key z  z Z

key grave      ` ~
key minus      - _
key equal      = +
key lbracket   [ {
key rbracket   ] }
key semicolon  ; :
key quote      ' "
key backslash  \ |
key comma      , <
key period     . >
key slash      / ?
key space      space space
