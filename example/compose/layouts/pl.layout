inherit table
require ą Ą ę Ę ł Ł ż Ż ź Ź

layers      plain  shift  altgr  altgr+shift
key 2       2      @
key e       e      E      ę      Ę
key a       a      A      ą      Ą
key l       l      L      ł      Ł
key z       z      Z      ż      Ż
key x       x      X      ź      Ź
key comma   ,      <
key period  .      >
