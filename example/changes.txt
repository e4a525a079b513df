# Written by fewer-layers. Its next run replaces or removes this file.

de: 19 sequences changed, 0 characters lost
changed  <           iso                       -> altgr+comma
changed  >           shift+iso                 -> altgr+shift+period
changed  dead:caron  level5+equal              -> altgr+v
changed  |           altgr+iso                 -> altgr+shift+7
changed  Æ           level5+shift+quote        -> altgr+shift+a
changed  Ø           level5+shift+semicolon    -> altgr+shift+o
changed  æ           level5+quote              -> altgr+a
changed  ø           level5+semicolon          -> altgr+o
changed  Č           level5+equal shift+c      -> altgr+v shift+c
changed  č           level5+equal c            -> altgr+v c
changed  Š           level5+equal shift+s      -> altgr+v shift+s
changed  š           level5+equal s            -> altgr+v s
changed  ˇ           level5+equal shift+space  -> altgr+v space
changed  ˇ           level5+equal space        -> altgr+v space
changed  ẞ           level5+shift+minus        -> altgr+shift+minus
changed  Ế           grave equal shift+e       -> altgr+shift+grave
changed  ế           grave equal e             -> altgr+grave
changed  “           level5+shift+v            -> altgr+shift+v
changed  „           level5+v                  -> altgr+shift+2

us: 0 sequences changed, 0 characters lost
