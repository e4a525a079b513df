inherit latin accents
require ä ö ü Ä Ö Ü ß €
prefer ẞ „ “

layers         plain            shift       altgr  level5      level5+shift
key grave      dead:circumflex  °
key 2          --               "           ²
key 3          --               §           ³
key 6          --               &
key 7          --               /           {
key 8          --               (           [
key 9          --               )           ]
key 0          --               =           }
key minus      ß                ?           \      --          ẞ
key equal      dead:acute       dead:grave  --     dead:caron
key q          --               --          @
key e          --               --          €
key y          z                Z
key lbracket   ü                Ü
key rbracket   +                *           ~
key semicolon  ö                Ö           --     ø           Ø
key quote      ä                Ä           --     æ           Æ
key backslash  #                '
key iso        <                >           |
key z          y                Y
key v          --               --          --     „           “
key comma      ,                ;
key period     .                :
key slash      -                _
