# Reviews

## 2027-01-08, after pins were added (0aa5a93)
I found one bug. I've seen it only with a nearly full compose key.

### Bug: one pin too many refuses a layout, or costs it another pin
The target:

    layers plain shift l3 l4 l5
    strokes 3
    row a
    compose menu

x.layout:

    key a a A
    layers f1 f2 f3 f4 f5 f6 f7
    key a dead:x dead:y dead:z @
    key b à á â ã ä å æ
    key c ç è é ê ë ì í
    key d î ï ð ñ ò ó ô
    require à..ô
    pin l3+a -> à
    pin l4+a -> á
    pin l5+a -> á

**The right answer** is a written layout with one pin skipped. The ticket and README.md say that a pin that can't be honored "is skipped, and the layout is ported without it". Without its last line, this layout is written, with both pins honored and no character lost.

**The program** exits with 1, writes no x.layout, and says `x: refused: the compose key has no room for these required characters: ó ô`.

For the milder form, replace the last four lines with these:

    require à..ó
    pin l3+a -> @
    pin l4+a -> à
    pin l5+a -> à

Again, without the last line both pins are honored and nothing is lost, so only that one should be skipped. The program skips the pin of `@` too, and loses `@` and `ô`.

NOTES.md says that pins aren't tried in every combination. I count this as a bug all the same, since it breaks the ticket's rule.

### For the owner to decide
These follow README.md or NOTES.md, but could hurt a user. The small examples have `layers plain shift fn meta hyper`, and a target of `layers plain shift altgr`, `strokes 2` and `row a`.

- **Should a pin give way while the compose key has room?** With `strokes 3` and `compose menu`, take `key a a A ä € å`, `require ä` and `pin altgr+a -> €`. The pin is skipped, though two compose sequences stay unused. Require `å` as well, and it's honored. So shortening a required list can move a pinned character. This is NOTES.md's second open question.
- **Should code points decide which pin gives way?** With `row a b`, take `key a a A ä €`, `key b b B`, `require ä`, `prefer €`, `pin altgr+a -> a` and `pin altgr+b -> €`. The second copy of `a` stays, and `€` is lost, though it's both pinned and preferred. This is part of the first open question.
- **Should a dead key that types nothing block a pin?** With `dead:x` on `altgr+a` and no chain for it, `pin altgr+a -> €` is skipped, though the source has `€` and no working sequence would be displaced.
- **Should a skipped pin say why?** A misspelled `pin altrg+a -> €` is listed just like one that gave way, with exit code 0. So is a pin with which the search for room gave up. I saw that with 1,600 long chains, where 20 more pins showed that there was room.
- **Is it fast enough when pins give way?** test/large.sh's layout of 20,000 required characters takes 1 s with no pins, 3 s with 82 that stay, and 89 s with 18 more that give way. I don't count it as a bug, since realistic layouts took under 0.2 s.
- **Should a layout be refused while longer sequences are unused?** With `layers plain shift` and `strokes 3` in the target, `key a a dead:x ä å æ` and `require ä å æ` give "no place is left". Sequences like `dead:x a a` would hold all three, but the program doesn't invent them.

### What else I tried, without finding a bug
- The 23 given cases.
- Over 100,000 ports of small, crowded layouts with pins, with `strokes` from 1 to 4 and with and without a compose key. A separate model checked what the written files type, and changes.txt. It also tried every arrangement, to check "no place is left" and which pins give way, except where only a compose key makes room.
- 1,000 layouts with no pins, on five targets, against the build from before pins. The results were identical.
- Vietnamese, polytonic Greek and extended Latin layouts, with up to 94 pins.
- Every code point as a key and as a pin, no-break spaces, malformed pins and ranges, and odd file names.
- Porting the output again, one folder inside the other, symbolic and hard links, pipes, files cut short, and two runs at once.
