# Reviews

The three bugs below have since been fixed. The owner has had stray accents and wide ranges fixed too, and settled the other questions as built.

## 2027-01-08, after pins were added (0aa5a93)
I found one bug. I've seen it only with a nearly full compose key.

### Bug: one pin too many refuses a layout, or costs it another pin
The target:

    layers plain shift l3 l4 l5
    strokes 3
    row a
    compose menu

x.layout:

    key a a A
    layers f1 f2 f3 f4 f5 f6 f7
    key a dead:x dead:y dead:z @
    key b à á â ã ä å æ
    key c ç è é ê ë ì í
    key d î ï ð ñ ò ó ô
    require à..ô
    pin l3+a -> à
    pin l4+a -> á
    pin l5+a -> á

**The right answer** is a written layout with one pin skipped. The ticket and README.md say that a pin that can't be honored "is skipped, and the layout is ported without it". Without its last line, this layout is written, with both pins honored and no character lost.

**The program** exits with 1, writes no x.layout, and says `x: refused: the compose key has no room for these required characters: ó ô`.

For the milder form, replace the last four lines with these:

    require à..ó
    pin l3+a -> @
    pin l4+a -> à
    pin l5+a -> à

Again, without the last line both pins are honored and nothing is lost, so only that one should be skipped. The program skips the pin of `@` too, and loses `@` and `ô`.

NOTES.md says that pins aren't tried in every combination. I count this as a bug all the same, since it breaks the ticket's rule.

### For the owner to decide
These follow README.md or NOTES.md, but could hurt a user. The small examples have `layers plain shift fn meta hyper`, and a target of `layers plain shift altgr`, `strokes 2` and `row a`.

- **Should a pin give way while the compose key has room?** With `strokes 3` and `compose menu`, take `key a a A ä € å`, `require ä` and `pin altgr+a -> €`. The pin is skipped, though two compose sequences stay unused. Require `å` as well, and it's honored. So shortening a required list can move a pinned character. This is NOTES.md's second open question.
- **Should code points decide which pin gives way?** With `row a b`, take `key a a A ä €`, `key b b B`, `require ä`, `prefer €`, `pin altgr+a -> a` and `pin altgr+b -> €`. The second copy of `a` stays, and `€` is lost, though it's both pinned and preferred. This is part of the first open question.
- **Should a dead key that types nothing block a pin?** With `dead:x` on `altgr+a` and no chain for it, `pin altgr+a -> €` is skipped, though the source has `€` and no working sequence would be displaced.
- **Should a skipped pin say why?** A misspelled `pin altrg+a -> €` is listed just like one that gave way, with exit code 0. So is a pin with which the search for room gave up. I saw that with 1,600 long chains, where 20 more pins showed that there was room.
- **Is it fast enough when pins give way?** test/large.sh's layout of 20,000 required characters takes 1 s with no pins, 3 s with 82 that stay, and 89 s with 18 more that give way. I don't count it as a bug, since realistic layouts took under 0.2 s.
- **Should a layout be refused while longer sequences are unused?** With `layers plain shift` and `strokes 3` in the target, `key a a dead:x ä å æ` and `require ä å æ` give "no place is left". Sequences like `dead:x a a` would hold all three, but the program doesn't invent them.

### What else I tried, without finding a bug
- The 23 given cases.
- Over 100,000 ports of small, crowded layouts with pins, with `strokes` from 1 to 4 and with and without a compose key. A separate model checked what the written files type, and changes.txt. It also tried every arrangement, to check "no place is left" and which pins give way, except where only a compose key makes room.
- 1,000 layouts with no pins, on five targets, against the build from before pins. The results were identical.
- Vietnamese, polytonic Greek and extended Latin layouts, with up to 94 pins.
- Every code point as a key and as a pin, no-break spaces, malformed pins and ranges, and odd file names.
- Porting the output again, one folder inside the other, symbolic and hard links, pipes, files cut short, and two runs at once.

## 2027-01-08, a second look at the same code (7815643)
I looked away from pins, at real layouts, resemblance, priority, inheritance, compose lines and failed runs. I found two more bugs.

### Bug: the space bar is given characters, unless its plain stroke is a space
The target:

    layers plain shift altgr
    strokes 2
    row a
    row space

x.layout, whose space bar types a space only with Shift, as Khmer's does:

    layers plain shift altgr fn
    key a a A @ €
    key space U+200B space

**The right answer** is `lost  €  fn+a`. NOTES.md says "No stroke is added on the space bar", and README.md calls that proved. With `key space space U+200B`, that's the answer given.

**The program** exits with 0, puts `€` on the space bar, and lists `changed  €  fn+a  -> altgr+space`. It also honors `pin altgr+space -> @`, which the ticket says to skip.

Two real layouts meet this: XKB's Khmer (`kh`) and Dzongkha (`bt`). Ported to `layers plain shift alt`, each gains a character on `alt+space`.

The reverse happens too, though in none of the real layouts. Make the first row `row a grave`, and replace the layout's last line with these:

    key grave space ~
    key space space
    require €

That should be written, with `€` on `altgr+grave`. It's refused with "no place is left", against NOTES.md's rule 8.

### Bug, minor: a lookalike's second key is passed over
The target is `layers plain shift altgr`, `strokes 2` and `row q z iso`. x.layout has two Z keys:

    layers plain shift altgr fn
    key q q Q -- ž
    key iso z Z |
    key z z Z

**The right answer** is `ž` on `altgr+z`. That stroke is free, and README.md puts "the key of a character that it resembles" ahead of the old key.

**The program** puts it on `altgr+q`. Swap the last two lines, which changes nothing that the source types, and it goes on `altgr+z`. No character is lost, and changes.txt is true either way.

### For the owner to decide
- **Should preferring characters be able to lose them?** Take a target of `layers plain shift`, `strokes 4` and `row a b`. The layout has `layers plain shift fn meta`, `key a a dead:x @ dead:y` and `key b b`. It has chains for `dead:x` before `a`, `b` and itself, and nine for `dead:x @` before any two of `a`, `b` and `@`, which give α to ι. Nothing is lost. Add `prefer @ α..ι`, and five of those are lost, since `dead:y` gets the stroke that `@` had. NOTES.md allows that.
- **Should an accent outrank a character that had its own stroke, when its dead key can't move?** With a target of `layers plain shift`, `strokes 2` and `row a`, and those same source layers, take `key a a dead:x € dead:y`, `chain dead:x a -> á` and `chain dead:y a -> ǎ`. `dead:y` is dropped, yet `ǎ` takes the last pair and `€` is lost. NOTES.md puts first "those that a moved dead key would bring back".
- **Should the last of three parents lose to an unrelated one?** If `p` and `r` inherit a stroke from `base`, and `q` has its own, `inherit q r` follows `base`, but `inherit p q r` follows `q`. That fits NOTES.md, but README.md suggests that `r` wins, since it shares no ancestor with `q`.
- **Should a copy kept in the output folder be removed without a word?** After `cp us.layout us_backup.layout` there, the next run deletes the copy. Its first line does warn of that.
- **Should a very wide range be cheap?** `prefer U+0020..U+10FFFF` in a table that 577 layouts share takes the run from 5 s to 92 s. Ending it at U+FFFF takes 7 s.

### What else I tried, without finding a bug
- XKB's 577 layouts and variants, sharing X11's 1,541 chains and 2,143 compose lines, on 15 targets. Each run took under 6 s. A separate model checked the new sequences and lost characters in changes.txt, that ASCII goes first, the rescued and their count, and that usable compose lines are honored where there's room.
- The same layouts, each requiring all that it types, with and without 29 shared pins. The pins refused none, and the search never gave up.
- 3,237 layouts in drawn families with up to three parents each, and 6,000 with crowded compose lines, against models.
- Inheritance 1,000 files deep (16 s to port them all), a chain of 3,000 dead keys, a 255-byte file name, and files in UTF-16 and Latin-1.
- Killing a run as it writes, a write that fails partway, a full standard output, and a result changed to CR LF. A killed or failed write left no changes.txt, and the next run mended the folder.
