# fewer-layers

fewer-layers is a command that makes full keyboard layouts work on a simpler input system, such as a recovery screen's. A full layout may have many modifier layers, and chains of dead keys, which wait for more keys to make an accented letter. The command keeps every key sequence that fits the simpler system, finds new places for the other characters, and lists what changed and what was lost.

Plain and shifted letters and digits never move. If a layout requires a character that can't be typed afterward, that layout is refused.

## Porting layouts
Build the program and port the example, from the top of this project:

    stet build
    tmp/main example/recovery.target example/layouts tmp/reduced

The first argument is a file that describes the simpler system, which is called the [target](#the-target). The second is a folder of source [layouts](#a-layout), each named `NAME.layout`, and the third is the output folder. The program reads only its own formats, so XKB, KLC or CLDR layouts have to be converted first.

It prints a summary of each layout:

    de: 19 sequences changed, 0 characters lost
    us: 0 sequences changed, 0 characters lost

The output folder now has the reduced layouts, de.layout and us.layout, and a list of changes called [changes.txt](example/changes.txt). These are four of its lines:

    changed  <           iso                       -> altgr+comma
    changed  dead:caron  level5+equal              -> altgr+v
    changed  ø           level5+semicolon          -> altgr+o
    changed  č           level5+equal c            -> altgr+v c

A *stroke* is one press of a key with its modifiers, such as `altgr+v`, and a *sequence* is one or more strokes. This target has no `level5` modifier, so the dead key for the caron moved to `altgr+v`, and `č` is now typed by that stroke and then `c`.

| First word | Meaning |
|-|-|
| `changed` | The old sequence no longer gives this character or dead key, and the one after the arrow does. |
| `dropped` | This dead key is no longer on any key. |
| `lost` | This character can no longer be typed. |
| `skipped` | A [pin](#pins) for this character wasn't honored. |

If you can't do without a lost character, put it on a `require` or `prefer` line of its layout and run the command again.

The output folder holds only the latest run, so earlier results that this run didn't write are removed. A layout or changes.txt there that lacks the program's first-line comment stops the run.

| Exit code | Meaning |
|-|-|
| 0 | Every layout was written. Characters that aren't required may have been lost. |
| 1 | Some layouts were refused, with reasons. The others were written. |
| 2 | The input or the command line has a mistake. Nothing was written. |
| 3 | The output folder couldn't be written. |
| 101 | The program met a bug of its own, or wrote the folder but couldn't print its summary. |

## The target
A target file says all that the program knows about the simpler system:

    layers plain shift altgr
    strokes 2
    row q w e r t y
    row a s d f g h

`layers` has the modifier combinations that the system knows, easiest first, and includes `plain` and `shift`. `strokes` is its longest sequence, so 1 means no dead keys and 2 means no chains of them. Each `row` names keys from left to right. It may also have [a compose key](#a-compose-key).

## A layout
A layout file, such as [the German one](example/layouts/de.layout), is made of these kinds of line:

| Line | Meaning |
|-|-|
| `inherit latin accents` | [Start from](#inheritance) these layouts in the same folder. |
| `partial` | This file is only for inheriting, and isn't ported. |
| `layers plain shift altgr+shift` | These are the columns of the `key` lines below. At first they're `plain shift`. |
| `key e e E dead:acute` | Give a key's name, and what it does on each layer. `--` leaves a layer as it's inherited, and `none` empties it. |
| `chain dead:acute e -> é` | Give a dead key, the characters or dead keys that follow it, and the result. `-> none` removes an inherited chain. |
| `compose s s -> ß` | Choose a sequence for the target's [compose key](#a-compose-key). `-> none` removes an inherited one. |
| `pin altgr+e -> ę` | [Pin](#pins) a character to a stroke of the reduced layout. `-> none` removes an inherited pin. |
| `require a..z ä €` | Refuse the layout unless these can be typed. |
| `prefer « »` | Place these next after the required ones. A range may be as wide as you like, since only what the layout types counts. |
| `# …` | This is a comment, which takes a whole line. |

Write a character as itself, as `U+00E9`, or as `space`. You choose the names of keys, modifiers and dead keys, from `a`-`z`, `0`-`9` and `_`. A reduced layout has only `layers`, `key` and `chain` lines.

Characters and dead keys are both called *symbols*. A chain with a symbol that's on no key is ignored, so that layouts can share a table of accents. A required list is the guard against a misspelled one.

### Inheritance
A file's own lines override all that it inherits, and a later parent overrides an earlier one. But an ancestor that several parents share counts only for the first of them, so a later parent overrides nothing with a line that it has from that ancestor.

For example, say that `p` and `r` both inherit a stroke from `base`, and `q` has its own line for that stroke. With `inherit q r`, `r` wins, and the stroke does what `base` says. With `inherit p q r`, `q` wins, because `base` was already counted for `p`.

## Where characters go
Plain and shifted letters and digits never move, so one that's on a key that the target lacks refuses the layout, unless it's a spare. It's a spare if the source has the same character, plain or shifted, on a key that the target has, as with a keypad's digits. A copy on another layer, from a chain or in the other case doesn't count. A spare is dropped, and listed as `changed  1  kp1  -> 1`.

[Pins](#pins) are placed first. After that, only a character with no sequence that fits and no honored pin is given a place. The required ones choose first and then the preferred, in the order listed. Next come two groups of unlisted characters: ASCII, and then the rest. In a group, one that had no stroke goes early if moving dead keys gets its own chain back. The others wait their turn: easier to type in the source first, and then the lower code point. In its turn, each takes the first of these that it can:

1. Its own chain, with the dead keys moved to free strokes. A character that had a stroke of its own tries step 2 first.
2. A free stroke: on any key of a character that it resembles (`ø` on O, `€` on E, `Ä` with `ä`), on its old key, or else nearby.
3. An unused pair of a dead key and one more stroke, chosen by resemblance too.

A free stroke is an empty one of the target's, on a key that the source uses, other than the space bar. If the source uses a key named `space`, that alone is its space bar, whatever it types. Otherwise it's each key whose plain stroke types a space.

If no place is left, the character is lost, unless a compose key rescues it. Priority outranks losing fewer, so preferring characters can, rarely, lose some that would have been kept.

If it's a required character, there may still be room, since chains of three or more symbols can share their first two. So the program searches for long chains of the source's that would make room, brings those back first, and starts again. The layout is refused if there are none, or if there are too many choices to try, and the reason says which.

A layout whose reduced form would type no character is refused too. If no other reason applies, the reason is "it would type nothing". A `partial` file may type nothing.

## Pins
A line like `pin altgr+e -> ę` chooses a place by hand. The reduced layout has the character on that stroke, even if it can be typed another way, and it needs no other place and no rescue. Pins go ahead of the program's own choices, preferred characters included.

A pin has one stroke, with its modifiers in any order, and one character. Several strokes, a dead key, or two results for one stroke in one file is a mistake. Pins are inherited, overridden and removed like chains, stroke by stroke, but the source doesn't type them. One that says what its stroke already types counts as honored, if the target has that stroke.

One layout serves several targets, so a pin that can't be honored is skipped, and the layout is ported without it. That happens if:

- The target lacks its stroke, or that's on the compose key.
- The source can't type its character.
- It would add a stroke on the space bar, or on a key that the source doesn't use.
- Its stroke has another character, or a dead key that fits.
- It would leave no room for a required character.

In that last case, pins are taken by code point and then by stroke as text, and each is kept if the program still finds room with those kept before it. A compose key counts as room only if the layout would be refused without it.

For such a layout, all the pins stay if together they leave room. If they don't, but all except one do, only that one gives way. If several could be that one, it's the last in that order. Pins that are skipped for other reasons don't count.

If two or more have to go, they're taken in order as above, several at once where there's room for them together. So more may give way than had to. If no room is found that way, the layout is refused as it would be with no pins, though some choice of pins might have left room. Rule 18 in [NOTES.md](NOTES.md) gives the reason, and a last resort that's tried first.

changes.txt lists a written layout's skipped pins after its other lines, in that same order, and the summary ends with their count if there are any. An honored pin gets no line of its own. If a layout has `ę` on `fn+e` and pins it to both `altgr+e` and `meta+e`, a target with AltGr alone gives this:

    pl: 1 sequence changed, 0 characters lost, 1 pin skipped
    changed  ę  fn+e    -> altgr+e
    skipped  ę  meta+e

## A compose key
A target can set one key aside, by a line like `compose menu`. That key can't be in a `row`, and `strokes` has to be 2 or more. What a source has on it is treated as on a missing key.

    tmp/main example/compose/recovery.target example/compose/layouts tmp/composed

That ports some Polish keys to plain and shift alone. [Its changes](example/compose/changes.txt) include a sequence that the layout chose, and one that the program did:

    pl: 10 sequences changed, 0 characters lost, 10 only by compose
    changed  ą  altgr+a        -> menu comma a
    changed  ę  altgr+e        -> menu e e

A compose sequence is the key, plain, and then one character if `strokes` is 2, and otherwise two. Those can be any characters that the reduced layout has on a stroke, space included, but not dead keys. The key opens no other place.

A layout may choose sequences, by lines like `compose s s -> ß` and `compose s -> ß`. It can have both lengths. Another length, a dead key or two results for one sequence in one file is a mistake. The lines are inherited like chains, but the source doesn't type them. A line is usable if it gives a compose sequence, for a character that the source can type. The others are ignored, so layouts can share a table.

A layout is first arranged as above. If the search finds no room or gives up, its first attempt is used. Then:

1. The characters that would be lost are rescued, as many as there are compose sequences. Required and then preferred ones come first, as listed, then ASCII, and then the rest. Within those last two, fewer strokes in the source comes first, and then the lower code point.
2. Every usable line is honored, even if its character has another place. If that leaves too few sequences for the rescued, as few lines as possible give way, starting from the last sequence in code point order. A rescued character's only remaining line never does.
3. Each rescued character without a line takes an unused sequence, in step 1's order. If any ends in a character that it resembles, it takes such a one.

If a required character isn't rescued, the layout is refused because "the compose key has no room" for it. That replaces "no place is left" and "gave up", and another arrangement might have had room.

The reduced layout has `dead:compose` on the key, and a `chain` line for each sequence. If the source has that dead key on a stroke, the name is the first that it lacks of `dead:compose2`, `dead:compose3` and so on. A layout that uses no compose sequence gets no such key. Each summary counts the rescued characters, as "only by compose".

## Chains with many ways
In changes.txt, a chain gets a line for each way of typing it that stopped working. But if the source can type it in more than 100 ways, it gets one line at most, which counts as one sequence in the summary:

    changed  ä  b|fn+b b|fn+b b|fn+b b|fn+b b|fn+b b|fn+b b|fn+b a  -> b b b b b b b a

For each symbol in turn, that gives all of its strokes in the source, sorted as text and joined by `|`. The line is there if at least one of those ways no longer types the character, and the character isn't lost. Some of the ways that it covers may still work.

## What's proved and what's tested
What's proved holds for every input, and `stet prove` checks it. What's tested has been tried on examples or on randomly drawn layouts, by `stet test --scripts`. A *model* is a slow, plain version of a rule that tests compare the program with.

The proofs are about the layouts and lists that the program works out. Reading the files, handing them to the proved code, and writing its answers out correctly are only tested. So is writing no file for a refused layout.

Below, the *first attempt* is how the characters are placed before any search for room, and before a compose key is added.

**A reduced layout.** It's proved that:
- Plain and shifted letters and digits stay on every stroke that the target has, and each is still on a plain or shifted stroke where it was.
- A sequence has at most one result, and one that types a character never begins another.
- Every sequence that fits the target types what it did before.
- No key, layer or length of sequence is used that the target lacks. The compose key's plain stroke counts as the target's for this rule.
- It types no character that the source couldn't, and apart from the compose key, it has no dead key that the source lacks. No other stroke is added on the space bar, or on a key that the source doesn't use.
- No character is lost while there's a free stroke, or an unused pair that begins with a dead key. Pairs with the compose key don't count. Another arrangement, or fewer pins, might still lose fewer.

That it types at least one character, and every required one, is checked on every run, and it's proved that no layout gets past those checks.

**A refusal.** It's proved that:
- A layout is never refused if its plain and shifted letters and digits can stay or are spares, some character has a sequence that fits, and each required one does.
- A letter or digit that "may not move" is plain or shifted, is on a stroke that the target lacks, and isn't a spare.
- The characters that "the source can't type" are exactly the required ones that it can't.
- Those for which "no place is left", or the search "gave up", are required and have no sequence that fits. The first attempt, with no pins, used up every place and left them out, and the target has no compose key.
- Those for which "the compose key has no room" are exactly the required ones that the first attempt, with no pins, left out and that key didn't rescue. Every compose sequence went to a character with no other place.
- If "it would type nothing", no other reason applies, and no character could be typed even after relocation.

That no other arrangement would have held the characters, when no place is left, is only tested. The tests use small layouts, with `strokes` from 1 to 4. If the search gave up, there may be such an arrangement. That can only happen if `strokes` is 3 or more.

**A compose key.** All of the above holds with one. It's also proved that:
- A layout that's written without it is written with it, unless a check below stops the run. Each sequence that it had types the same, and only compose sequences are new.
- No character is lost while a compose sequence is unused, or is spent on a character that can be typed another way. Strokes that stand for the same characters count as one sequence.

Which characters are rescued, which lines are honored, which sequence each character takes, and the count in the summary are only tested, against models. So is the order of a refusal's list. The dead key's name is tested by examples.

**Pins.** All of the above holds with them. It's also proved that:
- Each pin either types its character or is among the skipped, never both.
- A pin that says what its stroke already types is honored, if the target has that stroke.
- If the first attempt, with all the pins, places every required character, then every pin of one of the source's characters to a free stroke is honored.

Otherwise, which of those pins are kept is only tested: against models, or by examples if a compose key makes the room and two or more have to go. These are only tested too:
- A layout is ported as if it didn't have its skipped pins.
- With a compose key, one more pin doesn't refuse a layout whose pins were all honored, within the limit that rule 18 in [NOTES.md](NOTES.md) gives.
- A pinned character isn't also moved or rescued.
- The skipped pins are listed in order, and counted.

**The list of changes.** It's proved that:
- Each old sequence that has its own line gave its character or dead key and no longer does. Each new one gives it, and a dropped dead key is on no key.
- A line for a whole chain covers more than 100 ways. They all typed its character, and at least one no longer does.
- Every sequence that stopped typing its character is covered by a line, unless the character is lost. So is every stroke that lost its dead key.
- The lost characters are exactly those that could be typed before and can't be now.
- The changes number at most one for each stroke of the source, plus 100 for each chain.

That a chain with more than 100 ways gets no second line is only tested, and so is the time that it takes.

**Inheritance.** It's proved that:
- A layout is made from itself, all its ancestors and no other file.
- A file's own line decides a stroke, a chain, a compose line or a pin. If it has none, it follows the last parent that has one, passing over a line from an ancestor that an earlier parent shares.
- A chain with a symbol that's on no key is left out.
- A character is required just if one of those files requires it.
- The preferred list has only characters that the source can type, each once.

Which of those are preferred, the order of both lists, and which uses of `inherit` are mistakes are only tested, against a model. That a wide preferred range adds little time is tested by a script.

**The output folder.** It's proved that:
- Before any file is replaced or removed, each layout and changes.txt there has been seen to begin with the program's comment.
- No other file is removed.
- A run that finishes writing has removed or rewritten every one of them, and has saved changes.txt and a file for each result.

**Checked as it runs.** The program would stop with exit code 101, before writing anything, if it missed an inherited line, chose a chain that can't be brought back, or miscounted the free places or the compose sequences. It isn't proved that these never happen.

**The rest.** Priority and resemblance are only tested, and so are links between the folders, and runs that overlap or crash. Drawn layouts check that an unlisted character that had a stroke is never lost to one of its group that had none. One test runs the command on drawn layouts, and tries each line of changes.txt on the layout file beside it.

## Finding your way in the code
Each file in src/ begins by saying what it's for. A layout goes through them in this order:

1. layout_file.stet reads it, and inheritance.stet combines it with its ancestors.
2. porting.stet ports or refuses it, and has the main claims. It asks pinning.stet which pins stay, arrangement.stet for the places, and compose.stet for a compose key. priority.stet sets the order in which characters choose.
3. changes.stet lists what changed, and output.stet writes the folder.

A module's tests are beside it. The whole command's are in src/main.tests and src/command/, and the scripts in test/ run the built program. [NOTES.md](NOTES.md) has the rules that must always hold, and smaller ones that this page leaves out.
