# fewer-layers

Ports keyboard layouts with many modifier layers and chained dead keys to a simpler input system, such as a recovery screen's. It resolves inheritance, keeps every sequence that fits, and finds new places for the other characters.

    stet build
    tmp/main example/recovery.target example/layouts tmp/reduced

The arguments are a target file, a folder of `NAME.layout` files, and an output folder. That gets a reduced `NAME.layout` for each layout, and a `changes.txt` ([the example's](example/changes.txt)) with lines like these:

    changed  dead:caron  level5+equal    -> altgr+v
    changed  č           level5+equal c  -> altgr+v c
    dropped  dead:hook   level5+h
    lost     ☃           level5+s

| Exit code | Meaning |
|-|-|
| 0 | Every layout was written. Characters that aren't required may have been lost. |
| 1 | Some layouts were refused, with reasons. The others were written. |
| 2 | The input or the command line has a mistake. Nothing was written. |
| 3 | The output couldn't be written. |

## The target
    layers plain shift altgr
    strokes 2
    row q w e r t y
    row a s d f g h

`layers` has the modifier combinations that the system knows, easiest first, and includes `plain` and `shift`. `strokes` is its longest sequence, so 1 means no dead keys and 2 means no chains of them. Each `row` names keys from left to right.

## A layout
| Line | Meaning |
|-|-|
| `inherit latin accents` | Start from these layouts in the same folder. A later one overrides an earlier, and this file overrides them all. |
| `partial` | This file is only for inheriting, and isn't ported. |
| `layers plain shift altgr+shift` | The columns of the `key` lines below. At first they're `plain shift`. |
| `key e e E dead:acute` | A key's name, and what it does on each layer. `--` leaves a layer as it's inherited, and `none` empties it. |
| `chain dead:acute e -> é` | A dead key, the symbols that follow it, and the result. `-> none` removes an inherited chain. |
| `require a..z ä €` | Refuse the layout unless these can be typed. |
| `prefer « »` | Place these next after the required ones. |
| `# …` | A comment, which takes a whole line. |

Write a character as itself, as `U+00E9`, or as `space`. You choose the names of keys, modifiers and dead keys, from `a`-`z`, `0`-`9` and `_`. A reduced layout has only `layers`, `key` and `chain` lines.

## Where characters go
Only a character with no sequence that fits is given a place. The required ones choose first and then the preferred, in the order listed. Next comes ASCII, and then the rest. Each takes the first of these that it can:

1. Its own chain, with the dead keys moved to free strokes. A character that had a stroke of its own tries step 2 first.
2. A free stroke: on the key of a character that it resembles (`ø` on O, `€` on E, `Ä` with `ä`), on its old key, or else nearby.
3. An unused pair of a dead key and one more stroke, chosen by resemblance too.

If none is left, the character is lost.

If that happens to a required character, there may still be room, since chains of three or more symbols can share their first two. So the program searches for long chains of the source's that would make room, brings those back first, and starts again. The layout is refused if there are none, or if there are too many choices to try, and the reason says which.

## What's proved and what's tested
Proved, of any resolved layout and the reduced one that's made from it:
- Plain and shifted letters and digits are on the same strokes as before.
- A sequence has at most one result, and one that types a character never begins another.
- Every sequence that fits the target types what it did before.
- Every required character can be typed.
- No key, layer or length of sequence is used that the target lacks.
- The lost characters are exactly those that could be typed before and can't be now.

Those proofs rely on a check, made each time something is placed, that the place is free and within the target. If it failed, the program would stop before writing anything.

It's also proved that the output folder is checked for other people's files before any file is replaced or removed. That the check recognizes them is only tested.

Also only tested: reading and writing the files, inheritance, priority and resemblance, the list of changed sequences, that a layout is refused or a character lost for lack of room only when there is none, and runs that overlap or crash.
