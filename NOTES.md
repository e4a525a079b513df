# Notes

## Rules that must always hold
1. Every plain or shifted letter or digit on a key that the target has stays there, and a written layout types each of my plain and shifted letters and digits on a plain or shifted stroke where it always was.
2. Each key sequence has exactly one result. None types a character and also begins a longer sequence.
3. A sequence that fits the recovery screen still types what it did. Nothing that's relocated displaces it.
4. If a layout is written, I can type every character on its required list.
5. A written layout never needs a key, a layer or a longer sequence than the recovery screen has, counting the plain stroke of its compose key.
6. No character goes missing without being listed, or while there's still a free place for it.
7. A run never damages my source layouts, and leaves no old copy of a layout that it refused.
8. A refusal's reason is true. If it says that no place is left, no arrangement had room for my required characters. If it says that the compose key has no room, it promises nothing about other arrangements.
9. If a sequence of mine stopped working, a line of changes.txt covers it and gives one that works, or says that its character is lost, however many ways there were to type it.
10. A written layout types nothing that its source couldn't.
11. A stroke, a chain, a compose line or a pin that my layout doesn't mention does what it does in one of its parents.
12. A written layout types at least one character.
13. A compose key only adds. A layout that's written without it is written with it, and each sequence that it had without it types the same.
14. No character is lost while a compose sequence is unused, or is spent on a character that can be typed another way.
15. Each pin of a written layout either types its character or is listed as skipped, never both.
16. An unlisted character that had its own stroke is never lost while another unlisted one of its group (ASCII, or the rest), which had none, is given a new place, unless that's its own chain, a pin or a compose line of mine.
17. No stroke is added on my space bar, and any other key that I use offers its empty strokes. The exception is a target that sets that key aside: `compose space` makes the space bar the compose key, since rule 14 forbids losing what it could rescue.
18. With a compose key, a layout that's written with all its pins honored is never refused because I add a pin on another stroke. The limit is that pins aren't tried in every combination, since the time would double with each pin. A pin that gives way is still honored, by chance, if its character lands on its stroke. So as a last resort before a refusal, the pins are chosen again without each one in turn, and that's used if it honors all the others. The rule could still fail with two pins honored by chance at once, long chains and a compose key that's exactly full.

They all hold for a layout with its pins and its compose key. In 1, 3 and 17, what my source has on that key is on a key that the target lacks.

## Other rules
### Input
- Hidden files and subfolders of the layouts folder aren't read. A source layout that's a link out of that folder, or into the output folder, is a mistake.
- A line of an input file ends at LF, CR LF or CR.
- A character is one code point. A key that types a whole string is a mistake in the layout.
- Letters and digits are those of any script: Unicode's categories L and Nd.
- A stroke or a chain with two results in one file is a mistake, and so is a chain that begins another once inheritance is resolved, even if neither can be typed. The run stops at the first mistake.
- Required and preferred lists are inherited and can't be shortened. A layout's own entries come before its ancestors', and a later parent's before an earlier one's.
- A pin's plain stroke may be written as `e` or as `plain+e`.

### Places
- A free place is a free stroke, or an unused pair that begins with a dead key and doesn't have the compose key. Even to avoid a refusal, no other stroke is used and no dead key or longer sequence is invented, apart from the compose key and its sequences. "No place is left" counts only free places.
- A dead key that fits stays, even if none of its chains do. If the target has no dead keys, its stroke becomes free.
- If places are too few for the listed characters, for ASCII or for the rest, the source's dead keys get free strokes just before that group chooses, to open more pairs. Later groups don't count, so a required character takes the last free stroke even if a dead key there would have saved others too.
- A character goes early for its own chain only if that lacks nothing but dead keys once the pins are placed.
- A character that isn't required can take a stroke ahead of the listed ones, if the search for room brings back a required character's chain that needs it.
- That search gives up after two million steps. A pin also gives way if the search gives up with it.
- If a lookalike is on several keys with room, the one where it needs fewest modifiers is chosen, and then the one whose line came first. If none has room, "nearby" is measured from the first in that order.
- A small letter avoids shifted layers, and a character that can't have a key that it resembles avoids those that others are waiting for.
- A rescued character with no line ends its sequence in the closest lookalike that it can, and doubles that if it can, as in `menu a a`. Those that can't have a lookalike take what the others leave, beginning with the characters that need fewest modifiers.
- A pin doesn't make a letter or digit a spare.

### Output
- A refusal says that "the compose key has no room" even if the layout has no compose sequence at all.
- changes.txt gives a character's compose sequence if that's now its easiest, even if it has another place, unless its own chain came back.
- A rescued character whose compose sequence is the very strokes that typed it in the source is counted as "only by compose", but those strokes get no line.
- A lost character is listed once, with its easiest old sequence.
- changes.txt is removed first and written last, so an output folder without it is incomplete. Running again mends it.
