# Notes

## Open questions
- **Which file formats does the team use?** SPEC.md names none, so the program has a small text format of its own (see README.md). XKB, KLC or CLDR layouts have to be converted first.
- **What can the recovery screen do?** SPEC.md doesn't say, so a target file gives its keys, its layers and its longest sequence.
- **What if a plain or shifted letter or digit is on a key that the target lacks?** It can neither stay nor move, so the layout is refused. Dropping the letter could lock someone out.
- **Can a character be several code points?** Here it's one. A key that types a whole string is a mistake in the layout.

## Rules that must always hold
1. My plain and shifted letters and digits are where they always were.
2. Each key sequence has exactly one result. None types a character and also begins a longer sequence.
3. A sequence that fits the recovery screen still types what it did. Nothing that's relocated displaces it.
4. If a layout is written, I can type every character on its required list.
5. A written layout never needs a key, a layer or a longer sequence than the recovery screen has.
6. No character goes missing without being listed, or while there's still a free place for it.
7. A run never damages my source layouts, and leaves no old copy of a layout that it refused.
