import ./changes
import ./helpers { layout_of, press, press_each, target_of }
import ./layout_file
import ./samples { all_sequences, generate, generate_with_pins }

test "a layout is refused if a plain or shifted letter or digit is on a missing key" {
  cells = each("z", "-- Z", "7", "ё", "-- ٣")
  expect reduce(layout_of("key a a\nkey z {cells}"), target_of("a", 1)) fails :would_move(_, _)
}

test "a copy on another layer, from a chain or in the other case doesn't make a spare" {
  layout = layout_of("""
    layers plain shift altgr
    key iso z Z
    key b z ! Z
    key a dead:x
    chain dead:x z -> Z
    """)
  expect reduce(layout, target_of("a b", 2)) fails :would_move('Z', Stroke { key: "iso", .. })
}

test "a digit isn't a spare if the target lacks both of its keys" {
  layout = layout_of("key a a\nkey 1 1\nkey kp1 1")
  expect reduce(layout, target_of("a", 1)) fails :would_move('1', _)
}

test "anything else may be on a missing key" {
  layout = layout_of("layers plain shift altgr\nkey a a\nkey z < dead:x é")
  expect reduce(layout, target_of("a", 1)).typed(press("a")) == 'a'
}

test "a layout is refused if even its source can't type a required character" {
  layout = layout_of("key a a\nchain dead:unbound a -> á\nrequire a á b")
  expect reduce(layout, target_of("a", 2)) fails :not_in_source(['á', 'b'])
}

test "a layout is refused sooner than displace a character that fits" {
  layout = layout_of("layers plain shift altgr fn\nkey a a A ª ä\nrequire a ä")
  expect reduce(layout, target_of("a", 2)) fails :no_room(['ä'])
}

test "a layout that would type nothing is refused for another reason, if there is one" {
  target = target_of("a b", 2)
  expect reduce(layout_of("require a"), target) fails :not_in_source(['a'])
  expect reduce(layout_of("key z z"), target) fails :would_move('z', _)
  expect reduce(layout_of("key z !\nrequire !"), target) fails :no_room(['!'])
}

test "one character is enough, even from a chain or in a new place" {
  text = each("chain dead:x dead:x -> ^", "key z ^")
  expect reduce(layout_of("key a dead:x\n{text}"), target_of("a b", 2)).sequences().keys() == ['^']
}

test "a chain stays ignored when relocation gives its missing character a key" {
  chains = "chain dead:x dead:x a -> ä\nchain dead:x ä -> ǟ"
  reduced = reduce(layout_of("key a a A\nkey b dead:x\n{chains}"), target_of("a b", 2))
  expect reduced.sequences().keys() == ['a', 'A', 'ä']
}

// The tests below port small, crowded layouts, and then try every sequence of up to three strokes.

fn fits(target: Target, strokes: [Stroke]) -> Bool {
  strokes.size <= target.max_strokes
    and strokes.all(stroke => stroke.key != "c" and target.layers.has(stroke.layer))
}

fn kept_characters(layout: Layout, target: Target) -> Set<Char> {
  Set.of(all_sequences(layout.keymap).filter((strokes, _) => fits(target, strokes)).values())
}

fn stroke_count(layout: Layout, target: Target) -> Int {
  used = ["a", "b"].count(key => layout.keymap.keys.any((stroke, _) => stroke.key == key))
  used * target.layers.size
}

test "the written file keeps what fits, types what's required and needs no more porting" (
  seed: u32,
) {
  (layout, target) = generate(seed)
  reduced = reduce(layout, target) catch :no_room(_) { return }
  written = layout_of(layout_file.format(reduced, target))
  expect written.keymap.keys == reduced.keys and written.keymap.chains == reduced.chains

  before = all_sequences(layout.keymap)
  after = all_sequences(written.keymap)
  expect before.all((strokes, made) => not fits(target, strokes) or after.get(strokes) == made)
  expect after.all((strokes, made) => fits(target, strokes) and before.values().has(made))
  expect layout.required.all(character => after.values().has(character))
  expect all_sequences(reduce(written, target)) == after
}

test "the list of changes is true, and has every sequence that stopped working" (seed: u32) {
  (layout, target) = generate(seed)
  reduced = reduce(layout, target) catch :no_room(_) { return }
  before = all_sequences(layout.keymap)
  after = all_sequences(reduced)
  lost = Set.of(changes.lost(layout.keymap, reduced).keys())
  expect lost == Set.of(before.values()).difference(Set.of(after.values()))

  var listed = List<List<Stroke>>()
  for change in changes.changed(layout.keymap, reduced) {
    :character(character) = change.symbol else continue
    covered = press_each(change.before.text())
    expect covered.size == 1 or covered.size > 100
    expect covered.all(strokes => before.get(strokes) == character)
    expect covered.any(strokes => after.get(strokes) != character)
    expect after.get(try change.after) == character
    listed.extend(covered)
  }

  for strokes, character in before {
    if after.get(strokes) == character or lost.has(character) { continue }
    expect listed.count(each => each == strokes) == 1
  }
}

test "a character is lost only when every place is taken, and never to a lesser one" (seed: u32) {
  (layout, target) = generate(seed)
  reduced = reduce(layout, target) catch :no_room(_) { return }
  remaining = Set.of(all_sequences(reduced).values())
  if remaining == Set.of(all_sequences(layout.keymap).values()) { return }

  expect reduced.keys.size == stroke_count(layout, target)
  for first in reduced.keys.values().filter(symbol => symbol is :dead(_)) {
    for _, second in reduced.keys {
      expect reduced.chains.any((chain, _) => chain[0] == first and chain[1] == second)
    }
  }

  // A longer chain of the source's may come back, but no other character could have had it.
  listed = layout.required + layout.preferred
  first_lost = listed.find_where(character => not remaining.has(character)) else return
  kept = kept_characters(layout, target)
  for strokes, character in all_sequences(reduced) {
    expect kept.has(character) or listed[..first_lost].has(character) or strokes.size > 2
  }
}

test "a layout is refused only if no arrangement could hold its required characters" (seed: u32) {
  (layout, drawn) = generate(seed)
  target = Target { ..drawn, max_strokes: each(1, 2) }
  source = layout.keymap
  usable = source.keys.filter((_, symbol) => target.max_strokes == 2 or symbol is :character(_))
  kept_keys = usable.filter((stroke, _) => fits(target, [stroke]))
  symbols = Set.of(kept_keys.values())
  free = stroke_count(layout, target) - kept_keys.size

  // There's most room when as many dead keys as possible have strokes.
  moved = min(free, Set.of(usable.values()).difference(symbols).count(each => each is :dead(_)))
  pairs = (symbols.count(symbol => symbol is :dead(_)) + moved) * (symbols.size + free)
  taken =
    source.chains.count((chain, _) => chain.size == 2 and chain.all(each => symbols.has(each)))
  kept = kept_characters(layout, target)
  if layout.required.count(character => not kept.has(character)) > free - moved + pairs - taken {
    expect reduce(layout, target) fails :no_room(_)
  } else {
    _ = reduce(layout, target)
  }
}

test "chains with a symbol that's on no key make no difference" (seed: u32) {
  (layout, target) = generate(seed)
  (tidy, _) = generate(seed, has_stray_chains: false)
  expected = reduce(tidy, target) catch :no_room(_) {
    expect reduce(layout, target) fails :no_room(_)
    return
  }

  reduced = reduce(layout, target)
  expect reduced.keys == expected.keys and reduced.chains == expected.chains
}

// The characters that were given a place other than their own chain, a pin or a compose line.
fn placed_afresh(layout: Layout, reduced: Keymap, target: Target) -> Set<Char> {
  afresh = all_sequences(reduced).filter((strokes, made) => {
    if strokes is [stroke] {
      return layout.keymap.typed(strokes) != made and layout.pins.get(stroke) != made
    }

    if strokes[0] == target.compose_stroke() {
      sequence = strokes[1..].filter_map(stroke => reduced.typed([stroke]))
      return layout.compose_lines.get(sequence) != made
    }

    layout.keymap.chains.get(strokes.map(stroke => reduced.keys[stroke])) != made
  })

  Set.of(afresh.values())
}

// Lists each unlisted character that's lost, with each of its group that was placed afresh.
fn losers_and_winners(layout: Layout, target: Target) -> List<(Char, Char)> {
  reduced = reduce(layout, target)
  listed = layout.required + layout.preferred
  lost = changes.lost(layout.keymap, reduced).keys().filter(each => not listed.has(each))
  placed = placed_afresh(layout, reduced, target).keys().filter(each => not listed.has(each))
  lost.flat_map(loser => {
    placed.filter(each => (Int(each) < 128) == (Int(loser) < 128)).map(winner => (loser, winner))
  })
}

test "a character that had a stroke is never lost to one of its group that had none" (seed: u32) {
  // Few layouts run out of places at just that point, so each seed draws many.
  for turn in 0..10 {
    (drawn, target) = generate_with_pins(seed +% u32(turn))
    layout = Layout { ..drawn, required: drawn.required.first_items(turn % 3) }
    contests = losers_and_winners(layout, target) catch _ { continue }
    for (loser, winner) in contests {
      expect layout.keymap.has_symbol(:character(winner))
        or not layout.keymap.has_symbol(:character(loser))
    }
  }
}

test "a group's new places go to what was easier to type, and then to lower codes" (seed: u32) {
  for turn in 0..10 {
    (drawn, target) = generate(seed +% u32(turn))
    layout = Layout { ..drawn, required: [] }
    contests = losers_and_winners(layout, target) catch :types_nothing { continue }
    easiest = layout.keymap.sequences()
    for (loser, winner) in contests {
      expect (keymap.effort(easiest[winner]), winner) < (keymap.effort(easiest[loser]), loser)
    }
  }
}
