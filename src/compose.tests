import ./changes
import ./helpers { layout_of, press, with_menu }
import ./layout_file
import ./porting { reduce }
import ./samples { all_sequences, generate_with_compose }

const layers = "layers plain shift altgr altgr+shift fn fn+shift fn+altgr"

test "the key and its sequences are written as ordinary lines" {
  target = with_menu("a s", 3, "")
  layout = layout_of("{layers}\nkey a a A ą Ą\nkey s s S ß\ncompose s a -> ß\nrequire ą")
  expect layout_file.format(reduce(layout, target), target).trim_end() == """
    layers    plain         shift
    key a     a             A
    key s     s             S
    key menu  dead:compose
    chain dead:compose A A -> Ą
    chain dead:compose a a -> ą
    chain dead:compose s a -> ß
    """
}

test "a line may use space or a character that has moved, and may give one that has a place" {
  lines = "compose ä -> a\ncompose space -> ä"
  layout = layout_of("{layers}\nkey a a -- ä\nkey bar space\n{lines}")
  reduced = reduce(layout, with_menu("a bar", 2, ""))
  expect reduced.typed(press("menu shift+a")) == 'a' and reduced.typed(press("menu bar")) == 'ä'
}

test "a layout with nothing to rescue and no usable line gets no compose key" {
  line = each("", "compose a a -> A", "compose b -> A", "compose á -> A", "compose a -> ☃")
  layout = layout_of("key a a A\nkey b dead:x\nchain dead:x a -> á\n{line}")
  expect reduce(layout, with_menu("a b", 2, "")).keys == layout.keymap.keys
}

test "the key takes the first name that the source has on no stroke" {
  (lines, name) = each(
    ("chain dead:compose a -> á", "compose"),
    ("key z dead:compose2", "compose"),
    ("key z dead:compose dead:compose3", "compose2"),
    ("key menu dead:compose dead:compose2", "compose3"),
  )
  reduced = reduce(layout_of("{layers}\nkey a a A ä\n{lines}"), with_menu("a", 2, ""))
  expect reduced.keys[press("menu")[0]] == Symbol.dead(name)
}

test "a refusal names just the required characters that weren't rescued, as listed" {
  layout = layout_of("{layers}\nkey a a A ä Ä å @\nrequire ä a Ä å @")
  expect reduce(layout, with_menu("a", 2, "")) fails :compose_full(['å', '@'])
}

test "with no character on a stroke, nothing is rescued" {
  text = "key z !"
  expect reduce(layout_of(text), with_menu("a", 2, "")) fails :types_nothing
  expect reduce(layout_of("{text}\nrequire !"), with_menu("a", 2, "")) fails :compose_full(['!'])
}

// The tests below port small, crowded layouts, and then try every sequence of up to three strokes.

// What's arranged with no compose key. If that's refused, it's the first attempt.
fn arranged_without(layout: Layout, target: Target) -> Keymap {
  without = Target { ..target, compose_key: none }
  reduce(layout, without) catch :no_room(_) {
    reduce(
      Layout { ..layout, required: [], preferred: layout.required + layout.preferred },
      without,
    )
  }
}

fn model_rescued(layout: Layout, arranged: Keymap, count: Int) -> List<Char> {
  before = all_sequences(layout.keymap)
  kept = all_sequences(arranged).values()
  unlisted = before.map((strokes, made) => (Int(made) > 127, strokes.size, made)).sorted()
  order = Set.of(layout.required + layout.preferred + unlisted.map(entry => entry.2)).keys()
  order.filter(made => before.values().has(made) and not kept.has(made)).first_items(count)
}

test "a compose key only adds, and rescues what a model does" (seed: u32) {
  (layout, target) = generate_with_compose(seed)
  arranged = arranged_without(layout, target) catch :types_nothing {
    expect reduce(layout, target) fails _
    return
  }

  on_strokes = Set.of(arranged.keys.values()).count(symbol => symbol is :character(_))
  rescued = model_rescued(layout, arranged, on_strokes.pow(target.max_strokes - 1))
  kept = all_sequences(arranged)
  left_out = layout.required.filter(made => not kept.values().has(made) and not rescued.has(made))
  reduced = reduce(layout, target) catch :compose_full(named) {
    expect named == left_out and not named.is_empty()
    return
  }

  after = all_sequences(layout_of(layout_file.format(reduced, target)).keymap)
  composed = after.filter((strokes, _) => strokes[0] == target.compose_stroke())
  expect left_out.is_empty() and after.filter((strokes, _) => not composed.has(strokes)) == kept
  expect Set.of(composed.values()).difference(Set.of(kept.values())) == Set.of(rescued)
  expect composed.all((strokes, _) => {
    strokes.size == target.max_strokes and strokes[1..].all(stroke => kept.has([stroke]))
  })

  summary = changes.report(layout.keymap, reduced, target.compose_stroke()).summary
  expect summary.ends_with(" lost, {rescued.size} only by compose")
}
