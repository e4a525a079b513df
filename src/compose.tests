import ./helpers { layout_of, press, target_of }
import ./layout_file
import ./porting { reduce }

const layers = "layers plain shift altgr altgr+shift fn fn+shift fn+altgr"

fn with_menu(keys: Str, strokes: Int) -> Target {
  Target { ..target_of(keys, strokes, ""), compose_key: "menu" }
}

test "the key and its sequences are written as ordinary lines" {
  target = with_menu("a s", 3)
  layout = layout_of("{layers}\nkey a a A ą Ą\nkey s s S ß\ncompose s a -> ß\nrequire ą")
  expect layout_file.format(reduce(layout, target), target).trim_end() == """
    layers    plain         shift
    key a     a             A
    key s     s             S
    key menu  dead:compose
    chain dead:compose A A -> Ą
    chain dead:compose a a -> ą
    chain dead:compose s a -> ß
    """
}

test "a line may use space or a character that has moved, and may give one that has a place" {
  lines = "compose ä -> a\ncompose space -> ä"
  layout = layout_of("{layers}\nkey a a -- ä\nkey bar space\n{lines}")
  reduced = reduce(layout, with_menu("a bar", 2))
  expect reduced.typed(press("menu shift+a")) == 'a' and reduced.typed(press("menu bar")) == 'ä'
}

test "a layout with nothing to rescue and no usable line gets no compose key" {
  line = each("", "compose a a -> A", "compose b -> A", "compose á -> A", "compose a -> ☃")
  layout = layout_of("key a a A\nkey b dead:x\nchain dead:x a -> á\n{line}")
  expect reduce(layout, with_menu("a b", 2)).keys == layout.keymap.keys
}

test "the key takes the first name that the source has on no stroke" {
  (lines, name) = each(
    ("chain dead:compose a -> á", "compose"),
    ("key z dead:compose2", "compose"),
    ("key z dead:compose dead:compose3", "compose2"),
    ("key menu dead:compose dead:compose2", "compose3"),
  )
  reduced = reduce(layout_of("{layers}\nkey a a A ä\n{lines}"), with_menu("a", 2))
  expect reduced.keys[press("menu")[0]] == Symbol.dead(name)
}

test "a refusal names just the required characters that weren't rescued, as listed" {
  layout = layout_of("{layers}\nkey a a A ä Ä å @\nrequire ä a Ä å @")
  expect reduce(layout, with_menu("a", 2)) fails :compose_full(['å', '@'])
}

test "with no character on a stroke, nothing is rescued" {
  text = "key z !"
  expect reduce(layout_of(text), with_menu("a", 2)) fails :types_nothing
  expect reduce(layout_of("{text}\nrequire !"), with_menu("a", 2)) fails :compose_full(['!'])
}
