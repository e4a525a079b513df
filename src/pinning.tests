import ./helpers { layout_of, press, target_of }
import ./layout_file
import ./porting { reduce }
import ./target { Target }

const layers = "layers plain shift fn meta hyper fn+shift meta+shift"

// The lines of the reduced layout, after its heading.
fn ported(text: Str, target: Target) -> List<Text> {
  written = layout_file.format(reduce(layout_of("{layers}\n{text}"), target), target)
  written.lines()[1..].map(line => line.words().list().join(" "))
}

test "a pin goes ahead of a preferred character" {
  expect ported("key a a A ä €\nprefer ä\npin altgr+a -> €", target_of("a", 1)) == ["key a a A €"]
}

test "a pinned character gets no other place, and no rescue" {
  target = Target { ..target_of("a b", 2), compose_key: "menu" }
  expect ported("key a a A ä\nkey b b B\nrequire ä\npin altgr+b -> ä", target)
    == ["key a a A", "key b b B ä"]
}

test "a character is pinned even if it can be typed another way" {
  text = "key a a dead:x\nkey b b\nchain dead:x a -> á\npin altgr+a -> á\npin altgr+b -> á"
  expect ported("{text}\npin shift+b -> a", target_of("a b", 2))
    == ["key a a dead:x á", "key b b a á", "chain dead:x a -> á"]
}

test "a chain comes back with the pinned character that it needs" {
  text = "key a a dead:x α\nkey b b B\nchain dead:x α -> ά\npin altgr+b -> α"
  expect ported(text, target_of("a b", 2))
    == ["key a a dead:x", "key b b B α", "chain dead:x α -> ά"]
}

test "a pin changes nothing if its stroke is taken or isn't offered, or its character is foreign" {
  text = "key a a ! ä\nkey b dead:x\nkey bar space\nkey menu ?\nchain dead:y a -> à"
  pin = each(
    "a -> ä",
    "shift+a -> ä",
    "b -> ä",
    "fn+a -> ä",
    "z -> ä",
    "menu -> ?",
    "altgr+bar -> ä",
    "unused -> ä",
    "altgr+a -> €",
    "altgr+a -> à",
  )
  target = Target { ..target_of("a b bar unused", 2), compose_key: "menu" }
  expect ported("{text}\npin {pin}", target) == ported(text, target)
}

test "a pin can have a dead key's stroke if the target has no dead keys" {
  expect ported("key a a dead:x ä\npin shift+a -> ä", target_of("a", 1)) == ["key a a ä"]
}

test "a pin doesn't let a letter move" {
  expect ported("key a a\nkey iso z\npin shift+a -> z", target_of("a", 1)) fails :would_move('z', _)
}
