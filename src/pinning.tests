import ./helpers { layout_of, press, target_of }
import ./inheritance { Layout }
import ./layout_file
import ./porting { reduce }
import ./samples { all_sequences, generate_with_pins }
import ./target { Target }

const layers = "layers plain shift fn meta hyper fn+shift meta+shift"

// The lines of the reduced layout, after its heading.
fn ported(text: Str, target: Target) -> List<Text> {
  written = layout_file.format(reduce(layout_of("{layers}\n{text}"), target), target)
  written.lines()[1..].map(line => line.words().list().join(" "))
}

test "a pin goes ahead of a preferred character" {
  expect ported("key a a A ä €\nprefer ä\npin altgr+a -> €", target_of("a", 1)) == ["key a a A €"]
}

test "a pinned character gets no other place, and no rescue" {
  target = Target { ..target_of("a b", 2), compose_key: "menu" }
  expect ported("key a a A ä\nkey b b B\nrequire ä\npin altgr+b -> ä", target)
    == ["key a a A", "key b b B ä"]
}

test "a character is pinned even if it can be typed another way" {
  text = "key a a dead:x\nkey b b\nchain dead:x a -> á\npin altgr+a -> á\npin altgr+b -> á"
  expect ported("{text}\npin shift+b -> a", target_of("a b", 2))
    == ["key a a dead:x á", "key b b a á", "chain dead:x a -> á"]
}

test "a chain comes back with the pinned character that it needs" {
  text = "key a a dead:x α\nkey b b B\nchain dead:x α -> ά\npin altgr+b -> α"
  expect ported(text, target_of("a b", 2))
    == ["key a a dead:x", "key b b B α", "chain dead:x α -> ά"]
}

test "a pin changes nothing if its stroke is taken or isn't offered, or its character is foreign" {
  text = "key a a ! ä\nkey b dead:x\nkey bar space\nkey menu ?\nchain dead:y a -> à"
  pin = each(
    "a -> ä",
    "shift+a -> ä",
    "b -> ä",
    "fn+a -> ä",
    "z -> ä",
    "menu -> ?",
    "altgr+bar -> ä",
    "unused -> ä",
    "altgr+a -> €",
    "altgr+a -> à",
  )
  target = Target { ..target_of("a b bar unused", 2), compose_key: "menu" }
  expect ported("{text}\npin {pin}", target) == ported(text, target)
}

test "a pin can have a dead key's stroke if the target has no dead keys" {
  expect ported("key a a dead:x ä\npin shift+a -> ä", target_of("a", 1)) == ["key a a ä"]
}

test "a pin doesn't let a letter move" {
  expect ported("key a a\nkey iso z\npin shift+a -> z", target_of("a", 1)) fails :would_move('z', _)
}

test "pins give way to a required character, but no more of them than it needs" {
  text = "key a a A ä €\nkey b b B\npin altgr+a -> €\npin altgr+b -> €"
  expect ported("{text}\nrequire ä", target_of("a b", 1)) == ["key a a A €", "key b b B ä"]
  expect ported("{text}\nrequire ä €", target_of("a b", 1)) == ["key a a A €", "key b b B ä"]
  expect ported("key a a A ä €\npin altgr+a -> €\nrequire ä", target_of("a", 1)) == ["key a a A ä"]
}

test "the pin with the higher code point gives way, whatever the order of the lines" {
  pins = each("pin altgr+a -> €\npin altgr+b -> @", "pin altgr+b -> @\npin altgr+a -> €")
  expect ported("key a a A ä € @\nkey b b B\nrequire ä\n{pins}", target_of("a b", 1))
    == ["key a a A ä", "key b b B @"]
}

test "a pin stays if a pair can hold the required character" {
  expect ported("key a a dead:x ä €\nrequire ä\npin altgr+a -> €", target_of("a", 2))
    == ["key a a dead:x €", "chain dead:x a -> ä"]
}

test "the source's dead keys leave no room for a pin if the target has none" {
  text = "key a a A ä € dead:x\nkey b b B\nrequire ä €\npin altgr+a -> a"
  expect ported(text, target_of("a b", 1)) == ["key a a A ä", "key b b B €"]
}

test "even a required character's pin gives way to a dead key that the others need" {
  text = "key a a A ä å dead:x\nrequire ä å"
  expect ported("{text}\npin altgr+a -> ä", target_of("a", 2)) == ported(text, target_of("a", 2))
}

test "a layout with no room is refused as it would be without its pins" {
  text = "key a a A ä €\nrequire ä €\npin altgr+a -> €"
  expect ported(text, target_of("a", 1)) fails :no_room(['€'])
}

test "a compose key makes room for a pin only if the layout would be refused without it" {
  text = "key a a A ä å æ à €\nrequire ä"
  target = Target { ..target_of("a", 2), compose_key: "menu" }
  expect ported("{text}\npin altgr+a -> €", target)[0] == "key a a A ä"
  expect ported("{text} å æ\npin altgr+a -> €", target)[0] == "key a a A €"
  expect ported("{text} å æ\npin altgr+a -> a", target)[0] == "key a a A ä"
  expect ported("{text} å æ à\npin altgr+a -> €", target)[0] == "key a a A ä"
  expect ported("{text} å æ à €\npin altgr+a -> €", target) fails :compose_full(['€'])
}

test "a pin too many is skipped, even if the layout would be refused without the others" {
  required = "àáâãäåæçèéêëìíîïðñòó".char_list()
  keys = required.map(character => "key k{Int(character)} -- -- {character}\nrequire {character}\n")
  text = "{keys.join("")}key a a A dead:x dead:y dead:z\n"
  target = Target { ..target_of("a", 3, "l3 l4 l5"), compose_key: "menu" }
  expect ported(text, target) fails :compose_full(_)

  // Characters open more compose sequences than dead keys would open pairs.
  helped = "{text}pin l3+a -> à\npin l4+a -> á\n"
  expect ported("{helped}pin l5+a -> á", target) == ported(helped, target)
}

// The tests below port small, crowded layouts, and then try every sequence of up to three strokes.

test "pins refuse no layout, and displace nothing that fits or is required" (seed: u32) {
  (layout, target) = generate_with_pins(seed)
  reduced = reduce(layout, target) catch refusal {
    _ = reduce(Layout { ..layout, pins: Map() }, target) catch same {
      expect same == refusal
      return
    }

    panic("it's written without its pins")
  }

  before = all_sequences(layout.keymap)
  after = all_sequences(reduced)
  expect layout.required.all(character => after.values().has(character))
  expect Set.of(before.values()).has_all(Set.of(after.values()))
  for strokes, made in before {
    fits = strokes.size <= target.max_strokes and strokes.all(stroke => target.has_stroke(stroke))
    expect not fits or after.get(strokes) == made
  }
}

test "a layout is ported as if it didn't have its skipped pins" (seed: u32) {
  (layout, target) = generate_with_pins(seed)
  after = all_sequences(reduce(layout, target)) catch _ { return }
  honored = layout.pins.filter((stroke, character) => after.get([stroke]) == character)
  expect all_sequences(reduce(Layout { ..layout, pins: honored }, target)) == after
}

test "with pins too, a compose key only adds" (seed: u32) {
  (layout, target) = generate_with_pins(seed)
  without = all_sequences(reduce(layout, target.without_compose())) catch _ { return }
  after = all_sequences(reduce(layout, target))
  expect after.filter((strokes, _) => strokes[0] != target.compose_stroke()) == without
}
