import random
import ./helpers { layout_of, press, target_of, with_menu }
import ./inheritance { Layout }
import ./layout_file
import ./pins { skipped_strokes }
import ./porting { reduce }
import ./samples { all_sequences, generate_with_pins }
import ./target { Target }

const layers = "layers plain shift fn meta hyper fn+shift meta+shift"

// The lines of the reduced layout, after its heading.
fn ported(text: Str, target: Target) -> List<Text> {
  written = layout_file.format(reduce(layout_of("{layers}\n{text}"), target), target)
  written.lines()[1..].map(line => line.words().list().join(" "))
}

test "a pin goes ahead of a preferred character" {
  expect ported("key a a A ä €\nprefer ä\npin altgr+a -> €", target_of("a", 1)) == ["key a a A €"]
}

test "a pinned character gets no other place, and no rescue" {
  target = with_menu("a b", 2)
  expect ported("key a a A ä\nkey b b B\nrequire ä\npin altgr+b -> ä", target)
    == ["key a a A", "key b b B ä"]
}

test "a character is pinned even if it can be typed another way" {
  text = "key a a dead:x\nkey b b\nchain dead:x a -> á\npin altgr+a -> á\npin altgr+b -> á"
  expect ported("{text}\npin shift+b -> a", target_of("a b", 2))
    == ["key a a dead:x á", "key b b a á", "chain dead:x a -> á"]
}

test "a chain comes back with the pinned character that it needs" {
  text = "key a a dead:x α\nkey b b B\nchain dead:x α -> ά\npin altgr+b -> α"
  expect ported(text, target_of("a b", 2))
    == ["key a a dead:x", "key b b B α", "chain dead:x α -> ά"]
}

test "a pin changes nothing if its stroke is taken or isn't offered, or its character is foreign" {
  text = "key a a ! ä\nkey b dead:x\nkey bar space\nkey menu ?\nchain dead:y a -> à"
  pin = each(
    "a -> ä",
    "shift+a -> ä",
    "b -> ä",
    "fn+a -> ä",
    "z -> ä",
    "menu -> ?",
    "altgr+bar -> ä",
    "unused -> ä",
    "altgr+a -> €",
    "altgr+a -> à",
  )
  target = with_menu("a b bar unused", 2)
  expect ported("{text}\npin {pin}", target) == ported(text, target)
}

test "a pin can have a dead key's stroke if the target has no dead keys" {
  expect ported("key a a dead:x ä\npin shift+a -> ä", target_of("a", 1)) == ["key a a ä"]
}

test "a pin doesn't let a letter move" {
  expect ported("key a a\nkey iso z\npin shift+a -> z", target_of("a", 1)) fails :would_move('z', _)
}

test "pins give way to a required character, but no more of them than it needs" {
  text = "key a a A ä €\nkey b b B\npin altgr+a -> €\npin altgr+b -> €"
  expect ported("{text}\nrequire ä", target_of("a b", 1)) == ["key a a A €", "key b b B ä"]
  expect ported("{text}\nrequire ä €", target_of("a b", 1)) == ["key a a A €", "key b b B ä"]
  expect ported("key a a A ä €\npin altgr+a -> €\nrequire ä", target_of("a", 1)) == ["key a a A ä"]
}

test "the pin with the higher code point gives way, whatever the order of the lines" {
  pins = each("pin altgr+a -> €\npin altgr+b -> @", "pin altgr+b -> @\npin altgr+a -> €")
  expect ported("key a a A ä € @\nkey b b B\nrequire ä\n{pins}", target_of("a b", 1))
    == ["key a a A ä", "key b b B @"]
}

test "a pin stays if a pair can hold the required character" {
  expect ported("key a a dead:x ä €\nrequire ä\npin altgr+a -> €", target_of("a", 2))
    == ["key a a dead:x €", "chain dead:x a -> ä"]
}

test "the source's dead keys leave no room for a pin if the target has none" {
  text = "key a a A ä € dead:x\nkey b b B\nrequire ä €\npin altgr+a -> a"
  expect ported(text, target_of("a b", 1)) == ["key a a A ä", "key b b B €"]
}

test "even a required character's pin gives way to a dead key that the others need" {
  text = "key a a A ä å dead:x\nrequire ä å"
  expect ported("{text}\npin altgr+a -> ä", target_of("a", 2)) == ported(text, target_of("a", 2))
}

test "a layout with no room is refused as it would be without its pins" {
  text = "key a a A ä €\nrequire ä €\npin altgr+a -> €"
  expect ported(text, target_of("a", 1)) fails :no_room(['€'])
}

test "a compose key makes room for a pin only if the layout would be refused without it" {
  text = "key a a A ä å æ à €\nrequire ä"
  target = with_menu("a", 2)
  expect ported("{text}\npin altgr+a -> €", target)[0] == "key a a A ä"
  expect ported("{text} å æ\npin altgr+a -> €", target)[0] == "key a a A €"
  expect ported("{text} å æ\npin altgr+a -> a", target)[0] == "key a a A ä"
  expect ported("{text} å æ à\npin altgr+a -> €", target)[0] == "key a a A ä"
  expect ported("{text} å æ à €\npin altgr+a -> €", target) fails :compose_full(['€'])
}

test "a pin too many is skipped, even if the layout would be refused without the others" {
  required = "àáâãäåæçèéêëìíîïðñòó".char_list()
  keys = required.map(character => "key k{Int(character)} -- -- {character}\nrequire {character}\n")
  text = "{keys.join("")}key a a A dead:x dead:y dead:z\n"
  target = with_menu("a", 3, "l3 l4 l5")
  expect ported(text, target) fails :compose_full(_)

  // Characters open more compose sequences than dead keys would open pairs.
  helped = "{text}pin l3+a -> à\npin l4+a -> á\n"
  expect ported("{helped}pin l5+a -> á", target) == ported(helped, target)
}

test "if two pins have to go to leave room with a compose key, they're the last two" {
  text = "key a a A à á â ã ä\nkey z -- -- å\nrequire à..å"
  target = with_menu("a", 2, "l3 l4 l5")
  expect ported("{text}\npin l3+a -> a\npin l4+a -> A\npin l5+a -> A", target)[0]
    == "key a a A à A á"
}

// The long chains need α and β pinned. There are `more` characters, to fill the compose key.
fn with_long_chains(more: Int) -> (Layout, Target) {
  own = "αβγδεζ".char_list().map(each => Int(each)) + List.filled_by(more, at => 0x4e00 + at)
  var text = """
    key a a dead:x
    chain dead:x γ -> 1
    chain dead:x α β -> 2
    chain dead:x α α -> 3
    chain dead:x β α -> 4
    chain dead:x β β -> 5
    chain dead:x α a -> ζ
    pin l7+a -> α
    pin l8+a -> β
    require 1 γ δ ε 2..5 ζ α β
    layers fn
    """
  for code in own {
    text.add("\nkey k{code} U+{code.hex(4)}\nrequire U+{code.hex(4)}")
  }

  (layout_of(text), with_menu("a", 3, "l3 l4 l5 l6 l7 l8"))
}

test "a pin too many is skipped, even if another is honored only by chance" {
  (drawn, target) = with_long_chains(55)
  var layout = drawn

  // With γ pinned there's no room, but without its pin, γ lands on that very stroke.
  layout.pins[press("l4+a")[0]] = 'γ'
  written = reduce(layout, target)
  expect skipped_strokes(layout.pins, written) == []

  layout.pins[press("l3+a")[0]] = 'a'
  expect reduce(layout, target).keys == written.keys
}

// The next three tests port small, crowded layouts, and try every sequence of up to three strokes.

test "pins refuse no layout, and displace nothing that fits or is required" (seed: u32) {
  (layout, target) = generate_with_pins(seed)
  reduced = reduce(layout, target) catch refusal {
    _ = reduce(Layout { ..layout, pins: Map() }, target) catch same {
      expect same == refusal
      return
    }

    panic("it's written without its pins")
  }

  before = all_sequences(layout.keymap)
  after = all_sequences(reduced)
  expect layout.required.all(character => after.values().has(character))
  expect Set.of(before.values()).has_all(Set.of(after.values()))
  for strokes, made in before {
    fits = strokes.size <= target.max_strokes and strokes.all(stroke => target.has_stroke(stroke))
    expect not fits or after.get(strokes) == made
  }
}

test "a layout is ported as if it didn't have its skipped pins" (seed: u32) {
  (layout, target) = generate_with_pins(seed)
  after = all_sequences(reduce(layout, target)) catch _ { return }
  honored = layout.pins.filter((stroke, character) => after.get([stroke]) == character)
  expect all_sequences(reduce(Layout { ..layout, pins: honored }, target)) == after
}

test "with pins too, a compose key only adds" (seed: u32) {
  (layout, target) = generate_with_pins(seed)
  without = all_sequences(reduce(layout, target.without_compose())) catch _ { return }
  after = all_sequences(reduce(layout, target))
  expect after.filter((strokes, _) => strokes[0] != target.compose_stroke()) == without
}

// The remaining tests draw layouts that nearly fill a compose key, and look at which pins stay.

// Draws a layout with one key, whose free strokes are wanted by dead keys and by pins. It requires
// far more than they can hold, so its tests try each shorter list too.
fn generate_nearly_full(seed: u32) -> (Layout, Target) {
  var rng = random.new(seed), text = "key a a A\nlayers fn\n"
  for at in 0..rng.below(5) { text.add("key d{at} dead:d{at}\n") }
  characters = "αβγδεζηθικλμνξοπρστυφχψωабвгдежзийклмноп".char_list()
  for at, character in characters { text.add("key k{at} {character}\n") }

  free_layers = ["l3", "l4", "l5", "l6"].first_items(3 + rng.below(2))
  for layer in free_layers + ["fn"] {
    if rng.below(5) > 0 {
      text.add("pin {layer}+a -> {"aαβγδп".char_list()[rng.below(6)]}\n")
    }
  }

  target = with_menu("a", 2 + min(rng.below(4), 1), free_layers.join(" "))
  (Layout { ..layout_of(text), required: characters }, target)
}

// Counts the places of such a layout, in which dead keys get the strokes that pins leave.
fn is_roomy(layout: Layout, target: Target, pins: Pins) -> Bool {
  free = target.layers.size - 2 - pins.size
  dead_keys = min(free, layout.keymap.symbols().count(symbol => symbol is :dead(_)))
  pinned = Set.of(pins.values() + ['a', 'A'])
  characters = pinned.size + free - dead_keys
  pairs = dead_keys * (characters + dead_keys)
  composed = if target.compose_key is none { 0 } else { characters.pow(target.max_strokes - 1) }
  layout.required.count(each => not pinned.has(each)) <= free - dead_keys + pairs + composed
}

test "if all the pins but one leave room, the last such one is all that gives way" (seed: u32) {
  (drawn, target) = generate_nearly_full(seed)
  open = drawn.pins.filter((stroke, _) => target.has_stroke(stroke))
  in_order = open.keys().sorted_by(stroke => (open[stroke], stroke.layer))
  choices = [open] + in_order.reversed().map(spare => open.filter((stroke, _) => stroke != spare))
  for size in 1..=drawn.required.size {
    layout = Layout { ..drawn, required: drawn.required[..size] }
    if is_roomy(layout, target.without_compose(), Map()) { continue }
    kept = choices.first_where(pins => is_roomy(layout, target, pins)) else return
    reduced = reduce(layout, target)
    expect kept.all((stroke, pinned) => reduced.typed([stroke]) == pinned)
    expect reduced.keys == reduce(Layout { ..layout, pins: kept }, target).keys
  }
}

test "with a compose key, one more pin never refuses a layout whose pins were honored" (seed: u32) {
  (drawn, target) = generate_nearly_full(seed)
  open = drawn.pins.filter((stroke, _) => target.has_stroke(stroke))
  for size in 1..=drawn.required.size {
    layout = Layout { ..drawn, required: drawn.required[..size], pins: open }
    _ = reduce(layout, target) catch _ {
      for added, _ in open {
        pins = open.filter((stroke, _) => stroke != added)
        earlier = reduce(Layout { ..layout, pins }, target) catch _ { continue }
        expect pins.any((stroke, pinned) => earlier.typed([stroke]) != pinned)
      }

      return
    }
  }
}

test "one more pin refuses nothing, even after pins that say where characters landed" (seed: u32) {
  var rng = random.new(seed)
  (drawn, target) = with_long_chains(54 + rng.below(2))
  var layout = drawn
  for _ in 0..rng.below(4) { layout.required.swap(rng.below(11), rng.below(11)) }
  var written = reduce(layout, target) catch :compose_full(_) { return }

  var strokes = press("l3+a l4+a l5+a l6+a")
  rng.shuffle(edit strokes)
  for stroke in strokes {
    if not skipped_strokes(layout.pins, written).is_empty() { return }
    :character(placed) = written.keys[stroke] else continue
    layout.pins[stroke] = if rng.below(3) == 0 { 'a' } else { placed }
    expect reduce(layout, target) succeeds
    written = reduce(layout, target)
  }
}
