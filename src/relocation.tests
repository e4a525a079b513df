import random
import ./helpers { layout_of, press, target_of }
import ./notation
import ./target { Target }

// Says how each of the characters is typed after relocation.
fn places_of(characters: Str, text: Str, target: Target) -> Text {
  layout = layout_of("layers plain shift fn fn+shift meta\n{text}")
  var draft = Draft(layout.keymap, target)
  relocate(edit draft, layout.listed())
  found = draft.reduced.sequences()
  characters.chars
    .map(
      character => found.get(character).map(strokes => notation.sequence_text(strokes)) else "lost"
    )
    .join(", ")
}

test "a character goes to the key that it resembles, or else stays on its own" {
  expect places_of("€☃", "key e e E\nkey r r R €\nkey t t T ☃", target_of("e r t", 1))
    == "altgr+e, altgr+t"
}

test "failing those, it takes the nearest key that no other character wants" {
  text = "key a a A ☂ ☃\nkey s s S -- ✓\nkey d d D\nkey f f F"
  expect places_of("☂☃✓", text, target_of("a s d f", 1)) == "altgr+a, altgr+d, altgr+s"
}

test "a lookalike's second key is left for the character that's waiting for it" {
  text = "layers plain shift altgr fn\nkey q q Q -- ž\nkey iso z Z | ☃\nkey z z Z\nprefer ☃"
  expect places_of("☃ž", text, target_of("q a iso z", 1)) == "altgr+q, altgr+z"
}

test "a dead key and a pair also go by a lookalike's second key" {
  keys = "layers plain shift altgr fn\nkey q q Q -- dead:x\nkey 6 6 ^ ¬\nkey z z ^\nkey space space"
  expect places_of(
    "â",
    "{keys}\nchain dead:x space -> ^\nchain dead:x q -> â",
    target_of("q 6 z space", 2),
  ) == "altgr+z q"

  text = "key q q dead:x ž\nkey iso z z\nkey z z !\nchain dead:x z -> ź"
  expect places_of("ž", text, target_of("q iso z", 2, "")) == "shift+q shift+z"
}

test "a capital goes above its small letter" {
  text = "key a a A\nkey s s S\nkey d d D à À\nkey f f F ä Ä"
  expect places_of("àÀäÄ", text, target_of("a s d f", 1, "altgr altgr+shift"))
    == "altgr+a, altgr+shift+a, altgr+f, altgr+shift+f"
}

test "the last place goes to a required character, or else a preferred one" {
  text = "key a a A ä @ ☃"
  target = target_of("a", 1)
  expect places_of("ä@☃", text, target) == "lost, altgr+a, lost"
  expect places_of("ä@☃", "{text}\nprefer ä", target) == "altgr+a, lost, lost"
  expect places_of("ä@☃", "{text}\nprefer ä\nrequire ☃", target) == "lost, lost, altgr+a"
}

test "without dead keys, an accent takes its dead key's stroke and a letter gets one of its own" {
  text = "key e e E\nkey 6 6 dead:hat\nkey space space space\n"
    + "chain dead:hat space -> ^\nchain dead:hat e -> ê"
  expect places_of("^ê", text, target_of("e 6 space", 1)) == "shift+6, altgr+e"
}

test "a sign on a key that the target lacks goes to another key" {
  expect places_of("<", "key a a A\nkey extra <", target_of("a", 1)) == "altgr+a"
}

const acute = "\nchain dead:acute e -> é\nchain dead:acute E -> É\nchain dead:acute a -> á"

test "a dead key moves to the key that its accent resembles, and its characters follow it" {
  text = "key a a A\nkey e e E dead:acute\nkey quote ' \"{acute}\nchain dead:acute space -> ´"
  expect places_of("éÉá", "{text}\nkey space space", target_of("a e quote space", 2))
    == "altgr+quote e, altgr+quote shift+e, altgr+quote a"
}

test "a long chain follows its dead keys if the target allows its length" {
  text = "key a a A dead:hat\nkey e e E dead:acute\nchain dead:hat dead:acute e -> ế"
  expect places_of("ế", text, target_of("a e", 3)) == "altgr+a altgr+e e"
  expect places_of("ế", text, target_of("a e", 2)) == "altgr+e"
}

test "a character that had its own stroke gets one again, and its chain still works" {
  layout = layout_of("layers plain shift fn\nkey a a A dead:acute\nkey e e E é{acute}")
  target = target_of("a e", 2)
  var draft = Draft(layout.keymap, target)
  relocate(edit draft, [])
  expect draft.reduced.typed(press(each("altgr+e", "altgr+a e"))) == 'é'
}

test "with no stroke left, a character goes after a dead key, on what it resembles" {
  text = "key a a A\nkey o o O ø Ø\nkey 1 dead:acute dead:hat\n" + "chain dead:hat dead:hat a -> ấ"
  expect places_of("øØấ", text, target_of("a o 1", 2, "")) == "1 o, 1 shift+o, shift+1 a"
}

test "an accent whose dead key can't move waits its turn, in ASCII as in the rest" {
  (stray, own, follower) = each(("á", "€", "ǎ"), ("#", "@", "^"))
  text = "key a a -- dead:y dead:x {own}\nchain dead:x a -> {stray}\nchain dead:y a -> {follower}"
  expect places_of("{stray}{own}{follower}", text, target_of("a", 2, ""))
    == "lost, shift+a shift+a, shift+a a"
}

test "a pair isn't given away while its own character is waiting for it" {
  text = "key a a A\nkey r r R\nkey e e E €\nkey 1 1 -- dead:acute{acute}\nrequire á € é"
  expect places_of("á€éÉ", text, target_of("a r e 1", 2, ""))
    == "shift+1 a, shift+1 r, shift+1 e, shift+1 shift+e"
}

test "the last stroke goes to a dead key if that's how the listed characters all fit" {
  text = "key a a A @\nkey s s S ß\nkey 1 1 -- dead:x\nrequire @\n{each("require", "prefer")} ß"
  expect places_of("@ß", text, target_of("a s 1", 2, "")) == "shift+1 a, shift+1 s"
}

test "a dead key also makes room for unlisted characters, but not with a listed one's stroke" {
  text = "key a a A ä\nkey s s S ß\nkey 1 1 -- dead:x"
  target = target_of("a s 1", 2, "")
  expect places_of("äß", text, target) == "shift+1 a, shift+1 s"
  expect places_of("äß", "{text}\nrequire ä", target) == "shift+1, lost"
}

test "a letter goes on a key that it resembles if any has room, in any order of lines" (seed: u32) {
  var rng = random.new(seed), lines = List<Text>(), roomy = Set<Char>()
  keys = "k0 k1 k2 k3 k4 k5 k6 k7"
  for key in keys.words() {
    letter = "aezq".char_list()[rng.below(4)]
    cells = ["{letter} !", "! {letter}"][rng.below(2)]
    is_full = rng.below(3) == 0
    lines.push("key {key} {cells} {if is_full { "?" } else { "" }}")
    if not is_full { roomy.add(letter) }
  }

  // The snowman resembles nothing, and chooses first. Only ž has an old key that the target has.
  lines.extend(["key k{rng.below(8)} -- -- -- ž", "key gone ☃ -- á é", "prefer ☃"])
  rng.shuffle(edit lines)
  layout = layout_of("layers plain shift altgr fn\n{lines.join("\n")}")
  target = target_of(keys, 1)
  var draft = Draft(layout.keymap, target)
  relocate(edit draft, layout.preferred)
  if draft.free_strokes.is_empty() { return }

  places = draft.reduced.sequences()
  for (moved, letter) in [('á', 'a'), ('é', 'e'), ('ž', 'z')] {
    key = places[moved][0].key
    is_beside = press("{key} shift+{key}").any(stroke => layout.keymap.typed([stroke]) == letter)
    expect is_beside == roomy.has(letter)
  }
}
