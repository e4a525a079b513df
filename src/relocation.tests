import ./helpers { layout_of, target_of }
import ./notation
import ./target { Target }

// Says how each of the characters is typed after relocation.
fn places_of(characters: Str, text: Str, target: Target) -> Text {
  layout = layout_of("layers plain shift fn fn+shift meta\n{text}")
  var draft = Draft(layout.keymap, target)
  relocate(edit draft, layout.required + layout.preferred)
  found = draft.reduced.sequences()
  characters.chars
    .map(
      character => found.get(character).map(strokes => notation.sequence_text(strokes)) else "lost"
    )
    .join(", ")
}

test "a character goes to the key that it resembles, or else stays on its own" {
  expect places_of("€☃", "key e e E\nkey r r R €\nkey t t T ☃", target_of("e r t", 1))
    == "altgr+e, altgr+t"
}

test "failing those, it takes the nearest key that no other character wants" {
  text = "key a a A ☂ ☃\nkey s s S -- ✓\nkey d d D\nkey f f F"
  expect places_of("☂☃✓", text, target_of("a s d f", 1)) == "altgr+a, altgr+d, altgr+s"
}

test "a capital goes above its small letter" {
  text = "key a a A\nkey s s S\nkey d d D à À\nkey f f F ä Ä"
  expect places_of("àÀäÄ", text, target_of("a s d f", 1, "altgr altgr+shift"))
    == "altgr+a, altgr+shift+a, altgr+f, altgr+shift+f"
}

test "the last place goes to a required character, or else a preferred one" {
  text = "key a a A ä @ ☃"
  target = target_of("a", 1)
  expect places_of("ä@☃", text, target) == "lost, altgr+a, lost"
  expect places_of("ä@☃", "{text}\nprefer ä", target) == "altgr+a, lost, lost"
  expect places_of("ä@☃", "{text}\nprefer ä\nrequire ☃", target) == "lost, lost, altgr+a"
}

test "without dead keys, an accent takes its dead key's stroke and a letter gets one of its own" {
  text = "key e e E\nkey 6 6 dead:hat\nkey space space space\n"
    + "chain dead:hat space -> ^\nchain dead:hat e -> ê"
  expect places_of("^ê", text, target_of("e 6 space", 1)) == "shift+6, altgr+e"
}

test "a sign on a key that the target lacks goes to another key" {
  expect places_of("<", "key a a A\nkey extra <", target_of("a", 1)) == "altgr+a"
}
