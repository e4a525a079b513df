import ./helpers { layout_of, target_of }

fn order(text: Str, listed: Str) -> List<Char> {
  source = layout_of(text).keymap
  target = target_of("a b c", 2)
  queue(Draft(source, target), listed.char_list()).map(homeless => homeless.character)
}

const sample = "layers plain fn fn+shift\nkey a a ä Ä\nkey b b ß @\nkey c c a ©"

test "ASCII comes first, then what was easier to type, and a tie goes by code" {
  expect order(sample, "") == "@ßä©Ä".char_list()
}

test "listed characters come before those, by where each is first listed" {
  expect order(sample, "Äa☃äÄ") == "Ää@ß©".char_list()
}

test "what can follow a dead key comes after ASCII, and before what needs a stroke of its own" {
  chains = "key d -- dead:x\nchain dead:x c -> č\nchain dead:x a c -> ć\nchain dead:x ä -> ǟ"
  expect order("{sample}\n{chains}", "") == "@čßä©Äǟć".char_list()
}

test "a compose key rescues the listed, ASCII and the rest, by strokes but not by modifiers" {
  chains = "key d dead:x\nchain dead:x a -> #\nchain dead:x b b -> !\nchain dead:x c -> ¢"
  source = layout_of("{sample}\n{chains}").keymap
  arranged = layout_of("key a a b\nkey c c").keymap
  expect rescue_order(source, arranged, []) == "@#!©Äßä¢".char_list()
  expect rescue_order(source, arranged, "¢a☃ß¢!".char_list()) == "¢ß!@#©Ää".char_list()
}
