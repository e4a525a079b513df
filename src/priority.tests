import ./helpers { layout_of, target_of }

fn rounds_of(text: Str, listed: Str) -> List<Round> {
  source = layout_of(text).keymap
  target = target_of("a b c", 2)
  rounds(Draft(source, target), listed.char_list())
}

fn characters_of(turns: [Turn]) -> List<Char> { turns.map(turn => turn.character) }

fn order(text: Str, listed: Str) -> List<Char> {
  rounds_of(text, listed).flat_map(round => characters_of(round.first_turns()))
}

const sample = "layers plain fn fn+shift\nkey a a ä Ä\nkey b b ß @\nkey c c a ©"

test "ASCII comes first, then what was easier to type, and a tie goes by code" {
  expect order(sample, "") == "@ßä©Ä".char_list()
}

test "listed characters come before those, by where each is first listed" {
  expect order(sample, "Äa☃äÄ") == "Ää@ß©".char_list()
}

test "what can follow a dead key comes after ASCII, and before what needs a stroke of its own" {
  chains = "key d -- dead:x\nchain dead:x c -> č\nchain dead:x a c -> ć\nchain dead:x ä -> ǟ"
  expect order("{sample}\n{chains}", "") == "@čßä©Äǟć".char_list()
}

test "a character that goes early keeps its ordinary turn, and a listed one has only that" {
  text = "{sample}\nkey d -- dead:x\nchain dead:x c -> č\nchain dead:x a -> á"
  found = rounds_of(text, "á")
  expect found.flat_map(round => characters_of(round.early)) == ['č']
  expect found.flat_map(round => characters_of(round.ordinary)) == "á@ßä©Äč".char_list()
}

test "a compose key rescues the listed, ASCII and the rest, by strokes but not by modifiers" {
  chains = "key d dead:x\nchain dead:x a -> #\nchain dead:x b b -> !\nchain dead:x c -> ¢"
  source = layout_of("{sample}\n{chains}").keymap
  arranged = layout_of("key a a b\nkey c c").keymap
  expect rescue_order(source, arranged, []) == "@#!©Äßä¢".char_list()
  expect rescue_order(source, arranged, "¢a☃ß¢!".char_list()) == "¢ß!@#©Ää".char_list()
}
