test "every character is written as one word that reads back the same" {
  for code in 0..=0x10ffff {
    character = Char.of(u32(code)) else continue
    word = character_text(character)
    expect word.words().count() == 1 and parse_symbol(word) == :character(character)
  }
}

expect ['é', ' ', '\u{a0}', '\u{301}', '\u{202e}', '\n'].map(character_text).join(" ")
  == "é space U+00A0 U+0301 U+202E U+000A"

expect parse_symbol("dead:acute") == :dead("acute")

test "words that aren't symbols" {
  word =
    each("ab", "e\u{301}", "U+", "U+D800", "U+110000", "U+FFFFFFFFFFFFFFFFF", "dead:", "dead:A")
  expect parse_symbol(word) fails Mistake { .. }
}

test "the order of modifiers doesn't matter" {
  layer = parse_layer(each("shift+altgr", "altgr+shift"))
  expect sequence_text([Stroke { layer, key: "q" }, Stroke { layer: keymap.plain, key: "e" }])
    == "altgr+shift+q e"
}

test "words that aren't layers" {
  expect parse_layer(each("Shift", "shift+", "shift+shift", "plain+shift")) fails Mistake { .. }
}

test "comments and blank lines are skipped, but count toward a mistake's line" {
  expect each_statement("\u{feff}# note\r\n\r\n key\t3 #\r\n", (keyword, words) => {
    fail mistake("{keyword}/{words.join("/")}")
  }) fails Mistake { message: "key/3/#", line: some(3) }
}
