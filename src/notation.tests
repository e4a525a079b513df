test "every character is written as one word that reads back the same" {
  for code in 0..=0x10ffff {
    character = Char.of(u32(code)) else continue
    word = character_text(character)
    expect word.words().count() == 1 and parse_symbol(word) == :character(character)
  }
}

expect ['é', ' ', '\u{a0}', '\u{301}', '\u{202e}', '\n'].map(character_text).join(" ")
  == "é space U+00A0 U+0301 U+202E U+000A"

expect parse_symbol("dead:acute") == :dead("acute")

test "words that aren't symbols" {
  word =
    each("ab", "e\u{301}", "U+", "U+D800", "U+110000", "U+FFFFFFFFFFFFFFFFF", "dead:", "dead:A")
  expect parse_symbol(word) fails Mistake { .. }
}

test "the order of modifiers doesn't matter" {
  layer = parse_layer(each("shift+altgr", "altgr+shift"))
  expect sequence_text([Stroke { layer, key: "q" }, Stroke { layer: keymap.plain, key: "e" }])
    == "altgr+shift+q e"
}

test "words that aren't layers" {
  expect parse_layer(each("Shift", "shift+", "shift+shift", "plain+shift")) fails Mistake { .. }
}

expect parse_stroke("plain+e") == parse_stroke("e")

test "words that aren't strokes" {
  word = each("+", "+e", "altgr+", "altgr++e", "E", "altgr+ę", "shift+shift+e", "dead:acute", "a|b")
  expect parse_stroke(word) fails Mistake { .. }
}

test "comments and blank lines are skipped, but count toward a mistake's line" {
  expect each_statement("\u{feff}# note\r\n\r\n key\t3 #\r\n", (keyword, words) => {
    fail mistake("{keyword}/{words.join("/")}")
  }) fails Mistake { message: "key/3/#", line: some(3) }
}

fn statements(text: Str) -> List<Text> {
  var found = List<Text>()
  each_statement(text, (keyword, words) => found.push("{keyword}/{words.join("/")}"))
  found
}

type Line = comment | indented_comment | statement
type Ending = lf | cr_lf | cr

test "every statement is read and numbered, however the lines end" (lines: List<(Line, Ending)>) {
  var text = "", expected = List<Text>()
  for at, (line, ending) in lines {
    text.add(match line {
      :comment => "# key a"
      :indented_comment => "\t#"
      :statement => "key {at} #"
    })

    text.add(match ending {
      :lf => "\n"
      :cr_lf => "\r\n"
      :cr => "\r"
    })

    if line == :statement { expected.push("key/{at}/#") }
  }

  expect statements(text) == expected
  each_statement("{text}end", (keyword, _) => {
    if keyword == "end" { fail mistake("") }
  }) catch e {
    expect e.line == lines.size + 1
    return
  }

  panic("the last line wasn't read")
}
