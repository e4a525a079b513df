import ./helpers { layout_of, target_of }

test "a key's entries follow the latest layers line" {
  file = parse("key 3 3 #\nlayers altgr fn shift+fn\nkey 3 -- none dead:acute")
  expect file.keys.size == 4
  expect file.keys[Stroke { layer: [], key: "3" }] == Symbol.character('3')
  expect file.keys[Stroke { layer: ["shift"], key: "3" }] == Symbol.character('#')
  expect file.keys[Stroke { layer: ["fn"], key: "3" }] is none
  expect file.keys[Stroke { layer: ["fn", "shift"], key: "3" }] == Symbol.dead("acute")
}

test "chains, parents and lists" {
  file = parse("partial\ninherit a b\nchain dead:x e -> é\nrequire a..c . space\nprefer U+20AC")
  expect file.is_partial and file.parents == ["a", "b"]
  expect file.chains.map((chain, _) => notation.chain_text(chain)) == ["dead:x e"]
  expect file.chains.value_at(0) == 'é'
  expect file.required == "abc. ".char_list()
    and file.preferred == [Range { first: '€', last: '€' }]
}

expect parse("require U+D7FF..U+E000").required == ['\u{d7ff}', '\u{e000}']

fn complaint(text: Str) -> Text {
  _ = parse(text) catch e { return e.in_file("f") }
  "accepted"
}

test "one file can't give a sequence two results" {
  expect complaint("key a a\nkey a b") == "f:2: a already has another result in this file"
  expect complaint("layers fn+shift\nkey a x\nlayers shift+fn\nkey a none")
    == "f:4: fn+shift+a already has another result in this file"
  expect complaint("chain dead:x e -> é\nchain dead:x U+65 -> è")
    == "f:2: dead:x e already has another result in this file"
  expect complaint("key a a\nkey a a A") == "accepted"
}

test "other mistakes" {
  expect complaint("key a") == "f:1: expected a key's name, and then what it types"
  expect complaint("key a a A ä") == "f:1: the key a has more entries than layers"
  expect complaint("key ; a") == "f:1: ';' can't name a key: use a to z, 0 to 9 and _"
  expect complaint("chain dead:x e é") == "f:1: expected a chain such as: dead:acute e -> é"
  expect complaint("chain {each("", "dead:x", "a e")} -> æ")
    == "f:1: a chain is a dead key and at least one more symbol"
  expect complaint("require z..a") == "f:1: the range z..a runs backward"
  expect complaint("require a..") == "f:1: the range a.. needs both of its ends"
  expect complaint("require abc") == "f:1: 'abc' isn't one character, or a code such as U+00E9"
  expect complaint("partial no") == "f:1: nothing can follow partial"
  expect complaint("required a") == "f:1: a line can't begin with 'required'"
}

test "compose lines of both lengths coexist, and may be repeated" {
  lines =
    parse("compose s -> ß\ncompose s s -> ß\ncompose U+73 -> ß\ncompose - > -> none").compose_lines
  expect lines.keys().map(sequence => sequence.size) == [1, 2, 2]
  expect lines[['s']] == 'ß' and lines[['s', 's']] == 'ß' and lines[['-', '>']] is none
}

test "mistakes in a compose line" {
  expect complaint("compose {each("", "menu", "s s ß", "s ->")}")
    == "f:1: expected a compose line such as: s s -> ß"
  expect complaint("compose {each("", "a b c")} -> {each("ß", "none")}")
    == "f:1: a compose sequence has one or two characters"
  expect complaint("compose {each("dead:x", "dead:x a", "a dead:x")} -> ß")
    == "f:1: a compose sequence can't have a dead key"
  expect complaint("compose a -> dead:x")
    == "f:1: 'dead:x' isn't one character, or a code such as U+00E9"
  expect complaint("compose s s -> ß\ncompose s U+73 -> {each("§", "none")}")
    == "f:2: compose s s already has another result in this file"
}

test "a pin's modifiers may be in any order, and it may be repeated" {
  file = parse("pin shift+altgr+e -> Ę\npin altgr+shift+e -> U+118\npin e -> +\npin fn+e -> none")
  expect file.pins.keys().map(notation.stroke_text) == ["altgr+shift+e", "e", "fn+e"]
  expect file.pins.values() == ['Ę', '+', none] and file.keys.is_empty()
}

test "mistakes in a pin" {
  expect complaint(
    "pin {each("", "-> ä", "a ä", "a ->", "altgr+a a -> ä", "a a -> none", "a -> ä ö")}"
  ) == "f:1: expected a pin of one stroke, such as: altgr+e -> ę"
  word = each("dead:acute", "ae", "--")
  expect complaint("pin a -> {word}")
    == "f:1: '{word}' isn't one character, or a code such as U+00E9"
  expect complaint("pin altgr+shift+a -> €\npin shift+altgr+a -> {each("ä", "none")}")
    == "f:2: pin altgr+shift+a already has another result in this file"
}

test "a layout is written in the target's order" {
  text = "layers altgr plain\nkey 3 U+301 #\nkey a -- dead:x\nchain dead:x # -> space"
  expect format(layout_of(text).keymap, target_of("a b 3", 2)).trim_end() == """
    layers  plain   shift  altgr
    key a   dead:x
    key 3   #       --     U+0301
    chain dead:x # -> space
    """
}

test "characters that look like syntax, are wide, invisible or right-to-left read back the same" {
  words = "# - > U space U+9 U+A U+A0 U+2028 U+FEFF U+5D0 U+639 漢 😀".words().list()
  word = words[each(0..words.size)]
  source = layout_of("key a {word} dead:x\nkey b -- {word}\nchain dead:x {word} -> {word}").keymap
  written = layout_of(format(source, target_of("a b", 2))).keymap
  expect written.keys == source.keys and written.chains == source.chains and source.chains.size == 1
}
