const sample = "layers plain shift altgr\nstrokes 2\nrow q w e\nrow a s d\n"

test "a stroke needs both its key and its layer" {
  expect parse(sample).has_stroke(Stroke { layer: ["altgr"], key: "s" })
  expect not parse(sample).has_stroke(Stroke { layer: ["altgr"], key: "z" })
  expect not parse(sample).has_stroke(Stroke { layer: ["altgr", "shift"], key: "s" })
}

expect parse(sample).max_strokes == 2 and parse(sample).has_dead_keys()
expect parse(sample).distance("d", "q") == 3
expect parse(sample).distance("q", "z") is none

fn complaint(text: Str) -> Text {
  _ = parse(text) catch e { return e.in_file("t") }
  "accepted"
}

test "mistakes in a target" {
  expect complaint("") == "t: there's no row of keys"
  expect complaint("row a") == "t: there's no layers line"
  expect complaint("row a\nlayers plain shift") == "t: there's no strokes line"
  expect complaint("layers plain altgr") == "t:1: the layers have to include plain and shift"
  expect complaint("layers plain shift shift") == "t:1: the layer shift is listed twice"
  expect complaint("strokes {each("0", "", "two", "1 2")}") == "t:1: expected a number, 1 or more"
  expect complaint("{sample}row z a") == "t:5: the key a is listed twice"
  expect complaint("{sample}strokes 3") == "t:5: there's already a strokes line"
  expect complaint("{sample}layers plain shift") == "t:5: there's already a layers line"
  expect complaint("rows a") == "t:1: expected compose, layers, strokes or row, but found 'rows'"
}

test "a compose key is set aside from the other keys" {
  menu = Stroke { layer: [], key: "menu" }
  expect parse("compose menu\n{sample}").compose_stroke() == menu
  expect not parse("{sample}compose menu").has_stroke(menu)
  expect parse(sample).compose_stroke() is none
}

test "mistakes in a compose line" {
  expect complaint("compose {each("", "menu iso")}") == "t:1: expected the name of one key"
  expect complaint("compose fn+a") == "t:1: 'fn+a' can't name a key: use a to z, 0 to 9 and _"
  expect complaint("compose menu\ncompose menu") == "t:2: there's already a compose line"
  expect complaint("compose a\n{sample}") == "t: the compose key a is also in a row"
  expect complaint("{sample}compose a") == "t: the compose key a is also in a row"
  expect complaint("compose menu\nlayers plain shift\nstrokes 1\nrow a")
    == "t: a compose key needs strokes to be 2 or more"
}
