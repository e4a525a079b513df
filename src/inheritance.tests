import ./helpers { press, resolve_first }

const base = "key a a A\nkey b b B\nkey x dead:x\nchain dead:x a -> á\nchain dead:x b b -> ḃ"

test "a layout replaces, keeps and removes what it inherits" {
  child = "inherit base\nkey a -- Ä\nkey b -- none\nchain dead:x a -> à"
  resolved = resolve_first([("child", child), ("base", base)]).keymap
  expect resolved.typed(press("a")) == 'a' and resolved.typed(press("shift+a")) == 'Ä'
  expect resolved.typed(press("shift+b")) is none
  expect resolved.typed(press("x a")) == 'à' and resolved.typed(press("x b b")) == 'ḃ'
}

test "a later parent wins, but not with what it only inherited from a shared ancestor" {
  resolved = resolve_first([
    ("child", "inherit left right"),
    ("left", "inherit base\nkey a 1\nkey b 2"),
    ("right", "inherit base\nkey b 3"),
    ("base", base),
  ]).keymap
  expect resolved.typed(press("a")) == '1' and resolved.typed(press("b")) == '3'
}

test "lists add up, with the layout's own first" {
  layout = resolve_first([
    ("child", "inherit base\nrequire c b\nprefer y"),
    ("base", "require a b\nprefer x"),
  ])
  expect layout.required == ['c', 'b', 'a'] and layout.preferred == ['y', 'x']
}

fn complaint(files: [(Str, Str)]) -> Text {
  _ = resolve_first(files) catch e { return e.message }
  "accepted"
}

test "a chain can't begin another, unless that one is removed" {
  child = "inherit base\nchain dead:x b -> ß"
  expect complaint([("child", child), ("base", base)])
    == "dead:x b types a character, but also begins dead:x b b"
  mended = "{child}\nchain dead:x b b -> none"
  expect complaint([("child", mended), ("base", base)]) == "accepted"
}

test "missing and circular parents" {
  expect complaint([("a", "inherit b"), ("b", "inherit c")])
    == "b inherits from c, which doesn't exist"
  expect complaint([("a", "inherit a")]) == "inheritance goes in a circle: a -> a"
  expect complaint([("a", "inherit b"), ("b", "inherit c"), ("c", "inherit b")])
    == "inheritance goes in a circle: a -> b -> c -> b"
}
