import ./helpers { layout_of }

const source = """
  layers plain shift fn
  key e e E €
  key 1 1 dead:hat dead:acute
  key 2 2 é U+00A0
  key 3 3 -- e
  chain dead:acute e -> é
  chain dead:hat e -> ê
  chain dead:hat E -> Ê
  chain dead:unbound e -> è
  """

const reduced = """
  layers plain shift altgr
  key e e E €
  key 1 1 ê dead:acute
  key 2 2 é
  key 3 3
  chain dead:acute e -> é
  """

test "every sequence that stopped working is listed, with what to type instead" {
  listed = report(layout_of(source).keymap, layout_of(reduced).keymap)
  expect listed.summary == "8 sequences changed, 2 characters lost"
  expect listed.details.trim_end() == """
    changed  dead:acute  fn+1             -> altgr+1
    changed  e           fn+3             -> e
    changed  é           fn+1 e           -> altgr+1 e
    changed  é           fn+1 fn+3        -> altgr+1 e
    changed  ê           shift+1 e        -> shift+1
    changed  ê           shift+1 fn+3     -> shift+1
    changed  €           fn+e             -> altgr+e
    dropped  dead:hat    shift+1
    lost     U+00A0      fn+2
    lost     Ê           shift+1 shift+e
    """
}

test "nothing is listed if nothing changed" {
  expect report(layout_of(source).keymap, layout_of(source).keymap)
    == Report { summary: "0 sequences changed, 0 characters lost", details: "" }
}

test "a chain whose dead key is on two strokes is listed for both" {
  keys = "key e e\nkey 1 dead:x dead:x\n"
  before = layout_of("{keys}chain dead:x e e -> ẽ").keymap
  after = layout_of("{keys}key e -- ẽ").keymap
  expect changed(before, after).map(change => sequence_text(change.before))
    == ["1 e e", "shift+1 e e"]
}
