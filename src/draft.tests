import ./helpers { layout_of, press, target_of }

const sample = """
  layers plain shift altgr fn
  key e e E € ε
  key 1 dead:acute dead:hat -- dead:caron
  key 2 <
  chain dead:acute e -> é
  chain dead:acute ε -> έ
  chain dead:caron e -> ě
  chain dead:hat dead:acute e -> ế
  """

fn kept(strokes: Int) -> List<Char> {
  source = layout_of(sample).keymap
  target = target_of("e 1", strokes)
  Draft(source, target).reduced.sequences().keys()
}

expect kept(1) == "eE€".char_list()
expect kept(2) == "eE€é".char_list()
expect kept(3) == "eE€éế".char_list()

test "free strokes are on the source's own keys, and include those of dropped dead keys" {
  source = layout_of(sample).keymap
  with_dead_keys = target_of("e 1 unused", 2)
  without = target_of("e 1 unused", 1)
  expect Draft(source, with_dead_keys).free_strokes == press("altgr+1")
  expect Draft(source, without).free_strokes == press("1 shift+1 altgr+1")
}

test "the space bar has no free strokes" {
  source = layout_of("key a a A\nkey bar space").keymap
  target = target_of("a bar", 1)
  expect Draft(source, target).free_strokes == press("altgr+a")
}

test "a key named space is the only space bar, even if the target lacks it or its layer" {
  text = "layers plain shift fn\nkey bar space ~\nkey space {each("U+200B", "-- -- !", "dead:x")}"
  source = layout_of(text).keymap
  target = target_of(each("bar space", "bar"), 1)
  expect Draft(source, target).free_strokes == press("altgr+bar")
}

test "if the source doesn't use that key, each key with a plain space is a space bar" {
  source = layout_of("key a a space\nkey left space\nkey right space\nkey space none").keymap
  target = target_of("a left right space", 1)
  expect Draft(source, target).free_strokes == press("altgr+a")
}
