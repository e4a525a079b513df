import ./helpers { press }

fn sample() -> Keymap {
  var keymap = Keymap()
  keymap.add_key(Stroke { layer: plain, key: "e" }, :character('e'))
  keymap.add_key(Stroke { layer: shifted, key: "e" }, :character('E'))
  keymap.add_key(Stroke { layer: plain, key: "1" }, :dead("acute"))
  keymap.add_key(Stroke { layer: plain, key: "2" }, :dead("hat"))
  keymap.add_key(Stroke { layer: plain, key: "3" }, :dead("acute"))
  keymap.add_chain([:dead("acute"), :character('e')], 'é')
  keymap.add_chain([:dead("hat"), :dead("acute"), :character('e')], 'ế')
  keymap
}

test "a key types what's on its layer" {
  expect sample().typed(press("e")) == 'e'
  expect sample().typed([Stroke { layer: shifted, key: "e" }]) == 'E'
}

test "dead keys make a character, whichever keys they're on" {
  expect sample().typed(press(each("1 e", "3 e"))) == 'é'
  expect sample().typed(press("2 1 e")) == 'ế'
}

test "an unfinished, unknown or overlong sequence has no result" {
  expect sample().typed(press(each("", "1", "2 1", "x", "2 e", "e e", "1 e e"))) is none
}

test "a chain can't equal, begin or continue another" {
  expect not sample().is_free([:dead("acute"), :character('e')])
  expect not sample().is_free([:dead("hat"), :dead("acute")])
  expect not sample().is_free([:dead("acute"), :character('e'), :character('e')])
  expect sample().is_free([:dead("hat"), :character('e')])
}

test "each character that can be typed is listed with its easiest sequence" {
  var keymap = sample()
  keymap.add_chain([:dead("unbound"), :character('e')], 'è')
  keymap.add_key(Stroke { layer: ["altgr", "shift"], key: "4" }, :character('é'))
  keymap.add_key(Stroke { layer: ["altgr"], key: "5" }, :character('é'))
  found = keymap.sequences()
  expect found.keys() == ['e', 'E', 'é', 'ế']
  expect found['é'] == [Stroke { layer: ["altgr"], key: "5" }] and found['ế'] == press("2 1 e")
}
