import random
import ./helpers { layout_of, press, target_of }
import ./porting
import ./target { Target }

const source = """
  layers plain shift fn
  key e e E €
  key 1 1 dead:hat dead:acute
  key 2 2 é U+00A0
  key 3 3 -- e
  chain dead:acute e -> é
  chain dead:hat e -> ê
  chain dead:hat E -> Ê
  chain dead:unbound e -> è
  """

const reduced = """
  layers plain shift altgr
  key e e E €
  key 1 1 ê dead:acute
  key 2 2 é
  key 3 3
  chain dead:acute e -> é
  """

test "every sequence that stopped working is listed, with what to type instead" {
  listed = report(layout_of(source).keymap, layout_of(reduced).keymap)
  expect listed.summary == "8 sequences changed, 2 characters lost"
  expect listed.details.trim_end() == """
    changed  dead:acute  fn+1             -> altgr+1
    changed  e           fn+3             -> e
    changed  é           fn+1 e           -> altgr+1 e
    changed  é           fn+1 fn+3        -> altgr+1 e
    changed  ê           shift+1 e        -> shift+1
    changed  ê           shift+1 fn+3     -> shift+1
    changed  €           fn+e             -> altgr+e
    dropped  dead:hat    shift+1
    lost     U+00A0      fn+2
    lost     Ê           shift+1 shift+e
    """
}

test "nothing is listed if nothing changed" {
  expect report(layout_of(source).keymap, layout_of(source).keymap)
    == Report { summary: "0 sequences changed, 0 characters lost", details: "" }
}

test "a chain whose dead key is on two strokes is listed for both" {
  keys = "key e e\nkey 1 dead:x dead:x\n"
  before = layout_of("{keys}chain dead:x e e -> ẽ").keymap
  after = layout_of("{keys}key e -- ẽ").keymap
  expect changed(before, after).map(change => change.before.text()) == ["1 e e", "shift+1 e e"]
}

fn port(text: Str, target: Target) -> Report {
  layout = layout_of(text)
  report(layout.keymap, porting.reduce(layout, target))
}

test "a hundred ways get a line each, and one more makes it a single line" {
  keys = List.filled_by(51, number => "k{number}")
  target = target_of("a {keys.join(" ")}", 2)
  hundred = keys[..50].map(key => "key {key} dead:x dead:x\n").join("")
    + "key a a A\nchain dead:x a a -> ä\n"
  expect port(hundred, target).summary == "100 sequences changed, 0 characters lost"

  more = port("{hundred}key k50 dead:x", target)
  expect more.summary == "1 sequence changed, 0 characters lost"
  expect more.details.starts_with("changed  ä  k0|k1|k10|k11|")
  expect more.details.ends_with("|shift+k8|shift+k9 a a  -> altgr+a\n")
}

test "a chain with many ways has a line just if one of them broke, and its character remains" {
  size = each(40, 64)  // With 64, the number of ways doesn't fit in an Int.
  common = "layers plain shift fn\nkey a a A\nchain {"dead:x ".repeat(size)}a -> ä\n"
  roomy = target_of("a b", size + 1)
  expect port("{common}key b dead:x dead:x", roomy)
    == Report { summary: "0 sequences changed, 0 characters lost", details: "" }

  one_fits = port("{common}key b dead:x -- dead:x", roomy)
  expect one_fits.summary == "2 sequences changed, 0 characters lost"
  expect one_fits.details.ends_with("  {"b|fn+b ".repeat(size)}a  -> {"b ".repeat(size)}a\n")

  no_place = port("{common}key b dead:x dead:x", target_of("a", 1, ""))
  expect no_place.details.lines().map(line => line.cut(' ').0) == ["dropped", "dropped", "lost"]
}

test "a way still works if its strokes now make the same character by another chain" {
  start = "key a dead:x dead:x\nchain {"dead:x ".repeat(7)}! -> ä\n"
  before = layout_of("{start}key b ! !").keymap
  made = each("ä", "ö")
  after = layout_of("{start}key b ! ?\nchain {"dead:x ".repeat(7)}? -> {made}").keymap
  expect changed(before, after).any(change => change.symbol == :character('ä')) == (made != "ä")
}

// Tries every way to type a chain, and returns the old sequences that its lines should have.
fn expected_lines(before: Keymap, after: Keymap, chain: [Symbol]) -> List<Text> {
  var ways: List<Text> = [""], alternatives = List<Text>()
  for symbol in chain {
    strokes = before.keys.filter((_, bound) => bound == symbol).keys().map(notation.stroke_text)
    ways = ways.flat_map(start => strokes.map(stroke => "{start} {stroke}"))
    alternatives.push(strokes.sorted().join("|"))
  }

  made = before.chains[chain]
  broken = ways.filter(way => after.typed(press(way)) != made)
  if broken.is_empty() or not after.sequences().has(made) { return [] }
  if ways.size > 100 { [alternatives.join(" ")] } else { broken.map(way => "{way.trim()}") }
}

test "a chain's lines match a model that tries every way to type it" (seed: u32) {
  symbols = ["dead:x", "dead:y", "!", "?"]
  var rng = random.new(seed), text = "layers plain shift altgr fn\nkey a a\n"
  for key in ["d", "b", "c"] {
    text.add("key {key} {List.filled_by(2 + rng.below(3), _ => symbols[rng.below(4)]).join(" ")}\n")
  }

  for start in ["dead:x !", "dead:x dead:x", "dead:y dead:x"] {
    rest = List.filled_by(rng.below(4), _ => symbols[rng.below(4)])
    text.add("chain {start} {rest.join(" ")} -> {["ä", "ö"][rng.below(2)]}\n")
  }

  layout = layout_of(text)
  keys = ["a b c", "a b c d"][rng.below(2)]
  layers = ["", "altgr", "altgr fn"][rng.below(3)]
  written = porting.reduce(layout, target_of(keys, [1, 2, 4, 5, 6][rng.below(5)], layers))

  var listed = List<Text>()
  details = report(layout.keymap, written).details
  for line in details.lines() {
    (head, some(now)) = line.cut_text(" -> ") else continue
    words = head.words().list()
    if words.size == 3 { continue }  // It's about a key.
    expect written.typed(press(now)) == notation.parse_character(words[1])
    listed.push(words[2..].join(" "))
  }

  chains = layout.keymap.chains.keys()
  expect listed.sorted()
    == chains.flat_map(chain => expected_lines(layout.keymap, written, chain)).sorted()
}
