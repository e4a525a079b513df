import random
import ./helpers { press, resolve_first }

const base = "key a a A\nkey b b B\nkey x dead:x\nchain dead:x a -> á\nchain dead:x b b -> ḃ"

test "a layout replaces, keeps and removes what it inherits" {
  child = "inherit base\nkey a -- Ä\nkey b -- none\nchain dead:x a -> à"
  resolved = resolve_first([("child", child), ("base", base)]).keymap
  expect resolved.typed(press("a")) == 'a' and resolved.typed(press("shift+a")) == 'Ä'
  expect resolved.typed(press("shift+b")) is none
  expect resolved.typed(press("x a")) == 'à' and resolved.typed(press("x b b")) == 'ḃ'
}

test "a later parent wins, but not with what it only inherited from a shared ancestor" {
  resolved = resolve_first([
    ("child", "inherit left right"),
    ("left", "inherit base\nkey a 1\nkey b 2"),
    ("right", "inherit base\nkey b 3"),
    ("base", base),
  ]).keymap
  expect resolved.typed(press("a")) == '1' and resolved.typed(press("b")) == '3'
}

test "a parent doesn't pass on what it overrode, even if an earlier parent shares its ancestor" {
  earlier = each("qwertz", "swiss")
  resolved = resolve_first([
    ("child", "inherit {earlier} de"),
    ("de", "inherit latin qwertz"),
    ("swiss", "inherit qwertz"),
    ("qwertz", "key y z\nchain dead:x a -> ä"),
    ("latin", "key a a\nkey x dead:x\nkey y y\nchain dead:x a -> á"),
  ]).keymap
  expect resolved.typed(press("y")) == 'z' and resolved.typed(press("x a")) == 'ä'
}

test "lists add up, with the layout's own first" {
  layout = resolve_first([
    ("child", "inherit base\nrequire c b\nprefer y"),
    ("base", "key x x y\nrequire a b\nprefer x"),
  ])
  expect layout.required == ['c', 'b', 'a'] and layout.preferred == ['y', 'x']
}

test "a preferred range may span the surrogates, and reach the last character" {
  layout = resolve_first([
    ("sample", "key a U+10FFFF U+E000\nkey b U+D7FF a\nprefer U+D7FF..U+E000 U+0..U+10FFFF"),
  ])
  expect layout.preferred == ['\u{d7ff}', '\u{e000}', 'a', '\u{10ffff}']
}

test "compose lines are inherited, overridden and removed, but the source doesn't type them" {
  layout = resolve_first([
    ("child", "inherit table\nkey s s dead:compose\ncompose s s -> §\ncompose o -> none"),
    ("table", "compose s -> ß\ncompose s s -> ß\ncompose o -> ø"),
  ])
  expect layout.compose_lines == Map.of_pairs([("s".char_list(), 'ß'), ("ss".char_list(), '§')])
  expect layout.keymap.sequences().keys() == ['s']
}

test "pins are inherited, overridden and removed by stroke, but the source doesn't type them" {
  layout = resolve_first([
    ("child", "inherit table\nkey s s none\npin shift+fn+s -> §\npin fn+o -> none\npin fn+b -> ß"),
    ("table", "pin shift+s -> ß\npin fn+shift+s -> ẞ\npin fn+o -> ø"),
  ])
  expect layout.pins.map((stroke, pinned) => "{notation.stroke_text(stroke)} {pinned}").sorted()
    == ["fn+b ß", "fn+shift+s §", "shift+s ß"]
  expect layout.keymap.sequences().keys() == ['s']
}

fn complaint(files: [(Str, Str)]) -> Text {
  _ = resolve_first(files) catch e { return e.message }
  "accepted"
}

test "a chain can't begin another, unless that one is removed" {
  child = "inherit base\nchain dead:x b -> ß"
  expect complaint([("child", child), ("base", base)])
    == "dead:x b types a character, but also begins dead:x b b"
  mended = "{child}\nchain dead:x b b -> none"
  expect complaint([("child", mended), ("base", base)]) == "accepted"
}

test "missing and circular parents" {
  expect complaint([("a", "inherit b"), ("b", "inherit c")])
    == "b inherits from c, which doesn't exist"
  expect complaint([("a", "inherit a")]) == "inheritance goes in a circle: a -> a"
  expect complaint([("a", "inherit b"), ("b", "inherit c"), ("c", "inherit b")])
    == "inheritance goes in a circle: a -> b -> c -> b"
}

// The rest draws families of layouts.

const slots: List<Text> = [
  "key a",
  "key a --",
  "key b",
  "key c",
  "chain dead:x a ->",
  "chain dead:x b ->",
  "chain dead:x b a ->",
  "chain dead:x dead:x a ->",
]

const sample_lists: List<Text> = ["", "p", "b a", "2 b 2", "1", "b..q 1..2", "0..a", "2..2 1..b"]

// A file is named for its position in the family, and each entry's value completes a slot's line.
data Sketch { parents: List<Int>, entries: Map<Text, Text>, required: Text, preferred: Text }

fn draw_family(seed: u32) -> List<Sketch> {
  var rng = random.new(seed)
  size = 1 + rng.below(7)
  List.filled_by(size, at => {
    var parents = List<Int>(), entries = Map<Text, Text>()
    for _ in 0..rng.below(min(at, 3) + 1) { parents.push(rng.below(at)) }

    // This one may be missing, or close a circle.
    if rng.below(12) == 0 { parents.push(rng.below(size + 1)) }

    for slot in slots {
      values = if slot.starts_with("key") { "a b dead:x none" } else { "1 2 none none" }
      if rng.below(2) == 0 { entries[slot] = values.words().list()[rng.below(4)] }
    }

    lists = List.filled_by(2, _ => sample_lists[rng.below(sample_lists.size)])
    Sketch { parents, entries, required: lists[0], preferred: lists[1] }
  })
}

fn Sketch.file_text(self) -> Text {
  "inherit {@parents.map(parent => "{parent}").join(" ")}\n"
    + "require {@required}\nprefer {@preferred}\n"
    + @entries.map((slot, value) => "{slot} {value}\n").join("")
}

fn parse_family(family: [Sketch]) -> Map<Text, LayoutFile> {
  var files = Map<Text, LayoutFile>()
  for at, sketch in family { files["{at}"] = layout_file.parse(sketch.file_text()) }
  files
}

// This holds whatever the order among parents is, so it knows nothing of that.
test "what a layout doesn't say itself, it does as one of its parents does" (seed: u32) {
  // Few families have the shape that's hard, so each seed draws many.
  for turn in 0..20 {
    files = parse_family(draw_family(seed +% u32(turn)))
    for name, file in files {
      child = resolve(files, name) catch _ { continue }
      parents = file.parents.map(parent => resolve(files, parent).keymap) catch _ { continue }
      for stroke, symbol in child.keymap.keys {
        expect file.keys.has(stroke) or parents.any(parent => parent.keys.get(stroke) == symbol)
      }

      for chain, made in child.keymap.chains {
        expect file.chains.has(chain)
          or parents.any(
            parent => parent.chains.get(chain) == made or not parent.has_symbols(chain)
          )
      }
    }
  }
}

// Spells out every path of inheritance. Returns none if a parent is missing or a path never ends.
fn expand(family: [Sketch], at: Int, depth: Int = 0) -> List<Int>? {
  if depth > family.size { return none }
  var order = List<Int>()
  for parent in (try family.get(at)).parents { order.append(try expand(family, parent, depth + 1)) }
  order + [at]
}

// The member whose line decides a slot. A parent is passed over if an earlier one has that member.
fn decider(family: [Sketch], at: Int, slot: Str) -> Int? {
  if family[at].entries.has(slot) { return at }
  parents = family[at].parents
  for turn, parent in reverse parents {
    member = decider(family, parent, slot) else continue
    if not parents[..turn].any(earlier => expand(family, earlier)?.has(member) == true) {
      return member
    }
  }

  none
}

test "inheritance agrees with a model" (seed: u32) {
  family = draw_family(seed)
  files = parse_family(family)
  for at in 0..family.size {
    order = expand(family, at) else {
      expect resolve(files, "{at}") fails _
      continue
    }

    strongest_first = Set.of(order).keys().reversed().map(member => family[member])
    var entries = Map<Text, Text>()
    for slot in slots {
      winner = family[decider(family, at, slot) else continue]
      if winner.entries[slot] != "none" { entries[slot] = winner.entries[slot] }
    }

    if entries.has("chain dead:x b ->") and entries.has("chain dead:x b a ->") {
      expect resolve(files, "{at}") fails _
      continue
    }

    usable = Set.of(entries.values() + ["chain", "->"])
    entries.retain(
      (slot, _) => slot.starts_with("key") or slot.words().all(word => usable.has(word))
    )

    layout = resolve(files, "{at}")
    keys = layout.keymap.keys.map((stroke, symbol) => {
      (
        "key {stroke.key}{if stroke.has_shift() { " --" } else { "" }}",
        notation.symbol_text(symbol),
      )
    })

    chains = layout.keymap.chains.map((chain, made) => ("chain {chain_text(chain)} ->", "{made}"))
    expect Map.of_pairs(keys + chains) == entries
    expect layout.required == first_mentions(strongest_first.map(sketch => sketch.required))
    preferred = first_mentions(strongest_first.map(sketch => sketch.preferred))
    expect layout.preferred == preferred.filter(character => entries.values().has("{character}"))
  }
}

fn first_mentions(lists: [Text]) -> List<Char> {
  var found = List<Char>()
  for word in lists.join(" ").words() {
    for code in word.bytes[0]..=word.bytes[word.size - 1] { found.push_unique(Char(code)) }
  }

  found
}
