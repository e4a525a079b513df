import random
import ./helpers { layout_of, press, target_of, with_menu }
import ./inheritance { Layout }
import ./keymap { Keymap, Stroke }
import ./porting { reduce }
import ./target { Target }

const crowded = """
  layers plain shift fn
  key a a dead:x @
  key b b -- e
  chain dead:x a -> á
  chain dead:x b -> ć
  chain dead:x dead:x -> ´
  chain dead:x e a -> 1
  chain dead:x e b -> 2
  """

test "the order of the required list doesn't decide whether a layout is refused" {
  order = each("e 1 2", "e 2 1", "1 e 2", "2 e 1", "1 2 e", "2 1 e")
  reduced = reduce(layout_of("{crowded}\nrequire {order}"), target_of("a b", 3, ""))
  expect reduced.typed(press("shift+b")) == 'e'
  expect reduced.typed(press("shift+a shift+b a")) == '1'
  expect reduced.typed(press("shift+a shift+b b")) == '2'
}

test "a character that isn't required gets the last stroke, if required chains need it" {
  text = "{crowded}\nchain dead:x e e -> 3\nrequire 1 2 3"
  target = target_of("a b", 3, "")
  expect reduce(layout_of("{text}\nprefer @"), target).typed(press("shift+b")) == 'e'
  expect reduce(layout_of("{text}\nrequire @"), target) fails :no_room(['3', '@'])
}

test "a compose key comes after the search, or after the first attempt if that finds no room" {
  text = "{crowded}\nchain dead:x e e -> 3\nrequire 1 2 3"
  target = with_menu("a b", 3, "")
  packed = reduce(layout_of(text), target)
  expect packed.typed(press("shift+b")) == 'e' and packed.typed(press("menu a a")) == '@'
  first = reduce(layout_of("{text}\nrequire @"), target)
  expect first.typed(press("shift+b")) == '1' and first.typed(press("menu a a")) == '3'
}

test "a search that's cut short doesn't say that there's no room" {
  source = layout_of(crowded).keymap
  target = target_of("a b", 3, "")
  expect find_chains(Draft(source, target), ['1', '2', 'e'], steps: 6) fails GaveUp {}
}

// Draws a layout with few free strokes, in which most pairs are taken or begin longer chains.
fn generate_long_chains(seed: Int) -> (Layout, Target) {
  var rng = random.new(seed)
  cells = ["--", "--", "--", "a", "b", "dead:x", "dead:x", "dead:y"]
  drawn = List.filled_by(3, _ => cells[rng.below(cells.size)])
  var text = "key a a {drawn[0]}\nkey b {drawn[1]} {drawn[2]}\n"
    + "layers fn meta hyper\nkey a dead:x e o\nkey b b {if rng.below(2) == 0 { "dead:y" } else { "" }}\n"

  symbols = ["a", "b", "e", "o", "dead:x", "dead:y"]
  results = "eo0123456789ABCDEFGH".char_list().first_items(5 + rng.below(16))
  var unfinished: List<(Text, Int)> = [("dead:x", 2), ("dead:y", 2)]
  while unfinished.pop() is some((start, size)) {
    for symbol in symbols {
      if size < 4 and rng.below(if size == 2 { 2 } else { 8 }) == 0 {
        unfinished.push(("{start} {symbol}", size + 1))
      } else if rng.below(3) > 0 {
        text.add("chain {start} {symbol} -> {results[rng.below(results.size)]}\n")
      }
    }
  }

  var layout = layout_of(text)
  layout.required = layout.keymap.sequences().keys()
  rng.shuffle(edit layout.required)
  (layout, target_of("a b", 3 + rng.below(2), ""))
}

fn subsets<T: Copy + Owned>(items: [T], max_size: Int) -> List<List<T>> {
  var found: List<List<T>> = [[]]
  for item in items {
    found.append(found.filter(subset => subset.size < max_size).map(subset => subset + [item]))
  }

  found
}

// Tries every way to fill the free strokes, and every choice of pairs to keep for long chains.
fn has_arrangement(source: Keymap, target: Target, required: [Char], pinned: [Char] = []) -> Bool {
  keys = source.keys.filter((_, symbol) => target.max_strokes > 1 or symbol is :character(_))
  kept = keys.filter((stroke, _) => target.layers.has(stroke.layer)).values()
  on_keys = keys.values()
  chains = source.chains.filter(
    (chain, _) => chain.size <= target.max_strokes and chain.all(each => on_keys.has(each))
  )
  taken = Set.of(
    chains.keys()
      .filter(chain => chain.all(each => kept.has(each)))
      .map(chain => (chain[0], chain[1]))
  )

  candidates = Set.of(on_keys + required.map(each => Symbol.character(each)))
  free_strokes = target.keys.size * target.layers.size - kept.size - pinned.size
  for added in subsets(candidates.difference(Set.of(kept)).keys(), free_strokes) {
    symbols = Set.of(kept + added + pinned.map(each => Symbol.character(each)))
    free_pairs = symbols.count(symbol => symbol is :dead(_)) * symbols.size - taken.size
    usable = chains.filter((chain, _) => chain.all(each => symbols.has(each)))
    starts = usable.keys().filter(chain => chain.size > 2).map(chain => (chain[0], chain[1]))
    for shared in subsets(Set.of(starts).difference(taken).keys(), free_pairs) {
      var missing = required.filter(character => not symbols.has(:character(character)))
      for chain, made in usable {
        start = (chain[0], chain[1])
        if taken.has(start) or shared.has(start) { missing.retain(other => other != made) }
      }

      if missing.size <= free_pairs - shared.size { return true }
    }
  }

  false
}

// It requires more and more characters, so that it always reaches the first list that's refused.
test "with long chains too, a layout is refused only if no arrangement would do" (seed: u32) {
  (drawn, target) = generate_long_chains(seed)
  for size in 1..=drawn.required.size {
    layout = Layout { ..drawn, required: drawn.required[..size], preferred: drawn.required[size..] }
    _ = reduce(layout, target) catch :no_room(_) {
      expect not has_arrangement(layout.keymap, target, layout.required)
      return
    }

    expect has_arrangement(layout.keymap, target, layout.required)
  }
}

test "a pin gives way only if no arrangement would do with it and those kept before it" (
  seed: u32,
) {
  (drawn, wide) = generate_long_chains(seed)
  var rng = random.new(seed), layout = copy drawn
  target = Target { ..wide, max_strokes: 1 + rng.below(4) }
  source = drawn.keymap
  var open = List<(Char, Text)>()
  for text in ["b", "shift+a", "shift+b"] {
    stroke = press(text)[0]
    if source.keys.has(stroke) or rng.below(4) == 0 { continue }
    layout.pins[stroke] = drawn.required[rng.below(drawn.required.size)]
    open.push((layout.pins[stroke], text))
  }

  for size in 1..=drawn.required.size {
    layout.required = drawn.required[..size]
    layout.preferred = drawn.required[size..]
    reduced = reduce(layout, target) catch :no_room(_) {
      expect not has_arrangement(source, target, layout.required)
      return
    }

    var kept = List<Char>()
    for (character, text) in open.sorted() {
      has_room = has_arrangement(source, target, layout.required, kept + [character])
      expect (reduced.typed(press(text)) == character) == has_room
      if has_room { kept.push(character) }
    }
  }
}
