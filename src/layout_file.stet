// One layout file as it's written, before anything is inherited.
import unicode
import ./keymap { Chain, Keymap, Layer, Stroke, Symbol }
import ./notation { mistake }
import ./target { Target }

pub const suffix = ".layout"

// Hidden files aren't layouts, since editors leave them beside the files that are open.
pub fn name_of(file_name: Str) -> Str? {
  if file_name.starts_with(".") { none } else { file_name.strip_suffix(suffix) }
}

pub data Range { first: Char, last: Char } where first <= last

// A stroke, a chain, a compose line or a pin that maps to none takes away an inherited one.
pub data LayoutFile {
  parents: List<Text> = [],
  is_partial: Bool = false,  // It's only there to be inherited, and isn't ported.
  keys: Map<Stroke, Symbol?> = Map(),
  chains: Map<List<Symbol>, Char?> = Map(),
  compose_lines: Map<List<Char>, Char?> = Map(),
  pins: Map<Stroke, Char?> = Map(),
  required: List<Char> = [],
  preferred: List<Range> = [],  // These may be far wider than what any layout types.
}

// A file may repeat a result, but can't give a second one. `describe` names the key in that
// mistake.
fn set_result<K: Key + Copy + Owned, V: Copy + Owned + Equal>(
  edit results: Map<K, V>,
  take key: K,
  take value: V,
  describe: fn(K) -> Text,
) {
  if results.get(key) is some(earlier) and earlier != value {
    fail mistake("{describe(key)} already has another result in this file")
  }

  results[key] = value
}

fn LayoutFile.read_key(edit self, words: [Str], layers: [Layer]) {
  if words.size < 2 {
    fail mistake("expected a key's name, and then what it types")
  }

  key = notation.parse_name(words[0], "key")
  cells = words[1..]
  if cells.size > layers.size { fail mistake("the key {key} has more entries than layers") }

  for column, cell in cells {
    if cell == "--" { continue }
    stroke = Stroke { layer: layers[column], key }
    symbol: Symbol? = if cell == "none" { none } else { notation.parse_symbol(cell) }
    set_result(edit @keys, stroke, symbol, notation.stroke_text)
  }
}

fn parse_result(word: Str) -> Char? {
  if word == "none" { none } else { notation.parse_character(word) }
}

fn LayoutFile.read_chain(edit self, words: [Str]) {
  [.., "->", last] = words else fail mistake("expected a chain such as: dead:acute e -> é")
  symbols = words[..words.size - 2].map(notation.parse_symbol)
  chain = Chain.of(symbols) else fail mistake("a chain is a dead key and at least one more symbol")
  set_result(edit @chains, chain, parse_result(last), key => notation.chain_text(key))
}

fn LayoutFile.read_compose(edit self, words: [Str]) {
  [.., "->", last] = words else fail mistake("expected a compose line such as: s s -> ß")
  symbols = words[..words.size - 2].map(notation.parse_symbol)
  if symbols.size is not 1..=2 { fail mistake("a compose sequence has one or two characters") }
  sequence = symbols.map(symbol => match symbol {
    :character(typed) => typed
    :dead(_) => fail mistake("a compose sequence can't have a dead key")
  })

  set_result(edit @compose_lines, sequence, parse_result(last), _ => {
    "compose {notation.chain_text(symbols)}"
  })
}

fn LayoutFile.read_pin(edit self, words: [Str]) {
  [first, "->", last] =
    words else fail mistake("expected a pin of one stroke, such as: altgr+e -> ę")
  stroke = notation.parse_stroke(first)
  set_result(edit @pins, stroke, parse_result(last), key => "pin {notation.stroke_text(key)}")
}

// The word is a character, or a range such as a..z.
fn parse_range(word: Str) -> Range {
  (start, end) = word.cut_text("..")
  if start.is_empty() or end == "" { fail mistake("the range {word} needs both of its ends") }
  first = notation.parse_character(start)
  last = notation.parse_character(end else start)
  if last < first { fail mistake("the range {word} runs backward") }
  Range { first, last }
}

fn Range.characters(self) -> List<Char> {
  var characters = List<Char>()
  for code in Int(@first)..=Int(@last) {
    // A range may span the surrogates, which aren't characters.
    if Char.of(u32(code)) is some(character) { characters.push(character) }
  }

  characters
}

pub fn parse(text: Str) -> LayoutFile {
  var file = LayoutFile {}
  var layers: List<Layer> = [keymap.plain, keymap.shifted]
  notation.each_statement(text, (keyword, words) => {
    match keyword {
      "inherit" => for word in words { file.parents.push(word) }
      "partial" => {
        if not words.is_empty() { fail mistake("nothing can follow partial") }
        file.is_partial = true
      }
      "layers" => layers = notation.parse_layers(words)
      "key" => file.read_key(words, layers)
      "chain" => file.read_chain(words)
      "compose" => file.read_compose(words)
      "pin" => file.read_pin(words)
      "require" => for word in words { file.required.append(parse_range(word).characters()) }
      "prefer" => file.preferred.append(words.map(parse_range))
      else => fail mistake("a line can't begin with '{keyword}'")
    }
  })

  file
}

// Writes a layout that inherits nothing, with its keys and layers in the target's order.
// The compose key comes last.
pub fn format(reduced: Keymap, target: Target) -> Text {
  require reduced.keys.all(
    (stroke, _) => target.has_stroke(stroke) or stroke == target.compose_stroke()
  )

  heading: List<Text> = ["layers"]
  var rows: List<List<Text>> = [heading + target.layers.map(notation.layer_text)]
  var keys = target.keys.keys()
  if target.compose_key is some(key) { keys.push(key) }
  for key in keys {
    var row: List<Text> = ["key {key}"]
    for layer in target.layers {
      row.push(reduced.keys.get(Stroke { layer, key }).map(notation.symbol_text) else "--")
    }

    while row.last() == "--" { _ = row.pop() }
    if row.size > 1 { rows.push(row) }
  }

  chains = reduced.chains.map((chain, character) => {
    "chain {notation.chain_text(chain)} -> {notation.character_text(character)}\n"
  })

  unicode.format_table(rows, []) + chains.sorted().join("")
}
