// The list of changed sequences, lost characters and skipped pins. It comes from comparing the two
// keymaps, and so doesn't depend on what relocation meant to do.
import unicode
import ./keymap { Chain, Keymap, Stroke, Symbol }
import ./notation { character_text, choices_text, sequence_text, stroke_text, symbol_text }
import ./pins { Pins, skipped_strokes }
import ./ways { is_way }

// One old sequence, or all the ways to type a chain that has too many to list.
pub type Before = sequence(List<Stroke>) | all_ways(List<List<Stroke>>)

spec fn Before.covers(self, strokes: [Stroke]) -> Bool {
  match self {
    :sequence(listed) => strokes == listed
    :all_ways(choices) => is_way(strokes, choices)
  }
}

pub fn Before.text(self) -> Text {
  match self {
    :sequence(strokes) => sequence_text(strokes)
    :all_ways(choices) => choices_text(choices)
  }
}

// Only a dead key that was dropped has nothing `after`. A lost character isn't listed as a change.
pub data Change { symbol: Symbol, before: Before, after: List<Stroke>? }

pub fn lost(source: Keymap, reduced: Keymap) -> Map<Char, List<Stroke>> {
  // Whatever could be typed before either still can be, or is listed.
  claim every before: List<Stroke> {
    if source.meaning(before) is some(character) and not result.has(character) {
      any after: List<Stroke> { reduced.meaning(after) == character }
    }
  }

  // Whatever is listed could be typed before, and now can't be.
  claim every character, before in result {
    source.meaning(before) == character
      and every after: List<Stroke> { reduced.meaning(after) != character }
  }

  remaining = reduced.sequences()
  source.sequences().filter((character, _) => not remaining.has(character))
}

// All that `before` covers gave the symbol, some of it no longer does, and `after` now gives it.
pub spec fn Change.is_true(self, source: Keymap, reduced: Keymap) -> Bool {
  has_changed = match @before {
    :sequence(strokes) => gives(source, strokes, @symbol) and not gives(reduced, strokes, @symbol)
    :all_ways(choices) => ways.count(choices) > 100
      and all_give(source, choices, @symbol)
      and not all_give(reduced, choices, @symbol)
  }

  has_changed and match @after {
    some(after) => gives(reduced, after, @symbol)
    none => @symbol is :dead(_) and every _, symbol in reduced.keys { symbol != @symbol }
  }
}

spec fn gives(keymap: Keymap, strokes: [Stroke], symbol: Symbol) -> Bool {
  match symbol {
    :character(character) => keymap.meaning(strokes) == character
    :dead(_) => strokes.size == 1 and keymap.keys.get(strokes[0]) == symbol
  }
}

spec fn all_give(keymap: Keymap, choices: [List<Stroke>], symbol: Symbol) -> Bool {
  every strokes: List<Stroke> {
    if is_way(strokes, choices) { gives(keymap, strokes, symbol) }
  }
}

fn changed_keys(
  source: Keymap,
  reduced: Keymap,
  remaining: Map<Char, List<Stroke>>,
) -> List<Change> {
  proved require every character, strokes in remaining { reduced.meaning(strokes) == character }
  claim result.size <= source.keys.size
  claim every change in result { change.is_true(source, reduced) }
  claim every stroke, symbol in source.keys {
    reduced.keys.get(stroke) == symbol
      or (symbol is :character(character) and not remaining.has(character))
      or any change in result { change.before.covers([stroke]) }
  }

  var found = List<Change>()
  for stroke, symbol in source.keys {
    invariant found.size <= source.keys.size - _rest.size()
    invariant every change in found { change.is_true(source, reduced) }
    invariant every done, bound in source.keys {
      _rest.has(done)
        or reduced.keys.get(done) == bound
        or (bound is :character(character) and not remaining.has(character))
        or any change in found { change.before.covers([done]) }
    }

    if reduced.keys.get(stroke) == symbol { continue }
    after: List<Stroke>? = match symbol {
      :character(character) => remaining.get(character) else continue
      :dead(_) => reduced.strokes_for([symbol])
    }

    found.push(Change { symbol, before: :sequence([stroke]), after })
  }

  found
}

type StrokesBySymbol = Map<Symbol, List<Stroke>>

spec fn is_index_of(index: StrokesBySymbol, keymap: Keymap) -> Bool {
  (every symbol, strokes in index {
    every stroke in strokes { keymap.keys.get(stroke) == symbol }
  })
    and every stroke, symbol in keymap.keys {
      index.get(symbol) is some(strokes) and strokes.has(stroke)
    }
}

fn strokes_by_symbol(keymap: Keymap) -> StrokesBySymbol {
  claim is_index_of(result, keymap)

  var index: StrokesBySymbol = Map()
  for stroke, symbol in keymap.keys {
    invariant every bound, strokes in index {
      every done in strokes { keymap.keys.get(done) == bound }
    }

    invariant every done, bound in keymap.keys {
      _rest.has(done) or (index.get(bound) is some(strokes) and strokes.has(done))
    }

    index.get_or_insert(symbol, []).push(stroke)
  }

  index
}

spec fn spells(strokes: [Stroke], chain: [Symbol], index: StrokesBySymbol) -> Bool {
  strokes.size == chain.size and every at in 0..chain.size {
    index.get(chain[at]) is some(choices) and choices.has(strokes[at])
  }
}

// Lists the ways to type one of the source's chains that no longer make its character.
fn changed_chain(
  source: Keymap,
  reduced: Keymap,
  index: StrokesBySymbol,
  chain: Chain,
  character: Char,
  easiest: List<Stroke>,
) -> List<Change> {
  proved require is_index_of(index, source), source.chains.get(chain) == character
  proved require reduced.meaning(easiest) == character
  claim result.size <= 100
  claim every change in result { change.is_true(source, reduced) }
  claim every strokes: List<Stroke> {
    if spells(strokes, chain, index) and reduced.meaning(strokes) != character {
      any change in result { change.before.covers(strokes) }
    }
  }

  if not source.has_symbols(chain) { return [] }

  is_same_chain = reduced.chains.get(chain) == character
  after = if is_same_chain and reduced.strokes_for(chain) is some(same) { same } else { easiest }
  prove reduced.meaning(after) == character
  prove every strokes: List<Stroke> {
    if spells(strokes, chain, index) { source.meaning(strokes) == character }
  }

  choices = chain.map(symbol => index[symbol])
  prove every strokes: List<Stroke> { is_way(strokes, choices) == spells(strokes, chain, index) }
  if ways.are_few(choices) {
    return ways.list(choices)
      .filter(strokes => reduced.typed(strokes) != character)
      .map(strokes => Change { symbol: :character(character), before: :sequence(strokes), after })
  }

  if ways.all_type(reduced, choices, character) { return [] }
  [Change { symbol: :character(character), before: :all_ways(choices), after }]
}

pub fn changed(source: Keymap, reduced: Keymap) -> List<Change> {
  claim every change in result { change.is_true(source, reduced) }

  // Every sequence that stopped typing its character is listed, unless that character is lost.
  claim every strokes: List<Stroke> {
    if source.meaning(strokes) is some(character) and reduced.can_type(character) {
      reduced.meaning(strokes) == character
        or any change in result { change.before.covers(strokes) }
    }
  }

  // So is every stroke that lost its dead key.
  claim every stroke, symbol in source.keys {
    if symbol is :dead(_) and reduced.keys.get(stroke) != symbol {
      any change in result { change.before.covers([stroke]) }
    }
  }

  // The list grows no faster than the layout, however many ways there are to type a chain.
  claim result.size <= source.keys.size + 100 * source.chains.size

  remaining = reduced.sequences()
  index = strokes_by_symbol(source)
  var found = List<Change>()
  for chain, character in source.chains {
    invariant found.size <= 100 * (source.chains.size - _rest.size())
    invariant every change in found { change.is_true(source, reduced) }
    invariant every done, made in source.chains {
      _rest.has(done) or not remaining.has(made) or every strokes: List<Stroke> {
        if spells(strokes, done, index) and reduced.meaning(strokes) != made {
          any change in found { change.before.covers(strokes) }
        }
      }
    }

    easiest = remaining.get(character) else continue
    found.append(changed_chain(source, reduced, index, chain, character, easiest))
  }

  changed_keys(source, reduced, remaining) + found
}

// The characters that can be typed, but only after the compose key.
fn only_by_compose(reduced: Keymap, compose: Stroke) -> Set<Char> {
  dead_key = reduced.keys.get(compose) else return Set()
  typable = reduced.chains.filter((chain, _) => reduced.has_symbols(chain))
  composed = Set.of(typable.filter((chain, _) => chain[0] == dead_key).values())
  chained = Set.of(typable.filter((chain, _) => chain[0] != dead_key).values())
  composed.filter(
    character => not chained.has(character) and not reduced.has_symbol(:character(character))
  )
}

fn Change.row(self) -> List<Text> {
  match @after {
    some(after) => ["changed", symbol_text(@symbol), @before.text(), "-> {sequence_text(after)}"]
    none => ["dropped", symbol_text(@symbol), @before.text()]
  }
}

pub data Report { summary: Text, details: Text }

pub fn report(
  source: Keymap,
  reduced: Keymap,
  compose: Stroke? = none,
  pins: Pins = Map(),
) -> Report {
  changed_rows = changed(source, reduced).map(change => change.row())
  lost_rows: List<List<Text>> = lost(source, reduced)
    .map((character, before) => ["lost", character_text(character), sequence_text(before)])
  skipped_rows: List<List<Text>> = skipped_strokes(pins, reduced)
    .map(stroke => ["skipped", character_text(pins[stroke]), stroke_text(stroke)])

  sequences = changed_rows.size.with_noun("sequence", "sequences")
  characters = lost_rows.size.with_noun("character", "characters")
  var summary = "{sequences} changed, {characters} lost"
  if compose is some(stroke) {
    summary.add(", {only_by_compose(reduced, stroke).size.with_commas()} only by compose")
  }

  if not skipped_rows.is_empty() {
    summary.add(", {skipped_rows.size.with_noun("pin", "pins")} skipped")
  }

  rows = (changed_rows + lost_rows).sorted() + skipped_rows
  Report { summary, details: unicode.format_table(rows, []) }
}
