// The list of changed sequences and lost characters. It comes from comparing the two keymaps, and
// so doesn't depend on what relocation meant to do.
import unicode
import ./keymap { Keymap, Stroke, Symbol }
import ./notation { character_text, sequence_text, symbol_text }

// Only a dead key that was dropped has nothing `after`. A lost character isn't listed as a change.
pub data Change { symbol: Symbol, before: List<Stroke>, after: List<Stroke>? }

pub fn lost(source: Keymap, reduced: Keymap) -> Map<Char, List<Stroke>> {
  // Whatever could be typed before either still can be, or is listed.
  claim every before: List<Stroke> {
    if source.meaning(before) is some(character) and not result.has(character) {
      any after: List<Stroke> { reduced.meaning(after) == character }
    }
  }

  // Whatever is listed could be typed before, and now can't be.
  claim every character, before in result {
    source.meaning(before) == character
      and every after: List<Stroke> { reduced.meaning(after) != character }
  }

  remaining = reduced.sequences()
  source.sequences().filter((character, _) => not remaining.has(character))
}

// Lists every way to type a chain, since each of its symbols may be on several strokes.
fn spellings(chain: [Symbol], strokes_by_symbol: Map<Symbol, List<Stroke>>) -> List<List<Stroke>> {
  var sequences: List<List<Stroke>> = [[]]
  for symbol in chain {
    choices = strokes_by_symbol.get(symbol) else return []
    sequences = sequences.flat_map(start => choices.map(stroke => start + [stroke]))
  }

  sequences
}

pub fn changed(source: Keymap, reduced: Keymap) -> List<Change> {
  remaining = reduced.sequences()
  var found = List<Change>(), strokes_by_symbol = Map<Symbol, List<Stroke>>()
  for stroke, symbol in source.keys {
    strokes_by_symbol.get_or_insert(symbol, []).push(stroke)
    if reduced.keys.get(stroke) == symbol { continue }
    after: List<Stroke>? = match symbol {
      :character(character) => remaining.get(character) else continue
      :dead(_) => reduced.strokes_for([symbol])
    }

    found.push(Change { symbol, before: [stroke], after })
  }

  for chain, character in source.chains {
    easiest = remaining.get(character) else continue
    is_same_chain = reduced.chains.get(chain) == character
    after = if is_same_chain and reduced.strokes_for(chain) is some(same) { same } else { easiest }
    for before in spellings(chain, strokes_by_symbol) {
      if reduced.typed(before) == character { continue }
      found.push(Change { symbol: :character(character), before, after })
    }
  }

  found
}

fn Change.row(self) -> List<Text> {
  match @after {
    some(after) => [
      "changed",
      symbol_text(@symbol),
      sequence_text(@before),
      "-> {sequence_text(after)}",
    ]
    none => ["dropped", symbol_text(@symbol), sequence_text(@before)]
  }
}

pub data Report { summary: Text, details: Text }

pub fn report(source: Keymap, reduced: Keymap) -> Report {
  changed_rows = changed(source, reduced).map(change => change.row())
  lost_rows: List<List<Text>> = lost(source, reduced)
    .map((character, before) => ["lost", character_text(character), sequence_text(before)])

  sequences = changed_rows.size.with_noun("sequence", "sequences")
  characters = lost_rows.size.with_noun("character", "characters")
  Report {
    summary: "{sequences} changed, {characters} lost",
    details: unicode.format_table((changed_rows + lost_rows).sorted(), []),
  }
}
