// Adds a compose key to an arranged layout, to rescue the characters that it would lose.
import ./compose_table { Sequences }
import ./inheritance { Layout }
import ./keymap { Chain, Keymap, Symbol }
import ./priority
import ./target { Target }

fn sequences_of(arranged: Keymap, target: Target) -> Sequences {
  on_strokes = arranged.keys.filter_map((stroke, symbol) => {
    if symbol is :character(character) { (stroke.layer.size, character) } else { none }
  })

  Sequences {
    characters: Set.of(on_strokes.sorted().map(((_, character)) => character)),
    length: if target.max_strokes == 2 { 1 } else { 2 },
  }
}

fn unused_dead_key(source: Keymap) -> Symbol {
  var name = "compose", number = 1
  while source.has_symbol(:dead(name)) {
    number += 1
    name = "compose{number}"
  }

  :dead(name)
}

fn chain_of(dead_key: Symbol, sequence: [Char]) -> Chain {
  [dead_key] + sequence.map(character => Symbol.character(character))
}

// Leaves the layout as it is if the target has no compose key, or there's no use for one.
pub fn add_key(take arranged: Keymap, layout: Layout, target: Target) -> Keymap {
  stroke = target.compose_stroke() else return arranged
  sequences = sequences_of(arranged, target)
  typable = layout.keymap.sequences()
  usable = layout.compose_lines.filter(
    (sequence, character) => sequences.has(sequence) and typable.has(character)
  )
  lost = priority.rescue_order(layout.keymap, arranged, layout.required + layout.preferred)
  table = compose_table.assign(sequences, usable, Set.of(lost.first_items(sequences.count())))
  if table.is_empty() { return arranged }

  dead_key = unused_dead_key(layout.keymap)
  arranged.add_key(stroke, dead_key)
  for sequence, character in table { arranged.add_chain(chain_of(dead_key, sequence), character) }
  arranged
}
