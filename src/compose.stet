// Adds a compose key to an arranged layout, to rescue the characters that it would lose.
import ./compose_table { Sequences, Table }
import ./draft {
  has_no_free_pair, invents_nothing, is_full, keeps_what_fits, loses_nothing, stays_within,
}
import ./inheritance { Layout }
import ./keymap { Keymap, Stroke, Symbol }
import ./priority
import ./target { Target }

part proofs/compose

pub spec fn is_sequence(reduced: Keymap, target: Target, strokes: [Stroke]) -> Bool {
  strokes.size == min(target.max_strokes, 3)
    and target.is_compose(strokes[0])
    and every at in 1..strokes.size { reduced.keys.get(strokes[at]) is some(:character(_)) }
}

// These strokes type a character, and only strokes that stand for the same symbols type it too.
spec fn is_only_way(reduced: Keymap, strokes: [Stroke]) -> Bool {
  reduced.meaning(strokes) is some(character) and every other: List<Stroke> {
    if reduced.meaning(other) == character {
      other.size == strokes.size and every at in 0..other.size {
        reduced.keys.get(other[at]) == reduced.keys.get(strokes[at])
      }
    }
  }
}

// No compose sequence is unused, or is spent on a character that can be typed another way.
pub spec fn has_none_spare(reduced: Keymap, target: Target) -> Bool {
  every strokes: List<Stroke> {
    if is_sequence(reduced, target, strokes) { is_only_way(reduced, strokes) }
  }
}

// Each sequence types what it did, and only compose sequences are new.
pub spec fn only_adds(reduced: Keymap, arranged: Keymap, target: Target) -> Bool {
  every strokes: List<Stroke> {
    reduced.meaning(strokes) == arranged.meaning(strokes)
      or (arranged.meaning(strokes) is none and is_sequence(reduced, target, strokes))
  }
}

fn sequences_of(arranged: Keymap, target: Target) -> Sequences {
  claim are_sequences_of(result, arranged, target)

  on_strokes = arranged.keys.filter_map((stroke, symbol) => {
    if symbol is :character(character) { (stroke.layer.size, character) } else { none }
  })

  Sequences {
    characters: Set.of(on_strokes.sorted().map(((_, character)) => character)),
    length: if target.max_strokes == 2 { 1 } else { 2 },
  }
}

fn unused_dead_key(source: Keymap) -> Symbol {
  claim result is :dead(_) and not source.has_symbol(result)

  var name = "compose", number = 1
  while source.has_symbol(:dead(name)) {
    number += 1
    name = "compose{number}"
  }

  :dead(name)
}

fn with_table(arranged: Keymap, stroke: Stroke, dead_key: Symbol, table: Table) -> Keymap {
  proved require dead_key is :dead(_),
    not arranged.has_symbol(dead_key),
    arranged.can_type_its_chains()
  claim has_table(result, arranged, stroke, dead_key, table)

  var reduced = copy arranged
  reduced.add_key(stroke, dead_key)
  spec keys = reduced.keys
  for sequence, character in table {
    invariant identical(reduced.keys, keys) and reduced.includes(arranged)
    invariant every done, made in table {
      _rest.has(done) or reduced.chains.get(spelled(dead_key, done)) == made
    }

    invariant every chain, made in reduced.chains {
      arranged.chains.get(chain) == made
        or any done, same in table { same == made and chain == spelled(dead_key, done) }
    }

    reduced.add_chain([dead_key] + sequence.map(typed => Symbol.character(typed)), character)
  }

  reduced
}

fn table_for(arranged: Keymap, layout: Layout, sequences: Sequences) -> Table {
  claim every sequence, made in result {
    sequences.includes(sequence) and layout.keymap.has_character(made)
  }

  claim is_all_needed(result, sequences, arranged) or every character: Char {
    if layout.keymap.has_character(character) {
      arranged.has_character(character) or compose_table.makes(result, character)
    }
  }

  typable = layout.keymap.sequences()
  usable = layout.compose_lines.filter(
    (sequence, character) => sequences.has(sequence) and typable.has(character)
  )
  lost = priority.rescue_order(layout.keymap, arranged, layout.listed())
  rescued = Set.of(lost.first_items(sequences.count()))
  table = compose_table.assign(sequences, usable, rescued)
  prove if lost.size > sequences.count() { is_all_needed(table, sequences, arranged) } by {
    compose_table.leaves_none_spare(sequences, table, rescued)
  }

  table
}

// Leaves the layout as it is if the target has no compose key, or there's no use for one.
pub fn add_key(take arranged: Keymap, layout: Layout, target: Target) -> Keymap {
  proved require arranged.can_type_its_chains()
  proved require invents_nothing(arranged, layout.keymap, target) and stays_within(arranged, target)
  proved require every stroke, _ in arranged.keys { not target.is_compose(stroke) }
  claim invents_nothing(result, layout.keymap, target) and stays_within(result, target)
  claim only_adds(result, old arranged, target) and result.includes(old arranged)
  claim if target.compose_key is none { identical(result, old arranged) }
  claim if keeps_what_fits(old arranged, layout.keymap, target) {
    keeps_what_fits(result, layout.keymap, target)
  }

  claim if is_full(old arranged, layout.keymap, target) { is_full(result, layout.keymap, target) }
  claim has_none_spare(result, target) or loses_nothing(result, layout.keymap)

  stroke = target.compose_stroke() else return arranged
  sequences = sequences_of(arranged, target)
  table = table_for(arranged, layout, sequences)
  proof keymap.types_its_characters(layout.keymap)
  if table.is_empty() {
    proof keymap.types_its_characters(arranged)
    prove every strokes: List<Stroke> {
      if is_sequence(arranged, target, strokes) {
        sequences.includes(characters_in(arranged, strokes))
      }
    }

    return arranged
  }

  dead_key = unused_dead_key(layout.keymap)
  reduced = with_table(arranged, stroke, dead_key, table)
  prove if has_no_free_pair(arranged, target) { has_no_free_pair(reduced, target) }
  prove every strokes: List<Stroke> {
    follows_table(reduced, arranged, target, sequences, table, strokes)
  } by {
    chains_follow_table(reduced, arranged, target, sequences, table, stroke, dead_key, strokes)
  }

  prove if is_all_needed(table, sequences, arranged) { has_none_spare(reduced, target) } by {
    needed_are_not_spare(reduced, arranged, target, sequences, table)
  }

  proof keymap.keeps_characters(arranged, reduced)
  proof keymap.keeps_symbols(arranged, reduced)
  prove every sequence, made in table { reduced.has_character(made) } by {
    prove reduced.has_symbols(spelled(dead_key, sequence))
  }

  proof keymap.types_its_characters(reduced)
  reduced
}
