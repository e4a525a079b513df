// Carries what's known of a table of compose sequences over to the keymap that types them.
part of compose

spec fn are_sequences_of(sequences: Sequences, arranged: Keymap, target: Target) -> Bool {
  (sequences.length == 1) == (target.max_strokes == 2) and every character: Char {
    sequences.characters.has(character) == arranged.has_symbol(:character(character))
  }
}

spec fn spelled(dead_key: Symbol, sequence: [Char]) -> [Symbol] {
  [dead_key] + sequence.map(character => Symbol.character(character))
}

// `reduced` is `arranged` with a new dead key on an empty stroke, and a chain for each of the
// table's sequences.
spec fn has_table(
  reduced: Keymap,
  arranged: Keymap,
  stroke: Stroke,
  dead_key: Symbol,
  table: Table,
) -> Bool {
  dead_key is :dead(_)
    and not arranged.has_symbol(dead_key)
    and not arranged.keys.has(stroke)
    and arranged.can_type_its_chains()
    and reduced.includes(arranged)
    and reduced.keys.get(stroke) == dead_key
    and (every other, symbol in reduced.keys {
      other == stroke or arranged.keys.get(other) == symbol
    })
    and (every sequence, made in table { reduced.chains.get(spelled(dead_key, sequence)) == made })
    and every chain, made in reduced.chains {
      arranged.chains.get(chain) == made
        or any sequence, same in table { same == made and chain == spelled(dead_key, sequence) }
    }
}

// Each sequence is the only one for a character that `arranged` lacks.
spec fn is_all_needed(table: Table, sequences: Sequences, arranged: Keymap) -> Bool {
  every sequence: List<Char> {
    if sequences.includes(sequence) {
      table.get(sequence) is some(made)
        and not arranged.has_character(made)
        and every other, same in table { same != made or other == sequence }
    }
  }
}

// The characters after the first stroke. It's only meant for compose sequences.
spec fn characters_in(reduced: Keymap, strokes: [Stroke]) -> [Char] {
  strokes[min(1, strokes.size)..].map(stroke => {
    if reduced.keys.get(stroke) is some(:character(character)) { character } else { ' ' }
  })
}

// Compose sequences type what the table says, and all other sequences what they did.
spec fn follows_table(
  reduced: Keymap,
  arranged: Keymap,
  target: Target,
  sequences: Sequences,
  table: Table,
  strokes: [Stroke],
) -> Bool {
  if not is_sequence(reduced, target, strokes) {
    return reduced.meaning(strokes) == arranged.meaning(strokes)
  }

  sequence = characters_in(reduced, strokes)
  sequences.includes(sequence)
    and reduced.meaning(strokes) == table.get(sequence)
    and arranged.meaning(strokes) is none
}

proof fn chains_follow_table(
  reduced: Keymap,
  arranged: Keymap,
  target: Target,
  sequences: Sequences,
  table: Table,
  stroke: Stroke,
  dead_key: Symbol,
  strokes: List<Stroke>,
) {
  require target.is_compose(stroke), has_table(reduced, arranged, stroke, dead_key, table)
  require are_sequences_of(sequences, arranged, target),
    every sequence, _ in table { sequences.includes(sequence) }
  claim follows_table(reduced, arranged, target, sequences, table, strokes)

  if any each in strokes { not reduced.keys.has(each) } { return }
  chain = strokes.map(each => reduced.keys[each])
  if is_sequence(reduced, target, strokes) {
    sequence = characters_in(reduced, strokes)
    prove strokes[0] == stroke
    prove chain == spelled(dead_key, sequence)
    prove sequences.includes(sequence)
    prove not arranged.chains.has(chain)
    prove every other, _ in table {
      if chain == spelled(dead_key, other) { other == sequence }
    }

    prove reduced.chains.get(chain) == table.get(sequence)
  } else {
    prove every sequence, _ in table { chain != spelled(dead_key, sequence) }
    prove reduced.chains.get(chain) == arranged.chains.get(chain)
    if strokes.has(stroke) {
      prove not arranged.chains.has(chain)
    } else {
      prove every each in strokes { arranged.keys.has(each) }
      prove chain == strokes.map(each => arranged.keys[each])
    }
  }
}

proof fn needed_are_not_spare(
  reduced: Keymap,
  arranged: Keymap,
  target: Target,
  sequences: Sequences,
  table: Table,
) {
  require every strokes: List<Stroke> {
    follows_table(reduced, arranged, target, sequences, table, strokes)
  }

  require is_all_needed(table, sequences, arranged)
  claim has_none_spare(reduced, target)

  prove every strokes: List<Stroke> {
    if arranged.meaning(strokes) is some(character) { arranged.has_character(character) }
  }
}
