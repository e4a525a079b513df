// Gives new places to the characters that don't fit, in the order that priority.rounds sets.
// Throughout, `later` has the turns still to come, whose keys are left for them if possible.
import ./draft { Draft, has_no_free_pair, has_no_free_stroke, is_full, loses_nothing }
import ./keymap { Chain, Symbol }
import ./places
import ./priority { Homeless, Round, Turn, are_from }

fn move_symbol(edit draft: Draft, symbol: Symbol, later: [Turn]) {
  proved require draft.target.has_dead_keys()
  claim draft.extends(old draft)
  claim draft.reduced.has_symbol(symbol)
  claim every chain: List<Symbol> {
    draft.can_add_chain(chain) == (old draft).can_add_chain(chain)
  }

  wish = places.wish_of_symbol(draft, symbol)
  stroke = places.best_stroke(draft, wish, later) else panic("the caller counted the free strokes")
  draft.add_key(stroke, symbol)
}

fn missing_symbols(draft: Draft, chain: Chain) -> Set<Symbol> {
  Set.of(chain.filter(symbol => not draft.reduced.has_symbol(symbol)))
}

// Adds one of the source's chains. There have to be free strokes for the symbols that it lacks.
fn bring_back(edit draft: Draft, chain: Chain, character: Char, later: [Turn]) {
  proved require draft.can_add_chain(chain), draft.source.has_character(character)
  claim draft.extends(old draft)
  claim draft.reduced.has_character(character)

  missing = missing_symbols(draft, chain)
  for symbol in missing {
    invariant every needed in chain { _rest.has(needed) or draft.reduced.has_symbol(needed) }

    move_symbol(edit draft, symbol, later)
  }

  draft.add_chain(chain, character)
}

// The search that chooses these chains isn't proved, so each is checked.
pub fn bring_back_all(edit draft: Draft, chains: Map<Char, Chain>) {
  claim draft.extends(old draft)

  for character, chain in chains {
    is_genuine = draft.source.chains.get(chain) == character and draft.source.has_symbols(chain)
    if not is_genuine or not draft.can_add_chain(chain) { panic("the search chose a bad chain") }
    bring_back(edit draft, chain, character, [])
  }
}

// Picks the character's chain that needs fewest dead keys to move, and nothing else.
fn own_chain(draft: Draft, homeless: Homeless) -> Chain? {
  claim if result is some(chain) { draft.can_add_chain(chain) }

  usable = homeless.chains.filter(chain => priority.lacks_only_dead_keys(draft, chain))
  usable.min_by(chain => (missing_symbols(draft, chain).size, chain.size))
}

// Returns false if no chain can be brought back.
fn place_by_own_chain(edit draft: Draft, homeless: Homeless, later: [Turn]) -> Bool {
  proved require draft.source.has_character(homeless.character)
  claim draft.extends(old draft)
  claim if result { draft.reduced.has_character(homeless.character) }

  chain = own_chain(draft, homeless) else return false
  if missing_symbols(draft, chain).size > draft.free_strokes.size { return false }

  bring_back(edit draft, chain, homeless.character, later)
  true
}

fn place_on_stroke(edit draft: Draft, homeless: Homeless, later: [Turn]) -> Bool {
  proved require draft.source.has_character(homeless.character)
  claim draft.extends(old draft)
  claim if result {
    draft.reduced.has_character(homeless.character)
  } else {
    has_no_free_stroke(draft.reduced, draft.source, draft.target)
  }

  stroke = places.best_stroke(draft, places.wish_of(draft, homeless), later) else return false
  draft.add_key(stroke, :character(homeless.character))
  true
}

fn place_on_pair(edit draft: Draft, homeless: Homeless) -> Bool {
  proved require draft.source.has_character(homeless.character)
  claim draft.extends(old draft)
  claim if result {
    draft.reduced.has_character(homeless.character)
  } else {
    has_no_free_pair(draft.reduced, draft.target)
  }

  pair = places.best_pair(draft, homeless) else return false
  draft.add_chain(pair, homeless.character)
  true
}

// Returns false if there's no place left.
fn place(edit draft: Draft, homeless: Homeless, later: [Turn]) -> Bool {
  proved require draft.source.has_character(homeless.character)
  claim draft.extends(old draft)
  claim if result {
    draft.reduced.has_character(homeless.character)
  } else {
    is_full(draft.reduced, draft.source, draft.target)
  }

  // A character that had a stroke of its own would rather have one again.
  if homeless.sequence.size == 1 and place_on_stroke(edit draft, homeless, later) { return true }
  place_by_own_chain(edit draft, homeless, later)
    or place_on_stroke(edit draft, homeless, later)
    or place_on_pair(edit draft, homeless)
}

// A stroke holds one character, but a dead key on it opens a pair for every symbol. So while there
// are too few places, dead keys get the free strokes before any character can use them up.
fn make_room(edit draft: Draft, needy: [Turn]) {
  claim draft.extends(old draft)

  if not draft.target.has_dead_keys() { return }

  var dead_keys = draft.source.symbols()
  dead_keys.retain(symbol => symbol is :dead(_) and not draft.reduced.has_symbol(symbol))
  dead_keys.sort_by(dead_key => -needy.count(homeless => homeless.is_made_with(dead_key)))
  for dead_key in dead_keys {
    if draft.free_strokes.is_empty() or places.count_free(draft) >= needy.size { return }
    move_symbol(edit draft, dead_key, needy)
  }
}

// A dead key that has moved should still do all that it did, even for characters that have another
// sequence. This comes last, so that it takes no place that a character needed.
fn restore_chains(edit draft: Draft) {
  claim draft.extends(old draft) and identical(draft.reduced.keys, old draft.reduced.keys)

  chains = draft.source.chains.filter(
    (chain, _) => draft.reduced.has_symbols(chain) and draft.source.has_symbols(chain)
  )
  for chain, character in chains {
    if draft.can_add_chain(chain) { draft.add_chain(chain, character) }
  }
}

spec fn are_placed(draft: Draft, turns: [Turn]) -> Bool {
  every turn in turns { draft.reduced.has_character(turn.character) }
}

// Returns the characters that got their own chains back.
fn take_early_turns(edit draft: Draft, round: Round, later: [Turn]) -> Set<Char> {
  proved require are_from(draft.source, round.early)
  claim draft.extends(old draft)
  claim every character in result { draft.reduced.has_character(character) }

  in_line = round.first_turns() + later
  var placed = Set<Char>()
  for at, turn in round.early {
    invariant draft.extends(old draft)

    spec earlier = draft.reduced
    if place_by_own_chain(edit draft, turn, in_line[at + 1..]) { placed.add(turn.character) }
    proof keymap.keeps_characters(earlier, draft.reduced)
  }

  placed
}

// Returns false if the places run out.
fn take_ordinary_turns(edit draft: Draft, turns: [Turn], later: [Turn]) -> Bool {
  proved require are_from(draft.source, turns)
  claim draft.extends(old draft)
  claim if result {
    are_placed(draft, turns)
  } else {
    is_full(draft.reduced, draft.source, draft.target)
  }

  in_line = turns + later
  for at, turn in turns {
    invariant draft.extends(old draft) and are_placed(draft, turns[..at])

    spec earlier = draft.reduced
    if not place(edit draft, turn, in_line[at + 1..]) { return false }
    proof keymap.keeps_characters(earlier, draft.reduced)
  }

  true
}

// Places one tier. Returns false if the places run out.
fn place_round(edit draft: Draft, round: Round, later: [Turn]) -> Bool {
  proved require are_from(draft.source, round.early), are_from(draft.source, round.ordinary)
  claim draft.extends(old draft)
  claim if result {
    are_placed(draft, round.ordinary)
  } else {
    is_full(draft.reduced, draft.source, draft.target)
  }

  // Room is made for one tier at a time, so that a higher one never gives up strokes to a lower.
  make_room(edit draft, round.first_turns())
  placed = take_early_turns(edit draft, round, later)
  remaining = round.ordinary.filter(turn => not placed.has(turn.character))

  spec earlier = draft.reduced
  had_room = take_ordinary_turns(edit draft, remaining, later)
  proof keymap.keeps_characters(earlier, draft.reduced)
  had_room
}

// `listed` has the required characters and then the preferred ones.
pub fn relocate(edit draft: Draft, listed: [Char]) {
  claim draft.extends(old draft)
  claim is_full(draft.reduced, draft.source, draft.target)
    or loses_nothing(draft.reduced, draft.source)

  rounds = priority.rounds(draft, listed)
  for at, round in rounds {
    invariant every done in rounds[..at] { are_placed(draft, done.ordinary) }

    spec earlier = draft.reduced
    later = rounds[at + 1..].flat_map(next => next.first_turns())
    if not place_round(edit draft, round, later) { break }
    proof keymap.keeps_characters(earlier, draft.reduced)
  }

  proof keymap.keeps_characters(old draft.reduced, draft.reduced)
  spec unrestored = draft.reduced
  restore_chains(edit draft)
  proof keymap.keeps_characters(unrestored, draft.reduced)
  proof keymap.types_its_characters(draft.source)
  proof keymap.types_its_characters(draft.reduced)
}
