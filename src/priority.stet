// Which characters need a new place, and which of them choose first.
import ./draft { Draft }
import ./keymap { Chain, Keymap, Stroke, Symbol, effort }
import ./resemblance

// A recovery screen is mostly for passwords and commands, so ASCII comes before the rest.
pub type Tier = listed | ascii | other

// A character that the source can type, but not by any sequence that fits.
pub data Homeless {
  character: Char,
  tier: Tier,
  rank: Int,               // Where it's first listed. It's the same for all that aren't.
  sequence: List<Stroke>,  // The easiest way that the source has to type it.
  chains: List<Chain>,     // Those of the source's chains that can be typed, and make it.
  lookalikes: List<Char>,
}

pub fn Homeless.is_made_with(self, symbol: Symbol) -> Bool {
  @chains.any(chain => chain.has(symbol))
}

// A character may have two turns, so they share what's known of it.
pub type Turn = Frozen<Homeless>

pub spec fn has_turn(turns: [Turn], character: Char) -> Bool {
  any turn in turns { turn.character == character }
}

pub spec fn are_from(source: Keymap, turns: [Turn]) -> Bool {
  every turn in turns { source.has_character(turn.character) }
}

fn tier_of(character: Char, is_listed: Bool) -> Tier {
  if is_listed { :listed } else if Int(character) < 128 { :ascii } else { :other }
}

// A character that's listed twice ranks where it first is.
fn ranks_in(listed: [Char]) -> Map<Char, Int> {
  var ranks = Map<Char, Int>()
  for rank, character in reverse listed { ranks[character] = rank }
  ranks
}

fn chains_by_character(source: Keymap) -> Map<Char, List<Chain>> {
  var found = Map<Char, List<Chain>>()
  for chain, character in source.chains {
    if source.has_symbols(chain) { found.get_or_insert(character, []).push(chain) }
  }

  found
}

pub fn lacks_only_dead_keys(draft: Draft, chain: Chain) -> Bool {
  draft.can_add_chain(chain)
    and chain.all(symbol => symbol is :dead(_) or draft.reduced.has_symbol(symbol))
}

// `listed` has the required characters and then the preferred ones. They come first, in that order.
// In the other tiers, what was easier to type comes first, and then the lower code point.
pub fn queue(draft: Draft, listed: [Char]) -> List<Turn> {
  claim are_from(draft.source, result)

  // Nothing that needs a place is left out.
  claim every character: Char {
    if draft.source.has_character(character) and not draft.reduced.has_character(character) {
      has_turn(result, character)
    }
  }

  ranks = ranks_in(listed)
  kept = draft.reduced.sequences()
  var source_chains = chains_by_character(draft.source)
  var waiting = List<Turn>()
  sequences = draft.source.sequences()
  for character, sequence in sequences {
    // Each character that has been looked at is either kept or waiting.
    invariant every done, _ in sequences {
      _rest.has(done) or kept.has(done) or has_turn(waiting, done)
    }

    if kept.has(character) { continue }
    tier = tier_of(character, ranks.has(character))
    chains = source_chains.swap_remove(character) else []
    rank = ranks.get(character) else listed.size
    lookalikes = resemblance.lookalikes(character)
    waiting.push(Frozen.of(Homeless { character, tier, rank, sequence, chains, lookalikes }))
  }

  waiting.sort_by(
    homeless => (Int(homeless.tier), homeless.rank, effort(homeless.sequence), homeless.character)
  )
  waiting
}

// One tier's turns. Each list is in the queue's order.
pub data Round {
  early: List<Turn>,     // These go first, but only to get their own chains back.
  ordinary: List<Turn>,  // Then the whole tier goes, except for those that did get one back.
}

// Lists the tier's characters in the order of their first turns.
pub fn Round.first_turns(self) -> List<Turn> {
  early = Set.of(@early.map(turn => turn.character))
  @early + @ordinary.filter(turn => not early.has(turn.character))
}

// What can follow a dead key goes early, since a single stroke then brings back many characters.
fn goes_early(draft: Draft, homeless: Homeless) -> Bool {
  homeless.tier != :listed
    and homeless.sequence.size > 1
    and homeless.chains.any(chain => lacks_only_dead_keys(draft, chain))
}

// Sets the order of all the turns, with a round for each tier that needs places.
pub fn rounds(draft: Draft, listed: [Char]) -> List<Round> {
  claim every round in result {
    are_from(draft.source, round.early) and are_from(draft.source, round.ordinary)
  }

  // Whatever needs a place has an ordinary turn.
  claim every character: Char {
    if draft.source.has_character(character) and not draft.reduced.has_character(character) {
      any round in result { has_turn(round.ordinary, character) }
    }
  }

  waiting = queue(draft, listed)
  Tier.all
    .map(tier => {
      ordinary = waiting.filter(turn => turn.tier == tier)
      Round { early: ordinary.filter(turn => goes_early(draft, turn)), ordinary }
    })
    .filter(round => not round.ordinary.is_empty())
}

// Lists the characters that `arranged` loses, in the order that a compose key rescues them.
pub fn rescue_order(source: Keymap, arranged: Keymap, listed: [Char]) -> List<Char> {
  claim result.all_distinct(character => character)
  claim every character: Char {
    result.has(character)
      == (source.has_character(character) and not arranged.has_character(character))
  }

  ranks = ranks_in(listed)
  kept = arranged.sequences()
  sequences = source.sequences()
  sequences.keys().filter(character => not kept.has(character)).sorted_by(character => {
    tier = tier_of(character, ranks.has(character))
    (Int(tier), ranks.get(character) else listed.size, sequences[character].size, character)
  })
}
