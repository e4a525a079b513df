// Which characters need a new place, and which of them choose first.
import ./draft { Draft }
import ./keymap { Chain, Keymap, Stroke, Symbol, effort }
import ./resemblance

// A recovery screen is mostly for passwords and commands, so ASCII comes before the rest.
pub type Tier = listed | ascii | other

// A character that the source can type, but not by any sequence that fits.
pub data Homeless {
  character: Char,
  tier: Tier,
  rank: Int,                  // Where it's first listed. It's the same for all that aren't.
  sequence: List<Stroke>,     // The easiest way that the source has to type it.
  chains: List<Chain>,        // Those of the source's chains that can be typed, and make it.
  can_follow_dead_key: Bool,  // It's unlisted, had no stroke, and needs only dead keys to move.
  lookalikes: List<Char>,
}

pub fn Homeless.is_made_with(self, symbol: Symbol) -> Bool {
  @chains.any(chain => chain.has(symbol))
}

fn tier_of(character: Char, is_listed: Bool) -> Tier {
  if is_listed { :listed } else if Int(character) < 128 { :ascii } else { :other }
}

// A character that's listed twice ranks where it first is.
fn ranks_in(listed: [Char]) -> Map<Char, Int> {
  var ranks = Map<Char, Int>()
  for rank, character in reverse listed { ranks[character] = rank }
  ranks
}

fn chains_by_character(source: Keymap) -> Map<Char, List<Chain>> {
  var found = Map<Char, List<Chain>>()
  for chain, character in source.chains {
    if source.has_symbols(chain) { found.get_or_insert(character, []).push(chain) }
  }

  found
}

pub fn lacks_only_dead_keys(draft: Draft, chain: Chain) -> Bool {
  draft.can_add_chain(chain)
    and chain.all(symbol => symbol is :dead(_) or draft.reduced.has_symbol(symbol))
}

// `listed` has the required characters and then the preferred ones. They come first, in that order.
pub fn queue(draft: Draft, listed: [Char]) -> List<Homeless> {
  claim every homeless in result { draft.source.has_character(homeless.character) }

  // Nothing that needs a place is left out.
  claim every character: Char {
    if draft.source.has_character(character) and not draft.reduced.has_character(character) {
      any homeless in result { homeless.character == character }
    }
  }

  ranks = ranks_in(listed)
  kept = draft.reduced.sequences()
  var source_chains = chains_by_character(draft.source)
  var waiting = List<Homeless>()
  sequences = draft.source.sequences()
  for character, sequence in sequences {
    // Each character that has been looked at is either kept or waiting.
    invariant every done, _ in sequences {
      _rest.has(done) or kept.has(done) or any homeless in waiting { homeless.character == done }
    }

    if kept.has(character) { continue }
    tier = tier_of(character, ranks.has(character))
    chains = source_chains.swap_remove(character) else []
    rank = ranks.get(character) else listed.size
    can_follow_dead_key = tier != :listed
      and sequence.size > 1
      and chains.any(chain => lacks_only_dead_keys(draft, chain))
    lookalikes = resemblance.lookalikes(character)
    waiting.push(Homeless {
      character,
      tier,
      rank,
      sequence,
      chains,
      can_follow_dead_key,
      lookalikes,
    })
  }

  put_in_order(edit waiting)
  waiting
}

// What can follow a dead key goes early, since a single stroke then brings back many characters.
// But once a tier has `tried` that, those of it that are left wait their turn.
pub fn put_in_order(edit waiting: List<Homeless>, tried: Tier? = none) {
  waiting.sort_by(homeless => {
    goes_early = homeless.can_follow_dead_key and homeless.tier != tried
    cost = (not goes_early, effort(homeless.sequence))
    (Int(homeless.tier), homeless.rank, cost, homeless.character)
  })
}

// Lists the characters that `arranged` loses, in the order that a compose key rescues them.
pub fn rescue_order(source: Keymap, arranged: Keymap, listed: [Char]) -> List<Char> {
  claim result.all_distinct(character => character)
  claim every character: Char {
    result.has(character)
      == (source.has_character(character) and not arranged.has_character(character))
  }

  ranks = ranks_in(listed)
  kept = arranged.sequences()
  sequences = source.sequences()
  sequences.keys().filter(character => not kept.has(character)).sorted_by(character => {
    tier = tier_of(character, ranks.has(character))
    (Int(tier), ranks.get(character) else listed.size, sequences[character].size, character)
  })
}
