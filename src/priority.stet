// Which characters need a new place, and which of them choose first.
import ./draft { Draft }
import ./keymap { Stroke, effort }
import ./resemblance

// A character that the source can type, but not by any sequence that fits.
pub data Homeless {
  character: Char,
  sequence: List<Stroke>,  // The easiest way that the source has to type it.
  lookalikes: List<Char>,
}

// A recovery screen is mostly for passwords and commands, so ASCII comes before the rest.
fn tier(homeless: Homeless) -> Int {
  if Int(homeless.character) < 128 { 0 } else { 1 }
}

// `listed` has the required characters and then the preferred ones. They come first, in that order.
pub fn queue(draft: Draft, listed: [Char]) -> List<Homeless> {
  kept = draft.reduced.sequences()
  var waiting = List<Homeless>()
  for character, sequence in draft.source.sequences() {
    if kept.has(character) { continue }
    waiting.push(Homeless { character, sequence, lookalikes: resemblance.lookalikes(character) })
  }

  var ranks = Map<Char, Int>()
  for rank, character in reverse listed { ranks[character] = rank }
  waiting.sort_by(homeless => {
    rank = ranks.get(homeless.character) else listed.size
    (rank, tier(homeless), effort(homeless.sequence), homeless.character)
  })

  waiting
}
