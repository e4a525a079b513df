// Gives new places to the characters that don't fit, in order of priority.
import ./draft { Draft }
import ./places
import ./priority

// `listed` has the required characters and then the preferred ones.
pub fn relocate(edit draft: Draft, listed: [Char]) {
  waiting = priority.queue(draft, listed)
  for turn, homeless in waiting {
    wish = places.wish_of(draft, homeless)
    stroke = places.best_stroke(draft, wish, waiting[turn + 1..]) else break
    draft.add_key(stroke, :character(homeless.character))
  }
}
