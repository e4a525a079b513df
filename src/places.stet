// Chooses the free place where someone is likeliest to look for a character that has moved.
import unicode
import ./draft { Draft, has_no_free_pair, has_no_free_stroke }
import ./keymap { Chain, Stroke, Symbol }
import ./priority { Homeless, Turn }
import ./resemblance

pub data Wish {
  keys: List<Text> where it.size > 0,  // The best is first.
  old_stroke: Stroke,
  is_shifted: Bool,
  is_small_letter: Bool = false,
}

// Lists every key that has each character in turn, starting with where it's easiest to type.
fn keys_of(draft: Draft, characters: [Char]) -> List<Text> {
  characters.flat_map(character => {
    strokes = draft.reduced.keys.filter((_, symbol) => symbol == Symbol.character(character)).keys()
    strokes.sorted_by(stroke => stroke.layer.size).map(stroke => stroke.key)
  })
}

fn wish_of_character(
  draft: Draft,
  character: Char,
  lookalikes: [Char],
  old_stroke: Stroke,
) -> Wish {
  is_small_letter = unicode.is_lower(character)
  Wish {
    keys: keys_of(draft, lookalikes) + [old_stroke.key],
    old_stroke,
    is_shifted: unicode.is_upper(character) or (old_stroke.has_shift() and not is_small_letter),
    is_small_letter,
  }
}

pub fn wish_of(draft: Draft, homeless: Homeless) -> Wish {
  wish_of_character(draft, homeless.character, homeless.lookalikes, homeless.sequence[0])
}

pub fn wish_of_symbol(draft: Draft, symbol: Symbol) -> Wish {
  claim draft.source.has_symbol(symbol)

  old_stroke = draft.source.stroke_for(symbol) else panic("only the source's symbols move")
  if symbol is :character(character) {
    return wish_of_character(draft, character, resemblance.lookalikes(character), old_stroke)
  }

  // A dead key resembles the accent that it types before a space.
  lookalikes: List<Char> = match draft.source.chains.get([symbol, :character(' ')]) {
    some(accent) => [accent] + resemblance.lookalikes(accent)
    none => []
  }

  Wish {
    keys: keys_of(draft, lookalikes) + [old_stroke.key],
    old_stroke,
    is_shifted: old_stroke.has_shift(),
  }
}

fn Wish.rank(self, key: Str) -> Int { @keys.find_where(wished => wished == key) else @keys.size }

// If the target has none of the keys that were wished for, every key is as near as any other.
fn Wish.distance(self, draft: Draft, key: Str) -> Int {
  for wished in @keys {
    if draft.target.distance(wished, key) is some(distance) { return distance }
  }

  0
}

// A character waits for its closest lookalike's first key with room. If it has no lookalike on a
// key, it waits for its old key.
fn awaited_key(draft: Draft, homeless: Homeless, open_keys: Set<Text>) -> Text? {
  closest = homeless.lookalikes.first_where(each => draft.reduced.has_symbol(:character(each)))
    else return homeless.sequence[0].key
  keys_of(draft, [closest]).first_where(key => open_keys.has(key))
}

// `later` holds the characters that are still waiting, whose keys are left for them if possible.
pub fn best_stroke(draft: Draft, wish: Wish, later: [Turn]) -> Stroke? {
  claim if result is some(found) { draft.is_free(found) }
  claim if result is none {
    has_no_free_stroke(draft.reduced, draft.source, draft.target)
  }

  free = draft.free_strokes
  rivals = later.first_items(free.size)
  var demand = Map<Text, Int>()  // It's higher for a key that's wanted sooner.
  open_keys = Set.of(free.map(stroke => stroke.key))
  for turn, rival in reverse rivals {
    if awaited_key(draft, rival, open_keys) is some(key) { demand[key] = rivals.size - turn }
  }

  free.min_by(stroke => {
    takes_a_capitals_place = wish.is_small_letter and stroke.has_shift()
    key_cost =
      (wish.rank(stroke.key), demand.get(stroke.key) else 0, wish.distance(draft, stroke.key))
    layer_cost = (stroke.has_shift() != wish.is_shifted, stroke != wish.old_stroke)
    (takes_a_capitals_place, key_cost, layer_cost)
  })
}

// Finds an unused pair of a dead key and one more symbol.
pub fn best_pair(draft: Draft, homeless: Homeless) -> Chain? {
  claim if result is some(found) {
    draft.can_add_chain(found) and draft.reduced.has_symbols(found)
  }

  claim if result is none { has_no_free_pair(draft.reduced, draft.target) }

  wish = wish_of(draft, homeless)
  symbols = draft.reduced.symbols()
  var dead_keys = symbols.filter(symbol => symbol is :dead(_))
  dead_keys.sort_by(dead_key => not homeless.is_made_with(dead_key))

  var followers = symbols.map(symbol => (wish.follower_cost(draft, symbol), symbol))
  followers.sort_by(follower => follower.0)

  // A pair that meant something else in the source would be a surprise, so it's the last resort.
  var last_resort: Chain? = none
  prove every _, symbol in draft.reduced.keys { symbols.has(symbol) }
  prove every symbol in symbols {
    any entry in followers { entry.1 == symbol }
  }

  prove every symbol in symbols { symbol is :character(_) or dead_keys.has(symbol) }
  for turn, (_, follower) in followers {
    invariant last_resort is not none or every tried in followers[..turn] {
      every first in dead_keys { draft.reduced.uses_pair(first, tried.1) }
    }

    for at, dead_key in dead_keys {
      invariant last_resort is not none or every tried in followers[..turn] {
        every first in dead_keys { draft.reduced.uses_pair(first, tried.1) }
      }

      invariant last_resort is not none
        or every first in dead_keys[..at] { draft.reduced.uses_pair(first, follower) }

      pair: Chain = [dead_key, follower]
      if not draft.can_add_chain(pair) { continue }
      if draft.source.is_free(pair) { return pair }
      if last_resort is none { last_resort = pair }
    }
  }

  last_resort
}

fn Wish.follower_cost(self, draft: Draft, symbol: Symbol) -> (Bool, Int, Int, Bool, Int) {
  stroke = draft.reduced.stroke_for(symbol) else panic("followers come from the layout's keys")
  (
    symbol is :dead(_),
    @rank(stroke.key),
    @distance(draft, stroke.key),
    stroke.has_shift() != @is_shifted,
    stroke.layer.size,
  )
}

// Counts the free strokes and the unused pairs.
pub fn count_free(draft: Draft) -> Int {
  symbols = draft.reduced.symbols()
  dead_keys = symbols.filter(symbol => symbol is :dead(_))
  pairs = dead_keys.sum(dead_key => symbols.count(next => draft.can_add_chain([dead_key, next])))
  draft.free_strokes.size + pairs
}
