// A reduced layout while it's being made. It starts with all that fits, and can only gain things at
// free places. So the code that chooses those places can't displace anything, whatever it does.
import ./keymap { Chain, Keymap, Stroke, Symbol }
import ./target { Target }

spec fn is_possible(target: Target, strokes: [Stroke]) -> Bool {
  strokes.size <= target.max_strokes and every stroke in strokes { target.includes(stroke) }
}

pub spec fn has_fitting_sequence(source: Keymap, target: Target, character: Char) -> Bool {
  any strokes: List<Stroke> {
    is_possible(target, strokes) and source.meaning(strokes) == character
  }
}

// Every sequence of the source that's possible on the target types what it did before.
pub spec fn keeps_what_fits(reduced: Keymap, source: Keymap, target: Target) -> Bool {
  every strokes: List<Stroke> {
    if is_possible(target, strokes) and source.meaning(strokes) is some(character) {
      reduced.meaning(strokes) == character
    }
  }
}

pub spec fn stays_within(reduced: Keymap, target: Target) -> Bool {
  keys_fit = every stroke, symbol in reduced.keys {
    (target.includes(stroke) or target.is_compose(stroke))
      and (symbol is :character(_) or target.max_strokes > 1)
  }

  keys_fit and every chain, _ in reduced.chains { chain.size <= target.max_strokes }
}

spec fn uses_key(source: Keymap, key: Text) -> Bool {
  any used, _ in source.keys { used.key == key }
}

spec fn is_space_bar(source: Keymap, key: Text) -> Bool {
  if uses_key(source, "space") {
    key == "space"
  } else {
    source.keys.get(Stroke { layer: [], key }) == Symbol.character(' ')
  }
}

spec fn is_ordinary_key(source: Keymap, key: Text) -> Bool {
  uses_key(source, key) and not is_space_bar(source, key)
}

spec fn is_offered(source: Keymap, target: Target, stroke: Stroke) -> Bool {
  target.includes(stroke) and is_ordinary_key(source, stroke.key)
}

// It's offered, and the source has nothing on it that fits.
pub spec fn is_vacant(source: Keymap, target: Target, stroke: Stroke) -> Bool {
  is_offered(source, target, stroke) and match source.keys.get(stroke) {
    some(:character(_)) => false
    some(:dead(_)) => target.max_strokes == 1
    none => true
  }
}

spec fn is_free_stroke(reduced: Keymap, source: Keymap, target: Target, stroke: Stroke) -> Bool {
  is_offered(source, target, stroke) and not reduced.keys.has(stroke)
}

pub spec fn has_no_free_stroke(reduced: Keymap, source: Keymap, target: Target) -> Bool {
  every stroke: Stroke { not is_free_stroke(reduced, source, target, stroke) }
}

// The compose key opens no pairs.
pub spec fn has_no_free_pair(reduced: Keymap, target: Target) -> Bool {
  every start, first in reduced.keys {
    every end, second in reduced.keys {
      first is :character(_)
        or target.is_compose(start)
        or target.is_compose(end)
        or reduced.uses_pair(first, second)
    }
  }
}

pub spec fn is_full(reduced: Keymap, source: Keymap, target: Target) -> Bool {
  has_no_free_stroke(reduced, source, target) and has_no_free_pair(reduced, target)
}

pub spec fn is_from(source: Keymap, symbol: Symbol) -> Bool {
  match symbol {
    :character(character) => source.has_character(character)
    :dead(_) => source.has_symbol(symbol)
  }
}

// It has only the source's dead keys and characters, and a key gains one only on an offered stroke.
// The compose key is the exception.
pub spec fn invents_nothing(reduced: Keymap, source: Keymap, target: Target) -> Bool {
  keys_are_known = every stroke, symbol in reduced.keys {
    if target.is_compose(stroke) {
      symbol is :dead(_) and not source.has_symbol(symbol)
    } else {
      is_from(source, symbol)
        and (source.keys.get(stroke) == symbol or is_offered(source, target, stroke))
    }
  }

  keys_are_known and every _, character in reduced.chains { source.has_character(character) }
}

pub spec fn loses_nothing(reduced: Keymap, source: Keymap) -> Bool {
  every character: Char {
    if source.can_type(character) { reduced.can_type(character) }
  }
}

pub type Draft {
  pub readonly source: read Keymap,
  pub readonly target: read Target,
  pub readonly reduced: Keymap,
  pub readonly free_strokes: List<Stroke>,  // These are kept, since every turn asks for them.
}
  claim keeps_what_fits(@reduced, @source, @target)
  claim stays_within(@reduced, @target)
  claim invents_nothing(@reduced, @source, @target)
  claim @reduced.can_type_its_chains()
  claim every stroke: Stroke {
    @free_strokes.has(stroke) == is_free_stroke(@reduced, @source, @target, stroke)
  }

pub spec fn Draft.is_free(self, stroke: Stroke) -> Bool {
  is_free_stroke(@reduced, @source, @target, stroke)
}

pub spec fn Draft.extends(self, earlier: Draft) -> Bool {
  identical(@source, earlier.source)
    and identical(@target, earlier.target)
    and @reduced.includes(earlier.reduced)
}

fn key_fits(target: Target, stroke: Stroke, symbol: Symbol) -> Bool {
  target.has_stroke(stroke) and (symbol is :character(_) or target.has_dead_keys())
}

fn fitting_keys(source: Keymap, target: Target) -> Keymap {
  claim result.chains.is_empty() and stays_within(result, target) and source.includes(result)
  claim every stroke, _ in result.keys { target.has_stroke(stroke) }
  claim every stroke, symbol in source.keys {
    if key_fits(target, stroke, symbol) { result.keys.get(stroke) == symbol }
  }

  var kept = Keymap()
  for stroke, symbol in source.keys {
    invariant kept.chains.is_empty() and stays_within(kept, target) and source.includes(kept)
    invariant every done, bound in source.keys {
      if not _rest.has(done) and key_fits(target, done, bound) { kept.keys.get(done) == bound }
    }

    if key_fits(target, stroke, symbol) { kept.add_key(stroke, symbol) }
  }

  kept
}

fn chain_fits(target: Target, kept: Keymap, chain: [Symbol]) -> Bool {
  chain.size <= target.max_strokes and kept.has_symbols(chain)
}

// A key that the source doesn't use at all isn't offered, since its user's keyboard may lack it.
// Nor is the space bar, which people often press before they've let go of a modifier.
fn find_free_strokes(reduced: Keymap, source: Keymap, target: Target) -> List<Stroke> {
  claim every stroke: Stroke {
    result.has(stroke) == is_free_stroke(reduced, source, target, stroke)
  }

  var used_keys = Set.of(source.keys.map((stroke, _) => stroke.key))
  prove every used, _ in source.keys { used_keys.has(used.key) }
  if used_keys.has("space") {
    used_keys.swap_remove("space")
  } else {
    used_keys.retain(key => source.typed([Stroke { layer: [], key }]) != ' ')
  }

  prove every key: Text { used_keys.has(key) == is_ordinary_key(source, key) }

  var free = List<Stroke>()
  for at, layer in target.layers {
    invariant every stroke: Stroke {
      free.has(stroke)
        == (is_free_stroke(reduced, source, target, stroke)
          and target.layers[..at].has(stroke.layer))
    }

    for key, _ in target.keys {
      invariant every seen: Stroke {
        is_done =
          target.layers[..at].has(seen.layer) or (seen.layer == layer and not _rest.has(seen.key))
        free.has(seen) == (is_free_stroke(reduced, source, target, seen) and is_done)
      }

      stroke = Stroke { layer, key }
      if used_keys.has(key) and not reduced.keys.has(stroke) { free.push(stroke) }
    }
  }

  free
}

pub fn Draft.new(source: Keymap, target: Target) -> Draft {
  claim identical(result.source, source) and identical(result.target, target)
  claim every stroke: Stroke { result.is_free(stroke) == is_vacant(source, target, stroke) }

  var reduced = fitting_keys(source, target)
  spec kept = reduced
  proof keymap.keeps_symbols(kept, source)
  prove every stroke, _ in kept.keys { not target.is_compose(stroke) }
  for chain, character in source.chains {
    invariant every _, made in reduced.chains { source.has_character(made) }
    invariant identical(reduced.keys, kept.keys) and stays_within(reduced, target)
    invariant every done, made in source.chains {
      if not _rest.has(done) and chain_fits(target, kept, done) { reduced.chains.get(done) == made }
    }

    if chain_fits(target, reduced, chain) { reduced.add_chain(chain, character) }
  }

  Draft { source, target, free_strokes: find_free_strokes(reduced, source, target), reduced }
}

pub fn Draft.add_key(edit self, stroke: Stroke, symbol: Symbol) {
  proved require @is_free(stroke), is_from(@source, symbol)
  proved require symbol is :character(_) or @target.has_dead_keys()
  claim @extends(old self) and @reduced.has_symbol(symbol)
  claim every chain: List<Symbol> { @can_add_chain(chain) == (old self).can_add_chain(chain) }

  @reduced.add_key(stroke, symbol)
  @free_strokes.retain(other => other != stroke)
}

pub fn Draft.can_add_chain(self, chain: [Symbol]) -> Bool {
  chain.size <= @target.max_strokes and @reduced.is_free(chain)
}

pub fn Draft.add_chain(edit self, chain: Chain, character: Char) {
  proved require @can_add_chain(chain),
    @reduced.has_symbols(chain),
    @source.has_character(character)
  claim @extends(old self) and @reduced.chains.get(chain) == character
  claim identical(@reduced.keys, old @reduced.keys)

  @reduced.add_chain(chain, character)
}
