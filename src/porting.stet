// Ports one layout, or refuses it.
import unicode
import ./arrangement { best_arrangement, first_attempt, is_arranged }
import ./compose
import ./draft {
  has_fitting_sequence, invents_nothing, is_full, keeps_what_fits, loses_nothing, stays_within,
}
import ./inheritance { Layout }
import ./keymap { Keymap, Stroke, Symbol }
import ./notation { character_text }
import ./pinning { chosen_pins }
import ./pins { honors_all_it_can }
import ./target { Target }

pub type Refusal =
  // A plain or shifted letter or digit is on a key that the target lacks, and isn't a spare.
  | would_move(Char, Stroke)
  | not_in_source(List<Char>)  // Even the source can't type these required characters.
  | no_room(List<Char>)        // No place was left for these required characters.
  | gave_up(List<Char>)        // The same, but another arrangement might have had room for them.
  | compose_full(List<Char>)   // The compose key didn't rescue these required characters.
  | types_nothing

pub fn Refusal.reason(self) -> Text {
  match self {
    :would_move(character, stroke) =>
      "{character_text(character)} may not move, and the target lacks its key {stroke.key}"
    :not_in_source(characters) =>
      "the source can't type these required characters: {characters.map(character_text).join(" ")}"
    :no_room(characters) =>
      "no place is left for these required characters: {characters.map(character_text).join(" ")}"
    :gave_up(characters) => "gave up looking for places for these required characters: {characters.map(character_text).join(" ")}"
    :compose_full(characters) => "the compose key has no room for these required characters: {characters.map(character_text).join(" ")}"
    :types_nothing => "it would type nothing"
  }
}

fn is_anchored(character: Char, stroke: Stroke) -> Bool {
  (stroke.layer == keymap.plain or stroke.layer == keymap.shifted)
    and (unicode.is_letter(character) or unicode.is_digit(character))
}

// The character is a letter or digit, and the source has it on this plain or shifted stroke.
spec fn is_home(source: Keymap, stroke: Stroke, character: Char) -> Bool {
  (stroke.layer.is_empty() or stroke.layer == ["shift"])
    and source.keys.get(stroke) == Symbol.character(character)
    and (unicode.is_letter(character) or unicode.is_digit(character))
}

// It's a plain or shifted letter or digit, and the target lacks every one of its homes.
spec fn is_stranded(source: Keymap, target: Target, stroke: Stroke) -> Bool {
  source.keys.get(stroke) is some(:character(character))
    and is_home(source, stroke, character)
    and every home, _ in source.keys {
      if is_home(source, home, character) { not target.has_stroke(home) }
    }
}

// Passes over spares, which are plain or shifted on one of the target's keys too.
fn first_stranded(source: Keymap, target: Target) -> (Char, Stroke)? {
  claim match result {
    some((character, stroke)) =>
      is_home(source, stroke, character) and is_stranded(source, target, stroke)
    none => every stroke, _ in source.keys { not is_stranded(source, target, stroke) }
  }

  anchored = source.keys.filter(
    (stroke, symbol) => symbol is :character(character) and is_anchored(character, stroke)
  )
  staying = Set.of(anchored.filter((stroke, _) => target.has_stroke(stroke)).values())
  prove every symbol in staying {
    symbol is :character(character) and any home, _ in source.keys {
      is_home(source, home, character) and target.has_stroke(home)
    }
  }

  prove every stroke, symbol in source.keys {
    if is_stranded(source, target, stroke) { anchored.has(stroke) and not staying.has(symbol) }
  }

  for stroke, symbol in anchored {
    invariant every done, _ in anchored { _rest.has(done) or not is_stranded(source, target, done) }

    if symbol is :character(character) and not staying.has(symbol) { return (character, stroke) }
  }

  none
}

pub fn reduce(layout: Layout, target: Target) -> Keymap {
  claim if succeeds { keeps_what_fits(result, layout.keymap, target) }
  claim if succeeds { stays_within(result, target) }
  claim if succeeds { invents_nothing(result, layout.keymap, target) }

  // It's arranged as if there were no compose key, which then only adds.
  claim if succeeds {
    arranged = best_arrangement(layout, target, chosen_pins(layout, target))
    compose.only_adds(result, arranged.keymap, target)
  }

  // A pin that says what its stroke already types is honored, if the target has that stroke.
  claim if succeeds {
    every stroke, character in layout.pins {
      if target.has_stroke(stroke) and layout.keymap.meaning([stroke]) == character {
        result.meaning([stroke]) == character
      }
    }
  }

  // No pin gives way, unless the first attempt with them all leaves out a required character.
  claim if succeeds and not honors_all_it_can(result, layout.keymap, target, layout.pins) {
    first = first_attempt(layout, target, layout.pins)
    any character in layout.required { not first.can_type(character) }
  }

  // The key named space gains nothing, whatever it types, unless the target composes with it.
  claim if succeeds and target.compose_key != "space" {
    every stroke, symbol in result.keys {
      if stroke.key == "space" { layout.keymap.keys.get(stroke) == symbol }
    }
  }

  // Someone can type on it.
  claim if succeeds {
    any character: Char { result.can_type(character) }
  }

  // It types nothing that the source couldn't.
  claim if succeeds {
    every character: Char {
      if result.can_type(character) { layout.keymap.can_type(character) }
    }
  }

  // Plain and shifted letters and digits stay on every stroke that the target has.
  claim if succeeds {
    every stroke, symbol in layout.keymap.keys {
      if symbol is :character(character)
          and is_home(layout.keymap, stroke, character)
          and target.has_stroke(stroke) {
        result.meaning([stroke]) == character
      }
    }
  }

  // Each of them is still on a plain or shifted stroke where it always was.
  claim if succeeds {
    every stroke, symbol in layout.keymap.keys {
      if symbol is :character(character) and is_home(layout.keymap, stroke, character) {
        any home, _ in layout.keymap.keys {
          is_home(layout.keymap, home, character) and result.meaning([home]) == character
        }
      }
    }
  }

  // Every required character can be typed.
  claim if succeeds {
    every character in layout.required {
      any strokes: List<Stroke> { result.meaning(strokes) == character }
    }
  }

  // No character is lost while there's a free place.
  claim if succeeds and not is_full(result, layout.keymap, target) {
    loses_nothing(result, layout.keymap)
  }

  // Nor while a compose sequence is unused, or is spent on a character that can be typed another
  // way.
  claim if succeeds and not compose.has_none_spare(result, target) {
    loses_nothing(result, layout.keymap)
  }

  // A layout that needs no new place for a letter, a digit or a required character isn't refused,
  // so long as some sequence fits.
  claim succeeds
    or (every character: Char { not has_fitting_sequence(layout.keymap, target, character) })
    or (any stroke, _ in layout.keymap.keys { is_stranded(layout.keymap, target, stroke) })
    or any character in layout.required {
      not has_fitting_sequence(layout.keymap, target, character)
    }

  // A refusal's reason is true.
  claim if fails Refusal(:would_move(character, stroke)) {
    is_stranded(layout.keymap, target, stroke) and layout.keymap.meaning([stroke]) == character
  }

  claim if fails Refusal(:not_in_source(named)) {
    not named.is_empty() and every character: Char {
      named.has(character)
        == (layout.required.has(character) and not layout.keymap.can_type(character))
    }
  }

  claim if fails Refusal(:no_room(named) | :gave_up(named) | :compose_full(named)) {
    not named.is_empty() and every character in named {
      layout.required.has(character)
        and layout.keymap.can_type(character)
        and not has_fitting_sequence(layout.keymap, target, character)
    }
  }

  // Every pin had given way, and there was still no room.
  claim if fails Refusal(:no_room(_) | :gave_up(_) | :compose_full(_)) {
    pins = chosen_pins(layout, target)
    pins.is_empty() and best_arrangement(layout, target, pins).shortage is not none
  }

  // Those characters were left out of an attempt that used every place. That no other arrangement
  // would have held them is only tested.
  claim if fails Refusal(:no_room(named) | :gave_up(named)) {
    first = first_attempt(layout, target, chosen_pins(layout, target))
    target.compose_key is none
      and is_full(first, layout.keymap, target)
      and every character in named { not first.can_type(character) }
  }

  // With a compose key, they're just those that were still left out once it had no sequence spare.
  claim if fails Refusal(:compose_full(named)) {
    first = first_attempt(layout, target, chosen_pins(layout, target))
    composed = compose.add_key(first, layout, target)
    target.compose_key is not none
      and compose.has_none_spare(composed, target)
      and every character: Char {
        named.has(character)
          == (layout.required.has(character) and not composed.can_type(character))
      }
  }

  // No other reason applies, and nothing could be typed even after relocation.
  claim if fails Refusal(:types_nothing) {
    layout.required.is_empty()
      and (every stroke, _ in layout.keymap.keys { not is_stranded(layout.keymap, target, stroke) })
      and every character: Char {
        not first_attempt(layout, target, chosen_pins(layout, target)).can_type(character)
      }
  }

  if first_stranded(layout.keymap, target) is some((character, stroke)) {
    fail Refusal.would_move(character, stroke)
  }

  absent = layout.keymap.untypable(layout.required)
  if not absent.is_empty() { fail Refusal.not_in_source(absent) }

  arranged = best_arrangement(layout, target, chosen_pins(layout, target))
  spec without = arranged.keymap
  prove is_arranged(without, layout.keymap, target)
  reduced = compose.add_key(arranged.keymap, layout, target)
  proof keymap.types_its_characters(layout.keymap)
  proof keymap.types_its_characters(without)
  proof keymap.types_its_characters(reduced)
  prove every character: Char {
    if has_fitting_sequence(layout.keymap, target, character) { reduced.can_type(character) }
  }

  if arranged.shortage is some(shortage) {
    unplaced = shortage.unplaced
    prove layout.required.has(unplaced[0]) and not without.can_type(unplaced[0])
    prove is_full(without, layout.keymap, target)
    if target.compose_key is none {
      fail if shortage.search_gave_up {
        Refusal.gave_up(unplaced)
      } else {
        Refusal.no_room(unplaced)
      }
    }

    left_out = reduced.untypable(layout.required)
    prove left_out.is_empty()
      or (layout.required.has(left_out[0]) and not reduced.can_type(left_out[0]))
    if not left_out.is_empty() { fail Refusal.compose_full(left_out) }
  }

  typable = reduced.sequences()
  prove layout.required.is_empty() or typable.has(layout.required[0])
  if typable.is_empty() { fail Refusal.types_nothing }
  prove reduced.can_type(typable.key_at(0))
  prove every character: Char {
    if reduced.has_character(character) { layout.keymap.has_character(character) }
  }

  reduced
}

// A layout that's written without the compose key is written with it, and each of its sequences
// types the same. Nothing calls this, since it's only here to be proved.
pub fn compose_key_only_adds(layout: Layout, target: Target) -> ProofOnly<Bool> {
  claim succeeds and result

  bare_target = target.without_compose()
  prove identical(bare_target.without_compose(), bare_target)

  without = reduce(layout, bare_target) catch _ { return proof_only(true) }
  spec pins = chosen_pins(layout, bare_target)
  spec arranged = best_arrangement(layout, bare_target, pins)
  prove arranged.shortage is none
  prove identical(chosen_pins(layout, target), pins)
  prove identical(best_arrangement(layout, target, pins), arranged)
  prove every stroke, _ in layout.keymap.keys { not is_stranded(layout.keymap, target, stroke) }
  reduced = reduce(layout, target)
  proof_only(compose.only_adds(reduced, without, target))
}
