// Puts characters on the strokes that a layout's pins choose for them.
import ./draft { Draft, is_vacant }
import ./keymap { Keymap, Stroke, Symbol }
import ./notation { stroke_text }
import ./target { Target }

pub type Pins = Map<Stroke, Char>

// Orders pins by code point, and then by stroke as text.
fn strokes_in_order(pins: Pins) -> List<Stroke> {
  claim result.all_distinct(stroke => stroke)
  claim every stroke: Stroke { result.has(stroke) == pins.has(stroke) }

  pins.keys().sorted_by(stroke => (pins[stroke], stroke_text(stroke)))
}

// Lists, in order, the free strokes that have a pin for one of the source's characters.
pub fn open_strokes(draft: Draft, pins: Pins) -> List<Stroke> {
  claim result.all_distinct(stroke => stroke)
  claim every stroke: Stroke {
    result.has(stroke)
      == (draft.is_free(stroke)
        and pins.get(stroke) is some(character)
        and draft.source.has_character(character))
  }

  if pins.is_empty() { return [] }

  free = Set.of(draft.free_strokes)
  typable = draft.source.sequences()
  strokes_in_order(pins.filter((stroke, character) => free.has(stroke) and typable.has(character)))
}

// It has each pin that's on a vacant stroke, and is for one of the source's characters.
pub spec fn honors_all_it_can(reduced: Keymap, source: Keymap, target: Target, pins: Pins) -> Bool {
  every stroke, character in pins {
    if is_vacant(source, target, stroke) and source.has_character(character) {
      reduced.keys.get(stroke) == Symbol.character(character)
    }
  }
}

// Starts a draft with all that fits, and then the pins that it has free strokes for.
pub fn pinned_draft(source: Keymap, target: Target, pins: Pins) -> Draft {
  claim identical(result.source, source) and identical(result.target, target)
  claim honors_all_it_can(result.reduced, source, target, pins)
  claim if pins.is_empty() { identical(result.reduced, Draft(source, target).reduced) }

  var draft = Draft(source, target)
  strokes = open_strokes(draft, pins)
  for at, stroke in strokes {
    invariant every later in strokes[at..] { draft.is_free(later) }
    invariant every done in strokes[..at] {
      draft.reduced.keys.get(done) == Symbol.character(pins[done])
    }

    draft.add_key(stroke, :character(pins[stroke]))
  }

  draft
}

// Lists, in order, the strokes that don't type what's pinned to them.
pub fn skipped_strokes(pins: Pins, reduced: Keymap) -> List<Stroke> {
  // Each pin either types its character or is listed, never both.
  claim every stroke, character in pins {
    (reduced.meaning([stroke]) == character) != result.has(stroke)
  }

  claim result.all_distinct(stroke => stroke) and every stroke in result { pins.has(stroke) }

  strokes_in_order(pins.filter((stroke, character) => reduced.typed([stroke]) != character))
}
