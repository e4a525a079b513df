// Puts characters on the strokes that a layout's pins choose for them.
import ./draft { Draft }
import ./keymap { Keymap, Stroke }
import ./notation { stroke_text }
import ./target { Target }

pub type Pins = Map<Stroke, Char>

// Orders pins by code point, and then by stroke as text.
fn strokes_in_order(pins: Pins) -> List<Stroke> {
  pins.keys().sorted_by(stroke => (pins[stroke], stroke_text(stroke)))
}

// Lists, in order, the free strokes that have a pin for one of the source's characters.
pub fn open_strokes(draft: Draft, pins: Pins) -> List<Stroke> {
  if pins.is_empty() { return [] }

  free = Set.of(draft.free_strokes())
  typable = draft.source.sequences()
  strokes_in_order(pins.filter((stroke, character) => free.has(stroke) and typable.has(character)))
}

// Starts a draft with all that fits, and then the pins that it has free strokes for.
pub fn pinned_draft(source: Keymap, target: Target, pins: Pins) -> Draft {
  var draft = Draft(source, target)
  for stroke in open_strokes(draft, pins) { draft.add_key(stroke, :character(pins[stroke])) }
  draft
}

// Lists, in order, the strokes that don't type what's pinned to them.
pub fn skipped(pins: Pins, reduced: Keymap) -> List<Stroke> {
  strokes_in_order(pins.filter((stroke, character) => reduced.typed([stroke]) != character))
}
