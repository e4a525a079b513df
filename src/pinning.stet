// Chooses which of a layout's pins stay, and which give way to its required characters.
import ./arrangement { best_arrangement, first_attempt }
import ./compose
import ./draft { Draft }
import ./inheritance { Layout }
import ./keymap { Stroke }
import ./packing
import ./pins { Pins, open_strokes, pinned_draft }
import ./target { Target }

// Returns the pins to arrange the layout with.
pub fn chosen_pins(layout: Layout, target: Target) -> Pins {
  claim result.is_empty()
    or layout.required.is_empty()
    or has_room_with_compose(layout, target, result)
  claim identical(result, layout.pins) or any character in layout.required {
    not first_attempt(layout, target, layout.pins).can_type(character)
  }

  if layout.pins.is_empty() or layout.required.is_empty() { return layout.pins }
  if has_room_without_compose(layout, target, layout.pins) { return layout.pins }

  // A compose key makes room for pins only if the layout would be refused without it, since it
  // mustn't change what any other sequence types. So the first choice can't even see that key.
  bare_target = target.without_compose()
  strokes = open_strokes(Draft(layout.keymap, bare_target), layout.pins)
  if choose_without_compose(layout, bare_target, strokes) is some(kept) { return kept }
  if choose_with_compose(layout, target, strokes) is some(kept) { return kept }

  // No choice left room, so the layout will be refused as it would be with no pins.
  Map()
}

// Each `choose_` function returns pins that leave room, or none if it finds no such choice.
// `strokes` has, in order, the pins that can give way.

fn choose_without_compose(layout: Layout, target: Target, strokes: [Stroke]) -> Pins? {
  claim if result is some(kept) { has_room_without_compose(layout, target, kept) }

  var kept: Pins = Map()
  if not has_room_without_compose(layout, target, kept) { return none }
  keep_in_order(layout.pins, strokes, edit kept, tried => {
    counts_room_without_compose(layout, target, tried)
  })

  if not has_room_without_compose(layout, target, kept) { panic("the search counted the places") }
  kept
}

// A pinned character opens compose sequences, so several pins may leave room where fewer don't.
// That's why keeping no pin isn't tried first.
fn choose_with_compose(layout: Layout, target: Target, strokes: [Stroke]) -> Pins? {
  claim if result is some(kept) { has_room_with_compose(layout, target, kept) }

  if target.compose_key is none { return none }
  if choose_among(layout, target, layout.pins, strokes) is some(kept) { return kept }

  no_pins: Pins = Map()
  if has_room_with_compose(layout, target, no_pins) { return no_pins }
  choose_by_chance(layout, target, strokes)
}

// Tries all of `pins` with the compose key, then all but one, and then takes them in order.
fn choose_among(layout: Layout, target: Target, pins: Pins, strokes: [Stroke]) -> Pins? {
  claim if result is some(kept) { has_room_with_compose(layout, target, kept) }

  if has_room_with_compose(layout, target, pins) { return pins }
  for stroke in reverse strokes {
    others = all_but(pins, stroke)
    if has_room_with_compose(layout, target, others) { return others }
  }

  var kept: Pins = Map()
  keep_in_order(pins, strokes, edit kept, tried => has_room_with_compose(layout, target, tried))
  if kept.is_empty() { none } else { kept }
}

// The last resort before a refusal. A pin that gives way may be honored anyway, if its character
// lands on its stroke. So all the pins but one can be honored though they leave no room together.
fn choose_by_chance(layout: Layout, target: Target, strokes: [Stroke]) -> Pins? {
  claim if result is some(kept) { has_room_with_compose(layout, target, kept) }

  // This is slow, so it's only tried if it could help. Only required characters get strokes
  // here, and such a pin can only cost room by changing which long chains come back.
  required = Set.of(layout.required)
  if not strokes.any(stroke => required.has(layout.pins[stroke])) { return none }
  has_long_chain = layout.keymap.chains.any(
    (chain, character) => 2 < chain.size <= target.max_strokes and required.has(character)
  )
  if not has_long_chain { return none }

  for stroke in reverse strokes {
    others = strokes.filter(other => other != stroke)
    kept = choose_among(layout, target, all_but(layout.pins, stroke), others) else continue
    arranged = best_arrangement(layout, target, kept).keymap
    if others.all(other => arranged.typed([other]) == layout.pins[other]) { return kept }
  }

  none
}

// Keeps the pin on each of `strokes` in turn, if there's room with it and those kept before it.
// Each try goes over the whole layout, so it takes many pins at once where it can.
fn keep_in_order(pins: Pins, strokes: [Stroke], edit kept: Pins, has_room: fn(Pins) -> Bool) {
  claim identical(kept, old kept) or has_room(kept)

  var tried = copy kept
  for stroke in strokes { tried[stroke] = pins[stroke] }
  if has_room(tried) {
    kept = tried
  } else if strokes.size > 1 {
    keep_in_order(pins, strokes[..strokes.size / 2], edit kept, has_room)
    keep_in_order(pins, strokes[strokes.size / 2..], edit kept, has_room)
  }
}

fn all_but(pins: Pins, left_out: Stroke) -> Pins { pins.filter((stroke, _) => stroke != left_out) }

// Says whether every required character gets a place, if these pins go first.
fn has_room_without_compose(layout: Layout, target: Target, pins: Pins) -> Bool {
  claim result or any character in layout.required {
    not first_attempt(layout, target, pins).can_type(character)
  }

  best_arrangement(layout, target, pins).shortage is none
}

// Gives the same answer sooner, where it can count the places and not arrange the layout.
fn counts_room_without_compose(layout: Layout, target: Target, pins: Pins) -> Bool {
  packing.counts_enough_places(pinned_draft(layout.keymap, target, pins), layout.required) catch _ {
    has_room_without_compose(layout, target, pins)
  }
}

// Says whether every required character gets a place or is rescued, if these pins go first.
fn has_room_with_compose(layout: Layout, target: Target, pins: Pins) -> Bool {
  claim result or not has_room_without_compose(layout, target, pins)

  arranged = best_arrangement(layout, target, pins)
  arranged.shortage is none
    or compose.add_key(arranged.keymap, layout, target).untypable(layout.required).is_empty()
}
