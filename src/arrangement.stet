// Arranges a layout with the pins that it's given. That's always done as if the target had no
// compose key, so that such a key can only add to the result.
import ./draft { invents_nothing, is_full, keeps_what_fits, loses_nothing, stays_within }
import ./inheritance { Layout }
import ./keymap { Chain, Keymap }
import ./packing
import ./pins { Pins, honors_all_it_can, pinned_draft }
import ./relocation
import ./target { Target }

// The required characters that an arrangement leaves out.
pub data Shortage {
  unplaced: List<Char>,
  search_gave_up: Bool,  // If so, another arrangement might have had room for them.
}

pub data Arrangement { keymap: Keymap, shortage: Shortage? = none }

pub spec fn is_arranged(reduced: Keymap, source: Keymap, target: Target) -> Bool {
  bare_target = target.without_compose()
  invents_nothing(reduced, source, bare_target)
    and reduced.can_type_its_chains()
    and keeps_what_fits(reduced, source, bare_target)
    and stays_within(reduced, bare_target)
    and (is_full(reduced, source, bare_target) or loses_nothing(reduced, source))
}

// Places the pins, then `first_chains`, and then each other character in its turn.
fn arrange(layout: Layout, target: Target, pins: Pins, first_chains: Map<Char, Chain>) -> Keymap {
  proved require target.compose_key is none
  claim is_arranged(result, layout.keymap, target)
  claim honors_all_it_can(result, layout.keymap, target, pins)

  var draft = pinned_draft(layout.keymap, target, pins)
  relocation.bring_back_all(edit draft, first_chains)
  relocation.relocate(edit draft, layout.listed())
  draft.reduced
}

// How the characters are placed before any search for room.
pub fn first_attempt(layout: Layout, target: Target, pins: Pins) -> Keymap {
  arrange(layout, target.without_compose(), pins, Map())
}

// Keeps the first attempt, unless that leaves out a required character and the search finds room.
pub fn best_arrangement(layout: Layout, target: Target, pins: Pins) -> Arrangement {
  claim is_arranged(result.keymap, layout.keymap, target)
  claim honors_all_it_can(result.keymap, layout.keymap, target, pins)
  claim if result.shortage is none {
    every character in layout.required { result.keymap.can_type(character) }
  }

  claim if result.shortage is not none or layout.required.is_empty() {
    identical(result.keymap, first_attempt(layout, target, pins))
  }

  claim if result.shortage is some(shortage) {
    not shortage.unplaced.is_empty() and every character in shortage.unplaced {
      layout.required.has(character) and not result.keymap.can_type(character)
    }
  }

  first = first_attempt(layout, target, pins)
  unplaced = first.untypable(layout.required)
  if unplaced.is_empty() { return Arrangement { keymap: first } }

  bare_target = target.without_compose()
  draft = pinned_draft(layout.keymap, bare_target, pins)
  found = packing.find_chains(draft, layout.required) catch _ {
    return Arrangement { keymap: first, shortage: Shortage { unplaced, search_gave_up: true } }
  }

  chains = found else return Arrangement {
    keymap: first,
    shortage: Shortage { unplaced, search_gave_up: false },
  }

  packed = arrange(layout, bare_target, pins, chains)
  if not packed.untypable(layout.required).is_empty() { panic("the search counted the places") }
  Arrangement { keymap: packed }
}
