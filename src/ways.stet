// The ways to type a chain. `choices` has all the strokes for each of its symbols in turn, and a
// way takes one of each. Ways multiply, so there may be far too many to list, or even to try.
import ./keymap { Keymap, Stroke, Symbol }

const max_listed = 100

pub spec fn is_way(strokes: [Stroke], choices: [List<Stroke>]) -> Bool {
  strokes.size == choices.size and every at in 0..choices.size { choices[at].has(strokes[at]) }
}

pub spec fn count(choices: [List<Stroke>]) -> Int {
  claim result >= 0

  last = choices.last() else return 1
  count(choices[..choices.size - 1]) * last.size
}

pub fn are_few(choices: [List<Stroke>]) -> Bool {
  claim result == (count(choices) <= 100)

  // The count stops just past the limit, since the whole of it may not fit in an Int.
  var counted = 1
  for at, strokes in choices {
    invariant counted == min(count(choices[..at]), max_listed + 1)

    counted = min(counted * strokes.size, max_listed + 1)
  }

  counted <= max_listed
}

fn extended(starts: [List<Stroke>], choices: [Stroke]) -> List<List<Stroke>> {
  claim result.size == starts.size * choices.size
  claim every strokes in result {
    strokes.size > 0
      and starts.has(strokes[..strokes.size - 1])
      and choices.has(strokes[strokes.size - 1])
  }

  claim every start in starts {
    every stroke in choices {
      any strokes in result { strokes == start + [stroke] }
    }
  }

  starts.flat_map(start => choices.map(stroke => start + [stroke]))
}

// No symbol may be without strokes, or a count of 0 could hide many ways to type those before it.
pub fn list(choices: [List<Stroke>]) -> List<List<Stroke>> {
  proved require count(choices) <= max_listed, every strokes in choices { not strokes.is_empty() }
  claim result.size == count(choices)
  claim every strokes in result { is_way(strokes, choices) }
  claim every strokes: List<Stroke> {
    if is_way(strokes, choices) { result.has(strokes) }
  }

  var sequences: List<List<Stroke>> = [[]]
  for at, next in choices {
    // Every way to type the symbols so far is there.
    invariant every strokes: List<Stroke> {
      if is_way(strokes, choices[..at]) { sequences.has(strokes) }
    }

    longer = extended(sequences, next)
    prove every strokes: List<Stroke> {
      if is_way(strokes, choices[..at + 1]) { longer.has(strokes) }
    } by {
      prove is_way(strokes[..at], choices[..at])
    }

    sequences = longer
  }

  sequences
}

spec fn begin_alike(keymap: Keymap, first: [Stroke], second: [Stroke], size: Int) -> Bool {
  size <= first.size
    and size <= second.size
    and every at in 0..size { keymap.keys.get(first[at]) == keymap.keys.get(second[at]) }
}

// Varies `way` from `at` on, and stops at the first that doesn't type the character. Of the strokes
// that stand for the same symbol it tries only one, so it meets each of the keymap's chains at most
// once.
fn find_broken(
  keymap: Keymap,
  choices: [List<Stroke>],
  character: Char,
  edit way: List<Stroke>,
  at: Size,
) -> Bool {
  proved require is_way(way, choices), at <= choices.size
  claim is_way(way, choices) and every done in 0..at { way[done] == (old way)[done] }
  claim if result { keymap.meaning(way) != character }
  claim result or every other: List<Stroke> {
    if is_way(other, choices) and begin_alike(keymap, other, old way, at) {
      keymap.meaning(other) == character
    }
  }

  if at == choices.size { return keymap.typed(way) != character }

  var tried = Set<Symbol?>()
  for turn, stroke in choices[at] {
    invariant is_way(way, choices) and every done in 0..at { way[done] == (old way)[done] }
    invariant every done in choices[at][..turn] { tried.has(keymap.keys.get(done)) }
    invariant every other: List<Stroke> {
      if is_way(other, choices)
          and begin_alike(keymap, other, old way, at)
          and tried.has(keymap.keys.get(other[at])) {
        keymap.meaning(other) == character
      }
    }

    symbol: Symbol? = keymap.keys.get(stroke)
    if tried.has(symbol) { continue }
    tried.add(symbol)
    way[at] = stroke
    if find_broken(keymap, choices, character, edit way, at + 1) { return true }
  }

  false
}

// Says whether every way types the character, without trying them all.
pub fn all_type(keymap: Keymap, choices: [List<Stroke>], character: Char) -> Bool {
  proved require every strokes in choices { not strokes.is_empty() }
  claim result == every strokes: List<Stroke> {
    if is_way(strokes, choices) { keymap.meaning(strokes) == character }
  }

  var way = choices.map(strokes => strokes[0])
  not find_broken(keymap, choices, character, edit way, 0)
}
