// Builds strokes, layouts and targets from text, for the tests of every module.
import ./inheritance { Layout }
import ./keymap { Stroke }
import ./layout_file
import ./notation
import ./target { Target }

// Reads strokes as the list of changes spells them, such as "altgr+6 e".
pub fn press(text: Str) -> List<Stroke> {
  text.words().map(word => match word.cut_last('+') {
    (modifiers, some(key)) => Stroke { layer: notation.parse_layer(modifiers), key }
    (_, none) => Stroke { layer: [], key: word }
  })
}

// Lists the sequences that a line of changes covers, such as the two of "b|shift+b a".
pub fn press_each(text: Str) -> List<List<Stroke>> {
  var sequences: List<List<Stroke>> = [[]]
  for word in text.words() {
    sequences = sequences.flat_map(start => word.split('|').map(stroke => start + press(stroke)))
  }

  sequences
}

// Resolves the first of these files, each of which is a name and its text.
pub fn resolve_first(files: [(Str, Str)]) -> Layout {
  parsed = Map.of(files, ((name, text)) => ("{name}", layout_file.parse(text)))
  inheritance.resolve(parsed, files[0].0)
}

pub fn layout_of(text: Str) -> Layout { resolve_first([("sample", text)]) }

// A target with one row of keys, and an altgr layer unless others are given.
pub fn target_of(keys: Str, strokes: Int, layers: Str = "altgr") -> Target {
  target.parse("layers plain shift {layers}\nstrokes {strokes}\nrow {keys}")
}

// The same, with menu as its compose key.
pub fn with_menu(keys: Str, strokes: Int, layers: Str = "altgr") -> Target {
  Target { ..target_of(keys, strokes, layers), compose_key: "menu" }
}
