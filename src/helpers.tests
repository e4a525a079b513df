import ./inheritance { Layout }
import ./keymap { Stroke }
import ./layout_file
import ./notation

// Reads strokes as the list of changes spells them, such as "altgr+6 e".
pub fn press(text: Str) -> List<Stroke> {
  text.words().map(word => match word.cut_last('+') {
    (modifiers, some(key)) => Stroke { layer: notation.parse_layer(modifiers), key }
    (_, none) => Stroke { layer: [], key: word }
  })
}

// Resolves the first of these files, each of which is a name and its text.
pub fn resolve_first(files: [(Str, Str)]) -> Layout {
  parsed = Map.of(files, ((name, text)) => ("{name}", layout_file.parse(text)))
  inheritance.resolve(parsed, files[0].0)
}
