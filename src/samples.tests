// Draws small, crowded layouts, and finds what a keymap types by trying every short sequence.
import random
import ./helpers { layout_of, target_of }
import ./inheritance { Layout }
import ./keymap { Keymap, Stroke, Symbol }
import ./target { Target }

const letters: List<Text> = ["a", "A", "e", "1", "é", "É", "ß", "ế", "ø", "à", "ê", "ä"]
const signs: List<Text> = ["@", "^", "€", "#", "U+0301", "dead:x", "dead:y", "dead:z", "--", "--"]

fn pick(edit rng: random.Rng, words: [Text]) -> Text { words[rng.below(words.size)] }

// The target lacks the key c, so its only letters are spares.
pub fn generate(seed: u32, has_stray_chains: Bool = true) -> (Layout, Target) {
  var rng = random.new(seed), text = "layers plain shift altgr fn\n"
  var used: List<Text> = ["dead:x", "dead:y"], spares = List<Text>()
  for key in ["a", "b", "c"] {
    choices = if key == "c" { spares + signs } else { letters + signs }
    cells = List.filled_by(4, _ => pick(edit rng, choices))
    text.add("key {key} {cells.join(" ")}\n")
    used.extend(cells.filter(cell => cell != "--"))
    spares.extend(cells[..2])
  }

  var chains = List<Text>()
  for _ in 0..rng.below(30) {
    var chain = pick(edit rng, ["dead:x ", "dead:y ", "dead:z "])
    for _ in 0..=rng.below(2) { chain.add("{pick(edit rng, used)} ") }
    if chains.any(other => other.starts_with(chain) or chain.starts_with(other)) { continue }
    text.add("chain {chain}-> {pick(edit rng, letters)}\n")
    chains.push(chain)
  }

  // These can't be typed in the source, but relocation may give their letters keys.
  if has_stray_chains {
    for letter in letters.filter(each => not used.has(each)) {
      text.add("chain dead:x {letter} -> ☃\nchain dead:y {letter} dead:y -> a\n")
    }
  }

  var layout = layout_of(text)
  var characters = layout.keymap.sequences().keys()
  rng.shuffle(edit characters)
  layout.required = characters.first_items(rng.below(10))
  layout.preferred = characters.last_items(rng.below(4))
  (layout, target_of("a b", 1 + rng.below(3), pick(edit rng, ["", "altgr", "alt alt+shift"])))
}

// Crowds a layout further, and gives it compose lines. The source may use the compose key.
pub fn generate_with_compose(seed: u32) -> (Layout, Target) {
  (drawn, target) = generate(seed)
  var rng = random.new(seed +% 1), layout = drawn
  for at, character in "!Ä~åÅ¹ėĖ§&ąĄ".char_list().first_items(rng.below(13)) {
    layout.keymap.add_key(Stroke { layer: ["fn"], key: "k{at}" }, :character(character))
  }

  var characters = layout.keymap.sequences().keys()
  rng.shuffle(edit characters)
  layout.required = characters.first_items(rng.below(16))
  characters.push('☃')
  for _ in 0..rng.below(200) {
    sequence = List.filled_by(1 + rng.below(2), _ => characters[rng.below(characters.size)])
    layout.compose_lines[sequence] = characters[rng.below(characters.size)]
  }

  compose_key = pick(edit rng, ["c", "menu"])
  (layout, Target { ..target, max_strokes: 2 + rng.below(2), compose_key })
}

// Adds pins, most of which are on the target's strokes. Half of the targets have a compose key.
pub fn generate_with_pins(seed: u32) -> (Layout, Target) {
  (drawn, target) = if seed % 2 == 0 { generate(seed) } else { generate_with_compose(seed) }
  var rng = random.new(seed +% 2), layout = drawn
  characters = layout.keymap.sequences().keys() + ['☃']
  layers = target.layers + [["fn"]]
  for _ in 0..rng.below(16) {
    key = pick(edit rng, ["a", "b", "a", "b", "c", "menu"])
    stroke = Stroke { layer: layers[rng.below(layers.size)], key }
    layout.pins[stroke] = characters[rng.below(characters.size)]
  }

  (layout, target)
}

// Feeds strokes to a keymap one at a time, as an input system would, and returns what appears.
fn play(keymap: Keymap, strokes: [Stroke]) -> List<Char> {
  var pending = List<Symbol>(), appeared = List<Char>()
  for stroke in strokes {
    pending.push(keymap.keys.get(stroke) else return appeared)
    made: Char? = if pending is [:character(direct)] { direct } else { keymap.chains.get(pending) }
    appeared.push(made else continue)
    pending.clear()
  }

  appeared
}

pub fn all_sequences(keymap: Keymap) -> Map<List<Stroke>, Char> {
  var found = Map<List<Stroke>, Char>()
  var unfinished: List<List<Stroke>> = [[]]
  while unfinished.pop() is some(start) {
    for stroke, _ in keymap.keys {
      strokes = start + [stroke]
      if play(keymap, strokes) is [character] {
        found[strokes] = character
      } else if strokes.size < 3 {
        unfinished.push(strokes)
      }
    }
  }

  found
}
