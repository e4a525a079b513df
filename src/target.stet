// What the recovery screen's input system can do.
import ./keymap { Layer, Stroke }
import ./notation { mistake }

pub data Position { row: Size, column: Size }
pub type StrokeLimit = Int where it >= 1

pub data Target {
  keys: Map<Text, Position>,
  layers: List<Layer>,
  max_strokes: StrokeLimit,  // If it's 1, there are no dead keys.
  compose_key: Text? = none,
} where compose_key is none or (compose_key is some(key) and not keys.has(key) and max_strokes > 1)

// The compose key doesn't count, since nothing of a source's can stay on it or move to it.
pub spec fn Target.includes(self, stroke: Stroke) -> Bool {
  @keys.has(stroke.key) and @layers.has(stroke.layer)
}

pub fn Target.has_stroke(self, stroke: Stroke) -> Bool {
  claim result == @includes(stroke)

  @layers.has(stroke.layer) and @keys.has(stroke.key)
}

pub fn Target.has_dead_keys(self) -> Bool { @max_strokes > 1 }

pub fn Target.compose_stroke(self) -> Stroke? {
  Stroke { layer: keymap.plain, key: try @compose_key }
}

pub spec fn Target.is_compose(self, stroke: Stroke) -> Bool {
  @compose_key == stroke.key and stroke.layer.is_empty()
}

pub fn Target.without_compose(self) -> Target { Target { ..self, compose_key: none } }

// Counts the steps along rows and columns, if the target has both keys.
pub fn Target.distance(self, first: Str, second: Str) -> Int? {
  start = try @keys.get(first)
  end = try @keys.get(second)
  (start.row - end.row).abs() + (start.column - end.column).abs()
}

fn stroke_limit(words: [Str]) -> StrokeLimit? {
  [word] = words else return none
  StrokeLimit.of(try word.to_int())
}

pub fn parse(text: Str) -> Target {
  var keys = Map<Text, Position>(), row = 0
  var layers = List<Layer>()
  var max_strokes: StrokeLimit? = none
  var compose_key: Text? = none
  notation.each_statement(text, (keyword, words) => {
    match keyword {
      "row" => {
        for column, word in words {
          key = notation.parse_name(word, "key")
          if keys.has(key) { fail mistake("the key {key} is listed twice") }
          keys[key] = Position { row, column }
        }

        row += 1
      }
      "layers" => {
        if not layers.is_empty() { fail mistake("there's already a layers line") }
        layers = notation.parse_layers(words)
        if not layers.has(keymap.plain) or not layers.has(keymap.shifted) {
          fail mistake("the layers have to include plain and shift")
        }
      }
      "strokes" => {
        if max_strokes is not none { fail mistake("there's already a strokes line") }
        max_strokes = stroke_limit(words) else fail mistake("expected a number, 1 or more")
      }
      "compose" => {
        if compose_key is not none { fail mistake("there's already a compose line") }
        [word] = words else fail mistake("expected the name of one key")
        compose_key = notation.parse_name(word, "key")
      }
      else => fail mistake("expected compose, layers, strokes or row, but found '{keyword}'")
    }
  })

  if keys.is_empty() { fail mistake("there's no row of keys") }
  if layers.is_empty() { fail mistake("there's no layers line") }
  limit = max_strokes else fail mistake("there's no strokes line")
  if compose_key is some(key) {
    if keys.has(key) { fail mistake("the compose key {key} is also in a row") }
    if limit == 1 { fail mistake("a compose key needs strokes to be 2 or more") }
  }

  Target { keys, layers, max_strokes: limit, compose_key }
}
