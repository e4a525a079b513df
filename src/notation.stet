// How lines, strokes and symbols are spelled, in every file that the program reads or writes.
import unicode
import ./keymap { Layer, Stroke, Symbol }

// Something wrong in an input file. It has no line if it's about the file as a whole.
pub data Mistake { message: Text, line: Int? = none }

pub fn mistake(message: Str) -> Mistake { Mistake { message } }

pub fn Mistake.in_file(self, file: Str) -> Text {
  if @line is some(line) { "{file}:{line}: {@message}" } else { "{file}: {@message}" }
}

// Passes on each line's first word and its other words, and adds the line's number to a mistake.
// Only a whole line can be a comment, since # is also a character that keys type.
pub fn each_statement(text: Str, handle: fn(Str, [Str]) fails Mistake) {
  unix_text = text.trim_prefix("\u{feff}").replace("\r\n", "\n").replace("\r", "\n")
  for index, line in unix_text.lines() {
    words = line.words().list()
    if words.is_empty() or words[0].starts_with("#") { continue }
    handle(words[0], words[1..]) catch e { fail Mistake { ..e, line: index + 1 } }
  }
}

pub fn parse_name(word: Str, kind: Str) -> Text {
  if word.is_empty() or not word.bytes.all(byte => byte is 'a'..='z' | '0'..='9' | '_') {
    fail mistake("'{word}' can't name a {kind}: use a to z, 0 to 9 and _")
  }

  word
}

pub fn parse_layer(word: Str) -> Layer {
  if word == "plain" { return keymap.plain }
  var modifiers = List<Text>()
  for name in word.split('+') {
    if name == "plain" or modifiers.has(name) { fail mistake("'{word}' isn't a layer") }
    modifiers.push(parse_name(name, "modifier"))
  }

  modifiers.sorted()
}

pub fn parse_layers(words: [Str]) -> List<Layer> {
  if words.is_empty() { fail mistake("expected at least one layer") }
  var layers = List<Layer>()
  for word in words {
    layer = parse_layer(word)
    if layers.has(layer) { fail mistake("the layer {word} is listed twice") }
    layers.push(layer)
  }

  layers
}

pub fn parse_stroke(word: Str) -> Stroke {
  match word.cut_last('+') {
    (layer, some(key)) => Stroke { layer: parse_layer(layer), key: parse_name(key, "key") }
    (_, none) => Stroke { layer: keymap.plain, key: parse_name(word, "key") }
  }
}

fn code_point(word: Str) -> Char? {
  digits = try word.strip_prefix("U+")
  Char.of(try u32.of(try digits.parse_digits(16)))
}

pub fn parse_character(word: Str) -> Char {
  if word == "space" { return ' ' }
  if word.char_list() is [character] { return character }
  code_point(word) else fail mistake("'{word}' isn't one character, or a code such as U+00E9")
}

pub fn parse_symbol(word: Str) -> Symbol {
  if word.strip_prefix("dead:") is some(name) { return :dead(parse_name(name, "dead key")) }
  :character(parse_character(word))
}

// A character that would be invisible, or would join its neighbor, is written as its code.
pub fn character_text(character: Char) -> Text {
  if character == ' ' { return "space" }
  stands_alone = unicode.is_printable(character)
    and not unicode.is_default_ignorable(character)
    and unicode.category(character) is not :nonspacing_mark | :spacing_mark | :enclosing_mark
  if stands_alone { "{character}" } else { "U+{Int(character).hex(4).upper_ascii()}" }
}

pub fn symbol_text(symbol: Symbol) -> Text {
  match symbol {
    :character(character) => character_text(character)
    :dead(name) => "dead:{name}"
  }
}

pub fn chain_text(chain: [Symbol]) -> Text { chain.map(symbol_text).join(" ") }

pub fn layer_text(layer: Layer) -> Text {
  if layer.is_empty() { "plain" } else { layer.join("+") }
}

pub fn stroke_text(stroke: Stroke) -> Text {
  if stroke.layer.is_empty() { stroke.key } else { "{layer_text(stroke.layer)}+{stroke.key}" }
}

pub fn sequence_text(strokes: [Stroke]) -> Text { strokes.map(stroke_text).join(" ") }

// Spells a sequence in which each step may be any of several strokes.
pub fn choices_text(choices: [List<Stroke>]) -> Text {
  choices.map(strokes => strokes.map(stroke_text).sorted().join("|")).join(" ")
}
