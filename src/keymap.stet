// What a keyboard types. Source layouts and reduced ones share this model.

// The names of the modifiers that are held down, in alphabetical order.
pub type Layer = List<Text>

pub const plain: Layer = []
pub const shifted: Layer = ["shift"]

// One press of a key, which is named for its position and not for what it types.
pub data Stroke { layer: Layer, key: Text }

pub fn Stroke.has_shift(self) -> Bool { @layer.has("shift") }

// What a stroke stands for. A dead key types nothing, and waits for more strokes.
pub type Symbol = character(Char) | dead(Text)

// A dead key, and the symbols that follow it to make one character.
pub type Chain = List<Symbol> where it.size >= 2 and it[0] is :dead(_)

pub type Keymap {
  pub readonly keys: Map<Stroke, Symbol>,
  pub readonly chains: Map<List<Symbol>, Char>,
  unfinished: Set<List<Symbol>>,  // Every proper beginning of a chain.
  easiest: Map<Symbol, Stroke>,   // For each symbol, its stroke with the fewest modifiers.
}
  claim every symbol, stroke in @easiest { @keys.get(stroke) == symbol }
  claim every _, symbol in @keys { @easiest.has(symbol) }
  claim every chain, _ in @chains { chain.size >= 2 and chain[0] is :dead(_) }
  claim every chain, _ in @chains { not @unfinished.has(chain) }
  claim every chain, _ in @chains {
    every size in 1..chain.size { @unfinished.has(chain[..size]) }
  }
  claim every start in @unfinished {
    any chain, _ in @chains { start.size < chain.size and chain[..start.size] == start }
  }

pub fn Keymap.new() -> Keymap {
  Keymap { keys: Map(), chains: Map(), unfinished: Set(), easiest: Map() }
}

// Returns the character that appears at the last of these strokes, if nothing appears before it.
pub fn Keymap.typed(self, strokes: [Stroke]) -> Char? {
  claim result == @meaning(strokes)

  if not strokes.all(stroke => @keys.has(stroke)) { return none }
  symbols = strokes.map(stroke => @keys[stroke])
  if symbols is [:character(character)] { character } else { @chains.get(symbols) }
}

// What claims mean by typing a sequence.
pub spec fn Keymap.meaning(self, strokes: [Stroke]) -> Char? {
  if any stroke in strokes { not @keys.has(stroke) } { return none }
  if strokes.size == 1 and @keys[strokes[0]] is :character(character) { return character }
  @chains.get(strokes.map(stroke => @keys[stroke]))
}

pub spec fn Keymap.can_type(self, character: Char) -> Bool {
  any strokes: List<Stroke> { @meaning(strokes) == character }
}

// Some chain is this pair, or begins with it.
pub spec fn Keymap.uses_pair(self, first: Symbol, second: Symbol) -> Bool {
  any chain, _ in @chains { chain.size >= 2 and chain[0] == first and chain[1] == second }
}

pub spec fn Keymap.includes(self, other: Keymap) -> Bool {
  (every stroke, symbol in other.keys { @keys.get(stroke) == symbol })
    and every chain, character in other.chains { @chains.get(chain) == character }
}

// No chain is waiting for a symbol, so a new key can't bring one to life.
pub spec fn Keymap.can_type_its_chains(self) -> Bool {
  every chain, _ in @chains { @has_symbols(chain) }
}

// It's the same as `can_type`, but is easier to follow as keys and chains are added.
pub spec fn Keymap.has_character(self, character: Char) -> Bool {
  @has_symbol(:character(character))
    or any chain, made in @chains { made == character and @has_symbols(chain) }
}

pub fn Keymap.add_key(edit self, stroke: Stroke, symbol: Symbol) {
  require not @keys.has(stroke)

  @keys[stroke] = symbol
  if @easiest.get(symbol) is some(known) and known.layer.size <= stroke.layer.size { return }
  @easiest[symbol] = stroke
}

// A chain is free unless it equals, begins or continues one that's already here.
pub fn Keymap.is_free(self, chain: [Symbol]) -> Bool {
  claim if result { not @unfinished.has(chain) }
  claim if result {
    every size in 1..=chain.size { not @chains.has(chain[..size]) }
  }

  claim if chain.size == 2 { result == not @uses_pair(chain[0], chain[1]) }

  if @chains.has(chain) or @unfinished.has(chain) { return false }
  for size in 2..chain.size {
    if @chains.has(chain[..size]) { return false }
  }

  true
}

pub fn Keymap.add_chain(edit self, chain: Chain, character: Char) {
  require @is_free(chain)
  claim identical(@keys, old @keys)
  claim @chains.get(chain) == character
  claim every other: List<Symbol> {
    other == chain or @chains.get(other) == (old @chains).get(other)
  }

  prove every size in 1..chain.size { not @chains.has(chain[..size]) }
  for size in 1..chain.size {
    invariant not @unfinished.has(chain)
    invariant every other, _ in @chains { not @unfinished.has(other) }
    invariant every start: List<Symbol> {
      @unfinished.has(start)
        == ((old @unfinished).has(start)
          or (1 <= start.size < size and chain[..start.size] == start))
    }

    @unfinished.add(chain[..size])
  }

  @chains[chain] = character
}

pub fn Keymap.symbols(self) -> List<Symbol> { @easiest.keys() }

pub fn Keymap.has_symbol(self, symbol: Symbol) -> Bool { @easiest.has(symbol) }

pub fn Keymap.has_symbols(self, chain: [Symbol]) -> Bool {
  chain.all(symbol => @has_symbol(symbol))
}

pub fn Keymap.stroke_for(self, symbol: Symbol) -> read Stroke? { @easiest.get(symbol) }

// Returns none if one of the symbols isn't on any key.
pub fn Keymap.strokes_for(self, chain: [Symbol]) -> List<Stroke>? {
  if not @has_symbols(chain) { return none }
  chain.map(symbol => @easiest[symbol])
}

// Orders sequences by their length, and then by how many modifiers they need.
pub fn effort(strokes: [Stroke]) -> (Int, Int) {
  (strokes.size, strokes.sum(stroke => stroke.layer.size))
}

// Returns every character that can be typed, with the easiest way to type it.
pub fn Keymap.sequences(self) -> Map<Char, List<Stroke>> {
  claim every character, strokes in result { @meaning(strokes) == character }
  claim every strokes: List<Stroke> {
    if @meaning(strokes) is some(character) { result.has(character) }
  }

  claim every character: Char { result.has(character) == @has_character(character) }

  var found = Map<Char, List<Stroke>>()
  for symbol, stroke in @easiest {
    invariant every done, _ in @easiest {
      if not _rest.has(done) and done is :character(character) { found.has(character) }
    }

    if symbol is :character(character) { found[character] = [stroke] }
  }

  for chain, character in @chains {
    invariant every symbol, _ in @easiest {
      if symbol is :character(direct) { found.has(direct) }
    }

    invariant every done, made in @chains {
      if not _rest.has(done) and @has_symbols(done) { found.has(made) }
    }

    strokes = @strokes_for(chain) else continue
    if found.get(character) is some(known) and effort(known) <= effort(strokes) { continue }
    found[character] = strokes
  }

  found
}

pub fn Keymap.untypable(self, characters: [Char]) -> List<Char> {
  claim every character in result { characters.has(character) and not @can_type(character) }
  claim every character in characters { result.has(character) or @can_type(character) }

  sequences = @sequences()
  characters.filter(character => not sequences.has(character))
}

// Once a sequence has typed a character, no longer sequence begins with it.
pub proof fn has_one_result(keymap: Keymap, strokes: [Stroke], size: Int) {
  require 0 <= size < strokes.size
  claim keymap.meaning(strokes[..size]) is none or keymap.meaning(strokes) is none
}

pub proof fn types_its_characters(keymap: Keymap) {
  claim every character: Char {
    keymap.can_type(character) == keymap.has_character(character)
  }

  prove every symbol, stroke in keymap.easiest {
    if symbol is :character(character) { keymap.meaning([stroke]) == character }
  }

  prove every chain, made in keymap.chains {
    if keymap.has_symbols(chain) {
      keymap.meaning(chain.map(symbol => keymap.easiest[symbol])) == made
    }
  }
}

pub proof fn keeps_characters(earlier: Keymap, later: Keymap) {
  require later.includes(earlier)
  claim every character: Char {
    if earlier.has_character(character) { later.has_character(character) }
  }
}

pub proof fn keeps_symbols(earlier: Keymap, later: Keymap) {
  require later.includes(earlier)
  claim every symbol: Symbol {
    if earlier.has_symbol(symbol) { later.has_symbol(symbol) }
  }

  claim every chain: List<Symbol> {
    if earlier.has_symbols(chain) { later.has_symbols(chain) }
  }
}
