// Shares out a compose key's sequences, among a layout's lines and the characters to be rescued.
import ./resemblance

// The character that each sequence makes. A sequence here is what follows the compose key.
pub type Table = Map<List<Char>, Char>

pub type Length = Int where 1 <= it <= 2

// Every sequence of this length that these characters spell. There can be too many to list.
pub data Sequences {
  characters: Set<Char>,  // The easiest is first.
  length: Length,
}

pub spec fn Sequences.includes(self, sequence: [Char]) -> Bool {
  sequence.size == @length and every character in sequence { @characters.has(character) }
}

pub fn Sequences.has(self, sequence: [Char]) -> Bool {
  claim result == @includes(sequence)

  sequence.size == @length and sequence.all(character => @characters.has(character))
}

pub fn Sequences.count(self) -> Int {
  if @length == 1 { @characters.size } else { @characters.size * @characters.size }
}

fn Sequences.at(self, number: Int) -> List<Char> {
  require 0 <= number < @count()
  claim @includes(result)

  last = @characters.key_at(number % @characters.size)
  if @length == 1 { [last] } else { [@characters.key_at(number / @characters.size), last] }
}

// The character twice over comes first, since that's the easiest to remember.
fn Sequences.ending_in(self, last: Char) -> List<List<Char>> {
  claim every sequence in result { @includes(sequence) }

  if not @characters.has(last) { return [] }
  if @length == 1 { return [[last]] }
  @characters.keys().sorted_by(first => first != last).map(first => [first, last])
}

// Drops as few lines as will leave a sequence for each rescued character, starting from the last.
fn honored(lines: Table, rescued: Set<Char>, sequence_count: Int) -> Table {
  claim every sequence, character in result { lines.get(sequence) == character }

  var line_counts = Map<Char, Int>()
  for _, character in lines { line_counts.increment(character) }
  room = sequence_count - rescued.count(character => not line_counts.has(character))

  var kept = copy lines
  for sequence in reverse lines.keys().sorted() {
    if kept.size <= room { break }
    character = lines[sequence]
    if rescued.has(character) and line_counts[character] == 1 { continue }
    line_counts[character] -= 1
    _ = kept.swap_remove(sequence)
  }

  kept
}

fn unused_lookalike(sequences: Sequences, table: Table, character: Char) -> List<Char>? {
  claim if result is some(found) { sequences.includes(found) and not table.has(found) }

  for lookalike in resemblance.lookalikes(character) {
    for sequence in sequences.ending_in(lookalike) {
      if not table.has(sequence) { return sequence }
    }
  }

  none
}

pub spec fn makes(table: Table, character: Char) -> Bool {
  any _, made in table { made == character }
}

// Gives each rescued character a sequence, and keeps as many of the usable `lines` as it can.
pub fn assign(sequences: Sequences, lines: Table, rescued: Set<Char>) -> Table {
  require rescued.size <= sequences.count()
  claim every character in rescued { makes(result, character) }
  claim every sequence, character in result {
    lines.get(sequence) == character or (sequences.includes(sequence) and rescued.has(character))
  }

  var table = honored(lines, rescued, sequences.count())
  waiting = rescued.difference(Set.of(table.values()))

  // A character that can't have a lookalike goes last, so as not to take another's.
  var unlike = List<Char>()
  for character in waiting {
    invariant every each in unlike { rescued.has(each) }
    invariant every each in rescued { makes(table, each) or _rest.has(each) or unlike.has(each) }

    match unused_lookalike(sequences, table, character) {
      some(sequence) => table[sequence] = character
      none => unlike.push(character)
    }
  }

  var number = 0
  for turn, character in unlike {
    invariant every each in rescued { makes(table, each) or unlike[turn..].has(each) }

    while table.has(sequences.at(number)) { number += 1 }
    table[sequences.at(number)] = character
  }

  table
}

spec fn pairs(firsts: [Char], lasts: [Char]) -> [[Char]] {
  claim result.size == firsts.size * lasts.size
  claim every pair: List<Char> {
    if pair.size == 2 and firsts.has(pair[0]) and lasts.has(pair[1]) { result.has(pair) }
  }

  first = firsts.first() else return []
  lasts.map(last => [first, last]) + pairs(firsts[1..], lasts)
}

spec fn Sequences.all(self) -> [[Char]] {
  claim result.size
    == if @length == 1 { @characters.size } else { @characters.size * @characters.size }
  claim every sequence: List<Char> {
    if @includes(sequence) { result.has(sequence) }
  }

  characters = @characters.keys()
  if @length == 1 { characters.map(last => [last]) } else { pairs(characters, characters) }
}

spec fn sequence_for(table: Table, character: Char) -> [Char] {
  claim if makes(table, character) { table.get(result) == character }

  table.keys().first_where(sequence => table.get(sequence) == character) else []
}

// If the rescued are as many as the sequences, each sequence is the only one for one of them.
pub proof fn leaves_none_spare(sequences: Sequences, table: Table, rescued: Set<Char>) {
  require rescued.size == sequences.count(), every character in rescued { makes(table, character) }
  require every sequence, _ in table { sequences.includes(sequence) }
  claim every sequence: List<Char> {
    if sequences.includes(sequence) { table.get(sequence) is some(made) and rescued.has(made) }
  }

  claim every sequence, made in table {
    every other, same in table { same != made or other == sequence }
  }

  pigeonhole(rescued.keys(), character => sequence_for(table, character), sequences.all())
}
