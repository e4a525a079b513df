// Shares out a compose key's sequences, among a layout's lines and the characters to be rescued.
import ./resemblance

// The character that each sequence makes. A sequence here is what follows the compose key.
pub type Table = Map<List<Char>, Char>

pub type Length = Int where 1 <= it <= 2

// Every sequence of this length that these characters spell. There can be too many to list.
pub data Sequences {
  characters: Set<Char>,  // The easiest is first.
  length: Length,
}

pub fn Sequences.has(self, sequence: [Char]) -> Bool {
  sequence.size == @length and sequence.all(character => @characters.has(character))
}

pub fn Sequences.count(self) -> Int {
  if @length == 1 { @characters.size } else { @characters.size * @characters.size }
}

fn Sequences.at(self, number: Int) -> List<Char> {
  require 0 <= number < @count()

  last = @characters.key_at(number % @characters.size)
  if @length == 1 { [last] } else { [@characters.key_at(number / @characters.size), last] }
}

// The character twice over comes first, since that's the easiest to remember.
fn Sequences.ending_in(self, last: Char) -> List<List<Char>> {
  if not @characters.has(last) { return [] }
  if @length == 1 { return [[last]] }
  @characters.keys().sorted_by(first => first != last).map(first => [first, last])
}

// Drops as few lines as will leave a sequence for each rescued character, starting from the last.
fn honored(lines: Table, rescued: Set<Char>, sequence_count: Int) -> Table {
  var line_counts = Map<Char, Int>()
  for _, character in lines { line_counts.increment(character) }
  room = sequence_count - rescued.count(character => not line_counts.has(character))

  var kept = copy lines
  for sequence in reverse lines.keys().sorted() {
    if kept.size <= room { break }
    character = lines[sequence]
    if rescued.has(character) and line_counts[character] == 1 { continue }
    line_counts[character] -= 1
    _ = kept.swap_remove(sequence)
  }

  kept
}

fn unused_lookalike(sequences: Sequences, table: Table, character: Char) -> List<Char>? {
  for lookalike in resemblance.lookalikes(character) {
    for sequence in sequences.ending_in(lookalike) {
      if not table.has(sequence) { return sequence }
    }
  }

  none
}

// Gives each rescued character a sequence, and keeps as many of the usable `lines` as it can.
pub fn assign(sequences: Sequences, lines: Table, rescued: Set<Char>) -> Table {
  require rescued.size <= sequences.count()

  var table = honored(lines, rescued, sequences.count())
  waiting = rescued.difference(Set.of(table.values()))

  // A character that can't have a lookalike goes last, so as not to take another's.
  var unlike = List<Char>()
  for character in waiting {
    match unused_lookalike(sequences, table, character) {
      some(sequence) => table[sequence] = character
      none => unlike.push(character)
    }
  }

  var number = 0
  for character in unlike {
    while table.has(sequences.at(number)) { number += 1 }
    table[sequences.at(number)] = character
  }

  table
}
