import random

// Each word is a sequence and then its result, as in "ssß".
fn table_of(words: Str) -> Table {
  Map.of(words.words().map(word => word.char_list()), word => {
    (copy word[..word.size - 1], word[word.size - 1])
  })
}

fn assigned(characters: Str, length: Length, lines: Str, rescued: Str) -> Table {
  sequences = Sequences { characters: Set.of(characters.char_list()), length }
  assign(sequences, table_of(lines), Set.of(rescued.char_list()))
}

test "a sequence ends in a lookalike, which is doubled for the first that asks" {
  expect assigned("aeAE", 1, "", "ęĄą") == table_of("eę AĄ aą")
  expect assigned("ae", 2, "", "ęé") == table_of("eeę aeé")
}

test "a character with no lookalike left takes what the others leave" {
  expect assigned("aebc", 1, "", "☃ąäę") == table_of("aą eę b☃ cä")
}

test "every line is honored if there's room, whoever would have liked its sequence" {
  expect assigned("aebc", 1, "a! eß bß", "ąß") == table_of("a! eß bß cą")
}

test "lines give way from the last, but not a rescued character's only one" {
  expect assigned("sS", 2, "ssß sSß SsS", "ßẞ§") == table_of("sSß SsS SSẞ ss§")
  expect assigned("abc", 1, "a! b? cß", "ß☃") == table_of("a! b☃ cß")
}

// The rest follows the rules word for word, with every sequence listed.

fn list_all(characters: [Char], length: Length) -> List<List<Char>> {
  singles: List<List<Char>> = characters.map(character => [character])
  if length == 1 { singles } else { singles.flat_map(first => singles.map(last => first + last)) }
}

fn model_honored(all: [List<Char>], take lines: Table, rescued: [Char]) -> Table {
  loop {
    results = lines.values()
    unused = all.count(sequence => not lines.has(sequence))
    if unused >= rescued.count(character => not results.has(character)) { return lines }
    may_go = lines.filter((_, made) => not rescued.has(made) or results.count(it => it == made) > 1)
    last = copy may_go.keys().sorted()[may_go.size - 1]
    _ = lines.swap_remove(last)
  }
}

test "the sequences are shared out as a model does it" (seed: u32) {
  var rng = random.new(seed), typed = "aAes ".char_list(), made = "äÄąéß§@☃a".char_list()
  rng.shuffle(edit typed)
  rng.shuffle(edit made)
  sequences = Sequences { characters: Set.of(typed.first_items(rng.below(6))), length: each(1, 2) }
  all = list_all(sequences.characters.keys(), sequences.length)
  rescued = made.first_items(rng.below(min(all.size, made.size) + 1))
  lines =
    Map.of(all.filter(_ => rng.below(4) > 0), sequence => (sequence, made[rng.below(made.size)]))
  table = assign(sequences, lines, Set.of(rescued))

  var expected = model_honored(all, lines, rescued)
  for character in rescued {
    if expected.values().has(character) { continue }
    unused = all.filter(sequence => not expected.has(sequence))
    lookalikes = resemblance.lookalikes(character)
    alike = unused.filter(sequence => lookalikes.has(sequence[sequence.size - 1]))
    chosen = try unused.first_where(sequence => table.get(sequence) == character)
    expect alike.is_empty() or alike.has(chosen)
    expected[chosen] = character
  }

  expect table == expected
}
