// Combines a layout file with its ancestors.
import ./compose_table { Table }
import ./keymap { Keymap, Stroke, Symbol }
import ./layout_file { LayoutFile, Range }
import ./notation { chain_text, mistake }
import ./pins { Pins }
import ./precedence { has_parents_first, is_lineage }

// Each list has its most important character first.
pub data Layout {
  keymap: Keymap,
  required: List<Char>,
  preferred: List<Char>,  // Only those that the source can type.
  compose_lines: Table,   // These are for the target. The source doesn't type them.
  pins: Pins,             // So are these.
}

// The characters that go ahead of all others, in order.
pub fn Layout.listed(self) -> List<Char> { @required + @preferred }

spec fn has_heir(files: Map<Text, LayoutFile>, names: [Text], ancestor: Text) -> Bool {
  any heir in names { files.get(heir) is some(file) and file.parents.has(ancestor) }
}

// `path` holds the descendants that led here.
fn visit(files: Map<Text, LayoutFile>, name: Str, edit path: Set<Text>, edit order: Set<Text>) {
  proved require has_parents_first(files, order.keys())
  claim if succeeds { has_parents_first(files, order.keys()) and path == old path }
  claim if succeeds {
    order.has(name) and every done in old order { order.has(done) }
  }

  claim if succeeds and not (old order).has(name) { order.keys().last() == name }
  claim if succeeds {
    every added in order {
      (old order).has(added)
        or (not path.has(added) and (added == name or has_heir(files, order.keys(), added)))
    }
  }

  if order.has(name) { return }
  if path.has(name) {
    fail mistake("inheritance goes in a circle: {path.keys().join(" -> ")} -> {name}")
  }

  path.add(name)
  spec with_name = path
  parents = files[name].parents
  for at, parent in parents {
    invariant has_parents_first(files, order.keys()) and path == with_name
    invariant every done in old order { order.has(done) }
    invariant every done in parents[..at] { order.has(done) }
    invariant every added in order {
      (old order).has(added)
        or (not path.has(added) and (parents.has(added) or has_heir(files, order.keys(), added)))
    }

    if not files.has(parent) {
      fail mistake("{name} inherits from {parent}, which doesn't exist")
    }

    visit(files, parent, edit path, edit order)
  }

  path.swap_remove(name)
  order.add(name)
}

// Lists a layout after all of its ancestors. Each comes only once.
fn lineage(files: Map<Text, LayoutFile>, name: Str) -> List<Text> {
  claim if succeeds { result.last() == name and is_lineage(files, result) }
  claim if succeeds {
    every each in result { each == name or has_heir(files, result, each) }
  }

  var path = Set<Text>(), order = Set<Text>()
  visit(files, name, edit path, edit order)
  order.keys()
}

// For each stroke, chain, compose line or pin, lists the files that mention it.
fn rivals_by_key<K: Key + Copy + Owned, V: Copy + Owned>(
  names: [Text],
  lines: Map<Text, Map<K, V>>,
) -> Map<K, List<Text>> {
  proved require every name in names { lines.has(name) }
  claim every key: K {
    rivals = names.filter(name => lines[name].has(key))
    if rivals.is_empty() { not result.has(key) } else { result.get(key) == rivals }
  }

  var found = Map<K, List<Text>>()
  for at, name in names {
    invariant every key: K {
      rivals = names[..at].filter(done => lines[done].has(key))
      if rivals.is_empty() { not found.has(key) } else { found.get(key) == rivals }
    }

    own = lines[name]
    for key, _ in own {
      invariant every other: K {
        earlier = names[..at].filter(done => lines[done].has(other))
        if own.has(other) and not _rest.has(other) {
          found.get(other) == earlier + [name]
        } else if earlier.is_empty() {
          not found.has(other)
        } else {
          found.get(other) == earlier
        }
      }

      found.get_or_insert(key, []).push(name)
    }
  }

  found
}

// `value` is what the deciding file gives `key`, or none if no file mentions it.
spec fn is_inherited<K: Key + Copy + Owned, V: Copy + Owned + Equal>(
  files: Map<Text, LayoutFile>,
  names: [Text],
  lines: Map<Text, Map<K, V?>>,
  key: K,
  value: V?,
) -> Bool {
  rivals = names.filter(name => lines.get(name) is some(own) and own.has(key))
  if rivals.is_empty() { return value is none }
  is_lineage(files, names)
    and precedence.author(files, names, rivals) is some(author)
    and lines.get(author) is some(own)
    and own.has(key)
    and value == own[key]
}

// `lines` has the strokes, the chains, the compose lines or the pins of each file in `names`.
fn combine<K: Key + Copy + Owned, V: Copy + Owned + Equal>(
  files: Map<Text, LayoutFile>,
  names: [Text],
  lines: Map<Text, Map<K, V?>>,
) -> Map<K, V> {
  proved require is_lineage(files, names), every name in names { lines.has(name) }
  claim every key: K { is_inherited(files, names, lines, key, result.get(key)) }

  // Most entries come from the same few files, so each set of rivals is only judged once.
  var authors = Map<List<Text>, Text?>(), combined = Map<K, V>()
  contests = rivals_by_key(names, lines)
  for key, rivals in contests {
    invariant every judged, winner in authors { winner == precedence.author(files, names, judged) }
    invariant every other: K {
      if _rest.has(other) {
        not combined.has(other)
      } else {
        is_inherited(files, names, lines, other, combined.get(other))
      }
    }

    if not authors.has(rivals) { authors[rivals] = precedence.author(files, names, rivals) }
    author = authors[rivals] else panic("a layout inherits what an ancestor mentions")
    if lines[author][key] is some(value) { combined[key] = value }
  }

  combined
}

fn unambiguous_keymap(keys: Map<Stroke, Symbol>, chains: Map<List<Symbol>, Char>) -> Keymap {
  claim if succeeds {
    every stroke: Stroke { result.keys.get(stroke) == keys.get(stroke) }
  }

  claim if succeeds {
    every chain: List<Symbol> {
      result.chains.get(chain) == if result.has_symbols(chain) { chains.get(chain) } else { none }
    }
  }

  for chain, _ in chains {
    for size in 2..chain.size {
      if chains.has(chain[..size]) {
        fail mistake(
          "{chain_text(chain[..size])} types a character, but also begins {chain_text(chain)}"
        )
      }
    }
  }

  var combined = Keymap()
  for stroke, symbol in keys {
    invariant every other: Stroke {
      combined.keys.get(other) == if _rest.has(other) { none } else { keys.get(other) }
    }

    combined.add_key(stroke, symbol)
  }

  spec keyed = combined
  for chain, character in chains {
    invariant every other: List<Symbol> { combined.has_symbols(other) == keyed.has_symbols(other) }
    invariant every other: List<Symbol> {
      combined.chains.get(other)
        == if keyed.has_symbols(other) and not _rest.has(other) { chains.get(other) } else { none }
    }

    if combined.has_symbols(chain) { combined.add_chain(chain, character) }
  }

  combined
}

fn key_lines(files: Map<Text, LayoutFile>, names: [Text]) -> Map<Text, Map<Stroke, Symbol?>> {
  claim every name in names { result.get(name) == files[name].keys }

  Map.of(names, name => (name, files[name].keys))
}

fn chain_lines(files: Map<Text, LayoutFile>, names: [Text]) -> Map<Text, Map<List<Symbol>, Char?>> {
  claim every name in names { result.get(name) == files[name].chains }

  Map.of(names, name => (name, files[name].chains))
}

fn compose_lines(files: Map<Text, LayoutFile>, names: [Text]) -> Map<Text, Map<List<Char>, Char?>> {
  claim every name in names { result.get(name) == files[name].compose_lines }

  Map.of(names, name => (name, files[name].compose_lines))
}

fn pin_lines(files: Map<Text, LayoutFile>, names: [Text]) -> Map<Text, Map<Stroke, Char?>> {
  claim every name in names { result.get(name) == files[name].pins }

  Map.of(names, name => (name, files[name].pins))
}

// Lists the characters of each range in turn that can be typed, without going through the others.
fn typable_in(ranges: [Range], keymap: Keymap) -> List<Char> {
  claim result.all_distinct(character => character)
  claim every character in result { keymap.has_character(character) }

  if ranges.is_empty() { return [] }

  typable = keymap.sequences().keys().sorted()
  var found = Set<Char>()
  for range in ranges {
    start = typable.partition_point(character => character < range.first)
    end = typable.partition_point(character => character <= range.last)
    found.extend(typable[start..end])
  }

  found.keys()
}

pub fn resolve(files: Map<Text, LayoutFile>, name: Str) -> Layout {
  require files.has(name)

  // A stroke does what the file that decides it says.
  claim if succeeds {
    names = lineage(files, name)
    lines = key_lines(files, names)
    every stroke: Stroke {
      is_inherited(files, names, lines, stroke, result.keymap.keys.get(stroke))
    }
  }

  // The same goes for a chain, except that it's ignored if one of its symbols is on no key.
  claim if succeeds {
    names = lineage(files, name)
    lines = chain_lines(files, names)
    every chain: List<Symbol> {
      made = result.keymap.chains.get(chain)
      if result.keymap.has_symbols(chain) {
        is_inherited(files, names, lines, chain, made)
      } else {
        made is none
      }
    }
  }

  // And for a compose line, whether or not it can be used.
  claim if succeeds {
    names = lineage(files, name)
    lines = compose_lines(files, names)
    every sequence: List<Char> {
      is_inherited(files, names, lines, sequence, result.compose_lines.get(sequence))
    }
  }

  // And for a pin, whether or not it can be honored.
  claim if succeeds {
    names = lineage(files, name)
    lines = pin_lines(files, names)
    every stroke: Stroke {
      is_inherited(files, names, lines, stroke, result.pins.get(stroke))
    }
  }

  // It requires just what it or any ancestor does.
  claim if succeeds {
    every character: Char {
      result.required.has(character)
        == any ancestor in lineage(files, name) { files[ancestor].required.has(character) }
    }
  }

  // It prefers only what it can type, so no work on that list grows with the width of a range.
  claim if succeeds {
    result.preferred.all_distinct(character => character)
      and every character in result.preferred { result.keymap.has_character(character) }
  }

  names = lineage(files, name)
  keys = combine(files, names, key_lines(files, names))
  chains = combine(files, names, chain_lines(files, names))

  var required = Set<Char>(), preferred = List<Range>()
  for at, ancestor in reverse names {
    invariant every character: Char {
      required.has(character) == any done in names[at..] { files[done].required.has(character) }
    }

    required.extend(files[ancestor].required)
    preferred.extend(files[ancestor].preferred)
  }

  keymap = unambiguous_keymap(keys, chains)
  Layout {
    preferred: typable_in(preferred, keymap),
    keymap,
    required: required.keys(),
    compose_lines: combine(files, names, compose_lines(files, names)),
    pins: combine(files, names, pin_lines(files, names)),
  }
}
