// Combines a layout file with its ancestors.
import ./keymap { Keymap, Stroke, Symbol }
import ./layout_file { LayoutFile }
import ./notation { chain_text, mistake }

// Each list has its most important character first.
pub data Layout { keymap: Keymap, required: List<Char>, preferred: List<Char> }

spec fn has_parents_first(files: Map<Text, LayoutFile>, names: [Text]) -> Bool {
  every at, name in names {
    files.get(name) is some(file) and every parent in file.parents { names[..at].has(parent) }
  }
}

spec fn has_heir(files: Map<Text, LayoutFile>, names: [Text], ancestor: Text) -> Bool {
  any heir in names { files.get(heir) is some(file) and file.parents.has(ancestor) }
}

// `path` holds the descendants that led here.
fn visit(files: Map<Text, LayoutFile>, name: Str, edit path: Set<Text>, edit order: Set<Text>) {
  proved require has_parents_first(files, order.keys())
  claim if succeeds { has_parents_first(files, order.keys()) and path == old path }
  claim if succeeds {
    order.has(name) and every done in old order { order.has(done) }
  }

  claim if succeeds and not (old order).has(name) { order.keys().last() == name }
  claim if succeeds {
    every added in order {
      (old order).has(added)
        or (not path.has(added) and (added == name or has_heir(files, order.keys(), added)))
    }
  }

  if order.has(name) { return }
  if path.has(name) {
    fail mistake("inheritance goes in a circle: {path.keys().join(" -> ")} -> {name}")
  }

  path.add(name)
  spec with_name = path
  parents = files[name].parents
  for at, parent in parents {
    invariant has_parents_first(files, order.keys()) and path == with_name
    invariant every done in old order { order.has(done) }
    invariant every done in parents[..at] { order.has(done) }
    invariant every added in order {
      (old order).has(added)
        or (not path.has(added) and (parents.has(added) or has_heir(files, order.keys(), added)))
    }

    if not files.has(parent) {
      fail mistake("{name} inherits from {parent}, which doesn't exist")
    }

    visit(files, parent, edit path, edit order)
  }

  path.swap_remove(name)
  order.add(name)
}

// Lists a layout after all of its ancestors. Each comes only once, so that a grandparent that two
// parents share doesn't undo what the first of them changed.
fn lineage(files: Map<Text, LayoutFile>, name: Str) -> List<Text> {
  claim if succeeds { result.last() == name and has_parents_first(files, result) }
  claim if succeeds {
    every at, each in result { not result[..at].has(each) }
  }

  claim if succeeds {
    every each in result { each == name or has_heir(files, result, each) }
  }

  var path = Set<Text>(), order = Set<Text>()
  visit(files, name, edit path, edit order)
  order.keys()
}

fn overlay<K: Key + Copy + Owned, V: Copy + Owned>(edit inherited: Map<K, V>, changes: Map<K, V?>) {
  claim every key: K {
    inherited.get(key) == if changes.has(key) { changes[key] } else { (old inherited).get(key) }
  }

  for key, change in changes {
    invariant every other: K {
      inherited.get(other)
        == if changes.has(other) and not _rest.has(other) {
          changes[other]
        } else {
          (old inherited).get(other)
        }
    }

    if change is some(value) { inherited[key] = value } else { inherited.swap_remove(key) }
  }
}

fn unambiguous_keymap(keys: Map<Stroke, Symbol>, chains: Map<List<Symbol>, Char>) -> Keymap {
  claim if succeeds {
    every stroke: Stroke { result.keys.get(stroke) == keys.get(stroke) }
  }

  claim if succeeds {
    every chain: List<Symbol> {
      result.chains.get(chain) == if result.has_symbols(chain) { chains.get(chain) } else { none }
    }
  }

  for chain, _ in chains {
    for size in 2..chain.size {
      if chains.has(chain[..size]) {
        fail mistake(
          "{chain_text(chain[..size])} types a character, but also begins {chain_text(chain)}"
        )
      }
    }
  }

  var combined = Keymap()
  for stroke, symbol in keys {
    invariant every other: Stroke {
      combined.keys.get(other) == if _rest.has(other) { none } else { keys.get(other) }
    }

    combined.add_key(stroke, symbol)
  }

  spec keyed = combined
  for chain, character in chains {
    invariant every other: List<Symbol> { combined.has_symbols(other) == keyed.has_symbols(other) }
    invariant every other: List<Symbol> {
      combined.chains.get(other)
        == if keyed.has_symbols(other) and not _rest.has(other) { chains.get(other) } else { none }
    }

    if combined.has_symbols(chain) { combined.add_chain(chain, character) }
  }

  combined
}

// What the last of the named files that mentions this stroke gives it.
spec fn latest_symbol(files: Map<Text, LayoutFile>, names: [Text], stroke: Stroke) -> Symbol? {
  name = names.last() else return none
  if files.get(name) is some(file) and file.keys.has(stroke) { return file.keys[stroke] }
  latest_symbol(files, names[..names.size - 1], stroke)
}

spec fn latest_result(files: Map<Text, LayoutFile>, names: [Text], chain: List<Symbol>) -> Char? {
  name = names.last() else return none
  if files.get(name) is some(file) and file.chains.has(chain) { return file.chains[chain] }
  latest_result(files, names[..names.size - 1], chain)
}

pub fn resolve(files: Map<Text, LayoutFile>, name: Str) -> Layout {
  require files.has(name)

  // The last file in the lineage that mentions a stroke decides what it does.
  claim if succeeds {
    every stroke: Stroke {
      result.keymap.keys.get(stroke) == latest_symbol(files, lineage(files, name), stroke)
    }
  }

  // The same goes for a chain, except that it's ignored if one of its symbols is on no key.
  claim if succeeds {
    every chain: List<Symbol> {
      latest = latest_result(files, lineage(files, name), chain)
      result.keymap.chains.get(chain)
        == if result.keymap.has_symbols(chain) { latest } else { none }
    }
  }

  // It requires just what it or any ancestor does.
  claim if succeeds {
    every character: Char {
      result.required.has(character)
        == any ancestor in lineage(files, name) { files[ancestor].required.has(character) }
    }
  }

  names = lineage(files, name)
  var keys = Map<Stroke, Symbol>(), chains = Map<List<Symbol>, Char>()
  for at, ancestor in names {
    invariant every stroke: Stroke {
      keys.get(stroke) == latest_symbol(files, names[..at], stroke)
    }

    invariant every chain: List<Symbol> {
      chains.get(chain) == latest_result(files, names[..at], chain)
    }

    overlay(edit keys, files[ancestor].keys)
    overlay(edit chains, files[ancestor].chains)
  }

  var required = Set<Char>(), preferred = Set<Char>()
  for at, ancestor in reverse names {
    invariant every character: Char {
      required.has(character) == any done in names[at..] { files[done].required.has(character) }
    }

    required.extend(files[ancestor].required)
    preferred.extend(files[ancestor].preferred)
  }

  Layout {
    keymap: unambiguous_keymap(keys, chains),
    required: required.keys(),
    preferred: preferred.keys(),
  }
}
