// Combines a layout file with its ancestors.
import ./keymap { Keymap, Stroke, Symbol }
import ./layout_file { LayoutFile }
import ./notation { chain_text, mistake }

// Each list has its most important character first.
pub data Layout { keymap: Keymap, required: List<Char>, preferred: List<Char> }

// `path` holds the descendants that led here.
fn visit(files: Map<Text, LayoutFile>, name: Str, edit path: Set<Text>, edit order: Set<Text>) {
  if order.has(name) { return }
  if path.has(name) {
    fail mistake("inheritance goes in a circle: {path.keys().join(" -> ")} -> {name}")
  }

  path.add(name)
  for parent in files[name].parents {
    if not files.has(parent) {
      fail mistake("{name} inherits from {parent}, which doesn't exist")
    }

    visit(files, parent, edit path, edit order)
  }

  path.swap_remove(name)
  order.add(name)
}

// Lists a layout after all of its ancestors. Each comes only once, so that a grandparent that two
// parents share doesn't undo what the first of them changed.
fn lineage(files: Map<Text, LayoutFile>, name: Str) -> List<Text> {
  var path = Set<Text>(), order = Set<Text>()
  visit(files, name, edit path, edit order)
  order.keys()
}

fn overlay<K: Key + Copy + Owned, V: Copy + Owned>(edit inherited: Map<K, V>, changes: Map<K, V?>) {
  for key, change in changes {
    if change is some(value) { inherited[key] = value } else { inherited.swap_remove(key) }
  }
}

fn unambiguous_keymap(keys: Map<Stroke, Symbol>, chains: Map<List<Symbol>, Char>) -> Keymap {
  for chain, _ in chains {
    for size in 2..chain.size {
      if chains.has(chain[..size]) {
        fail mistake(
          "{chain_text(chain[..size])} types a character, but also begins {chain_text(chain)}"
        )
      }
    }
  }

  var combined = Keymap()
  for stroke, symbol in keys { combined.add_key(stroke, symbol) }
  for chain, character in chains {
    if combined.has_symbols(chain) { combined.add_chain(chain, character) }
  }

  combined
}

pub fn resolve(files: Map<Text, LayoutFile>, name: Str) -> Layout {
  require files.has(name)

  names = lineage(files, name)
  var keys = Map<Stroke, Symbol>(), chains = Map<List<Symbol>, Char>()
  for ancestor in names {
    overlay(edit keys, files[ancestor].keys)
    overlay(edit chains, files[ancestor].chains)
  }

  var required = Set<Char>(), preferred = Set<Char>()
  for ancestor in reverse names {
    required.extend(files[ancestor].required)
    preferred.extend(files[ancestor].preferred)
  }

  Layout {
    keymap: unambiguous_keymap(keys, chains),
    required: required.keys(),
    preferred: preferred.keys(),
  }
}
