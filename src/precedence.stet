// Which file decides an entry, when several in a family mention it. An entry is a stroke, a chain,
// a compose line or a pin.
//
// No one order of the files would do for every entry, since a file can override an ancestor in one
// parent and be overridden by it in another. So each layout chooses among its parents' answers.
import ./layout_file { LayoutFile }

pub spec fn has_parents_first(files: Map<Text, LayoutFile>, names: [Text]) -> Bool {
  every at, name in names {
    files.get(name) is some(file) and every parent in file.parents { names[..at].has(parent) }
  }
}

pub spec fn is_lineage(files: Map<Text, LayoutFile>, names: [Text]) -> Bool {
  names.size > 0
    and has_parents_first(files, names)
    and every at, name in names { not names[..at].has(name) }
}

// Where one layout gets an entry from.
data Origin {
  author: Text? = none,      // The file whose line it follows.
  known: Set<Text> = Set(),  // Each file that mentions it, among the layout and its ancestors.
}

// This parent follows a line that no earlier parent has already followed or overridden.
spec fn brings_news(parents: [Origin], at: Int) -> Bool {
  0 <= at < parents.size
    and parents[at].author is some(author)
    and every earlier in parents[..at] { not earlier.known.has(author) }
}

// The last parent that brings news wins, so an ancestor that two share can't undo the first's work.
spec fn follows_parents(origin: Origin, parents: [Origin]) -> Bool {
  if origin.author is none {
    every at in 0..parents.size { not brings_news(parents, at) }
  } else {
    any at, parent in parents {
      parent.author == origin.author
        and brings_news(parents, at)
        and every later in at + 1..parents.size { not brings_news(parents, later) }
    }
  }
}

spec fn is_origin(origin: Origin, name: Text, is_mentioned: Bool, parents: [Origin]) -> Bool {
  knows_its_ancestors = every file: Text {
    origin.known.has(file)
      == ((is_mentioned and file == name) or any parent in parents { parent.known.has(file) })
  }

  knows_its_ancestors
    and if is_mentioned { origin.author == name } else { follows_parents(origin, parents) }
}

fn origin_of(name: Text, is_mentioned: Bool, parents: [Origin]) -> Origin {
  claim is_origin(result, name, is_mentioned, parents)

  var origin = Origin {}
  for at, parent in parents {
    invariant is_origin(origin, name, false, parents[..at])

    if parent.author is some(author) and not origin.known.has(author) { origin.author = author }
    origin.known.add_all(parent.known)
  }

  if is_mentioned {
    origin.author = name
    origin.known.add(name)
  }

  origin
}

spec fn is_settled(
  files: Map<Text, LayoutFile>,
  found: Map<Text, Origin>,
  rivals: [Text],
  name: Text,
) -> Bool {
  files.get(name) is some(file)
    and found.has(name)
    and (every parent in file.parents { found.has(parent) })
    and is_origin(found[name], name, rivals.has(name), file.parents.map(parent => found[parent]))
}

// `rivals` are the files in the lineage that mention the entry.
fn origins(files: Map<Text, LayoutFile>, lineage: [Text], rivals: [Text]) -> Map<Text, Origin> {
  proved require is_lineage(files, lineage)
  claim every name in lineage { is_settled(files, result, rivals, name) }

  var found = Map<Text, Origin>()
  for at, name in lineage {
    invariant every other: Text { found.has(other) == lineage[..at].has(other) }
    invariant every done in lineage[..at] { is_settled(files, found, rivals, done) }

    parents = files[name].parents.map(parent => found[parent])
    found[name] = origin_of(name, rivals.has(name), parents)
  }

  found
}

// Returns the rival whose line the last layout in the lineage follows.
pub fn author(files: Map<Text, LayoutFile>, lineage: [Text], rivals: [Text]) -> Text? {
  proved require is_lineage(files, lineage)
  claim lineage.last() is some(name) and result == origins(files, lineage, rivals)[name].author

  origins(files, lineage, rivals)[lineage[lineage.size - 1]].author
}
