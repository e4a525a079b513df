// Keeps the output folder equal to the latest run's results.
import io
import ./layout_file

const changes_file = "changes.txt"

// Every file that's written begins with this, and no file without it is ever replaced or removed.
const marker = "# Written by fewer-layers. Its next run replaces or removes this file.\n"

pub data ForeignFile { name: Text }

fn earlier_results(folder: io.Folder) -> List<Text> {
  claim if succeeds {
    every name in result {
      any io.Folder.read(_, read_name, _) returned bytes {
        read_name == name and bytes.starts_with(marker)
      }
    }
  }

  claim if succeeds {
    any io.Folder.list_names returned listed {
      every name in listed {
        result.has(name)
          == (name == "changes.txt" or (name.ends_with(".layout") and not name.starts_with(".")))
      }
    }
  }

  names = folder.list_names()
    .filter(name => name == changes_file or layout_file.name_of(name) is not none)
  for name in names {
    if not folder.read(name).starts_with(marker) { fail ForeignFile { name: folder.name_of(name) } }
  }

  names
}

// `layouts` maps each file's name to its text.
pub fn save(path: Path, layouts: Map<Text, Text>, changes: Str) {
  claim before io.Folder.remove { earlier_results returned _ }
  claim before io.Folder.remove(_, name, _) {
    name == changes_file or any earlier_results returned names { names.has(name) }
  }

  // A run that finishes has looked for earlier results, and saved every layout and the changes.
  claim if succeeds {
    earlier_results returned _ and io.Folder.save(path: changes_file) returned _
  }

  claim if succeeds {
    every name, _ in layouts { io.Folder.save(path: name) returned _ }
  }

  // No earlier result outlives a run that finishes, unless that run wrote it again.
  claim if succeeds {
    every name: Text {
      not (any earlier_results returned names { names.has(name) })
        or io.Folder.remove(path: name) returned _
        or io.Folder.save(path: name) returned _
    }
  }

  claim before io.Folder.save(_, name, _, _, _) { name == changes_file or layouts.has(name) }
  claim before io.Folder.save { earlier_results returned _ }
  claim never uses files except [
    files.read,
    io.Folder.open_or_create,
    io.Folder.lock,
    io.Folder.remove,
    io.Folder.save,
  ]

  folder = io.Folder.open_or_create(path)
  _lock = folder.lock()
  earlier = earlier_results(folder)

  // The list of changes goes first and comes back last, so a folder that has one is complete.
  folder.remove(changes_file)
  for at, name in earlier {
    invariant every done in earlier[..at] {
      done == changes_file or layouts.has(done) or io.Folder.remove(path: done) returned _
    }

    if name != changes_file and not layouts.has(name) { folder.remove(name) }
  }

  for name, text in layouts {
    invariant every done, _ in layouts { _rest.has(done) or io.Folder.save(path: done) returned _ }

    folder.save(name, marker + text)
  }

  folder.save(changes_file, marker + changes)
}
