// What the command replaces, removes and leaves alone, even if runs overlap or fail.
import server/scenarios {
  CommandResult, check_concurrent, read_file, remove_file, run_command, write_file,
}
import ./setup { Input, de_and_us, german, marker, mistake, results, with_input }

test "a deleted source's result is removed, but other files are left alone" with scenarios {
  with_input(de_and_us, () => {
    expect run_command("target in out").exit_code == 0
    write_file("out/notes.txt", "mine")
    remove_file("in/de.layout")
    expect run_command("target in out").exit_code == 0
    expect read_file("out/de.layout") is none and read_file("out/notes.txt") == "mine"
  })
}

test "sources survive being named as the output" with scenarios {
  with_input(de_and_us, () => {
    expect run_command("target in out").exit_code == 0
    expect run_command("target out in")
      == mistake("in/base.layout isn't from an earlier run, so nothing was written")
    expect run_command("target in ./in") == mistake("LAYOUTS and OUT have to be different folders")
    expect read_file("in/de.layout") == german and read_file("in/changes.txt") is none
  })
}

test "someone else's file stops the run, even if it has a result's name" with scenarios {
  name = each("changes.txt", "de.layout", "us.layout")
  text = each("", "# mine\n", "\n{marker}")
  with_input(de_and_us, () => {
    expect run_command("target in out").exit_code == 0
    write_file("out/{name}", text)
    earlier = results()
    expect run_command("tiny in out")
      == mistake("out/{name} isn't from an earlier run, so nothing was written")
    expect results() == earlier
  })
}

test "an output that can't be written exits with 3" with scenarios {
  with_input(de_and_us, () => { expect run_command("target in tiny").exit_code == 3 })
}

test "someone else's layout in OUT, or a file in its place, is left as it was" with scenarios {
  (path, text, exit_code, message) = each(
    (
      "out/mine.layout",
      "key a b B\n",
      2,
      "out/mine.layout isn't from an earlier run, so nothing was written",
    ),
    ("out", "a file, and not a folder\n", 3, "\"out\": it isn't a folder"),
  )
  input = Input {
    target: "layers plain shift\nstrokes 1\nrow a",
    layouts: [("us", "key a a A")],
    other_files: [(path, text)],
  }

  with_input(input, () => {
    expect run_command("target in out")
      == CommandResult { exit_code: u8(exit_code), stderr: "fewer-layers: {message}\n" }
    expect read_file(path) == text and results() == [none, none, none]
  })
}

test "two runs at once leave one run's results, and not a mix" with scenarios {
  with_input(de_and_us, () => check_concurrent("target in out", "tiny in out"))
}

test "whatever fails, a folder with a list of changes is complete" with scenarios {
  with_input(de_and_us, () => {
    expect run_command("tiny in out").exit_code == 1
    later = results()
    expect run_command("target in out").exit_code == 0
    earlier = results()

    exit_code = simulate(() => run_command("tiny in out").exit_code)
    if exit_code == 1 { expect results() == later }
    expect results() == earlier or results() == later or read_file("out/changes.txt") is none

    expect run_command("tiny in out").exit_code == 1
    expect results() == later
  })
}
