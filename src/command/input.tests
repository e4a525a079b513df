// Which files the command reads, and what it does with a mistake in one.
import server/scenarios { CommandResult, read_file, run_command, write_file }
import ./setup { Input, de_and_us, mistake, with_input }

test "a comment ends at a carriage return, and doesn't hide the required list" with scenarios {
  with_input(de_and_us, () => {
    write_file("in/us.layout", "# American\rinherit base\rrequire b\r")
    expect run_command("target in out").stderr
      == "us: refused: the source can't type these required characters: b\n"
  })
}

test "a subfolder isn't read, even if it's named like a layout" with scenarios {
  with_input(de_and_us, () => {
    first = run_command("target in in/reduced.layout")
    expect first.exit_code == 0
    expect run_command("target in in/reduced.layout") == first
    write_file("in/old.layout/us.layout", "not a layout")
    expect run_command("target in out") == first
  })
}

test "a mistake in the input stops the run before it writes" with scenarios {
  with_input(de_and_us, () => {
    expect run_command("x in out") == mistake("\"x\": no such file or folder")
    expect run_command("in/README in out")
      == mistake("in/README:1: expected compose, layers, strokes or row, but found 'not'")
    write_file("empty/only.layout", "partial")
    expect run_command("target empty out") == mistake("empty has no layouts to port")
    write_file("in/z.layout", "\nkeys a")
    expect run_command("target in out") == mistake("in/z.layout:2: a line can't begin with 'keys'")
    write_file("in/z.layout", "inherit z")
    expect run_command("target in out") == mistake("z.layout: inheritance goes in a circle: z -> z")
    expect read_file("out/us.layout") is none
  })
}

test "a chain that begins an inherited one stops the run before it writes" with scenarios {
  input = Input {
    target: "layers plain shift\nstrokes 1\nrow a",
    layouts: [
      ("base", "key a a dead:x\nchain dead:x a a -> ä"),
      ("x", "inherit base\nchain dead:x a -> á"),
    ],
  }

  with_input(input, () => {
    expect run_command("target in out")
      == mistake("x.layout: dead:x a types a character, but also begins dead:x a a")
    expect read_file("out/base.layout") is none and read_file("out/changes.txt") is none
  })
}

test "the last parent doesn't win with a line from a base that the first shares" with scenarios {
  input = Input {
    target: "layers plain shift\nstrokes 1\nrow a",
    layouts: [
      ("base", "partial\nkey a a !"),
      ("p", "partial\ninherit base"),
      ("q", "partial\nkey a -- ?"),
      ("r", "partial\ninherit base"),
      ("three", "inherit p q r\nrequire ?"),
      ("two", "inherit q r\nrequire ?"),
    ],
  }

  with_input(input, () => {
    expect run_command("target in out") == CommandResult {
      exit_code: 1,
      stdout: "three: 0 sequences changed, 0 characters lost\n",
      stderr: "two: refused: the source can't type these required characters: ?\n",
    }
  })
}
