// Which files the command reads, and what it does with a mistake in one.
import server/scenarios { read_file, run_command, write_file }
import ./setup { de_and_us, mistake, with_input }

test "a comment ends at a carriage return, and doesn't hide the required list" with scenarios {
  with_input(de_and_us, () => {
    write_file("in/us.layout", "# American\rinherit base\rrequire b\r")
    expect run_command("target in out").stderr
      == "us: refused: the source can't type these required characters: b\n"
  })
}

test "a subfolder isn't read, even if it's named like a layout" with scenarios {
  with_input(de_and_us, () => {
    first = run_command("target in in/reduced.layout")
    expect first.exit_code == 0
    expect run_command("target in in/reduced.layout") == first
    write_file("in/old.layout/us.layout", "not a layout")
    expect run_command("target in out") == first
  })
}

test "a mistake in the input stops the run before it writes" with scenarios {
  with_input(de_and_us, () => {
    expect run_command("x in out") == mistake("\"x\": no such file or folder")
    expect run_command("in/README in out")
      == mistake("in/README:1: expected compose, layers, strokes or row, but found 'not'")
    write_file("empty/only.layout", "partial")
    expect run_command("target empty out") == mistake("empty has no layouts to port")
    write_file("in/z.layout", "\nkeys a")
    expect run_command("target in out") == mistake("in/z.layout:2: a line can't begin with 'keys'")
    write_file("in/z.layout", "inherit z")
    expect run_command("target in out") == mistake("z.layout: inheritance goes in a circle: z -> z")
    expect read_file("out/us.layout") is none
  })
}
