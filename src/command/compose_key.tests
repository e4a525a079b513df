// The command, for a target with a compose key.
import server/scenarios { CommandResult, read_file, run_command }
import ./setup { Input, marker, mistake, with_input }

const many_layers = "layers plain shift altgr altgr+shift fn fn+shift fn+altgr"
const polish = "{many_layers}\nkey a a A ą Ą\nkey e e E ę Ę\nkey l l L ł Ł\nrequire ą Ą ę Ę ł Ł"

test "a compose key rescues characters, and every summary counts them" with scenarios {
  input = Input {
    target: "layers plain shift\nstrokes 2\nrow a e l\ncompose menu",
    layouts: [("pl", polish), ("us", "key a a A")],
  }

  with_input(input, () => {
    pl = "pl: 6 sequences changed, 0 characters lost, 6 only by compose\n"
    us = "us: 0 sequences changed, 0 characters lost, 0 only by compose\n"
    expect run_command("target in out") == CommandResult { stdout: pl + us }
    rows = """
      changed  Ą  altgr+shift+a  -> menu shift+a
      changed  ą  altgr+a        -> menu a
      changed  Ę  altgr+shift+e  -> menu shift+e
      changed  ę  altgr+e        -> menu e
      changed  Ł  altgr+shift+l  -> menu shift+l
      changed  ł  altgr+l        -> menu l
      """
    expect read_file("out/changes.txt") == "{marker}\n{pl}{rows}\n\n{us}"
    expect read_file("out/us.layout") == "{marker}layers  plain  shift\nkey a   a      A\n"
  })
}

test "too few compose sequences go by priority, or refuse the layout" with scenarios {
  input = Input {
    target: "layers plain shift\nstrokes 2\nrow a\ncompose menu",
    layouts: [
      ("base", "{many_layers}\nkey a a A ä Ä @ ä"),
      ("likes", "inherit base\nprefer ä"),
      ("needs", "inherit base\nrequire ä Ä @"),
    ],
  }

  with_input(input, () => {
    expect run_command("target in out") == CommandResult {
      exit_code: 1,
      stdout: "base: 2 sequences changed, 1 character lost, 2 only by compose\n"
        + "likes: 3 sequences changed, 1 character lost, 2 only by compose\n",
      stderr: "needs: refused: the compose key has no room for these required characters: @\n",
    }
  })
}

test "with more strokes, a compose sequence is any two characters, even spaces" with scenarios {
  input = Input {
    target: "layers plain shift\nstrokes 4\nrow a space\ncompose menu",
    layouts: [
      ("four", "{many_layers}\nkey a a A ä Ä å Å æ"),
      ("nine", "inherit four\nkey space space space"),
    ],
  }

  with_input(input, () => {
    expect run_command("target in out") == CommandResult {
      stdout: "four: 4 sequences changed, 1 character lost, 4 only by compose\n"
        + "nine: 5 sequences changed, 0 characters lost, 5 only by compose\n",
    }
  })
}

test "a shared table gives way to the rescued, and adds no character" with scenarios {
  lines = ["s -> ß", "s s -> ß", "s S -> ß", "S s -> S", "S S -> ☃"]
  input = Input {
    target: "layers plain shift\nstrokes 3\nrow s\ncompose menu",
    layouts: [
      ("table", "partial\ncompose {lines.join("\ncompose ")}"),
      ("de", "inherit table\n{many_layers}\nkey s s S ß ẞ §\nrequire ß ẞ §"),
      ("snow", "inherit table\nkey s s S\nrequire ☃"),
    ],
  }

  with_input(input, () => {
    expect run_command("target in out") == CommandResult {
      exit_code: 1,
      stdout: "de: 3 sequences changed, 0 characters lost, 3 only by compose\n",
      stderr: "snow: refused: the source can't type these required characters: ☃\n",
    }
  })
}

test "a source's own dead:compose isn't counted as the compose key" with scenarios {
  own = "{many_layers}\nkey a a A ä Ä å Å æ\nkey b b dead:compose\nchain dead:compose a -> á"
  input = Input {
    target: "layers plain shift\nstrokes 2\nrow a b\ncompose menu",
    layouts: [("own", own)],
  }

  with_input(input, () => {
    expect run_command("target in out") == CommandResult {
      stdout: "own: 5 sequences changed, 0 characters lost, 2 only by compose\n",
    }
  })
}

test "what a source has on the compose key is on a missing key" with scenarios {
  input = Input {
    target: "layers plain shift\nstrokes 2\nrow a comma\ncompose iso",
    layouts: [("de", "key a a A\nkey comma , ;\nkey iso < >"), ("hu", "key a a A\nkey iso í Í")],
  }

  with_input(input, () => {
    expect run_command("target in out") == CommandResult {
      exit_code: 1,
      stdout: "de: 2 sequences changed, 0 characters lost, 2 only by compose\n",
      stderr: "hu: refused: í may not move, and the target lacks its key iso\n",
    }
  })
}

test "a sequence that the compose key takes over is counted, but hasn't changed" with scenarios {
  own = "key a a A\nkey menu dead:compose\nchain dead:compose a -> ą"
  input = Input {
    target: "layers plain shift\nstrokes 2\nrow a\ncompose menu",
    layouts: [("own", own)],
  }

  with_input(input, () => {
    summary = "own: 1 sequence changed, 0 characters lost, 1 only by compose\n"
    expect run_command("target in out").stdout == summary
    expect read_file("out/changes.txt") == "{marker}\n{summary}dropped  dead:compose  menu\n"
  })
}

test "compose lines do nothing if the target has no compose key" with scenarios {
  input = Input {
    target: "layers plain shift\nstrokes 2\nrow a e l",
    layouts: [
      ("pl", "{polish}\ncompose a -> ą"),
      ("some", "{many_layers}\nkey a a A ä\ncompose a -> ä"),
    ],
  }

  with_input(input, () => {
    expect run_command("target in out") == CommandResult {
      exit_code: 1,
      stdout: "some: 0 sequences changed, 1 character lost\n",
      stderr: "pl: refused: no place is left for these required characters: ą Ą ę Ę ł Ł\n",
    }
  })
}

test "a compose key that's in a row stops the run" with scenarios {
  input = Input {
    target: "layers plain shift\ncompose menu\nstrokes 2\nrow a menu",
    layouts: [("us", "key a a A")],
  }

  with_input(input, () => {
    expect run_command("target in out") == mistake("target: the compose key menu is also in a row")
  })
}

test "the space bar becomes the compose key if the target says so" with scenarios {
  input = Input {
    target: "layers plain shift\nstrokes 2\nrow a\ncompose space",
    layouts: [("x", "layers plain shift fn\nkey a a A ä\nkey space space")],
  }

  with_input(input, () => {
    expect run_command("target in out")
      == CommandResult { stdout: "x: 2 sequences changed, 0 characters lost, 2 only by compose\n" }
    lines = """
      layers     plain         shift
      key a      a             A
      key space  dead:compose
      chain dead:compose A -> space
      chain dead:compose a -> ä
      """
    expect read_file("out/x.layout") == "{marker}{lines}\n"
  })
}
