// Which characters the command gives a new place, and where.
import server/scenarios { CommandResult, read_file, run_command }
import ./setup { Input, marker, with_input }

const stray_accent = """
  layers plain shift fn meta hyper
  key a a dead:x € dead:y €
  chain dead:x a -> á
  """

const crowded_a = "layers plain shift altgr fn\nkey a a A @ €"

test "an accent whose dead key is dropped doesn't cost a character from a key" with scenarios {
  input = Input {
    target: "layers plain shift\nstrokes 2\nrow a",
    layouts: [("x", "{stray_accent}\nchain dead:y a -> ǎ")],
  }

  with_input(input, () => {
    summary = "x: 3 sequences changed, 1 character lost\n"
    expect run_command("target in out") == CommandResult { stdout: summary }
    rows = """
      changed  €       fn+a      -> shift+a shift+a
      changed  €       hyper+a   -> shift+a shift+a
      dropped  dead:y  meta+a
      lost     ǎ       meta+a a
      """
    expect read_file("out/changes.txt") == "{marker}\n{summary}{rows}\n"
  })
}

test "an accent goes first if it's ASCII, is listed or gets its own chain back" with scenarios {
  moves = "layers plain shift fn meta hyper super\nkey a a -- € dead:y € £"
  input = Input {
    target: "layers plain shift\nstrokes 2\nrow a",
    layouts: [
      ("ascii", "{stray_accent}\nchain dead:y a -> ^"),
      ("likes", "{stray_accent}\nchain dead:y a -> ǎ\nprefer ǎ"),
      ("moves", "{moves}\nchain dead:y a -> ǎ"),
    ],
  }

  with_input(input, () => {
    expect run_command("target in out") == CommandResult {
      stdout: "ascii: 2 sequences changed, 1 character lost\n"
        + "likes: 2 sequences changed, 1 character lost\n"
        + "moves: 3 sequences changed, 1 character lost\n",
    }
  })
}

test "the space bar is given no character or pin, whatever it types" with scenarios {
  input = Input {
    target: "layers plain shift altgr\nstrokes 2\nrow a\nrow space spc",
    layouts: [
      ("kh", "{crowded_a}\nkey space U+200B space"),
      ("pinned", "inherit kh\npin altgr+space -> @"),
      ("spc", "{crowded_a}\nkey spc space"),
    ],
  }

  with_input(input, () => {
    summary = "0 sequences changed, 1 character lost"
    expect run_command("target in out") == CommandResult {
      stdout: "kh: {summary}\npinned: {summary}, 1 pin skipped\nspc: {summary}\n",
    }
  })
}

test "a key that types a space beside the space bar offers its strokes" with scenarios {
  text = "{crowded_a}\nkey grave space ~\nkey space space\nrequire €"
  input = Input {
    target: "layers plain shift altgr\nstrokes 2\nrow a grave\nrow space",
    layouts: [("x", text)],
  }

  with_input(input, () => {
    summary = "x: 1 sequence changed, 0 characters lost\n"
    expect run_command("target in out") == CommandResult { stdout: summary }
    expect read_file("out/changes.txt") == "{marker}\n{summary}changed  €  fn+a  -> altgr+grave\n"
  })
}

test "a character goes on its lookalike's second key, if the first is full" with scenarios {
  lines = each("key iso z Z |\nkey z z Z", "key z z Z\nkey iso z Z |")
  text = "layers plain shift altgr fn\nkey q q Q -- ž\n{lines}"
  input = Input {
    target: "layers plain shift altgr\nstrokes 2\nrow q z iso",
    layouts: [("x", text)],
  }

  with_input(input, () => {
    summary = "x: 1 sequence changed, 0 characters lost\n"
    expect run_command("target in out") == CommandResult { stdout: summary }
    expect read_file("out/changes.txt") == "{marker}\n{summary}changed  ž  fn+q  -> altgr+z\n"
  })
}

test "required characters share a pair, if the last stroke brings their chains back"
    with scenarios {
  text = """
    layers plain shift fn
    key a a dead:x @
    key b b -- e
    chain dead:x a -> á
    chain dead:x b -> ć
    chain dead:x dead:x -> ´
    chain dead:x e a -> 1
    chain dead:x e b -> 2
    require 1 2 e
    """
  input = Input { target: "layers plain shift\nstrokes 3\nrow a b", layouts: [("x", text)] }
  with_input(input, () => {
    expect run_command("target in out")
      == CommandResult { stdout: "x: 3 sequences changed, 1 character lost\n" }
  })
}
