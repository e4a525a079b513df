// These tests run the real main on a simulated machine.
import server/scenarios {
  CommandResult, check_concurrent, read_file, remove_file, run_command, write_file,
}
import ./helpers { layout_of, press, press_each, target_of }
import ./inheritance { Layout }
import ./keymap { Keymap, Stroke }
import ./notation
import ./samples { all_sequences, generate, generate_with_compose, generate_with_pins }

const marker = "# Written by fewer-layers. Its next run replaces or removes this file.\n"
const german = "inherit base\nlayers fn meta\nkey a ä ☃\nrequire ä"

// The files that a test starts with.
data Input {
  target: Text,                          // The text of the file `target`.
  layouts: List<(Text, Text)>,           // The name and text of each layout in the folder `in`.
  other_files: List<(Text, Text)> = [],  // Each is a path and its text.
}

// Both layouts are written for `target`, but de is refused for `tiny`.
const de_and_us = Input {
  target: "layers plain shift altgr\nstrokes 1\nrow a",
  layouts: [("base", "partial\nkey a a A"), ("de", german), ("us", "inherit base")],
  other_files: [
    ("tiny", "layers plain shift\nstrokes 1\nrow a"),
    ("in/.#us.layout", "an editor's lock"),
    ("in/README", "not a layout"),
  ],
}

// Runs `scene` on a simulated machine that has these files and the real main.
fn with_input(input: Input, scene: fn()) {
  scenarios.run(main, autostart: false, () => {
    write_file("target", input.target)
    for (name, text) in input.layouts { write_file("in/{name}.layout", text) }
    for (path, text) in input.other_files { write_file(path, text) }
    scene()
  })
}

fn mistake(message: Str) -> CommandResult {
  CommandResult { exit_code: 2, stderr: "fewer-layers: {message}\n" }
}

test "writes each layout that isn't partial, and the list of changes" with scenarios {
  with_input(de_and_us, () => {
    de = "de: 1 sequence changed, 1 character lost\n"
    us = "us: 0 sequences changed, 0 characters lost\n"
    expect run_command("target in out") == CommandResult { stdout: de + us }
    expect read_file("out/de.layout")
      == "{marker}layers  plain  shift  altgr\nkey a   a      A      ä\n"
    expect read_file("out/changes.txt")
      == "{marker}\n{de}changed  ä  fn+a    -> altgr+a\nlost     ☃  meta+a\n\n{us}"
    expect read_file("out/base.layout") is none
  })
}

test "a refused layout loses its old copy, and the others are still written" with scenarios {
  with_input(de_and_us, () => {
    expect run_command("target in out").exit_code == 0
    de = "de: refused: no place is left for these required characters: ä\n"
    us = "us: 0 sequences changed, 0 characters lost\n"
    expect run_command("tiny in out") == CommandResult { exit_code: 1, stdout: us, stderr: de }
    expect read_file("out/de.layout") is none
    expect read_file("out/us.layout") == "{marker}layers  plain  shift\nkey a   a      A\n"
    expect read_file("out/changes.txt") == "{marker}\n{de}\n{us}"
  })
}

test "a refusal names the letter that can't stay, or what the source can't type" with scenarios {
  with_input(de_and_us, () => {
    write_file("in/de.layout", "inherit base\nkey iso < Ü")
    write_file("in/us.layout", "inherit base\nrequire a b space")
    de = "de: refused: Ü may not move, and the target lacks its key iso\n"
    us = "us: refused: the source can't type these required characters: b space\n"
    expect run_command("target in out") == CommandResult { exit_code: 1, stderr: de + us }
    expect results() == ["{marker}\n{de}\n{us}", none, none]
  })
}

test "a spare letter or digit is dropped, and listed as a change" with scenarios {
  input = Input {
    target: "layers plain shift altgr\nstrokes 2\nrow 1 a b\n",
    layouts: [
      ("colemak", "key iso z Z\nkey b z Z\n"),
      ("fr", "key kp1 1\nkey 1 & 1\n"),
      ("us", "key 1 1 !\nkey kp1 1\n"),
    ],
  }

  with_input(input, () => {
    colemak = "colemak: 2 sequences changed, 0 characters lost\n"
    fr = "fr: 1 sequence changed, 0 characters lost\n"
    us = "us: 1 sequence changed, 0 characters lost\n"
    expect run_command("target in out") == CommandResult { stdout: colemak + fr + us }
    expect read_file("out/changes.txt")
      == "{marker}\n{colemak}changed  Z  shift+iso  -> shift+b\nchanged  z  iso        -> b\n"
        + "\n{fr}changed  1  kp1  -> shift+1\n"
        + "\n{us}changed  1  kp1  -> 1\n"
  })
}

test "a layout that would type nothing is refused, and loses its old copy" with scenarios {
  text = each("", "key a dead:x", "key k1 ! ?", "inherit base\nkey a none none")
  strokes = each(1, 2)
  with_input(de_and_us, () => {
    expect run_command("target in out").exit_code == 0
    write_file("target", "layers plain shift altgr\nstrokes {strokes}\nrow a b\n")
    write_file("in/de.layout", text)
    write_file("in/empty.layout", "partial\n")
    de = "de: refused: it would type nothing\n"
    us = "us: 0 sequences changed, 0 characters lost\n"
    expect run_command("target in out") == CommandResult { exit_code: 1, stdout: us, stderr: de }
    expect read_file("out/de.layout") is none and read_file("out/us.layout") is not none
    expect read_file("out/changes.txt") == "{marker}\n{de}\n{us}"
  })
}

test "a chain that can be typed in millions of ways gets one line" with scenarios {
  input = Input {
    target: "layers plain shift altgr\nstrokes 2\nrow 1 a b\n",
    layouts: [("x", "key a a A\nkey b dead:x dead:x\nchain {"dead:x ".repeat(24)}a -> ä")],
  }

  with_input(input, () => {
    summary = "x: 1 sequence changed, 0 characters lost\n"
    expect run_command("target in out") == CommandResult { stdout: summary }
    expect read_file("out/changes.txt")
      == "{marker}\n{summary}changed  ä  {"b|shift+b ".repeat(24)}a  -> altgr+a\n"
  })
}

const many_layers = "layers plain shift altgr altgr+shift fn fn+shift fn+altgr"
const polish = "{many_layers}\nkey a a A ą Ą\nkey e e E ę Ę\nkey l l L ł Ł\nrequire ą Ą ę Ę ł Ł"

const stray_accent = """
  layers plain shift fn meta hyper
  key a a dead:x € dead:y €
  chain dead:x a -> á
  """

test "an accent whose dead key is dropped doesn't cost a character from a key" with scenarios {
  input = Input {
    target: "layers plain shift\nstrokes 2\nrow a",
    layouts: [("x", "{stray_accent}\nchain dead:y a -> ǎ")],
  }

  with_input(input, () => {
    summary = "x: 3 sequences changed, 1 character lost\n"
    expect run_command("target in out") == CommandResult { stdout: summary }
    rows = """
      changed  €       fn+a      -> shift+a shift+a
      changed  €       hyper+a   -> shift+a shift+a
      dropped  dead:y  meta+a
      lost     ǎ       meta+a a
      """
    expect read_file("out/changes.txt") == "{marker}\n{summary}{rows}\n"
  })
}

test "an accent goes first if it's ASCII, is listed or gets its own chain back" with scenarios {
  moves = "layers plain shift fn meta hyper super\nkey a a -- € dead:y € £"
  input = Input {
    target: "layers plain shift\nstrokes 2\nrow a",
    layouts: [
      ("ascii", "{stray_accent}\nchain dead:y a -> ^"),
      ("likes", "{stray_accent}\nchain dead:y a -> ǎ\nprefer ǎ"),
      ("moves", "{moves}\nchain dead:y a -> ǎ"),
    ],
  }

  with_input(input, () => {
    expect run_command("target in out") == CommandResult {
      stdout: "ascii: 2 sequences changed, 1 character lost\n"
        + "likes: 2 sequences changed, 1 character lost\n"
        + "moves: 3 sequences changed, 1 character lost\n",
    }
  })
}

test "a compose key rescues characters, and every summary counts them" with scenarios {
  input = Input {
    target: "layers plain shift\nstrokes 2\nrow a e l\ncompose menu",
    layouts: [("pl", polish), ("us", "key a a A")],
  }

  with_input(input, () => {
    pl = "pl: 6 sequences changed, 0 characters lost, 6 only by compose\n"
    us = "us: 0 sequences changed, 0 characters lost, 0 only by compose\n"
    expect run_command("target in out") == CommandResult { stdout: pl + us }
    rows = """
      changed  Ą  altgr+shift+a  -> menu shift+a
      changed  ą  altgr+a        -> menu a
      changed  Ę  altgr+shift+e  -> menu shift+e
      changed  ę  altgr+e        -> menu e
      changed  Ł  altgr+shift+l  -> menu shift+l
      changed  ł  altgr+l        -> menu l
      """
    expect read_file("out/changes.txt") == "{marker}\n{pl}{rows}\n\n{us}"
    expect read_file("out/us.layout") == "{marker}layers  plain  shift\nkey a   a      A\n"
  })
}

test "too few compose sequences go by priority, or refuse the layout" with scenarios {
  input = Input {
    target: "layers plain shift\nstrokes 2\nrow a\ncompose menu",
    layouts: [
      ("base", "{many_layers}\nkey a a A ä Ä @ ä"),
      ("likes", "inherit base\nprefer ä"),
      ("needs", "inherit base\nrequire ä Ä @"),
    ],
  }

  with_input(input, () => {
    expect run_command("target in out") == CommandResult {
      exit_code: 1,
      stdout: "base: 2 sequences changed, 1 character lost, 2 only by compose\n"
        + "likes: 3 sequences changed, 1 character lost, 2 only by compose\n",
      stderr: "needs: refused: the compose key has no room for these required characters: @\n",
    }
  })
}

test "with more strokes, a compose sequence is any two characters, even spaces" with scenarios {
  input = Input {
    target: "layers plain shift\nstrokes 4\nrow a space\ncompose menu",
    layouts: [
      ("four", "{many_layers}\nkey a a A ä Ä å Å æ"),
      ("nine", "inherit four\nkey space space space"),
    ],
  }

  with_input(input, () => {
    expect run_command("target in out") == CommandResult {
      stdout: "four: 4 sequences changed, 1 character lost, 4 only by compose\n"
        + "nine: 5 sequences changed, 0 characters lost, 5 only by compose\n",
    }
  })
}

test "a shared table gives way to the rescued, and adds no character" with scenarios {
  lines = ["s -> ß", "s s -> ß", "s S -> ß", "S s -> S", "S S -> ☃"]
  input = Input {
    target: "layers plain shift\nstrokes 3\nrow s\ncompose menu",
    layouts: [
      ("table", "partial\ncompose {lines.join("\ncompose ")}"),
      ("de", "inherit table\n{many_layers}\nkey s s S ß ẞ §\nrequire ß ẞ §"),
      ("snow", "inherit table\nkey s s S\nrequire ☃"),
    ],
  }

  with_input(input, () => {
    expect run_command("target in out") == CommandResult {
      exit_code: 1,
      stdout: "de: 3 sequences changed, 0 characters lost, 3 only by compose\n",
      stderr: "snow: refused: the source can't type these required characters: ☃\n",
    }
  })
}

test "a source's own dead:compose isn't counted as the compose key" with scenarios {
  own = "{many_layers}\nkey a a A ä Ä å Å æ\nkey b b dead:compose\nchain dead:compose a -> á"
  input = Input {
    target: "layers plain shift\nstrokes 2\nrow a b\ncompose menu",
    layouts: [("own", own)],
  }

  with_input(input, () => {
    expect run_command("target in out") == CommandResult {
      stdout: "own: 5 sequences changed, 0 characters lost, 2 only by compose\n",
    }
  })
}

test "what a source has on the compose key is on a missing key" with scenarios {
  input = Input {
    target: "layers plain shift\nstrokes 2\nrow a comma\ncompose iso",
    layouts: [("de", "key a a A\nkey comma , ;\nkey iso < >"), ("hu", "key a a A\nkey iso í Í")],
  }

  with_input(input, () => {
    expect run_command("target in out") == CommandResult {
      exit_code: 1,
      stdout: "de: 2 sequences changed, 0 characters lost, 2 only by compose\n",
      stderr: "hu: refused: í may not move, and the target lacks its key iso\n",
    }
  })
}

test "a sequence that the compose key takes over is counted, but hasn't changed" with scenarios {
  own = "key a a A\nkey menu dead:compose\nchain dead:compose a -> ą"
  input = Input {
    target: "layers plain shift\nstrokes 2\nrow a\ncompose menu",
    layouts: [("own", own)],
  }

  with_input(input, () => {
    summary = "own: 1 sequence changed, 0 characters lost, 1 only by compose\n"
    expect run_command("target in out").stdout == summary
    expect read_file("out/changes.txt") == "{marker}\n{summary}dropped  dead:compose  menu\n"
  })
}

test "compose lines do nothing if the target has no compose key" with scenarios {
  input = Input {
    target: "layers plain shift\nstrokes 2\nrow a e l",
    layouts: [
      ("pl", "{polish}\ncompose a -> ą"),
      ("some", "{many_layers}\nkey a a A ä\ncompose a -> ä"),
    ],
  }

  with_input(input, () => {
    expect run_command("target in out") == CommandResult {
      exit_code: 1,
      stdout: "some: 0 sequences changed, 1 character lost\n",
      stderr: "pl: refused: no place is left for these required characters: ą Ą ę Ę ł Ł\n",
    }
  })
}

test "a compose key that's in a row stops the run" with scenarios {
  input = Input {
    target: "layers plain shift\ncompose menu\nstrokes 2\nrow a menu",
    layouts: [("us", "key a a A")],
  }

  with_input(input, () => {
    expect run_command("target in out") == mistake("target: the compose key menu is also in a row")
  })
}

const euro = "layers plain shift fn meta hyper\nkey a a A ä € €\nprefer ä"

test "a pin, its own or inherited, goes first and gets no line unless it's skipped" with scenarios {
  input = Input {
    target: "layers plain shift altgr\nstrokes 1\nrow a",
    layouts: [
      ("base", "partial\n{euro}\npin altgr+a -> €"),
      ("v", "{euro}\npin altgr+a -> €"),
      ("w", euro),
      ("x", "inherit base"),
      ("y", "inherit base\npin altgr+a -> none"),
      ("z", "inherit base\npin altgr+a -> ß"),
    ],
  }

  with_input(input, () => {
    pinned = "2 sequences changed, 1 character lost"
    usual = "1 sequence changed, 1 character lost"
    expect run_command("target in out") == CommandResult {
      stdout: "v: {pinned}\nw: {usual}\nx: {pinned}\ny: {usual}\nz: {usual}, 1 pin skipped\n",
    }

    expect read_file("out/x.layout")
      == "{marker}layers  plain  shift  altgr\nkey a   a      A      €\n"
    expect read_file("out/changes.txt")?.count("\nskipped") == 1
  })
}

test "skipped pins are listed last, by code point and then by stroke as text" with scenarios {
  pins = "pin fn+a -> ä\npin altgr+a -> €\npin altgr+space -> ä\npin altgr+b -> ä"
  input = Input {
    target: "layers plain shift altgr\nstrokes 1\nrow a b\nrow space",
    layouts: [
      ("x", "layers plain shift fn\nkey a a A ä\nkey space space\n{pins}"),
      ("y", "{euro}\npin z -> b\npin shift+fn+a -> b\npin a -> U+301\npin c -> space"),
    ],
  }

  with_input(input, () => {
    x = "x: 1 sequence changed, 0 characters lost, 4 pins skipped\n"
    y = "y: 1 sequence changed, 1 character lost, 4 pins skipped\n"
    expect run_command("target in out") == CommandResult { stdout: x + y }
    x_rows = """
      changed  ä  fn+a         -> altgr+a
      skipped  ä  altgr+b
      skipped  ä  altgr+space
      skipped  ä  fn+a
      skipped  €  altgr+a
      """
    y_rows = """
      changed  ä       fn+a        -> altgr+a
      lost     €       meta+a
      skipped  space   c
      skipped  b       fn+shift+a
      skipped  b       z
      skipped  U+0301  a
      """
    expect read_file("out/changes.txt") == "{marker}\n{x}{x_rows}\n\n{y}{y_rows}\n"
  })
}

test "a pin may repeat a character, or say what a stroke of the target's types" with scenarios {
  pins = "pin shift+2 -> @\npin altgr+2 -> @\npin shift+altgr+2 -> U+0040"
  input = Input {
    target: "layers plain shift altgr altgr+shift\nstrokes 1\nrow 2 space",
    layouts: [
      ("x", "layers plain shift fn\nkey 2 2 @ ²\n{pins}"),
      ("y", "inherit x\nkey space space\npin space -> space\npin fn+2 -> ²"),
    ],
  }

  with_input(input, () => {
    summary = "0 sequences changed, 1 character lost"
    expect run_command("target in out")
      == CommandResult { stdout: "x: {summary}\ny: {summary}, 1 pin skipped\n" }
  })
}

test "a pinned character can follow the compose key, which can't be pinned" with scenarios {
  text = "layers plain shift fn meta hyper fn+shift meta+shift hyper+shift\n"
    + "key a a A à á â ä € €\npin altgr+a -> €\npin menu -> ä"
  input = Input {
    target: "layers plain shift altgr\nstrokes 2\nrow a\ncompose menu",
    layouts: [("x", text)],
  }

  with_input(input, () => {
    expect run_command("target in out") == CommandResult {
      stdout: "x: 5 sequences changed, 1 character lost, 3 only by compose, 1 pin skipped\n",
    }
  })
}

test "one pin too many for the compose key is the only one that's skipped" with scenarios {
  base = """
    partial
    key a a A
    layers f1 f2 f3 f4 f5 f6 f7
    key a dead:x dead:y dead:z @
    key b à á â ã ä å æ
    key c ç è é ê ë ì í
    key d î ï ð ñ ò ó ô
    """
  input = Input {
    target: "layers plain shift l3 l4 l5\nstrokes 3\nrow a\ncompose menu",
    layouts: [
      ("base", base),
      ("first", "inherit base\nrequire à..ô\npin l3+a -> a\npin l4+a -> à\npin l5+a -> á"),
      ("last", "inherit base\nrequire à..ó\npin l3+a -> @\npin l4+a -> à\npin l5+a -> à"),
      ("three", "inherit two\npin l5+a -> á"),
      ("two", "inherit base\nrequire à..ô\npin l3+a -> à\npin l4+a -> á"),
    ],
  }

  with_input(input, () => {
    summary = "25 sequences changed, 0 characters lost, 15 only by compose"
    skips = "{summary}, 1 pin skipped"
    expect run_command("target in out")
      == CommandResult { stdout: "first: {skips}\nlast: {skips}\nthree: {skips}\ntwo: {summary}\n" }

    lines = (read_file("out/changes.txt") else panic("no changes were written")).lines()
    expect lines.filter(line => line.starts_with("skipped")).map(line => line.words().list()[2])
      == ["l3+a", "l5+a", "l5+a"]
    expect read_file("out/three.layout") == read_file("out/two.layout")
  })
}

const crowded_a = "layers plain shift altgr fn\nkey a a A @ €"

test "the space bar is given no character or pin, whatever it types" with scenarios {
  input = Input {
    target: "layers plain shift altgr\nstrokes 2\nrow a\nrow space spc",
    layouts: [
      ("kh", "{crowded_a}\nkey space U+200B space"),
      ("pinned", "inherit kh\npin altgr+space -> @"),
      ("spc", "{crowded_a}\nkey spc space"),
    ],
  }

  with_input(input, () => {
    summary = "0 sequences changed, 1 character lost"
    expect run_command("target in out") == CommandResult {
      stdout: "kh: {summary}\npinned: {summary}, 1 pin skipped\nspc: {summary}\n",
    }
  })
}

test "a key that types a space beside the space bar offers its strokes" with scenarios {
  text = "{crowded_a}\nkey grave space ~\nkey space space\nrequire €"
  input = Input {
    target: "layers plain shift altgr\nstrokes 2\nrow a grave\nrow space",
    layouts: [("x", text)],
  }

  with_input(input, () => {
    summary = "x: 1 sequence changed, 0 characters lost\n"
    expect run_command("target in out") == CommandResult { stdout: summary }
    expect read_file("out/changes.txt") == "{marker}\n{summary}changed  €  fn+a  -> altgr+grave\n"
  })
}

test "a character goes on its lookalike's second key, if the first is full" with scenarios {
  lines = each("key iso z Z |\nkey z z Z", "key z z Z\nkey iso z Z |")
  text = "layers plain shift altgr fn\nkey q q Q -- ž\n{lines}"
  input = Input {
    target: "layers plain shift altgr\nstrokes 2\nrow q z iso",
    layouts: [("x", text)],
  }

  with_input(input, () => {
    summary = "x: 1 sequence changed, 0 characters lost\n"
    expect run_command("target in out") == CommandResult { stdout: summary }
    expect read_file("out/changes.txt") == "{marker}\n{summary}changed  ž  fn+q  -> altgr+z\n"
  })
}

test "a mistake in a pin stops the run, and names its line" with scenarios {
  pin = each("shift+altgr+a -> ä", "altgr+a a -> ä", "fn+a -> dead:acute")
  input = Input {
    target: "layers plain shift altgr\nstrokes 1\nrow a",
    layouts: [("x", "{euro}\npin altgr+shift+a -> €\npin {pin}")],
  }

  with_input(input, () => {
    ported = run_command("target in out")
    expect ported.exit_code == 2 and ported.stdout == "" and ported.stderr.contains("x.layout:5")
  })
}

test "a comment ends at a carriage return, and doesn't hide the required list" with scenarios {
  with_input(de_and_us, () => {
    write_file("in/us.layout", "# American\rinherit base\rrequire b\r")
    expect run_command("target in out").stderr
      == "us: refused: the source can't type these required characters: b\n"
  })
}

test "a deleted source's result is removed, but other files are left alone" with scenarios {
  with_input(de_and_us, () => {
    expect run_command("target in out").exit_code == 0
    write_file("out/notes.txt", "mine")
    remove_file("in/de.layout")
    expect run_command("target in out").exit_code == 0
    expect read_file("out/de.layout") is none and read_file("out/notes.txt") == "mine"
  })
}

test "a subfolder isn't read, even if it's named like a layout" with scenarios {
  with_input(de_and_us, () => {
    first = run_command("target in in/reduced.layout")
    expect first.exit_code == 0
    expect run_command("target in in/reduced.layout") == first
    write_file("in/old.layout/us.layout", "not a layout")
    expect run_command("target in out") == first
  })
}

test "sources survive being named as the output" with scenarios {
  with_input(de_and_us, () => {
    expect run_command("target in out").exit_code == 0
    expect run_command("target out in")
      == mistake("in/base.layout isn't from an earlier run, so nothing was written")
    expect run_command("target in ./in") == mistake("LAYOUTS and OUT have to be different folders")
    expect read_file("in/de.layout") == german and read_file("in/changes.txt") is none
  })
}

test "someone else's file stops the run, even if it has a result's name" with scenarios {
  name = each("changes.txt", "de.layout", "us.layout")
  text = each("", "# mine\n", "\n{marker}")
  with_input(de_and_us, () => {
    expect run_command("target in out").exit_code == 0
    write_file("out/{name}", text)
    earlier = results()
    expect run_command("tiny in out")
      == mistake("out/{name} isn't from an earlier run, so nothing was written")
    expect results() == earlier
  })
}

test "a mistake in the input stops the run before it writes" with scenarios {
  with_input(de_and_us, () => {
    expect run_command("x in out") == mistake("\"x\": no such file or folder")
    expect run_command("in/README in out")
      == mistake("in/README:1: expected compose, layers, strokes or row, but found 'not'")
    write_file("empty/only.layout", "partial")
    expect run_command("target empty out") == mistake("empty has no layouts to port")
    write_file("in/z.layout", "\nkeys a")
    expect run_command("target in out") == mistake("in/z.layout:2: a line can't begin with 'keys'")
    write_file("in/z.layout", "inherit z")
    expect run_command("target in out") == mistake("z.layout: inheritance goes in a circle: z -> z")
    expect read_file("out/us.layout") is none
  })
}

test "an output that can't be written exits with 3" with scenarios {
  with_input(de_and_us, () => { expect run_command("target in tiny").exit_code == 3 })
}

test "two runs at once leave one run's results, and not a mix" with scenarios {
  with_input(de_and_us, () => check_concurrent("target in out", "tiny in out"))
}

fn results() -> List<Text?> {
  ["changes.txt", "de.layout", "us.layout"].map(name => read_file("out/{name}"))
}

test "whatever fails, a folder with a list of changes is complete" with scenarios {
  with_input(de_and_us, () => {
    expect run_command("tiny in out").exit_code == 1
    later = results()
    expect run_command("target in out").exit_code == 0
    earlier = results()

    exit_code = simulate(() => run_command("tiny in out").exit_code)
    if exit_code == 1 { expect results() == later }
    expect results() == earlier or results() == later or read_file("out/changes.txt") is none

    expect run_command("tiny in out").exit_code == 1
    expect results() == later
  })
}

// Reads one layout's changes as its user would, and tries them on the layout that was written.
fn check_changes(text: Str, layout: Layout, written: Keymap, compose: Stroke?) {
  source = layout.keymap
  before = all_sequences(source)
  after = all_sequences(written)
  skipped = layout.pins
    .filter((stroke, pinned) => after.get([stroke]) != pinned)
    .map((stroke, pinned) => (pinned, notation.stroke_text(stroke)))
    .sorted()
    .map(((pinned, stroke)) => "skipped {notation.character_text(pinned)} {stroke}")
  var lines = text.lines()
  last_lines = lines.split_off(lines.size - skipped.size)
  expect last_lines.map(line => line.words().list().join(" ")) == skipped

  var listed = Set<List<Stroke>>(), lost = List<Char>()
  for line in lines[3..] {
    (head, tail) = line.cut_text(" -> ")
    words = head.words().list()
    covered = press_each(words[2..].join(" "))
    expect covered.size == 1 or (words[0] == "changed" and covered.size > 100)
    was = covered[0]
    now = press(tail else "")
    match (words[0], notation.parse_symbol(words[1])) {
      ("changed", :character(made)) => {
        expect covered.all(way => before.get(way) == made)
        expect covered.any(way => after.get(way) != made) and after.get(now) == made
      }
      ("lost", :character(made)) => {
        expect before.get(was) == made
        expect before.all(
          (other, same) => same != made or keymap.effort(was) <= keymap.effort(other)
        )
        lost.push(made)
      }
      (verb, dead_key) => {
        expect was.size == 1
          and source.keys[was[0]] == dead_key
          and written.keys.get(was[0]) != dead_key
        expect verb == if written.keys.values().has(dead_key) { "changed" } else { "dropped" }
        if verb == "changed" { expect now.map(stroke => written.keys[stroke]) == [dead_key] }
      }
    }

    expect not covered.any(way => listed.has(way))
    listed.extend(covered)
  }

  expect lost.sorted() == Set.of(before.values()).difference(Set.of(after.values())).keys().sorted()
  expect before.all((was, made) => after.get(was) == made or lost.has(made) or listed.has(was))
  var counts: List<Int> = [lines[3..].size - lost.size, lost.size]
  if compose is not none {
    ordinary = Set.of(after.filter((strokes, _) => strokes[0] != compose).values())
    counts.push(Set.of(after.values()).difference(ordinary).size)
  }

  if not skipped.is_empty() { counts.push(skipped.size) }
  expect lines[2].words().filter_map(word => word.to_int()) == counts
}

// Runs the command on a drawn layout, whose required characters become preferred ones.
fn check_run(layout: Layout, drawn: Target) {
  layers = drawn.layers.map(notation.layer_text).join(" ")
  var target_text = "layers {layers}\nstrokes {drawn.max_strokes}\nrow a b"
  if drawn.compose_key is some(key) { target_text.add("\ncompose {key}") }

  keys = Set.of(layout.keymap.keys.map((stroke, _) => stroke.key)).keys().join(" ")
  base = "partial\n" + layout_file.format(layout.keymap, target_of(keys, 3, "altgr fn"))
  var child = "inherit base\nprefer {layout.required.map(notation.character_text).join(" ")}"
  for sequence, made in layout.compose_lines {
    child.add("\ncompose {sequence.map(notation.character_text).join(" ")} -> {made}")
  }

  for stroke, pinned in layout.pins {
    child.add("\npin {notation.stroke_text(stroke)} -> {pinned}")
  }

  input = Input { target: target_text, layouts: [("base", base), ("drawn", child)] }

  with_input(input, () => {
    expect run_command("target in out").exit_code == 0
    written = layout_of(read_file("out/drawn.layout") else panic("no layout was written"))
    text = read_file("out/changes.txt") else panic("no changes were written")
    check_changes(text, layout, written.keymap, drawn.compose_stroke())
  })
}

test "what changes.txt says to type works on the layout file beside it" (seed: u32) with scenarios {
  (layout, drawn) = generate(seed)
  check_run(layout, drawn)
}

test "what changes.txt says is true with a compose key too" (seed: u32) with scenarios {
  (layout, drawn) = generate_with_compose(seed)
  check_run(layout, drawn)
}

test "each pin either works on the layout file or is listed as skipped" (seed: u32) with scenarios {
  (layout, drawn) = generate_with_pins(seed)
  check_run(layout, drawn)
}
