// The command, for layouts with pins.
import server/scenarios { CommandResult, read_file, run_command }
import ./setup { Input, marker, with_input }

const euro = "layers plain shift fn meta hyper\nkey a a A ä € €\nprefer ä"

test "a pin, its own or inherited, goes first and gets no line unless it's skipped" with scenarios {
  input = Input {
    target: "layers plain shift altgr\nstrokes 1\nrow a",
    layouts: [
      ("base", "partial\n{euro}\npin altgr+a -> €"),
      ("v", "{euro}\npin altgr+a -> €"),
      ("w", euro),
      ("x", "inherit base"),
      ("y", "inherit base\npin altgr+a -> none"),
      ("z", "inherit base\npin altgr+a -> ß"),
    ],
  }

  with_input(input, () => {
    pinned = "2 sequences changed, 1 character lost"
    usual = "1 sequence changed, 1 character lost"
    expect run_command("target in out") == CommandResult {
      stdout: "v: {pinned}\nw: {usual}\nx: {pinned}\ny: {usual}\nz: {usual}, 1 pin skipped\n",
    }

    expect read_file("out/x.layout")
      == "{marker}layers  plain  shift  altgr\nkey a   a      A      €\n"
    expect read_file("out/changes.txt")?.count("\nskipped") == 1
  })
}

test "skipped pins are listed last, by code point and then by stroke as text" with scenarios {
  pins = "pin fn+a -> ä\npin altgr+a -> €\npin altgr+space -> ä\npin altgr+b -> ä"
  input = Input {
    target: "layers plain shift altgr\nstrokes 1\nrow a b\nrow space",
    layouts: [
      ("x", "layers plain shift fn\nkey a a A ä\nkey space space\n{pins}"),
      ("y", "{euro}\npin z -> b\npin shift+fn+a -> b\npin a -> U+301\npin c -> space"),
    ],
  }

  with_input(input, () => {
    x = "x: 1 sequence changed, 0 characters lost, 4 pins skipped\n"
    y = "y: 1 sequence changed, 1 character lost, 4 pins skipped\n"
    expect run_command("target in out") == CommandResult { stdout: x + y }
    x_rows = """
      changed  ä  fn+a         -> altgr+a
      skipped  ä  altgr+b
      skipped  ä  altgr+space
      skipped  ä  fn+a
      skipped  €  altgr+a
      """
    y_rows = """
      changed  ä       fn+a        -> altgr+a
      lost     €       meta+a
      skipped  space   c
      skipped  b       fn+shift+a
      skipped  b       z
      skipped  U+0301  a
      """
    expect read_file("out/changes.txt") == "{marker}\n{x}{x_rows}\n\n{y}{y_rows}\n"
  })
}

test "a pin may repeat a character, or say what a stroke of the target's types" with scenarios {
  pins = "pin shift+2 -> @\npin altgr+2 -> @\npin shift+altgr+2 -> U+0040"
  input = Input {
    target: "layers plain shift altgr altgr+shift\nstrokes 1\nrow 2 space",
    layouts: [
      ("x", "layers plain shift fn\nkey 2 2 @ ²\n{pins}"),
      ("y", "inherit x\nkey space space\npin space -> space\npin fn+2 -> ²"),
    ],
  }

  with_input(input, () => {
    summary = "0 sequences changed, 1 character lost"
    expect run_command("target in out")
      == CommandResult { stdout: "x: {summary}\ny: {summary}, 1 pin skipped\n" }
  })
}

test "a pinned character can follow the compose key, which can't be pinned" with scenarios {
  text = "layers plain shift fn meta hyper fn+shift meta+shift hyper+shift\n"
    + "key a a A à á â ä € €\npin altgr+a -> €\npin menu -> ä"
  input = Input {
    target: "layers plain shift altgr\nstrokes 2\nrow a\ncompose menu",
    layouts: [("x", text)],
  }

  with_input(input, () => {
    expect run_command("target in out") == CommandResult {
      stdout: "x: 5 sequences changed, 1 character lost, 3 only by compose, 1 pin skipped\n",
    }
  })
}

test "one pin too many for the compose key is the only one that's skipped" with scenarios {
  base = """
    partial
    key a a A
    layers f1 f2 f3 f4 f5 f6 f7
    key a dead:x dead:y dead:z @
    key b à á â ã ä å æ
    key c ç è é ê ë ì í
    key d î ï ð ñ ò ó ô
    """
  input = Input {
    target: "layers plain shift l3 l4 l5\nstrokes 3\nrow a\ncompose menu",
    layouts: [
      ("base", base),
      ("first", "inherit base\nrequire à..ô\npin l3+a -> a\npin l4+a -> à\npin l5+a -> á"),
      ("last", "inherit base\nrequire à..ó\npin l3+a -> @\npin l4+a -> à\npin l5+a -> à"),
      ("three", "inherit two\npin l5+a -> á"),
      ("two", "inherit base\nrequire à..ô\npin l3+a -> à\npin l4+a -> á"),
    ],
  }

  with_input(input, () => {
    summary = "25 sequences changed, 0 characters lost, 15 only by compose"
    skips = "{summary}, 1 pin skipped"
    expect run_command("target in out")
      == CommandResult { stdout: "first: {skips}\nlast: {skips}\nthree: {skips}\ntwo: {summary}\n" }

    lines = (read_file("out/changes.txt") else panic("no changes were written")).lines()
    expect lines.filter(line => line.starts_with("skipped")).map(line => line.words().list()[2])
      == ["l3+a", "l5+a", "l5+a"]
    expect read_file("out/three.layout") == read_file("out/two.layout")
  })
}

test "a mistake in a pin stops the run, and names its line" with scenarios {
  pin = each("shift+altgr+a -> ä", "altgr+a a -> ä", "fn+a -> dead:acute")
  input = Input {
    target: "layers plain shift altgr\nstrokes 1\nrow a",
    layouts: [("x", "{euro}\npin altgr+shift+a -> €\npin {pin}")],
  }

  with_input(input, () => {
    ported = run_command("target in out")
    expect ported.exit_code == 2 and ported.stdout == "" and ported.stderr.contains("x.layout:5")
  })
}

test "a compose key keeps a pin only in a layout that needs that key" with scenarios {
  one = "layers plain shift fn meta hyper fn+shift meta+shift\nkey a a A ä å æ à €\n"
    + "require ä\npin altgr+a -> €"
  input = Input {
    target: "layers plain shift altgr\nstrokes 2\nrow a\ncompose menu",
    layouts: [("one", one), ("three", "inherit one\nrequire å æ")],
  }

  with_input(input, () => {
    summary = "4 sequences changed, 1 character lost, 3 only by compose"
    expect run_command("target in out")
      == CommandResult { stdout: "one: {summary}, 1 pin skipped\nthree: {summary}\n" }
  })
}

test "one more pin is skipped, even if another is honored only by chance" with scenarios {
  var lucky = """
    key a a dead:x
    chain dead:x γ -> 1
    chain dead:x α β -> 2
    chain dead:x α α -> 3
    chain dead:x β α -> 4
    chain dead:x β β -> 5
    chain dead:x α a -> ζ
    pin l4+a -> γ
    pin l7+a -> α
    pin l8+a -> β
    require 1 γ δ ε 2..5 ζ α β U+4E00..U+4E36
    layers fn
    """
  codes = List.filled_by(6, at => 0x3b1 + at) + List.filled_by(55, at => 0x4e00 + at)
  for at, code in codes { lucky.add("\nkey k{at} U+{code.hex(4)}") }
  input = Input {
    target: "layers plain shift l3 l4 l5 l6 l7 l8\nstrokes 3\nrow a\ncompose menu",
    layouts: [("lucky", lucky), ("more", "inherit lucky\npin l3+a -> a")],
  }

  with_input(input, () => {
    summary = "67 sequences changed, 0 characters lost, 49 only by compose"
    expect run_command("target in out")
      == CommandResult { stdout: "lucky: {summary}\nmore: {summary}, 1 pin skipped\n" }
  })
}
