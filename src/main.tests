// The command's main job: writing layouts and their changes, or refusing them.
// command/ has its other tests, by subject.
import server/scenarios { CommandResult, read_file, run_command, write_file }
import ./command/setup { Input, de_and_us, marker, results, with_input }

test "writes each layout that isn't partial, and the list of changes" with scenarios {
  with_input(de_and_us, () => {
    de = "de: 1 sequence changed, 1 character lost\n"
    us = "us: 0 sequences changed, 0 characters lost\n"
    expect run_command("target in out") == CommandResult { stdout: de + us }
    expect read_file("out/de.layout")
      == "{marker}layers  plain  shift  altgr\nkey a   a      A      ä\n"
    expect read_file("out/changes.txt")
      == "{marker}\n{de}changed  ä  fn+a    -> altgr+a\nlost     ☃  meta+a\n\n{us}"
    expect read_file("out/base.layout") is none
  })
}

test "a refused layout loses its old copy, and the others are still written" with scenarios {
  with_input(de_and_us, () => {
    expect run_command("target in out").exit_code == 0
    de = "de: refused: no place is left for these required characters: ä\n"
    us = "us: 0 sequences changed, 0 characters lost\n"
    expect run_command("tiny in out") == CommandResult { exit_code: 1, stdout: us, stderr: de }
    expect read_file("out/de.layout") is none
    expect read_file("out/us.layout") == "{marker}layers  plain  shift\nkey a   a      A\n"
    expect read_file("out/changes.txt") == "{marker}\n{de}\n{us}"
  })
}

test "a refusal names the letter that can't stay, or what the source can't type" with scenarios {
  with_input(de_and_us, () => {
    write_file("in/de.layout", "inherit base\nkey iso < Ü")
    write_file("in/us.layout", "inherit base\nrequire a b space")
    de = "de: refused: Ü may not move, and the target lacks its key iso\n"
    us = "us: refused: the source can't type these required characters: b space\n"
    expect run_command("target in out") == CommandResult { exit_code: 1, stderr: de + us }
    expect results() == ["{marker}\n{de}\n{us}", none, none]
  })
}

test "a spare letter or digit is dropped, and listed as a change" with scenarios {
  input = Input {
    target: "layers plain shift altgr\nstrokes 2\nrow 1 a b\n",
    layouts: [
      ("colemak", "key iso z Z\nkey b z Z\n"),
      ("fr", "key kp1 1\nkey 1 & 1\n"),
      ("us", "key 1 1 !\nkey kp1 1\n"),
    ],
  }

  with_input(input, () => {
    colemak = "colemak: 2 sequences changed, 0 characters lost\n"
    fr = "fr: 1 sequence changed, 0 characters lost\n"
    us = "us: 1 sequence changed, 0 characters lost\n"
    expect run_command("target in out") == CommandResult { stdout: colemak + fr + us }
    expect read_file("out/changes.txt")
      == "{marker}\n{colemak}changed  Z  shift+iso  -> shift+b\nchanged  z  iso        -> b\n"
        + "\n{fr}changed  1  kp1  -> shift+1\n"
        + "\n{us}changed  1  kp1  -> 1\n"
  })
}

test "a layout that would type nothing is refused, and loses its old copy" with scenarios {
  text = each("", "key a dead:x", "key k1 ! ?", "inherit base\nkey a none none")
  strokes = each(1, 2)
  with_input(de_and_us, () => {
    expect run_command("target in out").exit_code == 0
    write_file("target", "layers plain shift altgr\nstrokes {strokes}\nrow a b\n")
    write_file("in/de.layout", text)
    write_file("in/empty.layout", "partial\n")
    de = "de: refused: it would type nothing\n"
    us = "us: 0 sequences changed, 0 characters lost\n"
    expect run_command("target in out") == CommandResult { exit_code: 1, stdout: us, stderr: de }
    expect read_file("out/de.layout") is none and read_file("out/us.layout") is not none
    expect read_file("out/changes.txt") == "{marker}\n{de}\n{us}"
  })
}

test "a chain that can be typed in millions of ways gets one line" with scenarios {
  input = Input {
    target: "layers plain shift altgr\nstrokes 2\nrow 1 a b\n",
    layouts: [("x", "key a a A\nkey b dead:x dead:x\nchain {"dead:x ".repeat(24)}a -> ä")],
  }

  with_input(input, () => {
    summary = "x: 1 sequence changed, 0 characters lost\n"
    expect run_command("target in out") == CommandResult { stdout: summary }
    expect read_file("out/changes.txt")
      == "{marker}\n{summary}changed  ä  {"b|shift+b ".repeat(24)}a  -> altgr+a\n"
  })
}
