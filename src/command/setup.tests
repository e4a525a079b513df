// What the tests of the whole command share.
import server/scenarios { CommandResult, read_file, write_file }
import /src/main

pub const marker = "# Written by fewer-layers. Its next run replaces or removes this file.\n"
pub const german = "inherit base\nlayers fn meta\nkey a ä ☃\nrequire ä"

// The files that a test starts with.
pub data Input {
  target: Text,                          // The text of the file `target`.
  layouts: List<(Text, Text)>,           // The name and text of each layout in the folder `in`.
  other_files: List<(Text, Text)> = [],  // Each is a path and its text.
}

// Both layouts are written for `target`, but de is refused for `tiny`.
pub const de_and_us = Input {
  target: "layers plain shift altgr\nstrokes 1\nrow a",
  layouts: [("base", "partial\nkey a a A"), ("de", german), ("us", "inherit base")],
  other_files: [
    ("tiny", "layers plain shift\nstrokes 1\nrow a"),
    ("in/.#us.layout", "an editor's lock"),
    ("in/README", "not a layout"),
  ],
}

// Runs `scene` on a simulated machine that has these files and the real main.
pub fn with_input(input: Input, scene: fn()) {
  scenarios.run(main.main, autostart: false, () => {
    write_file("target", input.target)
    for (name, text) in input.layouts { write_file("in/{name}.layout", text) }
    for (path, text) in input.other_files { write_file(path, text) }
    scene()
  })
}

pub fn mistake(message: Str) -> CommandResult {
  CommandResult { exit_code: 2, stderr: "fewer-layers: {message}\n" }
}

// The files that a run on `de_and_us` may write.
pub fn results() -> List<Text?> {
  ["changes.txt", "de.layout", "us.layout"].map(name => read_file("out/{name}"))
}
