// Runs the command on drawn layouts, and tries each line of changes.txt on the file beside it.
import server/scenarios { read_file, run_command }
import /src/helpers { layout_of, press, press_each, target_of }
import /src/inheritance { Layout }
import /src/keymap { Keymap, Stroke }
import /src/layout_file
import /src/notation
import /src/samples { all_sequences, generate, generate_with_compose, generate_with_pins }
import /src/target { Target }
import ./setup { Input, with_input }

// Reads one layout's changes as its user would, and tries them on the layout that was written.
fn check_changes(text: Str, layout: Layout, written: Keymap, compose: Stroke?) {
  source = layout.keymap
  before = all_sequences(source)
  after = all_sequences(written)
  skipped = layout.pins
    .filter((stroke, pinned) => after.get([stroke]) != pinned)
    .map((stroke, pinned) => (pinned, notation.stroke_text(stroke)))
    .sorted()
    .map(((pinned, stroke)) => "skipped {notation.character_text(pinned)} {stroke}")
  var lines = text.lines()
  last_lines = lines.split_off(lines.size - skipped.size)
  expect last_lines.map(line => line.words().list().join(" ")) == skipped

  var listed = Set<List<Stroke>>(), lost = List<Char>()
  for line in lines[3..] {
    (head, tail) = line.cut_text(" -> ")
    words = head.words().list()
    covered = press_each(words[2..].join(" "))
    expect covered.size == 1 or (words[0] == "changed" and covered.size > 100)
    was = covered[0]
    now = press(tail else "")
    match (words[0], notation.parse_symbol(words[1])) {
      ("changed", :character(made)) => {
        expect covered.all(way => before.get(way) == made)
        expect covered.any(way => after.get(way) != made) and after.get(now) == made
      }
      ("lost", :character(made)) => {
        expect before.get(was) == made
        expect before.all(
          (other, same) => same != made or keymap.effort(was) <= keymap.effort(other)
        )
        lost.push(made)
      }
      (verb, dead_key) => {
        expect was.size == 1
          and source.keys[was[0]] == dead_key
          and written.keys.get(was[0]) != dead_key
        expect verb == if written.keys.values().has(dead_key) { "changed" } else { "dropped" }
        if verb == "changed" { expect now.map(stroke => written.keys[stroke]) == [dead_key] }
      }
    }

    expect not covered.any(way => listed.has(way))
    listed.extend(covered)
  }

  expect lost.sorted() == Set.of(before.values()).difference(Set.of(after.values())).keys().sorted()
  expect before.all((was, made) => after.get(was) == made or lost.has(made) or listed.has(was))
  var counts: List<Int> = [lines[3..].size - lost.size, lost.size]
  if compose is not none {
    ordinary = Set.of(after.filter((strokes, _) => strokes[0] != compose).values())
    counts.push(Set.of(after.values()).difference(ordinary).size)
  }

  if not skipped.is_empty() { counts.push(skipped.size) }
  expect lines[2].words().filter_map(word => word.to_int()) == counts
}

// Runs the command on a drawn layout, whose required characters become preferred ones.
fn check_run(layout: Layout, drawn: Target) {
  layers = drawn.layers.map(notation.layer_text).join(" ")
  var target_text = "layers {layers}\nstrokes {drawn.max_strokes}\nrow a b"
  if drawn.compose_key is some(key) { target_text.add("\ncompose {key}") }

  keys = Set.of(layout.keymap.keys.map((stroke, _) => stroke.key)).keys().join(" ")
  base = "partial\n" + layout_file.format(layout.keymap, target_of(keys, 3, "altgr fn"))
  var child = "inherit base\nprefer {layout.required.map(notation.character_text).join(" ")}"
  for sequence, made in layout.compose_lines {
    child.add("\ncompose {sequence.map(notation.character_text).join(" ")} -> {made}")
  }

  for stroke, pinned in layout.pins {
    child.add("\npin {notation.stroke_text(stroke)} -> {pinned}")
  }

  input = Input { target: target_text, layouts: [("base", base), ("drawn", child)] }

  with_input(input, () => {
    expect run_command("target in out").exit_code == 0
    written = layout_of(read_file("out/drawn.layout") else panic("no layout was written"))
    text = read_file("out/changes.txt") else panic("no changes were written")
    check_changes(text, layout, written.keymap, drawn.compose_stroke())
  })
}

test "what changes.txt says to type works on the layout file beside it" (seed: u32) with scenarios {
  (layout, drawn) = generate(seed)
  check_run(layout, drawn)
}

test "what changes.txt says is true with a compose key too" (seed: u32) with scenarios {
  (layout, drawn) = generate_with_compose(seed)
  check_run(layout, drawn)
}

test "each pin either works on the layout file or is listed as skipped" (seed: u32) with scenarios {
  (layout, drawn) = generate_with_pins(seed)
  check_run(layout, drawn)
}
