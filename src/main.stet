// fewer-layers TARGET LAYOUTS OUT
import cli
import io
import printf
import system
import ./changes
import ./inheritance
import ./layout_file { LayoutFile }
import ./output
import ./porting
import ./target { Target }

claim never uses files except [files.read, output.save]

// Ports the keyboard layouts in a folder to a simpler input system.
// Exits with 1 if a layout is refused, 2 for a mistake in the input, and 3 if it can't write.
data Options {
  target: cli.File,   // the file that describes the simpler input system
  layouts: cli.File,  // the folder of source layouts, each named NAME.layout
  out: cli.File,      // the folder for the reduced layouts and changes.txt
}

Options is cli.Cli { target as "TARGET", layouts as "LAYOUTS", out as "OUT" }

type Failure = bad_input(Text) | write_failed(Text)

data Results {
  layouts: Map<Text, Text> = Map(),  // The text of each file, by its name.
  changes: Text = "",
  summaries: List<Text> = [],
  refusals: List<Text> = [],
}

fn read_target(path: Path) -> Target {
  text = io.read_text(path)
  target.parse(text) catch e { fail Failure.bad_input(e.in_file("{path}")) }
}

fn read_layouts(folder: Path, out: Path) -> Map<Text, LayoutFile> {
  holds_output = io.is_within(out, folder)
  var files = Map<Text, LayoutFile>()
  for file_name in io.list_names(folder) {
    name = layout_file.name_of(file_name) else continue
    if io.stat("{folder}/{file_name}")?.kind == :folder { continue }

    text = io.read_text("{folder}/{file_name}")

    // A link can't lead out of its folder, so there's no other way for one to reach a result.
    if holds_output and io.is_within("{folder}/{file_name}", out) {
      fail Failure.bad_input("{folder}/{file_name} is a link into OUT, whose files get replaced")
    }

    files[name] = layout_file.parse(text) catch e {
      fail Failure.bad_input(e.in_file("{folder}/{file_name}"))
    }
  }

  // Carrying on with a mistaken folder would remove every earlier result.
  if files.all((_, file) => file.is_partial) {
    fail Failure.bad_input("{folder} has no layouts to port")
  }

  files
}

fn port_all(files: Map<Text, LayoutFile>, target: Target) -> Results {
  var results = Results {}
  for name, file in files {
    file_name = name + layout_file.suffix
    layout = inheritance.resolve(files, name) catch e {
      fail Failure.bad_input(e.in_file(file_name))
    }

    if file.is_partial { continue }

    title = printf.replace_control_chars(name)
    reduced = porting.reduce(layout, target) catch refusal {
      line = "{title}: refused: {refusal.reason()}"
      results.changes.add("\n{line}\n")
      results.refusals.push(line)
      continue
    }

    report = changes.report(layout.keymap, reduced, target.compose_stroke(), layout.pins)
    results.layouts[file_name] = layout_file.format(reduced, target)
    results.changes.add("\n{title}: {report.summary}\n{report.details}")
    results.summaries.push("{title}: {report.summary}")
  }

  results
}

fn save(out: Path, results: Results) {
  output.save(out, results.layouts, results.changes) catch e {
    fail match e {
      output.ForeignFile(file) =>
        Failure.bad_input("{file.name} isn't from an earlier run, so nothing was written")
      io.Error(error) => Failure.write_failed("{error}")
    }
  }
}

fn run(options: Options) -> u8 {
  if io.is_same_file(options.layouts.path(), options.out.path()) {
    fail Failure.bad_input("LAYOUTS and OUT have to be different folders")
  }

  target = read_target(options.target.path())
  results = port_all(read_layouts(options.layouts.path(), options.out.path()), target)
  save(options.out.path(), results)

  for line in results.summaries { Console.print(line) }
  for line in results.refusals { io.print_error(line) }
  if results.refusals.is_empty() { 0 } else { 1 }
}

fn report_error(exit_code: u8, message: Str) -> u8 {
  io.report(exit_code, "fewer-layers: {system.unquoted_line(message)}")
}

fn main() -> u8 {
  options = cli.read<Options>("fewer-layers") catch e { return cli.report(e) }
  run(options) catch e {
    match e {
      io.Error(error) => report_error(2, "{error}")
      Failure(:bad_input(message)) => report_error(2, message)
      Failure(:write_failed(message)) => report_error(3, message)
    }
  }
}
