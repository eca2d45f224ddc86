// nestgrid: edits the nested grids in a WRF namelist.
import cli
import io
import system
import ./agreement { Difference }
import ./catalog { Overrides }
import ./checks { UnusableResult }
import ./config { Config, Invalid }
import ./edits
import ./fraction { Fraction }
import ./ground { Bounds }
import ./layout { Margin, Ratio }
import ./namelist { SyntaxError }
import ./pair { Both, Disagreement, InTheWay, Source }
import ./report { Summary }
import ./requests { Choices, Edges, Refusal, Request }
import ./two_files { NotUndone }

// Edits the nested grids in a WRF namelist.wps or namelist.input. Coordinates are in the units of
// dx and dy, usually meters, east and north of the point that ref_lat and ref_lon name.
data Options {
  other: cli.File?,      // the run's other namelist, to compare with FILE and edit along with it
  margin: Margin?,       // parent cells to keep around a nest (default: spec_bdy_width, or 5)
  dry_run: Bool,         // print the result of an edit, but don't save it
  per_grid: List<Text>,  // treat this setting as having a column for each grid
  leave: List<Text>,     // treat this setting as not having one
  command: Command,
}

type Command =
  | show(file: cli.File)  // list the grids, and check that they fit
  // move or resize a grid, or change its --ratio; an edge left out stays
  | move(file: cli.File, grid: GridNumber, Move)
  | add(file: cli.File, Add)                  // add a nest, which becomes the last grid
  | remove(file: cli.File, grid: GridNumber)  // remove a nest, and renumber the later grids

type GridNumber = Size where it >= 1, "has to be 1 or more"

data Move {
  ratio: Ratio?,  // how many of its cells are to lie along one of its parent's
  west: Fraction?,
  east: Fraction?,
  south: Fraction?,
  north: Fraction?,
  grow: Bool,  // enlarge the grids around it if it doesn't fit
}

data Add {
  parent: GridNumber,
  ratio: Ratio = 3,  // how many of its cells lie along one of its parent's
  west: Fraction,
  east: Fraction,
  south: Fraction,
  north: Fraction,
  grow: Bool,  // enlarge the grids around it if it doesn't fit
}

Add is cli.Cli {
  parent as "--parent GRID",
  west as "--west X",
  east as "--east X",
  south as "--south Y",
  north as "--north Y"
}

Options is cli.Cli {
  other as "--with OTHER",
  margin as "--margin CELLS",
  per_grid as "--per-grid NAME",
  leave as "--leave NAME",
  command as "COMMAND"
}

Move is cli.Cli {
  ratio as "--ratio N",
  west as "--west X",
  east as "--east X",
  south as "--south Y",
  north as "--north Y"
}

claim never uses files except [files.read, io.update, two_files.read, two_files.update]
claim never uses io.update except [edit_file]
claim never uses two_files.update except [edit_both]

const doesnt_fit: u8 = 1
const cant_run: u8 = 2
const summary_lost: u8 = 3

fn complain(exit_code: u8, message: Str) -> u8 {
  io.report(exit_code, "nestgrid: {system.unquoted_line(message)}")
}

fn refuse(reason: Str) -> u8 { complain(doesnt_fit, "nothing was changed: {reason}") }

fn warn(lines: [Text]) {
  for line in lines { _ = complain(0, line) }
}

fn list_differences(differences: [Difference], names: Both<Text>) -> u8 {
  warn(differences.map(difference => report.difference_text(difference, names)))
  if differences.is_empty() { 0 } else { doesnt_fit }
}

fn list_faults(settings: Config, margin: Margin) -> u8 {
  faults = settings.layout.faults(margin)
  warn(faults.map(fault => report.fault_text(fault, margin, "is")))
  if faults.is_empty() { 0 } else { doesnt_fit }
}

fn print_dry_run(summary: Summary) -> u8 {
  warn(summary.warnings)
  Console.print(summary.text + report.dry_run_text)
  0
}

fn print_after_saving(summary: Summary, is_unchanged: Bool) -> u8 {
  warn(summary.warnings)
  io.write_stdout(summary.text + report.saved_text(is_unchanged)) catch e {
    return complain(summary_lost, "the edit was saved, but its summary was lost: {e.unquoted()}")
  }

  0
}

fn show(path: Path, asked_margin: Margin?) -> u8 {
  settings = config.read(io.read(path))
  margin = settings.margin(asked_margin)
  Console.print(report.grid_table(settings).trim_end())
  list_faults(settings, margin)
}

// Returns what the namelist.wps and the namelist.input hold, and where they are.
fn read_both(file: cli.File, other: cli.File) -> (Both<Source>, Both<Path>) {
  (bytes, other_bytes) = two_files.read(file.path(), other.path())
  first = Source { name: file.text(), bytes }
  second = Source { name: other.text(), bytes: other_bytes }
  order = pair.order_of(first, second)
  (order.sorted(first, second), order.sorted(file.path(), other.path()))
}

fn show_both(file: cli.File, other: cli.File, asked_margin: Margin?) -> u8 {
  (files, _) = read_both(file, other)
  settings = pair.read(files)
  margin = pair.margin(files, settings, asked_margin)
  Console.print(report.grid_table(settings.wps).trim_end())

  differences = agreement.differences(settings.wps, settings.input)
  if differences.is_empty() { Console.print("The two files agree.") }
  max(list_differences(differences, pair.names(files)), list_faults(settings.wps, margin))
}

fn edit_file(path: Path, request: Request, choices: Choices, is_dry_run: Bool) -> u8 {
  claim if is_dry_run { io.update never called }
  claim io.update.calls.size <= 1

  // A run that has saved never looks like one that changed nothing, or the user might repeat it.
  // Console.print would end the program with its own exit code if the output were lost.
  claim if io.update returned _ {
    succeeds and (result == 0 or result == summary_lost) and Console.print never called
  }

  if is_dry_run {
    return print_dry_run(report.summary_for_one(edits.apply(io.read(path), request, choices)))
  }

  // Runs that edit the same file take turns, and the file is replaced in one step.
  var summary = Summary {}, is_unchanged = false
  io.update(path, contents => {
    // What's saved is the edit of what the file held, so a refusal saves nothing.
    claim if succeeds {
      contents is some(held) and result == edits.apply(held, request, choices).bytes
    }

    bytes = contents else fail io.error(path, :missing)
    outcome = edits.apply(bytes, request, choices)
    summary = report.summary_for_one(outcome)
    is_unchanged = outcome.bytes == bytes
    outcome.bytes
  })

  print_after_saving(summary, is_unchanged)
}

fn edit_both(
  file: cli.File,
  other: cli.File,
  request: Request,
  choices: Choices,
  is_dry_run: Bool,
) -> u8 {
  claim if is_dry_run { two_files.update never called }
  claim two_files.update.calls.size <= 1

  // Rule 9: a refused edit replaces neither file.
  claim before system.Disk.publish(_, _, _) { pair.apply returned _ }
  claim if two_files.update returned _ {
    succeeds and (result == 0 or result == summary_lost) and Console.print never called
  }

  (files, paths) = read_both(file, other)
  names = pair.names(files)
  if is_dry_run {
    return print_dry_run(report.summary_for_both(pair.apply(files, request, choices), names))
  }

  // The namelist.input is saved first. After a crash, the same edit of the namelist.wps alone then
  // finishes the job, which wouldn't be so the other way around.
  var summary = Summary {}, is_unchanged = false
  two_files.update(paths.input, paths.wps, (input_bytes, wps_bytes) => {
    claim if succeeds {
      edited = pair.apply(pair.sources(names, wps_bytes, input_bytes), request, choices)
      result == (edited.input.bytes, edited.wps.bytes)
    }

    outcomes = pair.apply(pair.sources(names, wps_bytes, input_bytes), request, choices)
    summary = report.summary_for_both(outcomes, names)
    is_unchanged = outcomes.wps.bytes == wps_bytes and outcomes.input.bytes == input_bytes
    (outcomes.input.bytes, outcomes.wps.bytes)
  })

  print_after_saving(summary, is_unchanged)
}

fn carry_out(file: cli.File, request: Request, may_grow: Bool, options: Options) -> u8 {
  overrides = Overrides {
    per_grid: options.per_grid.map(name => name.lower_ascii()),
    leave: options.leave.map(name => name.lower_ascii()),
  }

  choices = Choices { margin: options.margin, may_grow, overrides }
  other = options.other else return edit_file(file.path(), request, choices, options.dry_run)
  edit_both(file, other, request, choices, options.dry_run)
}

fn run(options: Options) -> u8 {
  claim if options.dry_run { io.update never called and two_files.update never called }
  claim io.update.calls.size + two_files.update.calls.size <= 1

  match options.command {
    :show(file) => {
      other = options.other else return show(file.path(), options.margin)
      show_both(file, other, options.margin)
    }
    :move(file, grid, move) => {
      edges = Edges { west: move.west, east: move.east, south: move.south, north: move.north }
      carry_out(file, :move(grid - 1, edges, move.ratio), move.grow, options)
    }
    :add(file, add) => {
      wanted = Bounds {
        x: requests.extent(:x, add.west, add.east),
        y: requests.extent(:y, add.south, add.north),
      }

      carry_out(file, :add(add.parent - 1, add.ratio, wanted), add.grow, options)
    }
    :remove(file, grid) => carry_out(file, :remove(grid - 1), false, options)
  }
}

fn main() -> u8 {
  options = cli.read<Options>("nestgrid") catch e { return cli.report(e) }
  run(options) catch e {
    match e {
      Refusal(refusal) => refuse(report.refusal_text(refusal))
      UnusableResult(error) => refuse(report.unusable_text(error))
      InTheWay(file) => refuse(report.in_the_way_text(file))
      Disagreement(files) => list_differences(files.differences, files.names)
      NotUndone(error) => complain(
        cant_run,
        "{error.cause.unquoted()}, and the edit couldn't be undone, so one or both files may have it "
          + "(show --with compares them, and README.md says how to recover)",
      )
      io.Error(error) => complain(cant_run, error.unquoted())
      SyntaxError(error) => complain(cant_run, "line {error.line}: {error.message}")
      Invalid(error) => complain(cant_run, error.message)
    }
  }
}
