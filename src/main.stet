// nestgrid: edits the nested grids in a WRF namelist.
import cli
import io
import system
import ./catalog { Overrides }
import ./config { Invalid }
import ./edits { Choices, Edges, Refusal, Request, UnusableResult }
import ./fraction { Fraction }
import ./ground { Bounds }
import ./layout { Margin, Ratio }
import ./namelist { SyntaxError }
import ./report
import ./switched_off { Run }

// Edits the nested grids in a WRF namelist.wps or namelist.input. Coordinates are in the units of
// dx and dy, usually meters, east and north of the point that ref_lat and ref_lon name.
data Options {
  margin: Margin?,       // parent cells to keep around a nest (default: spec_bdy_width, or 5)
  dry_run: Bool,         // print the result of an edit, but don't save it
  per_grid: List<Text>,  // treat this setting as having a column for each grid
  leave: List<Text>,     // treat this setting as not having one
  command: Command,
}

type Command =
  | show(file: cli.File)                          // list the grids, and check that they fit
  | move(file: cli.File, grid: GridNumber, Move)  // move or resize a grid; an edge left out stays
  | add(file: cli.File, Add)                      // add a nest, which becomes the last grid
  | remove(file: cli.File, grid: GridNumber)      // remove a nest, and renumber the later grids

type GridNumber = Size where it >= 1, "has to be 1 or more"

data Move {
  west: Fraction?,
  east: Fraction?,
  south: Fraction?,
  north: Fraction?,
  grow: Bool,  // enlarge the grids around it if it doesn't fit
}

data Add {
  parent: GridNumber,
  ratio: Ratio = 3,  // how many of its cells lie along one of its parent's
  west: Fraction,
  east: Fraction,
  south: Fraction,
  north: Fraction,
  grow: Bool,  // enlarge the grids around it if it doesn't fit
}

Add is cli.Cli {
  parent as "--parent GRID",
  west as "--west X",
  east as "--east X",
  south as "--south Y",
  north as "--north Y"
}

Options is cli.Cli {
  margin as "--margin CELLS",
  per_grid as "--per-grid NAME",
  leave as "--leave NAME",
  command as "COMMAND"
}

Move is cli.Cli {
  west as "--west X", east as "--east X", south as "--south Y", north as "--north Y"
}

claim never uses files except [files.read, io.update]
claim never uses io.update except [edit_file]

const doesnt_fit: u8 = 1
const cant_run: u8 = 2
const summary_lost: u8 = 3

fn complain(exit_code: u8, message: Str) -> u8 {
  io.report(exit_code, "nestgrid: {system.unquoted_line(message)}")
}

fn warn_of(crowded_out: [Run]) {
  for run in crowded_out { _ = complain(0, report.crowded_out_text(run)) }
}

fn show(path: Path, asked_margin: Margin?) -> u8 {
  settings = config.read(io.read(path))
  margin = settings.margin(asked_margin)
  Console.print(report.grid_table(settings).trim_end())

  faults = settings.layout.faults(margin)
  for fault in faults {
    _ = complain(doesnt_fit, report.fault_text(fault, margin, "is"))
  }

  if faults.is_empty() { 0 } else { doesnt_fit }
}

fn edit_file(path: Path, request: Request, may_grow: Bool, options: Options) -> u8 {
  claim if options.dry_run { io.update never called }
  claim io.update.calls.size <= 1

  // A run that has saved never looks like one that changed nothing, or the user might repeat it.
  // Console.print would end the program with its own exit code if the output were lost.
  claim if io.update returned _ {
    succeeds and (result == 0 or result == summary_lost) and Console.print never called
  }

  overrides = Overrides {
    per_grid: options.per_grid.map(name => name.lower_ascii()),
    leave: options.leave.map(name => name.lower_ascii()),
  }

  choices = Choices { margin: options.margin, may_grow, overrides }

  if options.dry_run {
    outcome = edits.apply(io.read(path), request, choices)
    warn_of(outcome.crowded_out)
    Console.print("{report.outcome_text(outcome)}This was a dry run, so nothing was saved.")
    return 0
  }

  // Runs that edit the same file take turns, and the file is replaced in one step.
  var summary = "", crowded_out = List<Run>()
  io.update(path, contents => {
    // What's saved is the edit of what the file held, so a refusal saves nothing.
    claim if succeeds {
      contents is some(held) and result == edits.apply(held, request, choices).bytes
    }

    bytes = contents else fail io.error(path, :missing)
    outcome = edits.apply(bytes, request, choices)
    summary = report.outcome_text(outcome)
    summary.add(if outcome.bytes == bytes { "Nothing needed to change.\n" } else { "Saved.\n" })
    crowded_out = outcome.crowded_out
    outcome.bytes
  })

  warn_of(crowded_out)
  io.write_stdout(summary) catch e {
    return complain(summary_lost, "the edit was saved, but its summary was lost: {e.unquoted()}")
  }

  0
}

fn run(options: Options) -> u8 {
  claim if options.dry_run { io.update never called }
  claim io.update.calls.size <= 1

  match options.command {
    :show(file) => show(file.path(), options.margin)
    :move(file, grid, move) => {
      edges = Edges { west: move.west, east: move.east, south: move.south, north: move.north }
      edit_file(file.path(), :move(grid - 1, edges), move.grow, options)
    }
    :add(file, add) => {
      wanted = Bounds {
        x: edits.extent(:x, add.west, add.east),
        y: edits.extent(:y, add.south, add.north),
      }

      edit_file(file.path(), :add(add.parent - 1, add.ratio, wanted), add.grow, options)
    }
    :remove(file, grid) => edit_file(file.path(), :remove(grid - 1), false, options)
  }
}

fn main() -> u8 {
  options = cli.read<Options>("nestgrid") catch e { return cli.report(e) }
  run(options) catch e {
    match e {
      Refusal(refusal) =>
        complain(doesnt_fit, "nothing was changed: {report.refusal_text(refusal)}")
      UnusableResult(error) => complain(
        doesnt_fit,
        "nothing was changed: the edited file couldn't be used, since {error.reason}",
      )
      io.Error(error) => complain(cant_run, error.unquoted())
      SyntaxError(error) => complain(cant_run, "line {error.line}: {error.message}")
      Invalid(error) => complain(cant_run, error.message)
    }
  }
}
