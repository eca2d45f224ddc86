// nestgrid: edits the nested grids in a WRF namelist.
import cli
import io
import system
import ./config { Invalid }
import ./layout { Margin }
import ./namelist { SyntaxError }
import ./report

// Edits the nested grids in a WRF namelist.wps or namelist.input. Coordinates are in the units of
// dx and dy, usually meters, east and north of the point that ref_lat and ref_lon name.
data Options {
  margin: Margin?,  // parent cells to keep around a nest (default: spec_bdy_width, or 5)
  command: Command,
}

type Command =
  | show(file: cli.File)  // list the grids, and check that they fit

Options is cli.Cli { margin as "--margin CELLS", command as "COMMAND" }

const doesnt_fit: u8 = 1
const cant_run: u8 = 2

fn complain(exit_code: u8, message: Str) -> u8 {
  io.report(exit_code, "nestgrid: {system.unquoted_line(message)}")
}

fn show(path: Path, asked_margin: Margin?) -> u8 {
  settings = config.read(io.read(path))
  margin = settings.margin(asked_margin)
  Console.print(report.grid_table(settings).trim_end())

  faults = settings.layout.faults(margin)
  for fault in faults {
    _ = complain(doesnt_fit, report.fault_text(fault, margin, "is"))
  }

  if faults.is_empty() { 0 } else { doesnt_fit }
}

fn run(options: Options) -> u8 {
  match options.command {
    :show(file) => show(file.path(), options.margin)
  }
}

fn main() -> u8 {
  options = cli.read<Options>("nestgrid") catch e { return cli.report(e) }
  run(options) catch e {
    match e {
      io.Error(error) => complain(cant_run, error.unquoted())
      SyntaxError(error) => complain(cant_run, "line {error.line}: {error.message}")
      Invalid(error) => complain(cant_run, error.message)
    }
  }
}
