// These tests run the real main on a simulated machine.
import server/scenarios { CommandResult, run_command }
import ./samples { changed, input, wps }

// Runs a test's commands on a machine that has this text in the file `f`.
fn with_file(text: Str, scene: fn()) {
  scenarios.run(main, autostart: false, files: [("f", text.bytes)], scene)
}

fn failure(exit_code: u8, message: Str) -> CommandResult {
  CommandResult { exit_code, stderr: "nestgrid: {message}\n" }
}

const sample_table = """
  grid  parent  ratio  i_start  j_start  e_we  e_sn     dx     dy      west     east     south    north
     1       -      -        -        -   101    81  27000  27000  -1350000  1350000  -1080000  1080000
     2       1      3       31       26   121    91   9000   9000   -540000   540000   -405000   405000
     3       2      3       31       31   151    91   3000   3000   -270000   180000   -135000   135000

  """

test "show lists the grids" with scenarios {
  with_file(each(wps(), input()), () => {
    expect run_command("show f") == CommandResult { stdout: sample_table }
  })
}

test "show names every grid that doesn't fit" with scenarios {
  with_file(changed(wps(), [("1, 31, 31", "1, 5, 31"), ("151", "150")]), () => {
    result = run_command("show f")
    expect result.exit_code == 1
    expect result.stderr.lines() == [
      "nestgrid: grid 2 is only 4 cells inside the west edge of grid 1, and has to be 5 inside",
      "nestgrid: grid 3 doesn't cover a whole number of grid 2's cells: its e_we - 1 and e_sn - 1 have to be multiples of its parent_grid_ratio",
    ]
    expect run_command("show f --margin 4").stderr.lines().size == 1
  })
}

test "a file that can't be used is reported" with scenarios {
  with_file("&geogrid\n e_we = 'x\n/", () => {
    expect run_command("show f") == failure(2, "line 2: a string isn't closed")
    expect run_command("show g") == failure(2, "g: no such file or folder")
  })
}
