// These tests run the real main on a simulated machine.
import server/scenarios {
  CommandResult, check_all_or_nothing, check_concurrent, read_file, run_command, start_command,
}
import ./samples { changed, input, wps }

// Runs a test's commands on a machine that has this text in the file `f`.
fn with_file(text: Str, scene: fn()) {
  scenarios.run(main, autostart: false, files: [("f", text.bytes)], scene)
}

fn failure(exit_code: u8, message: Str) -> CommandResult {
  CommandResult { exit_code, stderr: "nestgrid: {message}\n" }
}

const sample_table = """
  grid  parent  ratio  i_start  j_start  e_we  e_sn     dx     dy      west     east     south    north
     1       -      -        -        -   101    81  27000  27000  -1350000  1350000  -1080000  1080000
     2       1      3       31       26   121    91   9000   9000   -540000   540000   -405000   405000
     3       2      3       31       31   151    91   3000   3000   -270000   180000   -135000   135000

  """

test "show lists the grids" with scenarios {
  with_file(each(wps(), input()), () => {
    expect run_command("show f") == CommandResult { stdout: sample_table }
  })
}

test "show names every grid that doesn't fit" with scenarios {
  with_file(changed(wps(), [("1, 31, 31", "1, 5, 31"), ("151", "150")]), () => {
    result = run_command("show f")
    expect result.exit_code == 1
    expect result.stderr.lines() == [
      "nestgrid: grid 2 is only 4 cells inside the west edge of grid 1, and the margin is 5 cells",
      "nestgrid: grid 3 doesn't cover a whole number of grid 2's cells: its e_we - 1 and e_sn - 1 have to be multiples of its parent_grid_ratio",
    ]
    expect run_command("show f --margin 4").stderr.lines().size == 1
  })
}

test "a file that can't be used is reported" with scenarios {
  with_file("&geogrid\n e_we = 'x\n/", () => {
    expect run_command("show f") == failure(2, "line 2: a string isn't closed")
    expect run_command("show g") == failure(2, "g: no such file or folder")
  })
}

test "repeats can't describe more grids than fit in memory" with scenarios {
  text = """
    &geogrid max_dom = 2000000000, dx = 1, dy = 1, e_we = 2000000000*10, e_sn = 2000000000*10,
     parent_id = 2000000000*1, parent_grid_ratio = 2000000000*1,
     i_parent_start = 2000000000*1, j_parent_start = 2000000000*1 /
    """
  with_file(text, () => {
    expect run_command(each("show f", "move f 2", "remove f 2"))
      == failure(2, "max_dom has to be a whole number from 1 to 10000")
  })
}

test "move saves the file, and says what grew" with scenarios {
  with_file(wps(), () => {
    result = run_command("move f 3 --west -6e5 --grow")
    expect result.exit_code == 0
    expect result.stdout.ends_with(
      "\nEnlarged grid 2 to make room.\nChanged i_parent_start, e_we.\nSaved.\n"
    )
    expect read_file("f") == changed(wps(), [("1, 31, 31", "1, 27, 6"), ("121, 151", "133, 262")])
    expect run_command("move f 3 --west -6e5").stdout.ends_with("\nNothing needed to change.\n")
  })
}

test "a run that saves says so, even if nobody reads its output" with scenarios {
  with_file(wps(), () => {
    process = start_command("remove f 3")
    process.close_output()
    expect process.wait_for_exit(1m) == 3
    expect process.stderr().starts_with("nestgrid: the edit was saved, but its summary was lost: ")
    expect (read_file("f") else "").contains("max_dom = 2")
  })
}

test "a dry run saves nothing" with scenarios {
  with_file(wps(), () => {
    result = run_command("move f 3 --east 0 --dry-run")
    expect result.exit_code == 0 and result.stdout.contains(" 91    91 ")
    expect read_file("f") == wps()
  })
}

table Refused | arguments: Str                 | message: Str {
  outside     | "move f 3 --north 423000"
    | "grid 3 would be 2 cells outside the north edge of grid 2, and the margin is 5 cells (--grow would enlarge grid 2)"
  margin      | "move f 2 --margin 31"
    | "grid 3 would be only 30 cells inside the west edge of grid 2, and the margin is 31 cells"
  nest        | "move f 2 --east 189000 --grow"
    | "grid 3 would be only 1 cell inside the east edge of grid 2, and the margin is 5 cells"
  backward    | "move f 2 --south 9 --north 9" | "the south edge has to be south of the north edge"
  crossed     | "move f 2 --west 6e5"          | "the west edge has to be west of the east edge"
  unknown     | "move f 4"                     | "there's no grid 4, since max_dom is 3"
  crowded     | "add f --parent 3 --west -270000 --east 0 --south 0 --north 1"
    | "grid 4 would be right on the west edge of grid 3, and the margin is 5 cells (--grow would enlarge grid 3)"
  orphan      | "add f --parent 4 --west 0 --east 1 --south 0 --north 1" | "there's no grid 4, since max_dom is 3"
  outermost   | "remove f 1"                   | "grid 1 is the outermost grid, so it can't be removed"
  parent      | "remove f 2"                   | "grid 3 is nested in grid 2, so remove it first"
  huge        | "move f 1 --west -1e30"        | "that area needs more cells than the model can count"
}

test "a refused request changes nothing, and names the obstacle" with scenarios {
  refused = each(Refused.all)
  with_file(wps(), () => {
    expect run_command(refused.arguments) == failure(1, "nothing was changed: {refused.message}")
    expect read_file("f") == wps()
  })
}

test "the hint names the grid that --grow would enlarge" with scenarios {
  with_file(changed(wps(), [("121", "120")]), () => {
    expect run_command("move f 3").stderr.ends_with("(--grow would enlarge grid 2)\n")
    expect run_command("move f 3 --grow").stdout
      .ends_with("\nEnlarged grid 2 to make room.\nChanged e_we.\nSaved.\n")
  })
}

test "a refusal that only a namelist.input has names its obstacle too" with scenarios {
  (arguments, message) = each(
    ("remove f 3", "move_id gives grid 3 a preset move, so take that out first"),
    (
      "move f 1 --west -1e6",
      "grid 1 has to stay centered on (0, 0), since only a namelist.wps can place it",
    ),
  )
  text = changed(input(), [("time_step  ", "move_id = 3, time_step  ")])
  with_file(text, () => {
    expect run_command(arguments) == failure(1, "nothing was changed: {message}")
    expect read_file("f") == text
  })
}

test "a refusal counts on a parent's growth only if that was allowed" with scenarios {
  text = """
    &geogrid max_dom = 3, parent_id = 3*1, parent_grid_ratio = 3*1, dx = 1, dy = 1,
     i_parent_start = 1, 11, 29, j_parent_start = 1, 2*11, e_we = 41, 2*11, e_sn = 41, 2*11 /
    """
  (option, gap) = each(("", 2), (" --grow", 3))
  with_file(text, () => {
    expect run_command("move f 2 --west -16{option}") == failure(
      1,
      "nothing was changed: grid 3 would be only {gap} cells inside the east edge of grid 1, and the margin is 5 cells",
    )
  })
}

test "a wrong command line or a missing file exits with 2" with scenarios {
  with_file(wps(), () => {
    expect run_command(each("move f 0", "move f 2 --west 5km", "show f --margin -1")).exit_code == 2
    expect run_command("move g 1") == failure(2, "g: no such file or folder")
    expect read_file("g") is none
  })
}

table Concurrent | arguments: Str {
  show           | "show f"
  shrink         | "move f 2 --east 270000"
  add            | "add f --parent 2 --west 300000 --east 400000 --south 0 --north 1"
  remove         | "remove f 3"
  stretch        | "move f 3 --east 400000"
}

test "two commands at once act as if one ran after the other" (
  first: Concurrent,
  second: Concurrent,
) with scenarios {
  with_file(wps(), () => check_concurrent(first.arguments, second.arguments))
}

test "whatever fails, the file is the old one or the new one" with scenarios {
  command = each("move f 3 --west -6e5 --grow", "remove f 3")
  with_file(wps(), () => check_all_or_nothing(command))
}

test "the user can say which settings have columns" with scenarios {
  with_file(changed(wps(), [("dx =", "heights = 2, 10, flag = T, dx =")]), () => {
    add = "add f --parent 1 --west 0 --east 1 --south 0 --north 1"
    expect run_command("{add} --leave hieghts")
      == failure(2, "the file has no setting named hieghts")
    expect run_command("{add} --leave HEIGHTS --per-grid flag").exit_code == 0
    expect (read_file("f") else "").contains("heights = 2, 10, flag = T, 2*, T, dx =")
  })
}

test "a group that doesn't start its line isn't taken for free text" with scenarios {
  text = changed(wps(), [("&share", each("\u{a0}&share", "$share"))])
  with_file(text, () => {
    expect run_command("add f --parent 1 --west 0 --east 1 --south 0 --north 1")
      == failure(2, "line 1: a group has to start its line, as in &share")
    expect read_file("f") == text
  })
}

test "an edit whose result couldn't be read is refused, and the file isn't blamed" with scenarios {
  fine = """
    &geogrid max_dom = 2, parent_id = 2*1, parent_grid_ratio = 1, 2000000000, dx = 1, dy = 1,
     i_parent_start = 2*1, j_parent_start = 2*1, e_we = 2, 2000000001, e_sn = 2, 2000000001,
     ref_x = 0.5, ref_y = 0.5 /
    """
  area = "--west 0 --east 1e-10 --south 0 --north 1e-10"
  too_fine = "makes more cells than can be counted"
  (text, arguments, reason) = each(
    (fine, "move f 1 --margin 0 --west -1e9", "parent_grid_ratio for grid 2 {too_fine}"),
    (
      fine,
      "add f --margin 0 --parent 2 --ratio 2000000000 {area}",
      "parent_grid_ratio for grid 3 {too_fine}",
    ),
    (
      changed(wps(), [("dx =", "s_we = 3*1, 5, dx =")]),
      "add f --parent 1 --leave s_we {area}",
      "s_we for grid 4 has to be 1, not 5",
    ),
    (
      changed(wps(), [("dx =", "a = 1, 2000000000*2, a(2000000002) = 2000000000*2, dx =")]),
      "remove f 3",
      "a repeat has no usable count",
    ),
  )
  with_file(text, () => {
    expect run_command("show f --margin 0").exit_code == 0
    expect run_command(arguments)
      == failure(1, "nothing was changed: the edited file couldn't be used, since {reason}")
    expect read_file("f") == text
  })
}

// Returns the lines that an edit printed, without the table's heading or its padding.
fn rows_of(output: Str) -> List<Text> {
  output.lines()[1..].map(line => line.words().list().join(" "))
}

// Runs an edit that has to succeed with no warning.
fn summary_of(arguments: Str) -> List<Text> {
  result = run_command(arguments)
  expect result.exit_code == 0 and result.stderr == ""
  rows_of(result.stdout)
}

const outer_row = "1 - - - - 101 101 9000 9000 -450000 450000 -450000 450000"
const middle_row = "2 1 3 31 31 121 121 3000 3000 -180000 180000 -180000 180000"

test "a remove keeps every output height" with scenarios {
  heights = "&diags\n num_z_levels = 3,\n z_levels = -80, -100, -120,\n/\n"
  text = """
    &domains max_dom = 2, parent_id = 0, 1, parent_grid_ratio = 1, 3, dx = 9000, dy = 9000,
     i_parent_start = 1, 31, j_parent_start = 1, 31, e_we = 101, 121, e_sn = 101, 121 /
    {heights}
    """
  with_file(text, () => {
    expect summary_of("remove f 2") == [
      outer_row,
      "Changed max_dom, parent_id, parent_grid_ratio, i_parent_start, j_parent_start, e_we, e_sn.",
      "Saved.",
    ]
    expect (read_file("f") else "").ends_with(heights)
  })
}

test "a first nest has its parent's land model, but not its periodic boundary" with scenarios {
  text = """
    &domains max_dom = 1, grid_id = 1, parent_id = 0, parent_grid_ratio = 1,
     parent_time_step_ratio = 1, i_parent_start = 1, j_parent_start = 1, e_we = 101, e_sn = 101,
     dx = 9000, dy = 9000 /
    &physics sf_surface_physics = 2, /
    &bdy_control periodic_x = .true., /
    """
  with_file(text, () => {
    area = "--west -180000 --east 180000 --south -180000 --north 180000"
    expect summary_of("add f --parent 1 {area}") == [
      outer_row,
      middle_row,
      "Changed max_dom, grid_id, parent_id, parent_grid_ratio, parent_time_step_ratio, i_parent_start, j_parent_start, e_we, e_sn, dx, dy, sf_surface_physics, periodic_x.",
      "Saved.",
    ]
    expect (read_file("f") else "").ends_with(
      "sf_surface_physics = 2, 2, /\n&bdy_control periodic_x = .true., .false., /"
    )
  })
}

test "--grow keeps grid 1 on the center that ref_x and ref_y name" with scenarios {
  text = """
    &share max_dom = 2 /
    &geogrid parent_id = 1, 1, parent_grid_ratio = 1, 3, dx = 9000, dy = 9000,
     i_parent_start = 1, 31, j_parent_start = 1, 31, e_we = 101, 121, e_sn = 101, 121,
     ref_x = 50.5, ref_y = 50.5 /
    """
  with_file(text, () => {
    expect summary_of("move f 2 --east 450000 --grow") == [
      "1 - - - - 111 101 9000 9000 -495000 495000 -450000 450000",
      "2 1 3 36 31 211 121 3000 3000 -180000 450000 -180000 180000",
      "Enlarged grid 1 to make room.",
      "Changed i_parent_start, e_we, ref_x.",
      "Saved.",
    ]
    expect read_file("f") == changed(text, [
      ("i_parent_start = 1, 31", "i_parent_start = 1, 36"),
      ("e_we = 101, 121", "e_we = 111, 211"),
      ("ref_x = 50.5", "ref_x = 55.5"),
    ])
  })
}

test "an add or a remove is refused where eta_levels holds each grid's levels" with scenarios {
  levels = """
     eta_levels = 1, 0.5, 0,
                  1, 0.7, 0.3, 0,
                  1, 0.8, 0.6, 0.3, 0,
    /
    """
  text = """
    &domains max_dom = 3, parent_id = 0, 1, 1, parent_grid_ratio = 1, 3, 3, dx = 9000, dy = 9000,
     i_parent_start = 1, 11, 61, j_parent_start = 1, 11, 61, e_we = 101, 61, 61, e_sn = 101, 61, 61,
     e_vert = 3, 4, 5, vert_refine_method = 0, 2, 2,
    {levels}
    """
  arguments = each("remove f 2", "add f --parent 1 --west 0 --east 1 --south 0 --north 1")
  with_file(text, () => {
    expect run_command(arguments) == failure(
      1,
      "nothing was changed: with vert_refine_method = 2, eta_levels holds each grid's levels in turn, and they'd be out of step with the grids (--leave eta_levels goes ahead, and leaves them for you to edit)",
    )
    expect read_file("f") == text

    expect summary_of("move f 2 --west -369000").last() == "Saved."
    expect summary_of("{arguments} --leave eta_levels").last() == "Saved."
    expect (read_file("f") else "").ends_with(levels)
  })
}

// Three grids, each inside the last, with the finest switched off.
const trial_run = """
  &share max_dom = 2 /
  &geogrid
   parent_id         = 1, 1, 2,
   parent_grid_ratio = 1, 3, 3,
   i_parent_start    = 1, 31, 31,
   j_parent_start    = 1, 31, 31,
   e_we              = 101, 121, 91,
   e_sn              = 101, 121, 91,
   dx = 9000, dy = 9000 /
  """

fn trial_run_with(i_parent_start: Str, e_we: Str) -> Text {
  changed(trial_run, [
    ("i_parent_start    = 1, 31, 31,", "i_parent_start    = {i_parent_start},"),
    ("e_we              = 101, 121, 91,", "e_we              = {e_we},"),
  ])
}

test "a switched-off grid stays put when its parent moves" with scenarios {
  with_file(trial_run, () => {
    expect summary_of("move f 2 --west -225000") == [
      outer_row,
      "2 1 3 26 31 136 121 3000 3000 -225000 180000 -180000 180000",
      "Changed i_parent_start, e_we.",
      "Saved.",
    ]
    expect read_file("f") == trial_run_with("1, 26, 46", "101, 136, 91")
    expect run_command(each("move f 3", "remove f 3"))
      == failure(1, "nothing was changed: there's no grid 3, since max_dom is 2")
  })
}

test "a switched-off grid's parent can't be removed" with scenarios {
  with_file(trial_run, () => {
    expect run_command("remove f 2") == failure(
      1,
      "nothing was changed: grid 3 is switched off, but is nested in grid 2, so raise max_dom and remove it first",
    )
    expect read_file("f") == trial_run
  })
}

test "a switched-off grid moves up to make way for a new one" with scenarios {
  with_file(trial_run, () => {
    expect summary_of("add f --parent 1 --west 200000 --east 300000 --south 0 --north 100000") == [
      outer_row,
      middle_row,
      "3 1 3 73 51 37 37 3000 3000 198000 306000 0 108000",
      "Changed max_dom, parent_id, parent_grid_ratio, i_parent_start, j_parent_start, e_we, e_sn.",
      "Saved.",
    ]
    expect read_file("f") == """
      &share max_dom = 3 /
      &geogrid
       parent_id         = 1, 1, 1, 2,
       parent_grid_ratio = 1, 3, 3, 3,
       i_parent_start    = 1, 31, 73, 31,
       j_parent_start    = 1, 31, 51, 31,
       e_we              = 101, 121, 37, 91,
       e_sn              = 101, 121, 37, 91,
       dx = 9000, dy = 9000 /
      """
  })
}

test "a move warns of a switched-off grid that no longer fits, and only once" with scenarios {
  warning = "nestgrid: grid 3 is switched off, and no longer fits in grid 2\n"
  with_file(trial_run, () => {
    dry_run = run_command("move f 2 --west -90000 --dry-run")
    expect dry_run.exit_code == 0 and dry_run.stderr == warning

    result = run_command("move f 2 --west -90000")
    expect result.exit_code == 0 and result.stderr == warning
    expect rows_of(result.stdout) == [
      outer_row,
      "2 1 3 41 31 91 121 3000 3000 -90000 180000 -180000 180000",
      "Changed i_parent_start, e_we.",
      "Saved.",
    ]
    expect read_file("f") == trial_run_with("1, 41, 1", "101, 91, 91")
    expect summary_of("move f 2 --west -81000").last() == "Saved."
  })
}

test "a switched-off grid fits by the edit's own margin" with scenarios {
  with_file(trial_run, () => {
    expect run_command("move f 2 --west -108000 --margin 6 --dry-run").stderr == ""
    expect run_command("move f 2 --west -108000 --margin 7").stderr.contains("switched off")
  })
}

test "switched-off grids that are written as repeats are kept and named together" with scenarios {
  text = """
    &geogrid dx = 1, dy = 1, e_we = 101, 2000000000*11, e_sn = 101, 2000000000*11,
     parent_id = 2000000000*1, parent_grid_ratio = 2000000000*1,
     i_parent_start = 2000000000*6, j_parent_start = 2000000000*6, ref_x = 0.5, ref_y = 0.5 /
    """
  with_file(text, () => {
    expect run_command("move f 1 --west 1").stderr
      == "nestgrid: grid 2 through grid 2000000000 are switched off, and no longer fit in grid 1\n"
    expect (read_file("f") else "").contains("i_parent_start = 6, 1999999999*5,")
  })
}
