// These tests run the real main on a simulated machine. Each larger feature has a main_*.tests of
// its own, which uses the helpers here.
import server/scenarios {
  CommandResult, check_all_or_nothing, check_concurrent, read_file, run_command, start_command,
  write_file,
}
import ./samples { changed, input, with_settings, wps }

// Runs a test's commands on a machine that has this text in the file `f`.
pub fn with_file(text: Str, scene: fn()) {
  scenarios.run(main, autostart: false, files: [("f", text.bytes)], scene)
}

// Runs a test's commands on a machine that has a namelist.wps in `w`, and a namelist.input in `i`.
pub fn with_pair(wps_text: Str, input_text: Str, scene: fn()) {
  scenarios.run(
    main,
    autostart: false,
    files: [("w", wps_text.bytes), ("i", input_text.bytes)],
    scene,
  )
}

pub fn pair_on_disk() -> (Text, Text) {
  (read_file("w") else "missing", read_file("i") else "missing")
}

pub fn failure(exit_code: u8, message: Str) -> CommandResult {
  CommandResult { exit_code, stderr: "nestgrid: {message}\n" }
}

pub fn errors(lines: [Str]) -> Text { lines.map(line => "nestgrid: {line}\n").join("") }

// Returns the lines that an edit printed, without the table's heading or its padding.
pub fn rows_of(output: Str) -> List<Text> {
  output.lines()[1..].map(line => line.words().list().join(" "))
}

// Runs an edit that has to succeed with no warning.
pub fn summary_of(arguments: Str) -> List<Text> {
  result = run_command(arguments)
  expect result.exit_code == 0 and result.stderr == ""
  rows_of(result.stdout)
}

// The table of either file in examples/.
pub const sample_table = """
  grid  parent  ratio  i_start  j_start  e_we  e_sn     dx     dy      west     east     south    north
     1       -      -        -        -   101    81  27000  27000  -1350000  1350000  -1080000  1080000
     2       1      3       31       26   121    91   9000   9000   -540000   540000   -405000   405000
     3       2      3       31       31   151    91   3000   3000   -270000   180000   -135000   135000

  """

// The rows of the two grids that several of the smaller samples have.
pub const outer_row = "1 - - - - 101 101 9000 9000 -450000 450000 -450000 450000"
pub const middle_row = "2 1 3 31 31 121 121 3000 3000 -180000 180000 -180000 180000"

// Showing the grids

test "show lists the grids" with scenarios {
  with_file(each(wps(), input()), () => {
    expect run_command("show f") == CommandResult { stdout: sample_table }
  })
}

test "show names every grid that doesn't fit" with scenarios {
  with_file(changed(wps(), [("1, 31, 31", "1, 5, 31"), ("151", "150")]), () => {
    result = run_command("show f")
    expect result.exit_code == 1
    expect result.stderr.lines() == [
      "nestgrid: grid 2 is only 4 cells inside the west edge of grid 1, and the margin is 5 cells",
      "nestgrid: grid 3 doesn't cover a whole number of grid 2's cells: its e_we - 1 and e_sn - 1 have to be multiples of its parent_grid_ratio",
    ]
    expect run_command("show f --margin 4").stderr.lines().size == 1
  })
}

// A command line or a file that can't be used

test "a wrong command line or a missing file exits with 2" with scenarios {
  with_file(wps(), () => {
    expect run_command(each("move f 0", "move f 2 --west 5km", "show f --margin -1")).exit_code == 2
    expect run_command("move g 1") == failure(2, "g: no such file or folder")
    expect read_file("g") is none
  })
}

test "a file that can't be used is reported" with scenarios {
  with_file("&geogrid\n e_we = 'x\n/", () => {
    expect run_command("show f") == failure(2, "line 2: a string isn't closed")
    expect run_command("show g") == failure(2, "g: no such file or folder")
  })
}

test "a group that doesn't start its line isn't taken for free text" with scenarios {
  text = changed(wps(), [("&share", each("\u{a0}&share", "$share"))])
  with_file(text, () => {
    expect run_command("add f --parent 1 --west 0 --east 1 --south 0 --north 1")
      == failure(2, "line 1: a group has to start its line, as in &share")
    expect read_file("f") == text
  })
}

test "repeats can't describe more grids than fit in memory" with scenarios {
  text = """
    &geogrid max_dom = 2000000000, dx = 1, dy = 1, e_we = 2000000000*10, e_sn = 2000000000*10,
     parent_id = 2000000000*1, parent_grid_ratio = 2000000000*1,
     i_parent_start = 2000000000*1, j_parent_start = 2000000000*1 /
    """
  with_file(text, () => {
    expect run_command(each("show f", "move f 2", "remove f 2"))
      == failure(2, "max_dom has to be a whole number from 1 to 10000")
  })
}

// Edits that go ahead

test "move saves the file, and says what grew" with scenarios {
  with_file(wps(), () => {
    result = run_command("move f 3 --west -6e5 --grow")
    expect result.exit_code == 0
    expect result.stdout.ends_with(
      "\nEnlarged grid 2 to make room.\nChanged i_parent_start, e_we.\nSaved.\n"
    )
    expect read_file("f") == changed(wps(), [("1, 31, 31", "1, 27, 6"), ("121, 151", "133, 262")])
    expect run_command("move f 3 --west -6e5").stdout.ends_with("\nNothing needed to change.\n")
  })
}

test "--grow keeps grid 1 on the center that ref_x and ref_y name" with scenarios {
  text = """
    &share max_dom = 2 /
    &geogrid parent_id = 1, 1, parent_grid_ratio = 1, 3, dx = 9000, dy = 9000,
     i_parent_start = 1, 31, j_parent_start = 1, 31, e_we = 101, 121, e_sn = 101, 121,
     ref_x = 50.5, ref_y = 50.5 /
    """
  with_file(text, () => {
    expect summary_of("move f 2 --east 450000 --grow") == [
      "1 - - - - 111 101 9000 9000 -495000 495000 -450000 450000",
      "2 1 3 36 31 211 121 3000 3000 -180000 450000 -180000 180000",
      "Enlarged grid 1 to make room.",
      "Changed i_parent_start, e_we, ref_x.",
      "Saved.",
    ]
    expect read_file("f") == changed(text, [
      ("i_parent_start = 1, 31", "i_parent_start = 1, 36"),
      ("e_we = 101, 121", "e_we = 111, 211"),
      ("ref_x = 50.5", "ref_x = 55.5"),
    ])
  })
}

test "a remove mends a file whose grid doesn't fit, and the renumbered grids can be moved"
    with scenarios {
  text = """
    &share
     max_dom = 4,
    /
    &geogrid
     parent_id         = 3*1, 3,
     parent_grid_ratio = 1, 3*3,
     i_parent_start    = 1, 5, 51, 11,
     j_parent_start    = 1, 11, 31, 11,
     e_we              = 101, 61, 91, 61,
     e_sn              = 81, 61, 91, 61,
     geog_data_res     = '10m', '5m', '2m', '30s',  ! finest last
     dx = 27000,
     dy = 27000,
    /

    """
  with_file(text, () => {
    shown = run_command("show f")
    expect shown.exit_code == 1 and shown.stderr.contains("margin")
    expect rows_of(shown.stdout) == [
      rows_of(sample_table)[0],
      "2 1 3 5 11 61 61 9000 9000 -1242000 -702000 -810000 -270000",
      "3 1 3 51 31 91 91 9000 9000 0 810000 -270000 540000",
      "4 3 3 11 11 61 61 3000 3000 90000 270000 -180000 0",
    ]

    expect summary_of("remove f 2") == [
      rows_of(sample_table)[0],
      "2 1 3 51 31 91 91 9000 9000 0 810000 -270000 540000",
      "3 2 3 11 11 61 61 3000 3000 90000 270000 -180000 0",
      "Changed max_dom, parent_id, parent_grid_ratio, i_parent_start, j_parent_start, e_we, e_sn, geog_data_res.",
      "Saved.",
    ]
    expect (read_file("f") else "").contains(
      "geog_data_res     = '10m', '2m', '30s',  ! finest last"
    )

    expect summary_of("move f 3 --east 1.4e6 --grow") == [
      "1 - - - - 119 81 27000 27000 -1593000 1593000 -1080000 1080000",
      "2 1 3 60 31 163 91 9000 9000 0 1458000 -270000 540000",
      "3 2 3 11 11 439 61 3000 3000 90000 1404000 -180000 0",
      "Enlarged grid 1 to make room.",
      "Enlarged grid 2 to make room.",
      "Changed i_parent_start, e_we.",
      "Saved.",
    ]
    expect run_command("move f 2 --ratio 5") == failure(
      1,
      "nothing was changed: grid 3 couldn't stay over the same ground, since it would have an edge inside one of grid 2's new cells",
    )

    write_file("f", changed(text, [("'30s'", "'30s")]))
    expect run_command("remove f 2") == failure(2, "line 11: a string isn't closed")
  })
}

// Refusals

table Refused | arguments: Str                 | message: Str {
  outside     | "move f 3 --north 423000"
    | "grid 3 would be 2 cells outside the north edge of grid 2, and the margin is 5 cells (--grow would enlarge grid 2)"
  margin      | "move f 2 --margin 31"
    | "grid 3 would be only 30 cells inside the west edge of grid 2, and the margin is 31 cells"
  nest        | "move f 2 --east 189000 --grow"
    | "grid 3 would be only 1 cell inside the east edge of grid 2, and the margin is 5 cells"
  backward    | "move f 2 --south 9 --north 9" | "the south edge has to be south of the north edge"
  crossed     | "move f 2 --west 6e5"          | "the west edge has to be west of the east edge"
  unknown     | "move f 4"                     | "there's no grid 4, since max_dom is 3"
  crowded     | "add f --parent 3 --west -270000 --east 0 --south 0 --north 1"
    | "grid 4 would be right on the west edge of grid 3, and the margin is 5 cells (--grow would enlarge grid 3)"
  orphan      | "add f --parent 4 --west 0 --east 1 --south 0 --north 1" | "there's no grid 4, since max_dom is 3"
  outermost   | "remove f 1"                   | "grid 1 is the outermost grid, so it can't be removed"
  parent      | "remove f 2"                   | "grid 3 is nested in grid 2, so remove it first"
  no_parent   | "move f 1 --ratio 3"           | "grid 1 has no parent, so it can't be given a ratio"
  off_lines   | "move f 2 --ratio 5 --grow"
    | "grid 3 couldn't stay over the same ground, since it would have an edge inside one of grid 2's new cells"
  huge        | "move f 1 --west -1e30"        | "that area needs more cells than the model can count"
}

test "a refused request changes nothing, and names the obstacle" with scenarios {
  refused = each(Refused.all)
  with_file(wps(), () => {
    expect run_command(refused.arguments) == failure(1, "nothing was changed: {refused.message}")
    expect read_file("f") == wps()
  })
}

test "the hint names the grid that --grow would enlarge" with scenarios {
  with_file(changed(wps(), [("121", "120")]), () => {
    expect run_command("move f 3").stderr.ends_with("(--grow would enlarge grid 2)\n")
    expect run_command("move f 3 --grow").stdout
      .ends_with("\nEnlarged grid 2 to make room.\nChanged e_we.\nSaved.\n")
  })
}

test "a refusal that only a namelist.input has names its obstacle too" with scenarios {
  (arguments, message) = each(
    ("remove f 3", "move_id gives grid 3 a preset move, so take that out first"),
    (
      "move f 1 --west -1e6",
      "grid 1 has to stay centered on (0, 0), since only a namelist.wps can place it",
    ),
  )
  text = with_settings(input(), ["move_id = 3"])
  with_file(text, () => {
    expect run_command(arguments) == failure(1, "nothing was changed: {message}")
    expect read_file("f") == text
  })
}

test "a refusal counts on a parent's growth only if that was allowed" with scenarios {
  text = """
    &geogrid max_dom = 3, parent_id = 3*1, parent_grid_ratio = 3*1, dx = 1, dy = 1,
     i_parent_start = 1, 11, 29, j_parent_start = 1, 2*11, e_we = 41, 2*11, e_sn = 41, 2*11 /
    """
  (option, gap) = each(("", 2), (" --grow", 3))
  with_file(text, () => {
    expect run_command("move f 2 --west -16{option}") == failure(
      1,
      "nothing was changed: grid 3 would be only {gap} cells inside the east edge of grid 1, and the margin is 5 cells",
    )
  })
}

test "an edit whose result couldn't be read is refused, and the file isn't blamed" with scenarios {
  fine = """
    &geogrid max_dom = 2, parent_id = 2*1, parent_grid_ratio = 1, 2000000000, dx = 1, dy = 1,
     i_parent_start = 2*1, j_parent_start = 2*1, e_we = 2, 2000000001, e_sn = 2, 2000000001,
     ref_x = 0.5, ref_y = 0.5 /
    """
  area = "--west 0 --east 1e-10 --south 0 --north 1e-10"
  too_fine = "makes more cells than can be counted"
  (text, arguments, reason) = each(
    (fine, "move f 1 --margin 0 --west -1e9", "parent_grid_ratio for grid 2 {too_fine}"),
    (
      fine,
      "add f --margin 0 --parent 2 --ratio 2000000000 {area}",
      "parent_grid_ratio for grid 3 {too_fine}",
    ),
    (
      with_settings(wps(), ["s_we = 3*1, 5"]),
      "add f --parent 1 --leave s_we {area}",
      "s_we for grid 4 has to be 1, not 5",
    ),
    (
      with_settings(wps(), ["a = 1, 2000000000*2", "a(2000000002) = 2000000000*2"]),
      "remove f 3",
      "a repeat has no usable count",
    ),
  )
  with_file(text, () => {
    expect run_command("show f --margin 0").exit_code == 0
    expect run_command(arguments)
      == failure(1, "nothing was changed: the edited file couldn't be used, since {reason}")
    expect read_file("f") == text
  })
}

// Saving

test "a dry run saves nothing" with scenarios {
  with_file(wps(), () => {
    result = run_command("move f 3 --east 0 --dry-run")
    expect result.exit_code == 0 and result.stdout.contains(" 91    91 ")
    expect read_file("f") == wps()
  })
}

test "a run that saves says so, even if nobody reads its output" with scenarios {
  with_file(wps(), () => {
    process = start_command("remove f 3")
    process.close_output()
    expect process.wait_for_exit(1m) == 3
    expect process.stderr().starts_with("nestgrid: the edit was saved, but its summary was lost: ")
    expect (read_file("f") else "").contains("max_dom = 2")
  })
}

table Concurrent | arguments: Str {
  show           | "show f"
  shrink         | "move f 2 --east 270000"
  add            | "add f --parent 2 --west 300000 --east 400000 --south 0 --north 1"
  remove         | "remove f 3"
  stretch        | "move f 3 --east 400000"
  refine         | "move f 2 --ratio 6"
}

test "two commands at once act as if one ran after the other" (
  first: Concurrent,
  second: Concurrent,
) with scenarios {
  with_file(wps(), () => check_concurrent(first.arguments, second.arguments))
}

test "whatever fails, the file is the old one or the new one" with scenarios {
  command = each("move f 3 --west -6e5 --grow", "remove f 3")
  with_file(wps(), () => check_all_or_nothing(command))
}
