// Runs the real main on moves that give a grid a new ratio.
import server/scenarios { CommandResult, read_file, run_command }
import ./main { summary_of, with_file }
import ./samples { changed, wps }

test "move --ratio changes a nest's resolution, and only once" with scenarios {
  text = """
    &share
     max_dom = 2,
    /
    &geogrid
     parent_id         = 1, 1,
     parent_grid_ratio = 1, 3,
     i_parent_start    = 1, 31,
     j_parent_start    = 1, 26,
     e_we              = 101, 121,
     e_sn              = 81, 91,
     geog_data_res     = 'default', '30s',
     dx = 9000,
     dy = 9000,
    /

    """
  rows = """
    grid  parent  ratio  i_start  j_start  e_we  e_sn    dx    dy     west    east    south   north
       1       -      -        -        -   101    81  9000  9000  -450000  450000  -360000  360000
       2       1      5       31       26   201   151  1800  1800  -180000  180000  -135000  135000

    """
  finer = changed(text, [("1, 3,", "1, 5,"), ("121", "201"), ("91", "151")])
  with_file(text, () => {
    expect run_command("move f 2 --ratio 5")
      == CommandResult { stdout: "{rows}Changed parent_grid_ratio, e_we, e_sn.\nSaved.\n" }
    expect run_command("move f 2 --ratio 5")
      == CommandResult { stdout: "{rows}Nothing needed to change.\n" }
    expect summary_of("move f 2 --ratio 2 --dry-run")[1..] == [
      "2 1 2 31 26 81 61 4500 4500 -180000 180000 -135000 135000",
      "Changed parent_grid_ratio, e_we, e_sn.",
      "This was a dry run, so nothing was saved.",
    ]
    expect read_file("f") == finer
  })
}

test "a new ratio and an edge go in one edit, which keeps the grid's choices" with scenarios {
  text = """
    &domains
     max_dom                = 3,
     e_we                   = 101, 61, 61,
     e_sn                   = 81, 2*61,
     dx                     = 9000, 2*3000,
     dy                     = 9000, 2*3000,
     parent_id              = 0, 1, 1,
     i_parent_start         = 1, 11, 61,
     j_parent_start         = 1, 2*31,
     parent_grid_ratio      = 1, 2*3,  ! the coast, and the hills
     parent_time_step_ratio = 1, 2*3,
    /
    &physics
     cu_physics = 1, 0, 3,
    /

    """
  with_file(text, () => {
    expect summary_of("move f 2 --ratio 5 --east -100000") == [
      "1 - - - - 101 81 9000 9000 -450000 450000 -360000 360000",
      "2 1 5 11 31 146 101 1800 1800 -360000 -99000 -90000 90000",
      "3 1 3 61 31 61 61 3000 3000 90000 270000 -90000 90000",
      "Changed e_we, e_sn, dx, dy, parent_grid_ratio, parent_time_step_ratio.",
      "Saved.",
    ]
    expect read_file("f") == changed(text, [
      ("101, 61, 61", "101, 146, 61"),
      ("81, 2*61", "81, 101, 61"),
      ("2*3000", "1800, 3000"),
      ("2*3,", "5, 3,"),
    ])
  })
}

test "--ratio takes the values that it does in an add" with scenarios {
  ratio = each("0", "-3", "2.5", "2147483648")
  with_file(wps(), () => {
    result = run_command("move f 2 --ratio {ratio}")
    expect result.exit_code == 2 and result.stdout == "" and result.stderr.contains("--ratio")
    expect result
      == run_command("add f --ratio {ratio} --parent 1 --west 0 --east 1 --south 0 --north 1")
  })
}

test "--help shows --ratio" with scenarios {
  with_file("", () => {
    expect run_command(each("--help", "move --help")).stdout.contains("--ratio")
  })
}
