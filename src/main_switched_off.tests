// Runs the real main on files that have grids past max_dom.
import server/scenarios { read_file, run_command }
import ./main { errors, failure, middle_row, outer_row, rows_of, summary_of, with_file, with_pair }
import ./samples { changed }

// Three grids, each inside the last, with the finest switched off.
const trial_run = """
  &share max_dom = 2 /
  &geogrid
   parent_id         = 1, 1, 2,
   parent_grid_ratio = 1, 3, 3,
   i_parent_start    = 1, 31, 31,
   j_parent_start    = 1, 31, 31,
   e_we              = 101, 121, 91,
   e_sn              = 101, 121, 91,
   dx = 9000, dy = 9000 /
  """

fn trial_run_with(i_parent_start: Str, e_we: Str) -> Text {
  changed(trial_run, [
    ("i_parent_start    = 1, 31, 31,", "i_parent_start    = {i_parent_start},"),
    ("e_we              = 101, 121, 91,", "e_we              = {e_we},"),
  ])
}

// Keeping their ground

test "a switched-off grid stays put when its parent moves" with scenarios {
  with_file(trial_run, () => {
    expect summary_of("move f 2 --west -225000") == [
      outer_row,
      "2 1 3 26 31 136 121 3000 3000 -225000 180000 -180000 180000",
      "Changed i_parent_start, e_we.",
      "Saved.",
    ]
    expect read_file("f") == trial_run_with("1, 26, 46", "101, 136, 91")
    expect run_command(each("move f 3", "remove f 3"))
      == failure(1, "nothing was changed: there's no grid 3, since max_dom is 2")
  })
}

test "a switched-off grid's parent can't be removed" with scenarios {
  with_file(trial_run, () => {
    expect run_command("remove f 2") == failure(
      1,
      "nothing was changed: grid 3 is switched off, but is nested in grid 2, so raise max_dom and remove it first",
    )
    expect read_file("f") == trial_run
  })
}

test "a switched-off grid moves up to make way for a new one" with scenarios {
  with_file(trial_run, () => {
    expect summary_of("add f --parent 1 --west 200000 --east 300000 --south 0 --north 100000") == [
      outer_row,
      middle_row,
      "3 1 3 73 51 37 37 3000 3000 198000 306000 0 108000",
      "Changed max_dom, parent_id, parent_grid_ratio, i_parent_start, j_parent_start, e_we, e_sn.",
      "Saved.",
    ]
    expect read_file("f") == """
      &share max_dom = 3 /
      &geogrid
       parent_id         = 1, 1, 1, 2,
       parent_grid_ratio = 1, 3, 3, 3,
       i_parent_start    = 1, 31, 73, 31,
       j_parent_start    = 1, 31, 51, 31,
       e_we              = 101, 121, 37, 91,
       e_sn              = 101, 121, 37, 91,
       dx = 9000, dy = 9000 /
      """
  })
}

test "a switched-off grid that couldn't keep its ground blocks a new ratio" with scenarios {
  text = trial_run_with("1, 31, 32", "101, 121, 91")
  with_file(text, () => {
    expect run_command("move f 2 --ratio 5") == failure(
      1,
      "nothing was changed: grid 3 is switched off, but couldn't stay over the same ground in grid 2's new cells, so raise max_dom and move it first",
    )
    expect read_file("f") == text
  })
}

// Warning of one that no longer fits

test "a move warns of a switched-off grid that no longer fits, and only once" with scenarios {
  warning = "nestgrid: grid 3 is switched off, and no longer fits in grid 2\n"
  with_file(trial_run, () => {
    dry_run = run_command("move f 2 --west -90000 --dry-run")
    expect dry_run.exit_code == 0 and dry_run.stderr == warning

    result = run_command("move f 2 --west -90000")
    expect result.exit_code == 0 and result.stderr == warning
    expect rows_of(result.stdout) == [
      outer_row,
      "2 1 3 41 31 91 121 3000 3000 -90000 180000 -180000 180000",
      "Changed i_parent_start, e_we.",
      "Saved.",
    ]
    expect read_file("f") == trial_run_with("1, 41, 1", "101, 91, 91")
    expect summary_of("move f 2 --west -81000").last() == "Saved."
  })
}

test "a switched-off grid fits by the edit's own margin" with scenarios {
  with_file(trial_run, () => {
    expect run_command("move f 2 --west -108000 --margin 6 --dry-run").stderr == ""
    expect run_command("move f 2 --west -108000 --margin 7").stderr.contains("switched off")
  })
}

test "switched-off grids that are written as repeats are kept and named together" with scenarios {
  text = """
    &geogrid dx = 1, dy = 1, e_we = 101, 2000000000*11, e_sn = 101, 2000000000*11,
     parent_id = 2000000000*1, parent_grid_ratio = 2000000000*1,
     i_parent_start = 2000000000*6, j_parent_start = 2000000000*6, ref_x = 0.5, ref_y = 0.5 /
    """
  with_file(text, () => {
    expect run_command("move f 1 --west 1").stderr
      == "nestgrid: grid 2 through grid 2000000000 are switched off, and no longer fit in grid 1\n"
    expect (read_file("f") else "").contains("i_parent_start = 6, 1999999999*5,")
  })
}

test "a coarser ratio warns of a switched-off grid that loses its margin, at any depth"
    with scenarios {
  text = changed(trial_run, [
    ("1, 1, 2,", "1, 1, 2, 3,"),
    ("1, 3, 3,", "1, 3, 3, 3,"),
    ("1, 31, 31,", "1, 31, 31, 10,"),
    ("91,", "91, 28,"),
  ])
  with_file(text, () => {
    result = run_command("move f 2 --ratio 1")
    expect result.exit_code == 0
    expect result.stderr == errors(["grid 4 is switched off, and no longer fits in grid 3"])
  })
}

test "a warning about a switched-off grid names its file" with scenarios {
  input_text = changed(trial_run, [("&share max_dom = 2 /\n&geogrid", "&domains max_dom = 2")])
  warning = "grid 3 is switched off, and no longer fits in grid 2"
  with_pair(trial_run, input_text, () => {
    result = run_command("move i 2 --west -90000 --with w{each("", " --dry-run")}")
    expect result.exit_code == 0 and result.stderr == errors(["w: {warning}", "i: {warning}"])
  })
}
