// Runs the real main on two files together, by --with.
import server/scenarios {
  CommandResult, check_concurrent, power_loss, read_file, run_command, start_command, write_file,
}
import ./main { errors, failure, middle_row, outer_row, pair_on_disk, summary_of, with_pair }
import ./samples { changed, with_max_dom, with_settings }

const paired_wps = """
  &share
   max_dom = 2,
  /
  &geogrid
   parent_id         = 1, 1,
   parent_grid_ratio = 1, 3,
   i_parent_start    = 1, 31,
   j_parent_start    = 1, 31,
   e_we              = 101, 121,
   e_sn              = 101, 121,
   dx = 9000,
   dy = 9000,
   map_proj = 'lambert',
  /

  """

const paired_input = """
  &domains
   max_dom           = 2,
   e_we              = 101, 121,
   e_sn              = 101, 121,
   dx                = 9000., 3000.,
   dy                = 9.0e3, 3.0e3,
   parent_id         = 0, 1,
   i_parent_start    = 1, 31,
   j_parent_start    = 1, 31,
   parent_grid_ratio = 1, 3,
  /
  &physics
   mp_physics = 2*8,  ! Thompson
  /
  &bdy_control
   spec_bdy_width = 10,
  /

  """

// Comparing the files

test "show says that two files agree, in either order" with scenarios {
  with_pair(paired_wps, paired_input, () => {
    expect summary_of(each("show i --with w", "show w --with i"))
      == [outer_row, middle_row, "The two files agree."]
  })
}

test "show judges the grids by the namelist.input's margin, or the user's" with scenarios {
  with_pair(paired_wps, changed(paired_input, [("= 10,", "= 31,")]), () => {
    result = run_command("show w --with i")
    expect result.exit_code == 1 and result.stdout.ends_with("\nThe two files agree.\n")
    expect result.stderr == errors([
      "grid 2 is only 30 cells inside the west edge of grid 1, and the margin is 31 cells",
    ])
    expect run_command("show w --with i --margin 30").exit_code == 0
  })
}

test "differences are listed with the names as they were typed, and block an edit" with scenarios {
  input_text = changed(paired_input, [
    ("e_we              = 101, 121", "e_we = 101, 124"),
    ("max_dom           = 2", "max_dom = 3, e_we(3) = 4, e_sn(3) = 4, parent_id(3) = 1"),
    ("1, 31,", "1, 2*31,"),
    ("1, 3,", "1, 2*3,"),
  ])
  stderr = errors(["max_dom is 2 in ./w and 3 in i", "grid 2: e_we is 121 in ./w and 124 in i"])
  with_pair(paired_wps, input_text, () => {
    shown = run_command("show i --with ./w")
    expect shown == CommandResult { exit_code: 1, stdout: run_command("show w").stdout, stderr }

    command = each("move ./w 2 --west -90000 --with i", "remove i 3 --with ./w --dry-run")
    expect run_command(command) == CommandResult { exit_code: 1, stderr }
    expect pair_on_disk() == (paired_wps, input_text)
  })
}

test "--with needs one file of each kind" with scenarios {
  (first, second) = each(("w", "w"), ("i", "./i"), ("w", "x"), ("x", "i"), ("x", "w"))
  with_pair(paired_wps, paired_input, () => {
    write_file("x", changed(paired_wps, [("&geogrid", "&grids")]))
    expect run_command("{each("show {first}", "remove {first} 2")} --with {second}") == failure(
      2,
      "--with needs one namelist.wps, with its grids in &geogrid, and one namelist.input, with its grids in &domains",
    )
  })
}

test "an error in reading names its file" with scenarios {
  (name, from, to, message) = each(
    ("w", "'lambert'", "'", "line 13: a string isn't closed"),
    ("i", "101, 121", "101", "e_we for grid 2 is missing"),
    ("i", "= 10,", "= x,", "spec_bdy_width has to be a whole number from 0 to 2147483647"),
  )
  with_pair(paired_wps, paired_input, () => {
    command = each("show w --with", "remove w 2 --with")
    expect run_command("{command} g") == failure(2, "g: no such file or folder")
    write_file(name, changed(read_file(name) else "", [(from, to)]))
    expect run_command("{command} i") == failure(2, "{name}: {message}")
  })
}

// Editing both

test "a run of edits keeps two files in step, even with grid 1 off center" with scenarios {
  with_pair(paired_wps, paired_input, () => {
    wider = "2 1 3 36 31 196 121 3000 3000 -180000 405000 -180000 180000"
    expect summary_of("move w 2 --east 400000 --grow --with i") == [
      "1 - - - - 111 101 9000 9000 -495000 495000 -450000 450000",
      wider,
      "Enlarged grid 1 to make room.",
      "Changed i_parent_start, e_we in w.",
      "Changed e_we, i_parent_start in i.",
      "Saved.",
    ]
    expect summary_of("move i 1 --east 600000 --with w") == [
      "1 - - - - 123 101 9000 9000 -495000 603000 -450000 450000",
      wider,
      "Changed e_we, ref_x, ref_y in w.",
      "Changed e_we in i.",
      "Saved.",
    ]

    area = "--west 450000 --east 560000 --south 0 --north 90000"
    expect summary_of("add w --parent 1 {area} --grow --with i") == [
      "1 - - - - 129 101 9000 9000 -495000 657000 -450000 450000",
      wider,
      "3 1 3 106 51 40 31 3000 3000 450000 567000 0 90000",
      "Enlarged grid 1 to make room.",
      "Changed max_dom, parent_id, parent_grid_ratio, i_parent_start, j_parent_start, e_we, e_sn in w.",
      "Changed max_dom, e_we, e_sn, dx, dy, parent_id, i_parent_start, j_parent_start, parent_grid_ratio, mp_physics in i.",
      "Saved.",
    ]

    (wps_text, input_text) = pair_on_disk()
    for line in ["e_we              = 129, 196, 40,\n", "i_parent_start    = 1, 36, 106,\n"] {
      expect wps_text.contains(line) and input_text.contains(line)
    }

    expect wps_text.contains("ref_x = 55.5,\n") and not input_text.contains("ref_")
    expect input_text.contains("mp_physics = 3*8,  ! Thompson\n")
  })
}

test "only a file that changed is named, and a dry run saves neither" with scenarios {
  no_nest = [("1, 31,", "1,")]
  texts =
    (changed(with_max_dom(paired_wps, 1), no_nest), changed(with_max_dom(paired_input, 1), no_nest))
  with_pair(texts.0, texts.1, () => {
    shift = "move i 1 --west 0 --east 900000 --with w"
    expect summary_of("{shift} --dry-run")[1..]
      == ["Changed ref_x, ref_y in w.", "This was a dry run, so nothing was saved."]
    expect pair_on_disk() == texts
    expect summary_of(shift)[1..] == ["Changed ref_x, ref_y in w.", "Saved."]
    expect summary_of(shift)[1..] == ["Nothing needed to change."]
  })
}

test "a refusal names a file only if that file is in the way" with scenarios {
  input_text = with_settings(paired_input, ["num_moves = 1", "move_id = 2"])
  (command, message) = each(
    ("remove w 2", "i: move_id gives grid 2 a preset move, so take that out first"),
    ("remove w 3", "there's no grid 3, since max_dom is 2"),
    (
      "move w 2 --east 400000",
      "grid 2 would be only 5 cells inside the east edge of grid 1, and the margin is 10 cells (--grow would enlarge grid 1)",
    ),
  )
  with_pair(paired_wps, input_text, () => {
    expect run_command("{command} --with i") == failure(1, "nothing was changed: {message}")
    expect pair_on_disk() == (paired_wps, input_text)
    expect summary_of("show w --with i") == [outer_row, middle_row, "The two files agree."]
  })
}

test "each file keeps its own units and switched-off grids" with scenarios {
  wps_text = changed(paired_wps, [
    ("1, 3,", "1, 5,"),
    ("121", "201"),
    ("9000", "0.25"),
    ("lambert", "lat-lon"),
  ])
  input_text = """
    &domains max_dom = 2, e_we = 101, 201, 91, e_sn = 101, 201, 91, dx = 27794.37, dy = 27794.37,
     parent_id = 0, 1, 2, i_parent_start = 1, 31, 31, j_parent_start = 1, 31, 31,
     parent_grid_ratio = 1, 5, 3 /
    """
  with_pair(wps_text, input_text, () => {
    expect summary_of("move w 2 --west -6 --with i") == [
      "1 - - - - 101 101 0.25 0.25 -12.5 12.5 -12.5 12.5",
      "2 1 5 27 31 221 201 0.05 0.05 -6 5 -5 5",
      "Changed i_parent_start, e_we in w.",
      "Changed e_we, i_parent_start in i.",
      "Saved.",
    ]
    expect read_file("i") == changed(input_text, [
      ("e_we = 101, 201", "e_we = 101, 221"),
      ("i_parent_start = 1, 31, 31", "i_parent_start = 1, 27, 51"),
    ])
  })
}

test "a new ratio goes into both files, and may enlarge a parent" with scenarios {
  wps_text = """
    &share
     max_dom = 3,
    /
    &geogrid
     parent_id         = 1, 1, 2,
     parent_grid_ratio = 1, 3, 3,
     i_parent_start    = 1, 31, 41,
     j_parent_start    = 1, 26, 31,
     e_we              = 101, 121, 121,
     e_sn              = 81, 91, 91,
     dx = 9000,
     dy = 9000,
    /

    """
  input_text = """
    &domains
     max_dom                = 3,
     e_we                   = 101, 121, 121,
     e_sn                   = 81, 91, 91,
     dx                     = 9000,
     dy                     = 9000,
     parent_id              = 0, 1, 2,
     i_parent_start         = 1, 31, 41,
     j_parent_start         = 1, 26, 31,
     parent_grid_ratio      = 1, 3, 3,
     parent_time_step_ratio = 1, 3, 4,
    /
    &bdy_control
     spec_bdy_width = 10,
    /

    """
  move = "move w 3 --ratio 5 --east 170000 --with i"
  with_pair(wps_text, input_text, () => {
    expect run_command(move) == failure(
      1,
      "nothing was changed: grid 3 would be only 3 cells inside the east edge of grid 2, and the margin is 10 cells (--grow would enlarge grid 2)",
    )
    expect pair_on_disk() == (wps_text, input_text)

    expect summary_of("{move} --grow") == [
      "1 - - - - 101 81 9000 9000 -450000 450000 -360000 360000",
      "2 1 3 31 26 130 91 3000 3000 -180000 207000 -135000 135000",
      "3 2 5 41 31 386 151 600 600 -60000 171000 -45000 45000",
      "Enlarged grid 2 to make room.",
      "Changed parent_grid_ratio, e_we, e_sn in w.",
      "Changed e_we, e_sn, parent_grid_ratio in i.",
      "Saved.",
    ]
    edited = [("1, 3, 3", "1, 3, 5"), ("121, 121", "130, 386"), ("91, 91", "91, 151")]
    expect pair_on_disk() == (changed(wps_text, edited), changed(input_text, edited))
  })
}

// Runs at once, and crashes

table AtOnce  | arguments: Str {
  show        | "show i --with w"
  dry_run     | "move w 2 --south -90000 --with i --dry-run"
  stretch     | "move w 2 --east 400000 --grow --with i"
  add         | "add i --parent 1 --west 0 --east 1 --south 0 --north 1 --with w"
  wps_alone   | "move w 2 --north 90000"
  input_alone | "move i 2 --north 90000"
}

test "runs on either file, with or without --with, act as if one ran after the other"
    with scenarios {
  set_time_limit(120s)
  (paired, other) = (AtOnce.stretch, each(AtOnce.all))
  (first, second) = each((paired, other), (other, paired))
  with_pair(paired_wps, paired_input, () => check_concurrent(first.arguments, second.arguments))
}

test "many runs at once lose no edit, and never see the files part" with scenarios {
  add = "--parent 1 --west 0 --east 1 --south 0 --north 1"
  with_pair(paired_wps, paired_input, () => {
    simulate(only: [], () => {
      runs = [
        "add w {add} --with i",
        "add i {add} --with w",
        "show i --with w",
        "add w {add} --with i",
      ].map(arguments => start_command(arguments))
      for run in runs { expect run.wait_for_exit(1m) == 0 }
    })

    expect summary_of("show w --with i")[4..]
      == ["5 1 3 51 51 4 4 3000 3000 0 9000 0 9000", "The two files agree."]
  })
}

test "after a crash, the same edit of the namelist.wps alone puts the files in step"
    with scenarios {
  move = "move w 1 --west -540000"
  with_pair(paired_wps, paired_input, () => {
    _ = summary_of("{move} --with i")
    edited = pair_on_disk()
    write_file("w", paired_wps)
    write_file("i", paired_input)

    exit_code = simulate(() => run_command("{move} --with i").exit_code)
    allowed = [(Text(paired_wps), Text(paired_input)), (Text(paired_wps), edited.1), edited]
    expect allowed.has(pair_on_disk())

    // After a kill, a power cut may still take back the last save, so the user recovers after that.
    power_loss()
    expect allowed.has(pair_on_disk())
    if exit_code != 0 {
      agrees = run_command("show w --with i").exit_code == 0
      _ = summary_of(if agrees { "{move} --with i" } else { "{move} --margin 10" })
    }

    expect pair_on_disk() == edited
  })
}
