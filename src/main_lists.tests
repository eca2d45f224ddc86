// Runs the real main on the settings that follow a grid, and on those that mustn't.
import server/scenarios { read_file, run_command }
import ./main {
  failure, middle_row, outer_row, pair_on_disk, rows_of, sample_table, summary_of, with_file,
  with_pair,
}
import ./samples { changed, with_max_dom, with_settings, wps }

// Three grids, each inside the last, with lists of other things in the groups after theirs.
const wizard_wps = """
  &share
   max_dom = 3,
   start_date = 3*'2026-06-01_00:00:00',
  /
  &geogrid
   parent_id         = 1, 1, 2,
   parent_grid_ratio = 1, 3, 3,
   i_parent_start    = 1, 31, 31,
   j_parent_start    = 1, 26, 31,
   e_we              = 101, 121, 151,
   e_sn              = 81, 91, 91,
   dx = 27000,
   dy = 27000,
  /
  {levels_and_description}
  """

const levels_and_description = """
  &ungrib
   add_lvls = .true.,
   new_plvl = 97500, 92500, 87500, 82500,
  /
  &domain_wizard
   dwiz_desc =Denver run without nudging
  /

  """

// The same grids in a namelist.input.
const bare_input = """
  &domains
   max_dom           = 3,
   e_we              = 101, 121, 151,
   e_sn              = 81, 91, 91,
   dx                = 27000,
   dy                = 27000,
   grid_id           = 1, 2, 3,
   parent_id         = 0, 1, 2,
   i_parent_start    = 1, 31, 31,
   j_parent_start    = 1, 26, 31,
   parent_grid_ratio = 1, 3, 3,
  /

  """

const corner_nest = "--parent 1 --west 0 --east 1e5 --south 0 --north 1e5"
const corner_row = "1 3 51 41 13 13 9000 9000 0 108000 0 108000"

const changed_in_wps = "Changed max_dom, start_date, parent_id, parent_grid_ratio, i_parent_start, j_parent_start, e_we, e_sn"
const changed_in_input = "Changed max_dom, e_we, e_sn, grid_id, parent_id, i_parent_start, j_parent_start, parent_grid_ratio"

fn expect_settings(lines: [Str]) {
  for line in lines { expect (read_file("f") else "").contains(" {line},\n") }
}

// Which settings are per-grid lists

test "the user can say which settings have columns" with scenarios {
  with_file(changed(wps(), [("dx =", "heights = 2, 10, flag = T, dx =")]), () => {
    add = "add f --parent 1 --west 0 --east 1 --south 0 --north 1"
    expect run_command("{add} --leave hieghts")
      == failure(2, "the file has no setting named hieghts")
    expect run_command("{add} --leave HEIGHTS --per-grid flag").exit_code == 0
    expect (read_file("f") else "").contains("heights = 2, 10, flag = T, 2*, T, dx =")
  })
}

test "a remove keeps every output height" with scenarios {
  heights = "&diags\n num_z_levels = 3,\n z_levels = -80, -100, -120,\n/\n"
  text = """
    &domains max_dom = 2, parent_id = 0, 1, parent_grid_ratio = 1, 3, dx = 9000, dy = 9000,
     i_parent_start = 1, 31, j_parent_start = 1, 31, e_we = 101, 121, e_sn = 101, 121 /
    {heights}
    """
  with_file(text, () => {
    expect summary_of("remove f 2") == [
      outer_row,
      "Changed max_dom, parent_id, parent_grid_ratio, i_parent_start, j_parent_start, e_we, e_sn.",
      "Saved.",
    ]
    expect (read_file("f") else "").ends_with(heights)
  })
}

test "a remove keeps a namelist.wps's pressure levels and its description" with scenarios {
  with_file(wizard_wps, () => {
    expect summary_of("remove f 3") == rows_of(sample_table)[..2] + ["{changed_in_wps}.", "Saved."]
    expect (read_file("f") else "").ends_with(levels_and_description)
  })
}

test "an add keeps them too, and still edits any list in the namelist.input" with scenarios {
  with_pair(wizard_wps, "{bare_input}&dynamics\n gwd_opt = 1, 1, 0,\n/\n", () => {
    expect summary_of("add w {corner_nest} --with i")
      == rows_of(sample_table) + [
        "4 {corner_row}",
        "{changed_in_wps} in w.",
        "{changed_in_input}, gwd_opt in i.",
        "Saved.",
      ]
    expect pair_on_disk().0.ends_with(levels_and_description)
    expect pair_on_disk().1.ends_with(" gwd_opt = 1, 1, 0, 1,\n/\n")
  })
}

test "--per-grid reaches a list in any group of a namelist.wps, and only that list" with scenarios {
  plots = "&my_plots\n plot_color = 'black', 'red', 'blue',\n plot_levels = 850, 700, 500,\n/\n"
  with_file(wizard_wps + plots, () => {
    expect summary_of("remove f 3 --per-grid plot_color")
      == rows_of(sample_table)[..2] + ["{changed_in_wps}, plot_color.", "Saved."]
    expect (read_file("f") else "").ends_with(
      levels_and_description + changed(plots, [(" 'blue',", "")])
    )
  })
}

test "an add leaves another tool's grid_id alone" with scenarios {
  record = "&record2\n grid_id = 2,\n/\n"
  with_file(bare_input + record, () => {
    expect summary_of("add f {corner_nest}{each("", " --leave grid_id")}")
      == rows_of(sample_table) + ["4 {corner_row}", "{changed_in_input}.", "Saved."]
    expect_settings(["grid_id           = 1, 2, 3, 4"])
    expect (read_file("f") else "").ends_with(record)
  })
}

test "an add or a remove is refused where eta_levels holds each grid's levels" with scenarios {
  levels = """
     eta_levels = 1, 0.5, 0,
                  1, 0.7, 0.3, 0,
                  1, 0.8, 0.6, 0.3, 0,
    /
    """
  text = """
    &domains max_dom = 3, parent_id = 0, 1, 1, parent_grid_ratio = 1, 3, 3, dx = 9000, dy = 9000,
     i_parent_start = 1, 11, 61, j_parent_start = 1, 11, 61, e_we = 101, 61, 61, e_sn = 101, 61, 61,
     e_vert = 3, 4, 5, vert_refine_method = 0, 2, 2,
    {levels}
    """
  arguments = each("remove f 2", "add f --parent 1 --west 0 --east 1 --south 0 --north 1")
  with_file(text, () => {
    expect run_command(arguments) == failure(
      1,
      "nothing was changed: with vert_refine_method = 2, eta_levels holds each grid's levels in turn, and they'd be out of step with the grids (--leave eta_levels goes ahead, and leaves them for you to edit)",
    )
    expect read_file("f") == text

    expect summary_of("move f 2 --west -369000").last() == "Saved."
    expect summary_of("{arguments} --leave eta_levels").last() == "Saved."
    expect (read_file("f") else "").ends_with(levels)
  })
}

// A first nest

test "a first nest has its parent's land model, but not its periodic boundary" with scenarios {
  text = """
    &domains max_dom = 1, grid_id = 1, parent_id = 0, parent_grid_ratio = 1,
     parent_time_step_ratio = 1, i_parent_start = 1, j_parent_start = 1, e_we = 101, e_sn = 101,
     dx = 9000, dy = 9000 /
    &physics sf_surface_physics = 2, /
    &bdy_control periodic_x = .true., /
    """
  with_file(text, () => {
    area = "--west -180000 --east 180000 --south -180000 --north 180000"
    expect summary_of("add f --parent 1 {area}") == [
      outer_row,
      middle_row,
      "Changed max_dom, grid_id, parent_id, parent_grid_ratio, parent_time_step_ratio, i_parent_start, j_parent_start, e_we, e_sn, dx, dy, sf_surface_physics, periodic_x.",
      "Saved.",
    ]
    expect (read_file("f") else "").ends_with(
      "sf_surface_physics = 2, 2, /\n&bdy_control periodic_x = .true., .false., /"
    )
  })
}

test "a first nest is nudged with its parent's settings" with scenarios {
  grids = """
    &domains
     max_dom           = 1,
     e_we              = 101,
     e_sn              = 81,
     dx                = 27000,
     dy                = 27000,
     grid_id           = 1,
     parent_id         = 0,
     i_parent_start    = 1,
     j_parent_start    = 1,
     parent_grid_ratio = 1,
     parent_time_step_ratio = 1,
    /

    """
  nudging = """
    &fdda
     grid_fdda = 1,
     if_no_pbl_nudging_uv = 1,
     k_zfac_t = 10,
     if_ramping = 1,
     obs_nudge_opt = 1,
     max_obs = 150000,
     fdda_end = 720,
     obs_nudge_wind = 1,
     obs_coef_wind = 6.e-4,
    /

    """
  with_file(grids + nudging, () => {
    expect summary_of("add f {corner_nest}") == [
      rows_of(sample_table)[0],
      "2 {corner_row}",
      "Changed max_dom, e_we, e_sn, dx, dy, grid_id, parent_id, i_parent_start, j_parent_start, parent_grid_ratio, parent_time_step_ratio, grid_fdda, if_no_pbl_nudging_uv, k_zfac_t, obs_nudge_opt, fdda_end, obs_nudge_wind, obs_coef_wind.",
      "Saved.",
    ]
    expect (read_file("f") else "").ends_with("""
      &fdda
       grid_fdda = 1, 1,
       if_no_pbl_nudging_uv = 1, 1,
       k_zfac_t = 10, 10,
       if_ramping = 1,
       obs_nudge_opt = 1, 1,
       max_obs = 150000,
       fdda_end = 720, 720,
       obs_nudge_wind = 1, 1,
       obs_coef_wind = 6.e-4, 6.e-4,
      /

      """)
  })
}

// Adaptive time steps

test "adaptive time steps follow a new grid's cell size, and a new ratio" with scenarios {
  text = with_settings(changed(bare_input, [("151", "145")]), [
    "starting_time_step = 162, 54, 18",
    "max_time_step = 216, 72, 24",
    "min_time_step = 2, 1, 1",
  ])
  with_file(text, () => {
    expect summary_of("add f {corner_nest}")
      == rows_of(sample_table)[..2] + [
        "3 2 3 31 31 145 91 3000 3000 -270000 162000 -135000 135000",
        "4 {corner_row}",
        "{changed_in_input}, starting_time_step, max_time_step, min_time_step.",
        "Saved.",
      ]
    expect_settings([
      "starting_time_step = 162, 54, 18, 54",
      "max_time_step = 216, 72, 24, 72",
      "min_time_step = 2, 1, 1, 1",
    ])

    expect summary_of("move f 2 --ratio 5") == [
      rows_of(sample_table)[0],
      "2 1 5 31 26 201 151 5400 5400 -540000 540000 -405000 405000",
      "3 2 3 51 51 241 151 1800 1800 -270000 162000 -135000 135000",
      "4 {corner_row}",
      "Changed e_we, e_sn, i_parent_start, j_parent_start, parent_grid_ratio, starting_time_step, max_time_step.",
      "Saved.",
    ]
    expect_settings([
      "starting_time_step = 162, 32, 10, 54",
      "max_time_step = 216, 43, 14, 72",
      "min_time_step = 2, 1, 1, 1",
    ])
  })
}

test "with several grids on, a single time step is left alone unless --per-grid names it"
    with scenarios {
  text = """
    &domains
     max_dom           = 2,
     e_we              = 101, 121,
     e_sn              = 81, 91,
     dx                = 27000, 9000,
     dy                = 27000, 9000,
     parent_id         = 0, 1,
     i_parent_start    = 1, 31,
     j_parent_start    = 1, 26,
     parent_grid_ratio = 1, 3,
     max_time_step     = 216,
    /

    """
  add = "add f --parent 1 --ratio 5 --west 1e6 --east 1350000 --south 0 --north 1e5 --margin 0"
  rows = rows_of(sample_table)[..2] + ["3 1 5 88 41 66 21 5400 5400 999000 1350000 0 108000"]
  lists = "Changed max_dom, e_we, e_sn, dx, dy, parent_id, i_parent_start, j_parent_start, parent_grid_ratio"
  with_file(text, () => {
    expect run_command("move f 1 --west -1080000") == failure(
      1,
      "nothing was changed: grid 1 has to stay centered on (0, 0), since only a namelist.wps can place it",
    )
    expect summary_of("{add} --dry-run")
      == rows + ["{lists}.", "This was a dry run, so nothing was saved."]
    expect summary_of("{add} --per-grid max_time_step")
      == rows + ["{lists}, max_time_step.", "Saved."]
    expect_settings(["max_time_step     = 216, 1*, 43"])
  })
}

test "a new ratio reaches a switched-off grid's time step, but not a default" with scenarios {
  text = with_settings(with_max_dom(bare_input, 2), [
    "starting_time_step = 3*-1",
    "max_time_step = 216, 72, 24",
    "min_time_step = 30",
  ])
  with_file(text, () => {
    expect summary_of("move f 2 --ratio 9 {each("", "--leave max_time_step")}".trim()) == [
      rows_of(sample_table)[0],
      "2 1 9 31 26 361 271 3000 3000 -540000 540000 -405000 405000",
      "Changed e_we, e_sn, i_parent_start, j_parent_start, parent_grid_ratio, max_time_step.",
      "Saved.",
    ]
    expect_settings([
      "starting_time_step = 3*-1",
      "max_time_step = 216, 24, 8",
      "min_time_step = 30",
    ])
  })
}
