fn has_columns(
  name: Str,
  value_count: Int,
  grid_count: Size,
  overrides: Overrides = Overrides {},
) -> Bool {
  is_per_grid(Setting { group: "domains", name, value_count, grid_count }, overrides)
}

test "any list is per grid, unless WRF uses it for something else" {
  expect has_columns("brand_new_option", each(2, 3, 11), each(1, 3))
  expect not has_columns(each("eta_levels", "fg_name"), 3, 3)
}

test "a single value is per grid only in a file with one grid, and by its name" {
  expect has_columns(each("mp_physics", "dx", "specified", "auxhist2_interval_m"), 1, 1)
  expect not has_columns(each("time_step", "restart_interval", "auxhist2_outname"), 1, 1)
  expect not has_columns("mp_physics", 1, 2)
  expect not is_per_grid(
    Setting { group: "geogrid", name: "dx", value_count: 1, grid_count: 1 },
    Overrides {},
  )
}

test "the user has the last word, except on the lists that describe the grids" {
  overrides = Overrides { per_grid: ["gwd_opt"], leave: ["heights", "e_we"] }
  expect has_columns("gwd_opt", 1, 1, overrides) and not has_columns("heights", 3, 3, overrides)
  expect has_columns("e_we", 3, 3, overrides)
}
