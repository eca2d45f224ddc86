// Which settings are lists with one column for each grid. A namelist doesn't say, so this goes by
// how many values a setting has, and by WRF's names where that would mislead.

// What the user said about settings that this module gets wrong.
pub data Overrides { per_grid: List<Text> = [], leave: List<Text> = [] }

fn name_set(names: Str) -> Set<Text> { Set.of(names.words().map(name => Text(name))) }

// These tie a nest to its parent, so a file with one grid may lack them.
pub const nesting_lists: List<Text> = [
  "parent_id", "parent_grid_ratio", "i_parent_start", "j_parent_start",
]

// These say where a grid lies. switched_off.read_run relies on their order.
pub const placing_lists: List<Text> = nesting_lists + ["e_we", "e_sn"]

// The grids are read from these, so in their own group they have to follow every edit.
const structural = Set.of(placing_lists + ["grid_id"])

// The settings that name a grid by its number, to give it a role.
pub table GridReference | role: Str {
  move_id               | "a preset move"
  adaptation_domain     | "control of the time step"
}

// In the grids' group, these adaptive time steps go by a grid's cell size.
pub const time_steps: List<Text> = ["starting_time_step", "max_time_step", "min_time_step"]

// These have several values for some other reason.
const other_lists = name_set("""
  eta_levels press_levels z_levels press_pa fg_name constants_name ocean_z ocean_t ocean_s
  move_id move_interval move_cd_x move_cd_y
  """)

// A namelist.wps has its per-grid lists in just two groups. In another file, these groups' lists
// have a column for each bogus storm, or for each of WRFDA's outer loops or instruments.
fn has_only_other_lists(group: Str, is_wps: Bool) -> Bool {
  if is_wps { return group != "share" and group != "geogrid" }
  group == "tc" or group.starts_with("wrfvar")
}

// In a file with one grid, these look like single settings. A name that's wrongly here would stop
// the model from reading the file, so those that differ between WRF's versions are left out.
const known_per_grid = name_set("""
  start_date start_year start_month start_day start_hour start_minute start_second
  end_date end_year end_month end_day end_hour end_minute end_second
  active_grid subgrid_ratio_x subgrid_ratio_y geog_data_res s_we s_sn s_vert e_vert
  history_interval history_interval_d history_interval_h history_interval_m history_interval_s
  frames_per_outfile input_from_file fine_input_stream iofields_filename parent_time_step_ratio
  target_cfl target_hcfl max_step_increase_pct starting_time_step max_time_step min_time_step
  mp_physics ra_lw_physics ra_sw_physics sf_sfclay_physics sf_surface_physics sf_urban_physics
  sf_lake_physics bl_pbl_physics cu_physics shcu_physics radt bldt cudt topo_wind slope_rad
  topo_shading prec_acc_dt chem_opt
  diff_opt km_opt diff_6th_opt diff_6th_factor zdamp dampcoef khdif kvdif epssm time_step_sound
  non_hydrostatic mix_full_fields moist_adv_opt scalar_adv_opt tke_adv_opt chem_adv_opt nested
  grid_fdda gfdda_interval_m gfdda_end_h guv gt gq gph fgdt xwavenum ywavenum
  if_no_pbl_nudging_uv if_no_pbl_nudging_t if_no_pbl_nudging_q if_no_pbl_nudging_ph
  if_zfac_uv if_zfac_t if_zfac_q if_zfac_ph k_zfac_uv k_zfac_t k_zfac_q k_zfac_ph
  dk_zfac_uv dk_zfac_t dk_zfac_q dk_zfac_ph
  obs_nudge_opt fdda_start fdda_end obs_rinxy obs_twindo obs_ionf
  obs_nudge_wind obs_nudge_temp obs_nudge_mois obs_coef_wind obs_coef_temp obs_coef_mois
  """)

// Only the outermost grid can have these kinds of boundary.
const outer_boundaries = name_set("""
  specified polar periodic_x periodic_y open_xs open_xe open_ys open_ye
  symmetric_xs symmetric_xe symmetric_ys symmetric_ye
  """)

pub fn is_outer_boundary(name: Str) -> Bool { outer_boundaries.has(name) }

// Such as auxhist2_interval_m and frames_per_auxinput4.
fn is_stream_schedule(name: Str) -> Bool {
  name.starts_with("frames_per_aux") or (name.starts_with("aux") and name.contains("_interval"))
}

fn is_known_per_grid(group: Str, name: Str) -> Bool {
  // A namelist.wps has only the outermost grid's cell size.
  if name == "dx" or name == "dy" { return group == "domains" }
  known_per_grid.has(name) or is_outer_boundary(name) or is_stream_schedule(name)
}

// A setting of a file that has `grid_count` grids. `in_grid_group` says that its group describes
// them.
pub data Setting {
  group: Str,
  in_grid_group: Bool,
  name: Str,
  value_count: Int,
  grid_count: Size,
  is_wps: Bool,
}

pub fn is_per_grid(setting: Setting, overrides: Overrides) -> Bool {
  if setting.in_grid_group and structural.has(setting.name) { return true }
  if overrides.leave.has(setting.name) { return false }
  if overrides.per_grid.has(setting.name) { return true }
  if other_lists.has(setting.name) or has_only_other_lists(setting.group, setting.is_wps) {
    return false
  }

  // With several grids, a single value means that the file leaves the nests to the model's default.
  setting.value_count > 1
    or (setting.grid_count == 1 and is_known_per_grid(setting.group, setting.name))
}
