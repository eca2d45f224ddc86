import random { Rng }
import ./config { Invalid }
import ./edits
import ./requests { Choices, Request }
import ./samples { changed, input, nest_in, with_max_dom, with_settings, wps }
import ./styles { Columns }

fn has_columns(
  name: Str,
  value_count: Int,
  grid_count: Size,
  overrides: Overrides = Overrides {},
) -> Bool {
  is_per_grid(
    Setting { group: "domains", in_grid_group: true, name, value_count, grid_count, is_wps: false },
    overrides,
  )
}

test "any list is per grid, unless WRF uses it for something else" {
  expect has_columns("brand_new_option", each(2, 3, 11), each(1, 3))
  expect not has_columns(each("eta_levels", "fg_name"), 3, 3)
}

test "a single value is per grid only in a file with one grid, and by its name" {
  expect has_columns(each("mp_physics", "dx", "specified", "auxhist2_interval_m"), 1, 1)
  expect not has_columns(each("time_step", "restart_interval", "auxhist2_outname"), 1, 1)
  expect not has_columns("mp_physics", 1, 2)
  expect not is_per_grid(
    Setting {
      group: "geogrid",
      in_grid_group: true,
      name: "dx",
      value_count: 1,
      grid_count: 1,
      is_wps: true,
    },
    Overrides {},
  )
}

test "the user has the last word, except on the lists that describe the grids" {
  overrides = Overrides { per_grid: ["gwd_opt"], leave: ["heights", "e_we"] }
  expect has_columns("gwd_opt", 1, 1, overrides) and not has_columns("heights", 3, 3, overrides)
  expect has_columns("e_we", 3, 3, overrides)
}

// The tests below spell out each set's names again, so that they notice one that's dropped.

const one_grid = "&domains\n e_we = 21,\n e_sn = 21,\n dx = 9000,\n dy = 9000,\n/\n"

fn after(text: Str, request: Request, choices: Choices = Choices {}) -> Text {
  Text.from_latin1(edits.apply(text, request, choices).bytes)
}

// Puts a setting among a file's grids, and returns its columns after an edit.
fn columns_after(text: Str, name: Str, values: Str, request: Request) -> Columns {
  styles.settings(after(with_settings(text, ["{name} = {values}"]), request))[name]
}

const lists_of_other_things = """
  eta_levels press_levels z_levels press_pa fg_name constants_name ocean_z ocean_t ocean_s
  move_id move_interval move_cd_x move_cd_y
  """

test "a list that isn't per grid stays as written" {
  setting = "{each(lists_of_other_things.words().list())} = 1, 2, 1, 2"
  expect after(with_settings(input(), [setting]), each(nest_in(0), :remove(2)))
    .contains(" {setting},\n")
}

const boundaries = """
  specified polar periodic_x periodic_y open_xs open_xe open_ys open_ye
  symmetric_xs symmetric_xe symmetric_ys symmetric_ye
  """

test "a new nest never has an outer grid's kind of boundary" {
  name = each(boundaries.words().list())
  expect columns_after(one_grid, name, ".true.", nest_in(0)) == [".true.", ".false."]
  expect columns_after(input(), name, ".true., 2*.false.", nest_in(0))
    == [".true.", ".false.", ".false.", ".false."]
}

const inherited = """
  start_date start_year start_month start_day start_hour start_minute start_second
  end_date end_year end_month end_day end_hour end_minute end_second
  active_grid subgrid_ratio_x subgrid_ratio_y geog_data_res s_we s_sn s_vert e_vert
  history_interval history_interval_d history_interval_h history_interval_m history_interval_s
  frames_per_outfile input_from_file fine_input_stream iofields_filename
  target_cfl target_hcfl max_step_increase_pct
  mp_physics ra_lw_physics ra_sw_physics sf_sfclay_physics sf_surface_physics sf_urban_physics
  sf_lake_physics bl_pbl_physics cu_physics shcu_physics radt bldt cudt topo_wind slope_rad
  topo_shading prec_acc_dt grid_fdda gfdda_interval_m gfdda_end_h guv gt gq obs_nudge_opt chem_opt
  diff_opt km_opt diff_6th_opt diff_6th_factor zdamp dampcoef khdif kvdif epssm time_step_sound
  non_hydrostatic mix_full_fields moist_adv_opt scalar_adv_opt tke_adv_opt chem_adv_opt
  """

test "in a file with one grid, a new nest takes its parent's common settings" {
  name = each(inherited.words().list())

  // A value of 1 would look the same if it were scaled, but s_we and s_sn can have no other.
  value = if name is "s_we" | "s_sn" { "1" } else { each("1", "90") }
  expect columns_after(one_grid, name, value, nest_in(0)) == [value, value]
}

const scaled_steps = "starting_time_step max_time_step min_time_step"

test "in a file with one grid, a new nest's time steps are its parent's, divided by its ratio" {
  (name, (parents, nests)) = (each(scaled_steps.words().list()), each(("90", "30"), ("1", "1")))
  expect columns_after(one_grid, name, parents, nest_in(0)) == [parents, nests]
}

test "in a file with one grid, a new nest gets its own time step ratio, and is nested" {
  expect columns_after(one_grid, "parent_time_step_ratio", "1", nest_in(0)) == ["1", "3"]
  expect columns_after(one_grid, "nested", ".false.", nest_in(0)) == [".false.", ".true."]
}

// The settings that WRF reads for each grid, to switch nudging on and to say how it's done.
fn nudging_settings() -> List<Text> {
  var names = name_set("""
    grid_fdda gfdda_interval_m gfdda_end_h guv gt gq gph fgdt xwavenum ywavenum
    obs_nudge_opt fdda_start fdda_end obs_rinxy obs_twindo obs_ionf
    """)
    .keys()
  for (prefixes, fields) in [
    ("if_no_pbl_nudging if_zfac k_zfac dk_zfac", "uv t q ph"),
    ("obs_nudge obs_coef", "wind temp mois"),
  ] {
    for prefix in prefixes.words() {
      names.append(fields.words().map(field => "{prefix}_{field}"))
    }
  }

  names
}

// WRF reads one value of each of these, and would stop at a second.
const nudging_for_all = "if_ramping dtramp_min io_form_gfdda max_obs obs_rinsig obs_npfi obs_idynin"

test "a first nest is nudged just as its parent is, whichever settings the file has" (seed: Int) {
  var rng = random.new(seed)
  var lists = List<(Str, Columns)>(), expected = Map<Text, Columns>()
  (per_grid, for_all) = (nudging_settings(), name_set(nudging_for_all).keys())
  names = per_grid + for_all
  for name in names {
    if rng.chance(0.3) { continue }

    value = styles.pick(edit rng, ["0", "1", "720", "6.e-4"])
    lists.push((name, [value]))
    expected[name] = List.filled(if per_grid.has(name) { 2 } else { 1 }, some(value))
  }

  text = one_grid + styles.group(edit rng, "fdda", lists, [])
  saved = after(text, nest_in(0))
  expect styles.settings(saved.cut_text("&fdda").1 else "") == expected
}

test "no name in those sets goes untested" {
  expect other_lists == name_set(lists_of_other_things)
  expect outer_boundaries == name_set(boundaries)
  expect Set.of(time_steps) == name_set(scaled_steps)

  nudging = nudging_settings().join(" ")
  expect known_per_grid
    == name_set("{inherited} {scaled_steps} {nudging} parent_time_step_ratio nested")
}

// Returns short lists of small numbers, under an unknown name and under some that the grids use.
fn any_settings(edit rng: Rng) -> List<(Str, Columns)> {
  names: List<Str> = ["levels", "start_date", "dx", "specified", "grid_id", "parent_id", "max_dom"]
  var lists = List<(Str, Columns)>()
  for name in names {
    lists.push((name, List.filled_by(rng.between(1, 6), _ => some("{rng.between(1, 4)}"))))
  }

  lists
}

test "in a namelist.wps, other groups keep all that --per-grid doesn't name" (seed: Int) {
  var rng = random.new(seed)
  count = rng.between(1, 3)
  text = with_max_dom(wps(), count)
  request = if count == 3 and rng.chance(0.7) { Request.remove(2) } else { nest_in(count - 1) }

  name = styles.pick(edit rng, ["ungrib", "METGRID", "domains", "physics", "share2", "my_tool"])
  other = styles.group(edit rng, name, any_settings(edit rng), [" named = 7, 8, 9, 10,"])
  is_named = rng.chance(0.5)
  choices = Choices { overrides: Overrides { per_grid: if is_named { ["named"] } else { [] } } }
  kept = if not is_named {
    other
  } else if request is :remove(_) {
    changed(other, [("8, 9, 10", "8, 10")])
  } else {
    changed(other, [("7, 8, 9, 10", ["7, 7, 8, 9", "7, 8, 8, 9", "7, 8, 9, 9"][count - 1])])
  }

  alone = after(text, request)
  (file, expected) = each((other + text, kept + alone), (text + other, alone + kept))
  expect after(file, request, choices) == expected
}

test "in a namelist.wps with no &share, only max_dom changes in the group that has it" {
  text = changed(wps(), [("&share", "&shared")])
  (request, count) = each((nest_in(0), 4), (:remove(2), 2))
  first_group = with_max_dom(text.cut_text("&geogrid").0, count)
  expect after(text, request).starts_with(first_group)
}

// A group with e_we describes grids too, so its file is refused.
const own_lists = "grid_id parent_id parent_grid_ratio i_parent_start j_parent_start e_sn"

test "outside the grids' group, their lists' names mean no more than any other" (seed: Int) {
  var rng = random.new(seed)
  (name, count) = (each(own_lists.words().list()), rng.between(1, 3))
  sample = if rng.chance(0.5) { wps() } else { input() }
  text = with_max_dom(sample, count)
  request = if count == 3 and rng.chance(0.5) {
    Request.remove(2)
  } else {
    nest_in(rng.below(count))
  }

  group = styles.pick(edit rng, ["record2", "share", "geogrid", "domains", "tc"])
  values = List.filled_by(rng.between(1, 5), _ => some("{rng.between(1, 5)}"))
  other = styles.group(edit rng, group, [("plain", values)], []).replace("PLAIN", "plain")
  (is_named, is_left) = (rng.chance(0.3), rng.chance(0.3))
  edited = ["plain", name].map(called => {
    overrides = Overrides {
      per_grid: if is_named { [called] } else { [] },
      leave: if is_left { [called] } else { [] },
    }

    file = text + other.replace("plain", called)
    after(file, request, Choices { overrides })
  })

  expect edited[1] == edited[0].replace("plain", name)
}

test "a second group that describes grids is refused, even with --leave" {
  choices = Choices { overrides: Overrides { leave: ["e_we"] } }
  expect edits.apply(
    "{each(wps(), input())}&record2 e_we = 2 /\n",
    nest_in(0),
    choices,
  ) fails Invalid { .. }
}
