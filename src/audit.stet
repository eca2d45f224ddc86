// Compares a file with the one that an edit made of it, before that's saved. It works out for
// itself what the edit may change, and shares only the catalog with the code that did the editing.
import ./catalog { Overrides, Setting }
import ./change { Change }
import ./config { Config }
import ./namelist { Group }

// The settings of one group that an edit may change. Those that are `worked_out` place or number
// the grids. The `lists` only gain or lose a column.
data Editable { worked_out: List<Text>, lists: List<Text> }

fn editable(before: Config, at: Size, change: Change, overrides: Overrides) -> Editable {
  var worked_out = List<Text>()
  if at == before.grid_group {
    worked_out.append(["e_we", "e_sn", "i_parent_start", "j_parent_start", "ref_x", "ref_y"])
    if change is not :move(_, _) { worked_out.append(["grid_id", "parent_id"]) }
    if change is :remove(_) { worked_out.append(["move_id", "adaptation_domain"]) }
  }

  if change is :move(_, _) { return Editable { worked_out, lists: [] } }

  worked_out.push("max_dom")
  (group, grid_count) = (before.file.groups[at], before.layout.grids.size)
  var lists = group.names().filter(name => {
    setting = Setting { group: group.name, name, value_count: group.size_of(name), grid_count }
    catalog.is_per_grid(setting, overrides) and not worked_out.has(name)
  })

  // A first nest may need these lists started.
  if at == before.grid_group and grid_count == 1 {
    for name in ["parent_grid_ratio", "parent_time_step_ratio"] {
      if group.value(name, 0) is none { worked_out.push(name) }
    }

    lists.retain(name => not worked_out.has(name))
  }

  Editable { worked_out, lists }
}

// Whether each of the first `count` grids, unless it was removed, has the value that it had.
fn keeps_list(before: Group, after: Group, name: Str, count: Size, removed: Size?) -> Bool {
  claim result == every grid in 0..count {
    grid == removed
      or after.value(name, if removed is some(gone) and grid > gone { grid - 1 } else { grid })
        == before.value(name, grid)
  }

  (was, now) = (before.columns(name, count), after.columns(name, count))
  gone = removed else count
  every grid in 0..count {
    grid == gone or now[if grid > gone { grid - 1 } else { grid }] == was[grid]
  }
}

// Rule 5: every other grid still has its own value in every list.
pub fn keeps_values(before: Config, after: Config, change: Change, overrides: Overrides) -> Bool {
  (was, now) = (before.file.groups, after.file.groups)
  removed = if change is :remove(grid) { some(grid) } else { none }
  was.size == now.size and every at, group in was {
    editable(before, at, change, overrides).lists.all(name => {
      keeps_list(group, now[at], name, before.layout.grids.size, removed)
    })
  }
}

// Rule 6: every other setting, every comment and all the text outside the groups is as it was
// written, and in the same order.
pub fn keeps_the_rest(before: Config, after: Config, change: Change, overrides: Overrides) -> Bool {
  (was, now) = (before.file.groups, after.file.groups)
  before.file.closing == after.file.closing and was.size == now.size and every at, group in was {
    names = editable(before, at, change, overrides)
    edited = Set.of(names.worked_out + names.lists)
    group.text_apart_from(edited) == now[at].text_apart_from(edited)
  }
}
