// Adds or removes one grid's column in every per-grid list of a file.
import ./catalog { GridReference, Overrides, Setting }
import ./config { Config }
import ./ground { Footprint, cell_text }
import ./layout { Zoom }
import ./namelist { Group, Namelist }
import ./switched_off
import ./time_step

// The group at `at` is one of a namelist.wps that has nothing to do with the grids: it isn't one of
// their two, it doesn't hold the file's max_dom, and the user named none of its settings.
spec fn is_unrelated(settings: Config, at: Size, overrides: Overrides) -> Bool {
  group = settings.file.groups.get(at) else return false
  settings.is_wps()
    and group.name != "share"
    and group.name != "geogrid"
    and at != settings.count_group
    and every name in group.names() { not overrides.per_grid.has(name) }
}

// Rule 5, for a namelist.wps's other groups, a whole group at a time.
pub spec fn keeps_unrelated(file: Namelist, settings: Config, overrides: Overrides) -> Bool {
  file.groups.size == settings.file.groups.size and every at, was in settings.file.groups {
    if is_unrelated(settings, at, overrides) { identical(file.groups[at], was) }
  }
}

// `group` is the file's group at `at`, as it has been edited so far.
fn per_grid_names(settings: Config, at: Size, group: Group, overrides: Overrides) -> List<Text> {
  group.names().filter(name => {
    setting = Setting {
      group: group.name,
      in_grid_group: at == settings.grid_group,
      name,
      value_count: group.size_of(name),
      grid_count: settings.layout.grids.size,
      is_wps: settings.is_wps(),
    }

    catalog.is_per_grid(setting, overrides)
  })
}

// Returns the value that a new nest has in a list. It's its parent's, unless that can't be right.
fn nest_value(
  group: Group,
  in_grid_group: Bool,
  name: Str,
  index: Size,
  parent: Size,
  nest: Footprint,
) -> Text? {
  // These mean something only among the grids. Another group may use such a name in its own way, as
  // OBSGRID's does grid_id, and a time step there isn't one that the model reads.
  if in_grid_group {
    match name {
      "grid_id" => return "{index + 1}"
      "parent_id" => return "{parent + 1}"
      "parent_grid_ratio" => return "{nest.ratio}"
      _ if catalog.time_steps.has(name) => {
        step = try group.value(name, parent)
        return time_step.zoomed(step, Zoom { from: 1, to: nest.ratio }) else step
      }
      else => {}
    }
  }

  // These go by their names alone. The boundaries belong in another group, &bdy_control, and a
  // parent's cell size or time step ratio isn't its nest's, wherever it's listed.
  match name {
    "parent_time_step_ratio" => "{nest.ratio}"
    "dx" => cell_text(nest.lattice.x.cell)
    "dy" => cell_text(nest.lattice.y.cell)
    "nested" => ".true."
    _ if catalog.is_outer_boundary(name) => ".false."
    else => group.value(name, parent)
  }
}

// A file with one grid may lack the lists that a nest needs.
fn start_nest_lists(edit group: Group) {
  var names = copy catalog.nesting_lists
  if group.name == "domains" { names.append(["grid_id", "parent_time_step_ratio"]) }
  for name in names {
    if group.value(name, 0) is none { group.set(name, 0, "1") }
  }
}

// Goes through the values that number a grid. `new_number` returns none for one that stays.
fn renumber(edit group: Group, new_number: fn(Int) -> Int?) {
  var names: List<Text> = ["grid_id", "parent_id"]
  for reference in GridReference.all { names.push(reference.name) }
  for name in names {
    group.change(name, (edit list) => {
      list.replace_each(value => "{try new_number(try value.to_int())}")
    })
  }
}

// Returns the file with a column for a new grid, before any that are switched off. Its size and
// offsets are still its parent's.
pub fn added(settings: Config, parent: Size, nest: Footprint, overrides: Overrides) -> Namelist {
  claim keeps_unrelated(result, settings, overrides)

  var file = copy settings.file
  index = settings.layout.grids.size
  spare = index + switched_off.count(switched_off.read(settings))
  renumber(edit file.groups[settings.grid_group], number => {
    if index < number <= spare { number + 1 } else { none }
  })

  if index == 1 { start_nest_lists(edit file.groups[settings.grid_group]) }
  for at, edit group in file.groups {
    invariant keeps_unrelated(file, settings, overrides)

    for name in per_grid_names(settings, at, group, overrides) {
      value = nest_value(group, at == settings.grid_group, name, index, parent, nest)
      group.change(name, (edit list) => list.insert_over(index, spare, value))
    }
  }

  file.groups[settings.count_group].set("max_dom", 0, "{index + 1}")
  file
}

// Returns a grid's number after a remove, if it changes. Only a spare column can still name the
// removed grid, and that then names the removed grid's parent.
fn number_without(number: Int, removed: Size, parent: Size) -> Int? {
  if number > removed + 1 { number - 1 } else if number == removed + 1 { parent + 1 } else { none }
}

pub fn names_grid(settings: Config, reference: GridReference, index: Size) -> Bool {
  numbers = settings.file.groups[settings.grid_group].get(reference.name)
  numbers.items.any(item => item.value?.to_int() == index + 1)
}

// Returns the file without a nest's column, and with the later grids renumbered.
pub fn removed(settings: Config, index: Size, overrides: Overrides) -> Namelist {
  claim keeps_unrelated(result, settings, overrides)

  var file = copy settings.file
  grids = settings.layout.grids
  parent = grids[index].parent else panic("the outermost grid is never removed")
  for at, edit group in file.groups {
    invariant keeps_unrelated(file, settings, overrides)

    for name in per_grid_names(settings, at, group, overrides) {
      group.change(name, (edit list) => list.remove(index))
    }
  }

  renumber(edit file.groups[settings.grid_group], number => number_without(number, index, parent))
  file.groups[settings.count_group].set("max_dom", 0, "{grids.size - 1}")
  file
}
