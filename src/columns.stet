// Adds or removes one grid's column in every per-grid list of a file, or changes those that go by
// its ratio.
import big { Integer }
import ./catalog { GridReference, Overrides, Setting }
import ./config { Config, Direction }
import ./fraction { Fraction }
import ./ground { Footprint, cell_text }
import ./layout { Layout, Zoom }
import ./namelist { Group, Namelist }
import ./switched_off
import ./values { Count, Item, Values, side_by_side }

// The group at `at` is one of a namelist.wps that has nothing to do with the grids: it isn't one of
// their two, it doesn't hold the file's max_dom, and the user named none of its settings.
spec fn is_unrelated(settings: Config, at: Size, overrides: Overrides) -> Bool {
  group = settings.file.groups.get(at) else return false
  settings.is_wps()
    and group.name != "share"
    and group.name != "geogrid"
    and at != settings.count_group
    and every name in group.names() { not overrides.per_grid.has(name) }
}

// Rule 5, for a namelist.wps's other groups, a whole group at a time.
pub spec fn keeps_unrelated(file: Namelist, settings: Config, overrides: Overrides) -> Bool {
  file.groups.size == settings.file.groups.size and every at, was in settings.file.groups {
    if is_unrelated(settings, at, overrides) { identical(file.groups[at], was) }
  }
}

// `group` is the file's group at `at`, as it has been edited so far.
fn per_grid_names(settings: Config, at: Size, group: Group, overrides: Overrides) -> List<Text> {
  group.names().filter(name => {
    setting = Setting {
      group: group.name,
      in_grid_group: at == settings.grid_group,
      name,
      value_count: group.size_of(name),
      grid_count: settings.layout.grids.size,
      is_wps: settings.is_wps(),
    }

    catalog.is_per_grid(setting, overrides)
  })
}

// Returns a time step in proportion to the new cells, rounded down.
fn zoomed_step(step: Integer, zoom: Zoom) -> Integer {
  // It never comes to nothing, and it's too long for the cells only if 1 is.
  claim result.value() >= 1
  claim result.value() == 1 or result.value() * zoom.to <= step.value() * zoom.from

  // It's no shorter than it has to be.
  claim (result.value() + 1) * zoom.to > step.value() * zoom.from

  division = step.mul_int(zoom.from).div_rem_floor(Integer.from_int(zoom.to))
    else panic("a ratio is never zero")
  if division.quotient.sign() > 0 { division.quotient } else { Integer.from_int(1) }
}

// Returns none for a value that stays as it's written, such as WRF's -1.
fn new_time_step(value: Str, zoom: Zoom) -> Text? {
  step = try Integer.parse_decimal(value, value.size)
  if step.sign() <= 0 { return none }

  zoomed = zoomed_step(step, zoom)
  if zoomed == step { none } else { zoomed.decimal() }
}

// Returns the value that a new nest has in a list. It's its parent's, unless that can't be right.
fn nest_value(
  group: Group,
  in_grid_group: Bool,
  name: Str,
  index: Size,
  parent: Size,
  nest: Footprint,
) -> Text? {
  match name {
    "grid_id" if in_grid_group => "{index + 1}"
    "parent_id" if in_grid_group => "{parent + 1}"
    "parent_grid_ratio" if in_grid_group => "{nest.ratio}"
    "parent_time_step_ratio" => "{nest.ratio}"
    "dx" => cell_text(nest.lattice.x.cell)
    "dy" => cell_text(nest.lattice.y.cell)
    "nested" => ".true."
    _ if in_grid_group and catalog.time_steps.has(name) => {
      step = try group.value(name, parent)
      new_time_step(step, Zoom { from: 1, to: nest.ratio }) else step
    }
    else => if catalog.is_outer_boundary(name) { ".false." } else { group.value(name, parent) }
  }
}

// A file with one grid may lack the lists that a nest needs.
fn start_nest_lists(edit group: Group) {
  var names: List<Text> = ["parent_id", "parent_grid_ratio", "i_parent_start", "j_parent_start"]
  if group.name == "domains" { names.append(["grid_id", "parent_time_step_ratio"]) }
  for name in names {
    if group.value(name, 0) is none { group.set(name, 0, "1") }
  }
}

// Goes through the values that number a grid. `new_number` returns none for one that stays.
fn renumber(edit group: Group, new_number: fn(Int) -> Int?) {
  var names: List<Text> = ["grid_id", "parent_id"]
  for reference in GridReference.all { names.push(reference.name) }
  for name in names {
    group.change(name, (edit list) => {
      list.replace_each(value => "{try new_number(try value.to_int())}")
    })
  }
}

// Returns the file with a column for a new grid, before any that are switched off. Its size and
// offsets are still its parent's.
pub fn added(settings: Config, parent: Size, nest: Footprint, overrides: Overrides) -> Namelist {
  claim keeps_unrelated(result, settings, overrides)

  var file = copy settings.file
  index = settings.layout.grids.size
  spare = index + switched_off.count(switched_off.read(settings))
  renumber(edit file.groups[settings.grid_group], number => {
    if index < number <= spare { number + 1 } else { none }
  })

  if index == 1 { start_nest_lists(edit file.groups[settings.grid_group]) }
  for at, edit group in file.groups {
    invariant keeps_unrelated(file, settings, overrides)

    for name in per_grid_names(settings, at, group, overrides) {
      value = nest_value(group, at == settings.grid_group, name, index, parent, nest)
      group.change(name, (edit list) => list.insert_over(index, spare, value))
    }
  }

  file.groups[settings.count_group].set("max_dom", 0, "{index + 1}")
  file
}

// Returns a grid's number after a remove, if it changes. Only a spare column can still name the
// removed grid, and that then names the removed grid's parent.
fn number_without(number: Int, removed: Size, parent: Size) -> Int? {
  if number > removed + 1 { number - 1 } else if number == removed + 1 { parent + 1 } else { none }
}

pub fn names_grid(settings: Config, reference: GridReference, index: Size) -> Bool {
  numbers = settings.file.groups[settings.grid_group].get(reference.name)
  numbers.items.any(item => item.value?.to_int() == index + 1)
}

// Returns the file without a nest's column, and with the later grids renumbered.
pub fn removed(settings: Config, index: Size, overrides: Overrides) -> Namelist {
  claim keeps_unrelated(result, settings, overrides)

  var file = copy settings.file
  grids = settings.layout.grids
  parent = grids[index].parent else panic("the outermost grid is never removed")
  for at, edit group in file.groups {
    invariant keeps_unrelated(file, settings, overrides)

    for name in per_grid_names(settings, at, group, overrides) {
      group.change(name, (edit list) => list.remove(index))
    }
  }

  renumber(edit file.groups[settings.grid_group], number => number_without(number, index, parent))
  file.groups[settings.count_group].set("max_dom", 0, "{grids.size - 1}")
  file
}

// Returns the new dx or dy of the grid at `index` and of those inside it, on or off, in their
// columns. It goes at least as far as the column `end`.
fn new_cell_sizes(
  settings: Config,
  index: Size,
  planned: Layout,
  direction: Direction,
  end: Int,
) -> Values {
  family = planned.family_of(index)
  var sizes = Values {}, cells = List<Fraction>()
  for at, footprint in ground.footprints(planned, settings.lattice) {
    cells.push(direction.axis(footprint.lattice).cell)
    sizes.items.push(Item { value: if family[at] { cell_text(cells[at]) } else { none } })
  }

  // These may have thousands of digits, so they're left out if the file doesn't list them.
  runs = switched_off.read(settings).filter(run => run.first < end)
  for run in runs {
    parent = if switched_off.find(runs, run.parent) is some(at) {
      family.size + at
    } else {
      run.parent
    }

    cell = cells[parent].divided_by(Fraction.whole(run.ratio))
    sizes.items.push(Item {
      count: run.count,
      value: if family[run.holder] { cell_text(cell) } else { none },
    })

    cells.push(cell)
  }

  sizes
}

// Returns a list with a value in the columns of the grid at `index` and of those inside it, on or
// off. Neighbors are joined, so that a repeat which lies within them isn't split.
fn family_columns(settings: Config, index: Size) -> Values {
  family = settings.layout.family_of(index)
  var parts = family.map(is_member => (Count(1), is_member))
  for run in switched_off.read(settings) { parts.push((run.count, family[run.holder])) }

  var marks = Values {}
  for alike in parts.chunks_by(part => part.1) {
    marks.items.push(Item {
      count: alike.sum(part => part.0),
      value: if alike[0].1 { "member" } else { none },
    })
  }

  marks
}

// Returns the time steps that change in the `family`'s columns.
fn new_time_steps(steps: Values, family: Values, zoom: Zoom) -> Values {
  items = side_by_side([steps, family]).map(stretch => Item {
    count: stretch.count,
    value: if stretch.values is [some(step), some(_)] { new_time_step(step, zoom) } else { none },
  })

  Values { items }
}

// Returns the file with a grid's planned ratio, and with the cell sizes and the time steps that
// follow from it.
pub fn with_ratio(settings: Config, index: Size, planned: Layout) -> Namelist {
  var file = copy settings.file
  (was, now) = (settings.layout.grids[index].ratio, planned.grids[index].ratio)
  if now == was { return file }

  edit group = file.groups[settings.grid_group]
  group.set("parent_grid_ratio", index, "{now}")
  if group.value("parent_time_step_ratio", index)?.to_int() == was {
    group.set("parent_time_step_ratio", index, "{now}")
  }

  for direction in Direction.all {
    group.change(direction.cell, (edit sizes) => {
      sizes.overwrite(new_cell_sizes(settings, index, planned, direction, sizes.size()))
    })
  }

  family = family_columns(settings, index)
  for name in catalog.time_steps {
    group.change(name, (edit steps) => {
      steps.overwrite(new_time_steps(steps, family, Zoom { from: was, to: now }))
    })
  }

  file
}
