// Writes a grid's new ratio into a file, along with the settings that go by the size of its cells.
import ./catalog
import ./config { Config, Direction }
import ./fraction { Fraction }
import ./ground { Footprint, cell_text }
import ./layout { Layout, Zoom }
import ./namelist { Namelist }
import ./switched_off { Run }
import ./time_step
import ./values { Column, ColumnRange, Values }

// Returns the columns of the grid at `index` and of those inside it, in order. There's a range for
// each grid that's on, and for each of the `runs` that are switched off.
fn family_columns(before: Layout, runs: [Run], index: Size) -> List<ColumnRange> {
  var family = List<ColumnRange>()
  is_member = before.family_of(index)
  for at in 0..is_member.size {
    if is_member[at] { family.push(ColumnRange { start: at, end: at + 1 }) }
  }

  for run in runs {
    if is_member[run.holder] {
      family.push(ColumnRange { start: run.first, end: run.first + run.count })
    }
  }

  family
}

// Joins the ranges that touch, so that a repeat which lies across them isn't split.
fn joined(ranges: [ColumnRange]) -> List<ColumnRange> {
  var found = List<ColumnRange>()
  for range in ranges {
    if edit found.last() is some(last) and last.end == range.start {
      last.end = range.end
    } else {
      found.push(range)
    }
  }

  found
}

// Gives each of the family its new dx or dy, if the list has one for it. `footprints` are those of
// the grids that are on.
fn write_cell_sizes(
  edit sizes: Values,
  direction: Direction,
  family: [ColumnRange],
  footprints: [Footprint],
  runs: [Run],
) {
  // A switched-off grid's cell size may have thousands of digits, so this stops at the list's end.
  end = sizes.size()
  var cells = Map<Column, Fraction>()
  for at, footprint in footprints { cells[at] = direction.axis(footprint.lattice).cell }
  for run in runs {
    if run.first >= end { break }

    parent = if switched_off.find(runs, run.parent) is some(at) {
      runs[at].first
    } else {
      run.parent
    }

    cells[run.first] = cells[parent].divided_by(Fraction.whole(run.ratio))
  }

  listed = family.filter(range => range.start < end)
  texts = listed.map(range => cell_text(cells[range.start]))
  sizes.replace_within(listed, (at, _) => texts[at])
}

// Returns the file with a grid's planned ratio, and with the cell sizes and the time steps that
// follow from it.
pub fn written(settings: Config, index: Size, planned: Layout) -> Namelist {
  var file = copy settings.file
  (was, now) = (settings.layout.grids[index].ratio, planned.grids[index].ratio)
  if now == was { return file }

  edit group = file.groups[settings.grid_group]
  group.set("parent_grid_ratio", index, "{now}")
  if group.value("parent_time_step_ratio", index)?.to_int() == was {
    group.set("parent_time_step_ratio", index, "{now}")
  }

  runs = switched_off.read(settings)
  family = family_columns(settings.layout, runs, index)
  footprints = ground.footprints(planned, settings.lattice)
  for direction in Direction.all {
    group.change(direction.cell, (edit sizes) => {
      write_cell_sizes(edit sizes, direction, family, footprints, runs)
    })
  }

  zoom = Zoom { from: was, to: now }
  for name in catalog.time_steps {
    group.change(name, (edit steps) => {
      steps.replace_within(joined(family), (_, step) => time_step.zoomed(step, zoom))
    })
  }

  file
}
