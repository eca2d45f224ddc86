// The words and tables that the user sees. Grids are numbered from 1 here, as in the file.
import unicode
import ./agreement { Difference }
import ./checks { UnusableResult }
import ./config { Config, max_grids, parent_start, point_count }
import ./edits { Outcome }
import ./ground { cell_text }
import ./layout { Fault, Obstacle }
import ./pair { Both, InTheWay }
import ./requests { Refusal }
import ./switched_off { Run }

pub fn grid_table(settings: Config) -> Text {
  heading = "grid parent ratio i_start j_start e_we e_sn dx dy west east south north"
  var rows: List<List<Text>> = [heading.words().map(word => Text(word))]
  grids = settings.layout.grids
  for index, footprint in settings.footprints() {
    grid = grids[index]
    var row: List<Text> = ["{index + 1}"]
    if grid.parent is some(parent) {
      (i, j) = (parent_start(grid, grids[parent], :x), parent_start(grid, grids[parent], :y))
      row.append(["{parent + 1}", "{grid.ratio}", "{i}", "{j}"])
    } else {
      row.grow_by(4, "-")
    }

    (dx, dy) = (footprint.lattice.x.cell, footprint.lattice.y.cell)
    (west, east) = footprint.bounds.x.edge_texts(dx)
    (south, north) = footprint.bounds.y.edge_texts(dy)
    row.append(["{point_count(grid, :x)}", "{point_count(grid, :y)}", cell_text(dx), cell_text(dy)])
    row.append([west, east, south, north])
    rows.push(row)
  }

  unicode.format_table(rows, List.filled(rows[0].size, unicode.Align.right))
}

fn named(index: Int) -> Text { "grid {index + 1}" }

fn cells(count: Int) -> Text { count.with_noun("cell", "cells") }

// Says what's wrong with a nest. `verb` is "is" or "would be".
pub fn fault_text(fault: Fault, margin: Int, verb: Str) -> Text {
  (nest, parent) = (named(fault.nest), named(fault.parent))
  match fault.flaw {
    :partial_cells => "{nest} doesn't cover a whole number of {parent}'s cells: its e_we - 1 and "
      + "e_sn - 1 have to be multiples of its parent_grid_ratio"
    :too_close(side, gap) => {
      place = if gap < 0 {
        "{cells(-gap)} outside"
      } else if gap == 0 {
        "right on"
      } else {
        "only {cells(gap)} inside"
      }

      "{nest} {verb} {place} the {side.name} edge of {parent}, and the margin is {cells(margin)}"
    }
  }
}

fn obstacle_text(obstacle: Obstacle, margin: Int) -> Text {
  match obstacle {
    :misfit(fault) => fault_text(fault, margin, "would be")
    :too_large => "that area needs more cells than the model can count"
    :is_outermost => "grid 1 is the outermost grid, so it can't be removed"
    :has_nest(nest, parent) => "{named(nest)} is nested in {named(parent)}, so remove it first"
    :off_lines(nest, parent) => "{named(nest)} couldn't stay over the same ground, since it would "
      + "have an edge inside one of {named(parent)}'s new cells"
  }
}

pub fn refusal_text(refusal: Refusal) -> Text {
  match refusal {
    :blocked(obstacle, margin) => obstacle_text(obstacle, margin)
    :needs_room(fault, margin) => {
      // A parent that ends inside a cell is itself rounded out.
      enlarged = if fault.flaw is :partial_cells { fault.nest } else { fault.parent }
      "{fault_text(fault, margin, "would be")} (--grow would enlarge {named(enlarged)})"
    }
    :no_such_grid(grid, count) => "there's no {named(grid)}, since max_dom is {count}"
    :too_many_grids => "a file can't have more than {max_grids} grids"
    :has_no_parent => "grid 1 has no parent, so it can't be given a ratio"
    :empty_area(:x) => "the west edge has to be west of the east edge"
    :empty_area(:y) => "the south edge has to be south of the north edge"
    :is_named(grid, reference) =>
      "{reference.name} gives {named(grid)} {reference.role}, so take that out first"
    :has_switched_off_nest(nest, parent) => "{named(nest)} is switched off, but is nested in "
      + "{named(parent)}, so raise max_dom and remove it first"
    :strands_switched_off(nest, parent) => "{named(nest)} is switched off, but couldn't stay over "
      + "the same ground in {named(parent)}'s new cells, so raise max_dom and move it first"
    :levels_per_grid => "with vert_refine_method = 2, eta_levels holds each grid's levels in turn, "
      + "and they'd be out of step with the grids (--leave eta_levels goes ahead, and leaves them "
      + "for you to edit)"
    :off_center => "grid 1 has to stay centered on (0, 0), since only a namelist.wps can place it"
  }
}

pub fn unusable_text(error: UnusableResult) -> Text {
  "the edited file couldn't be used, since {error.reason}"
}

pub fn in_the_way_text(file: InTheWay) -> Text {
  match file.cause {
    :refused(refusal) => "{file.name}: {refusal_text(refusal)}"
    :unusable(error) => "{file.name}: {unusable_text(error)}"
  }
}

pub fn difference_text(difference: Difference, names: Both<Text>) -> Text {
  place = if difference.grid is some(grid) { "{named(grid)}: " } else { "" }
  "{place}{difference.name} is {difference.wps} in {names.wps} and {difference.input} in {names.input}"
}

fn crowded_out_text(run: Run) -> Text {
  (first, last, parent) = (named(run.first), named(run.first + run.count - 1), named(run.parent))
  if run.count == 1 {
    return "{first} is switched off, and no longer fits in {parent}"
  }

  "{first} through {last} are switched off, and no longer fit in {parent}"
}

fn grids_text(outcome: Outcome) -> Text {
  var text = grid_table(outcome.settings)
  for grid in outcome.grown { text.add("Enlarged {named(grid)} to make room.\n") }
  text
}

fn changed_text(outcome: Outcome, place: Str) -> Text {
  if outcome.changed.is_empty() { "" } else { "Changed {outcome.changed.join(", ")}{place}.\n" }
}

// What an edit has to say, whether or not it's saved. `text` is for standard output, and `warnings`
// are for standard error.
pub data Summary { text: Text = "", warnings: List<Text> = [] }

pub fn summary_for_one(outcome: Outcome) -> Summary {
  Summary {
    text: grids_text(outcome) + changed_text(outcome, ""),
    warnings: outcome.crowded_out.map(crowded_out_text),
  }
}

pub fn summary_for_both(outcomes: Both<Outcome>, names: Both<Text>) -> Summary {
  Summary {
    text: grids_text(outcomes.wps)
      + changed_text(outcomes.wps, " in {names.wps}")
      + changed_text(outcomes.input, " in {names.input}"),
    warnings: outcomes.wps.crowded_out.map(run => "{names.wps}: {crowded_out_text(run)}")
      + outcomes.input.crowded_out.map(run => "{names.input}: {crowded_out_text(run)}"),
  }
}

pub const dry_run_text = "This was a dry run, so nothing was saved."

pub fn saved_text(is_unchanged: Bool) -> Str {
  if is_unchanged { "Nothing needed to change.\n" } else { "Saved.\n" }
}
