// Carries out one request, from the bytes of a settings file to its new bytes. The request
// is admitted, planned, written and checked, and each of those steps has a module of its own.
part edits_proofs

import ./catalog { Overrides }
import ./change { Change }
import ./checks
import ./columns
import ./config { Config, Invalid }
import ./ground {
  Footprint, Lattice, are_footprints, cells_keep_ground, centers_agree, nest_divides_parent,
  nest_just_covers, zoom_keeps_ground,
}
import ./layout {
  Grid, Layout, Margin, Ratio, Rules, Zoom, all_fit, covers, is_inside, is_kept, is_tree, is_within,
  is_zoomed, scale, zoomed_keeps_ground,
}
import ./namelist { Namelist, SyntaxError }
import ./planning
import ./requests {
  Choices, Refusal, Request, divides_parent, is_same_places, is_switched_off_in, is_true_refusal,
  is_usable, passes_audit,
}
import ./switched_off { Run }
import ./writing

// `planned` has the new grids, counted from the old file's corner. `grown` has those that were
// enlarged to make room, and `changed` names the edited settings. `crowded_out` has the
// switched-off grids that no longer fit.
pub data Outcome {
  bytes: List<u8>,
  settings: Config,
  change: Change,
  planned: Layout,
  grown: List<Size>,
  changed: List<Text>,
  crowded_out: List<Run>,
}

fn grown(before: Layout, after: Layout, request: Request) -> List<Size> {
  if request is :remove(_) { return [] }

  var found = List<Size>()
  for at, grid in before.grids {
    // The grids around a moved one come before it. A later one may only have been recounted.
    if request is :move(moved, _, _) and at == moved { break }
    if after.grids[at].area != grid.area { found.push(at) }
  }

  found
}

// Returns the names of the settings that an edit added or changed.
fn changed_names(before: Namelist, after: Namelist) -> List<Text> {
  var names = List<Text>()
  for at, group in after.groups {
    names.append(
      group.names().filter(name => not group.get(name).has_same_values(before.groups[at].get(name)))
    )
  }

  names
}

// Only a move can take ground from a parent.
fn crowded_out(settings: Config, change: Change, planned: Layout, margin: Margin) -> List<Run> {
  if change is :move(_, _, _) {
    switched_off.crowded_out(settings, change, planned, margin)
  } else {
    []
  }
}

pub fn apply(bytes: [u8], request: Request, choices: Choices) -> Outcome {
  spec before = config.read(bytes)

  claim if succeeds {
    identical(result.settings, config.read(result.bytes))
      and request.means(result.change, before.footprints())
  }

  // Rule 1: in the new file, every nest is whole and keeps the margin.
  claim if succeeds {
    all_fit(config.read(result.bytes).layout.grids, before.margin(choices.margin))
  }

  // Rule 2: the other grids lie on the same ground in the new file as in the old.
  claim if succeeds {
    now = config.read(result.bytes).footprints()
    request.keeps_others(before.footprints(), now, before.layout.grids, choices.may_grow)
  }

  // Rule 3: in the new file, the placed grid covers the wanted area, with no row to spare.
  claim if succeeds {
    request.is_met(before.footprints(), config.read(result.bytes).footprints())
  }

  // The new file has the change that was asked for, and parents grow no more than they must.
  claim if succeeds {
    any change: Change {
      request.means(change, before.footprints()) and any planned: Layout {
        change.leads_to(planned.grids, before.layout.grids, choices.rules(before))
          and is_same_places(
            config.read(result.bytes).footprints(),
            ground.footprints(planned, before.lattice),
          )
      }
    }
  }

  // Rules 5 and 6, which hold because they're checked on every call.
  claim if succeeds {
    after = config.read(result.bytes)
    any change: Change {
      request.means(change, before.footprints())
        and passes_audit(before, after, change, choices.overrides)
    }
  }

  // Rule 4: a request is refused only for a reason that's true.
  claim if fails Refusal(refusal) {
    rules = choices.rules(before)
    request.is_ruled_out_by(refusal, before.footprints()) or any change: Change {
      request.means(change, before.footprints()) and is_true_refusal(refusal, change, before, rules)
    }
  }

  claim if fails Refusal(:is_named(grid, reference)) { columns.names_grid(before, reference, grid) }
  claim if fails Refusal(:has_switched_off_nest(nest, grid)) {
    is_switched_off_in(before, nest, grid)
  }

  claim if fails Refusal(:strands_switched_off(nest, parent)) {
    request.strands(before, nest, parent)
  }

  // Rule 2: only a move of the outermost grid itself can take it off the map's origin.
  claim if succeeds
      and request is not :move(0, _, _)
      and before.footprints()[0].bounds.is_symmetric() {
    config.read(result.bytes).footprints()[0].bounds.is_symmetric()
  }

  // Rule 3: N of the grid's cells lie along each of its parent's, on the new file's map.
  claim if succeeds and request is :move(grid, _, some(ratio)) {
    divides_parent(config.read(result.bytes).footprints(), grid, ratio)
  }

  // Rule 8: where each grid has its own levels, an add or a remove needs the user's leave.
  spec needs_leave = request is not :move(_, _, _) and not choices.overrides.leave.has("eta_levels")
  claim if succeeds and needs_leave { not before.has_levels_per_grid() }
  claim if fails Refusal(:levels_per_grid) { needs_leave and before.has_levels_per_grid() }

  // The user's file is blamed only for a fault that it had before the edit.
  claim if fails SyntaxError(_) or fails Invalid(_) { not is_usable(bytes, choices) }

  settings = config.read(bytes)
  rules = choices.rules(settings)
  requests.require_settings(settings, choices.overrides)

  change = requests.admitted(settings, request, rules.margin, choices.overrides)
  planned = planning.plan(settings, change, rules)
  expected = ground.footprints(planned, settings.lattice)
  proof {
    was = settings.footprints()
    keeps_ground(
      request, change, settings.layout, planned.grids, rules, was, expected, settings.lattice,
    )
    meets_request(
      request, change, settings.layout, planned.grids, rules, was, expected, settings.lattice,
    )
    if change is not :move(0, _, _) {
      stays_centered(change, settings, planned.grids, rules, was, expected)
    }
  }

  file = writing.rewritten(settings, change, planned, choices.overrides)
  edited = file.bytes()
  saved = checks.read_back(edited, expected, rules.margin)
  checks.run_audit(settings, saved, change, choices.overrides)
  proof if request is :move(grid, _, some(ratio)) {
    cells_divide_parents(saved, saved.footprints(), grid, ratio)
  }

  Outcome {
    settings: saved,
    bytes: edited,
    change,
    planned,
    grown: grown(settings.layout, planned, request),
    changed: changed_names(settings.file, file),
    crowded_out: crowded_out(settings, change, planned, rules.margin),
  }
}

// Writes into a second file the plan that turned `leader`, which had the same grids, into `led`.
// The file keeps its own units, but its ground is judged on the leader's map.
pub fn follow(
  settings: Config,
  leader: Config,
  led: Outcome,
  margin: Margin,
  overrides: Overrides,
) -> Outcome {
  claim if succeeds {
    after = config.read(result.bytes)
    identical(result.settings, after)
      and passes_audit(
        settings.on_map_of(leader),
        after.on_map_of(led.settings),
        led.change,
        overrides,
      )
  }

  file = writing.rewritten(settings, led.change, led.planned, overrides)
  edited = file.bytes()
  saved = checks.read_edited(edited)
  checks.run_audit(settings.on_map_of(leader), saved.on_map_of(led.settings), led.change, overrides)

  Outcome {
    ..led,
    settings: saved,
    bytes: edited,
    changed: changed_names(settings.file, file),
    crowded_out: crowded_out(settings, led.change, led.planned, margin),
  }
}
