// Runs the model's edits on both kinds of file, in random styles, and compares every column of
// every setting. The files have comments, switched-off grids, spare columns, short lists, and lists
// that come in pieces.
import random { Rng }
import ./catalog { Overrides }
import ./edits { Outcome }
import ./fraction { Fraction }
import ./ground { cell_text }
import ./model { Patch, RatioPick, Step, World, expectation, margin, patches_in }
import ./pair { Both, InTheWay }
import ./requests { Choices, Refusal, Request }
import ./styles { Columns, awkward, comments, group, pick, put, settings, trimmed }

// No edit may touch these lines, though two have several values.
const fixed_lines: List<Text> = [
  " Time_Step  = 150 ! seconds",
  " eta_levels = 1.0, 2*0.5, 0.0,",
  " path={awkward},",
  " fg_name = 'FILE','SST'",
]

const time_steps: List<Text> = ["starting_time_step", "max_time_step", "min_time_step"]

fn first_file(edit rng: Rng, count: Int, is_input: Bool) -> Text {
  // Four grids that fit, and one that doesn't. The last two are never on. Those past max_dom are
  // switched off as far as all of the lists go.
  shortest = rng.between(count, 5)
  var lists: List<(Str, Columns)> = []
  for (name, values) in [
    ("parent_id", "{if is_input { 0 } else { 1 }} 1 1 3 {rng.between(2, 5)}"),
    ("parent_grid_ratio", "1 3 3 3 5"),
    ("i_parent_start", "1 4 12 12 8"),
    ("j_parent_start", "1 5 5 5 6"),
    ("e_we", "22 19 19 10 10"),
    ("e_sn", "19 19 19 19 16"),
    ("tag", "7 7 8 9 9"),
  ] {
    lists.push((name, first_columns(values, rng.between(shortest, 5))))
  }

  var others: List<(Str, Columns)> = []
  for name in ["mp_physics", "unheard_of", "geog_data_res"] {
    others.push((name, any_columns(edit rng, ["1", "1", "T", awkward, ""])))
  }

  for name in time_steps {
    lists.push((name, any_columns(edit rng, ["162", "162", "25", "2", "1", "0", "-1", "7.5", ""])))
  }

  if is_input {
    lists.push(("grid_id", first_columns("1 2 3 4 5", rng.between(1, 5))))
    lists.push(("parent_time_step_ratio", first_columns("1 4 4 4 4", rng.between(1, 5))))
    others.push(("specified", first_columns(".true. .false. .false. T", rng.between(1, 4))))
    others.push(("nested", first_columns(".false. .true. .true. F", rng.between(1, 4))))
  }

  for name in ["dx", "dy"] {
    lists.push(
      (name, first_columns("7776 2592 2592 9 9", if is_input { rng.between(1, 5) } else { 1 }))
    )
  }

  max_dom: (Str, Columns) = ("max_dom", ["{count}"])
  if is_input { lists.push(max_dom) } else { others.push(max_dom) }
  lines = fixed_lines.map(line => line[..])
  text = "Notes come first.\n"
    + group(edit rng, if is_input { "physics" } else { "share" }, others, lines[..2])
    + "\nAnd some come between.\n"
    + group(edit rng, if is_input { "domains" } else { "geogrid" }, lists, lines[2..])
  if rng.chance(0.2) { text.replace("\n", "\r\n") } else { text }
}

fn first_columns(values: Str, count: Int) -> Columns {
  values.words().list()[..count].map(word => some(Text(word)))
}

fn any_columns(edit rng: Rng, choices: [Str]) -> Columns {
  var columns: Columns = []
  for _ in 0..rng.between(1, 6) {
    value = pick(edit rng, choices)
    columns.push(if value.is_empty() { none } else { value })
  }

  columns
}

fn number(value: Text?) -> Int { value?.to_int() else panic("a number") }

// Has the model place the grids, from just their columns.
fn patches_of(found: Map<Text, Columns>) -> List<Patch> {
  count = number(found["max_dom"][0])
  var text = ""
  for name, columns in found {
    var values = columns.first_items(count).map(value => value else "missing")
    if name == "parent_id" { values[0] = "1" }
    text.add(" {name} = {values.join(", ")}\n")
  }

  patches_in(text)
}

// Returns a column's whole number, if it has one.
fn number_at(found: Map<Text, Columns>, name: Str, column: Int) -> Int? {
  (try try (try found.get(name)).get(column)).to_int()
}

// The number of grids, on or off.
fn all_grids(found: Map<Text, Columns>) -> Int {
  var count = number(found["max_dom"][0])
  while 1 <= (number_at(found, "parent_id", count) else 0) <= count
      and (number_at(found, "parent_grid_ratio", count) else 0) > 0
      and ["i_parent_start", "j_parent_start", "e_we", "e_sn"].all(
        name => number_at(found, name, count) is not none
      ) {
    count += 1
  }

  count
}

// Returns the innermost grid that's on around a column, and how many of the column's cells lie
// along one of that grid's.
fn holder_of(found: Map<Text, Columns>, column: Int, world: World) -> (Int, Int) {
  if column < world.patches.size { return (column, 1) }
  (holder, parts) = holder_of(found, number(found["parent_id"][column]) - 1, world)
  (holder, parts * number(found["parent_grid_ratio"][column]))
}

// Returns the settings with the starts and sizes that keep each switched-off grid over its ground,
// or none if there are no such numbers.
fn with_ground_kept(take found: Map<Text, Columns>, was: World, now: World) -> Map<Text, Columns>? {
  for column in was.patches.size..all_grids(found) {
    (holder, _) = holder_of(found, column, was)
    (before, after) = (was.patches[holder], now.patches[holder])
    is_direct = number(found["parent_id"][column]) - 1 == holder
    for (name, side) in [("i_parent_start", 0), ("j_parent_start", 2), ("e_we", -1), ("e_sn", -1)] {
      var length = (number(found[name][column]) - 1) * before.cell
      if is_direct and side >= 0 { length += before.edges[side] - after.edges[side] }
      if length % after.cell != 0 { return none }
      found[name][column] = "{length / after.cell + 1}"
    }
  }

  found
}

// Returns the settings with any new ratio, and the time step and cell sizes that go with it.
fn with_new_ratio(
  take found: Map<Text, Columns>,
  request: Request,
  now: World,
) -> Map<Text, Columns> {
  :move(grid, _, some(ratio)) = request else return found
  old_ratio = number(found["parent_grid_ratio"][grid])
  if ratio == old_ratio { return found }

  for name in ["parent_grid_ratio", "parent_time_step_ratio"] {
    if number_at(found, name, grid) == old_ratio { found[name][grid] = "{ratio}" }
  }

  for name in ["dx", "dy"] {
    for column in 0..min(found[name].size, all_grids(found)) {
      (holder, parts) = holder_of(found, column, now)
      if found[name][column] is not none and now.is_within(holder, grid) {
        found[name][column] = cell_text(Fraction(now.patches[holder].cell, parts))
      }
    }
  }

  found
}

// Returns the most whole seconds, or else 1, that take no longer for each meter of the new cell
// than `step` does for the old.
fn step_for(step: Text?, old_cell: Int, new_cell: Int) -> Text? {
  seconds = step?.to_int() else return step
  if seconds <= 0 { step } else { "{max(seconds * new_cell / old_cell, 1)}" }
}

// Returns the settings with each grid's time steps in proportion to its cell size, on or off.
fn with_steps_kept(take found: Map<Text, Columns>, was: World, now: World) -> Map<Text, Columns> {
  for name in time_steps {
    for column in 0..min(found.get(name)?.size else 0, all_grids(found)) {
      (holder, _) = holder_of(found, column, was)
      found[name][column] =
        step_for(found[name][column], was.patches[holder].cell, now.patches[holder].cell)
    }
  }

  found
}

// Whether the grid in a column fits its parent, going by just their numbers.
fn fits(found: Map<Text, Columns>, column: Int) -> Bool {
  parent = number(found["parent_id"][column]) - 1
  ratio = number(found["parent_grid_ratio"][column])
  [("i_parent_start", "e_we"), ("j_parent_start", "e_sn")].all(((starts, sizes)) => {
    (start, cells) = (number(found[starts][column]), number(found[sizes][column]) - 1)
    cells % ratio == 0
      and start > margin
      and start + cells / ratio + margin <= number(found[sizes][parent])
  })
}

// The rule in README.md and NOTES.md, for the names that these files use.
fn is_list(name: Str, columns: Columns, count: Int, is_input: Bool) -> Bool {
  match name {
    "eta_levels" | "fg_name" | "time_step" | "path" | "max_dom" | "ref_x" | "ref_y" => false
    "dx" | "dy" => is_input and (columns.size > 1 or count == 1)
    "unheard_of" => columns.size > 1
    "grid_id" => true
    else => columns.size > 1 or count == 1
  }
}

// Returns the columns that a list should have after a request. `world` is as it was before,
// when there were `total` grids, on or off.
fn edited(name: Str, take columns: Columns, request: Request, world: World, total: Int) -> Columns {
  count = world.patches.size
  match request {
    :move(_, _, _) => {}
    :add(parent, ratio, _) => {
      value: Text? = match name {
        "grid_id" => "{count + 1}"
        "parent_id" => "{parent + 1}"
        "parent_grid_ratio" | "parent_time_step_ratio" => "{ratio}"
        "dx" | "dy" => "{world.patches[parent].cell / ratio}"
        "specified" => ".false."
        "nested" => ".true."
        _ if time_steps.has(name) => {
          cell = world.patches[parent].cell
          step_for(columns.get(parent) else none, cell, cell / ratio)
        }
        else => columns.get(parent) else none
      }

      for edit other in columns {
        if other is none or name is not "grid_id" | "parent_id" { continue }
        if count < number(other) <= total { other = "{number(other) + 1}" }
      }

      put(edit columns, total, none)
      _ = columns.remove(total)
      columns.insert(count, value)
    }
    :remove(grid) => {
      if grid < columns.size { _ = columns.remove(grid) }
      for edit value in columns {
        if value is none or name is not "grid_id" | "parent_id" { continue }
        named = number(value) - 1
        if named == grid { value = "{world.patches[grid].parent + 1}" }
        if named > grid { value = "{named}" }
      }
    }
  }

  trimmed(columns)
}

// Leaves out the values that place the grids, since `patches_of` judges those.
fn apart_from_places(name: Str, take columns: Columns, count: Int) -> Columns {
  (first, end) = match name {
    "e_we" | "e_sn" => (0, count)
    "i_parent_start" | "j_parent_start" => (1, count)
    "max_dom" | "ref_x" | "ref_y" => (0, 1)
    else => (0, 0)
  }

  for column in first..end { put(edit columns, column, none) }
  trimmed(columns)
}

// Expects the old text's fixed lines, blank lines and lines of comment to be in the new one, in
// order.
fn expect_lines_kept(before: Str, after: Str) {
  var rest = after.split('\n').list()
  for line in before.split('\n') {
    code = line.cut('!').0.trim()
    if code.is_empty() or code.contains(" come ") or fixed_lines.has(line.trim_suffix("\r")) {
      at = rest.find(line) else panic("this line was lost: {line}")
      rest.remove_range(0, at + 1)
    }
  }
}

// Whether a switched-off grid would lose its parent, or its ground in a parent with new cells.
fn is_blocked_in(text: Str, request: Request, world: World) -> Bool {
  found = settings(text)
  if request is :move(grid, _, some(ratio)) and grid > 0 {
    return with_ground_kept(found, world, world.with_cells(grid, ratio)) is none
  }

  request is :remove(grid)
    and found["parent_id"][world.patches.size..all_grids(found)].has("{grid + 1}")
}

fn choices_for(world: World, may_grow: Bool) -> Choices {
  overrides = Overrides { per_grid: if world.patches.size == 1 { ["tag"] } else { [] } }
  Choices { margin, may_grow, overrides }
}

// Expects all but the places of the grids that are on to be right, and returns the new text.
fn expect_edit(
  text: Str,
  is_input: Bool,
  request: Request,
  world: World,
  next: World,
  outcome: Outcome,
) -> Text {
  found = settings(text)
  total = all_grids(found)
  saved = Text.from_latin1(outcome.bytes)
  kept = if request is :remove(_) {
    found
  } else {
    placed = with_ground_kept(found, world, next) else panic("the model refuses this request")
    with_steps_kept(placed, world, next)
  }

  was = with_new_ratio(kept, request, next)
  now = settings(saved)
  for name in Set.of(was.keys() + now.keys()) {
    var columns: Columns = was.get(name) else []
    if is_list(name, columns, world.patches.size, is_input) {
      columns = edited(name, columns, request, world, total)
    }

    expect (name, apart_from_places(name, now.get(name) else [], next.patches.size))
      == (name, apart_from_places(name, columns, next.patches.size))
  }

  added = next.patches.size - world.patches.size
  expect outcome.crowded_out.flat_map(run => List.filled_by(run.count, at => run.first + at))
    == List
      .filled_by(total, at => at)[world.patches.size..]
      .filter(column => fits(found, column) and not fits(now, column + added))

  expect comments(saved) == comments(text)
  expect_lines_kept(text, saved)
  expect not text.contains("\r\n") or saved.count("\n") == saved.count("\r\n")
  saved
}

fn expect_run(edit rng: Rng, count: Int, is_input: Bool, steps: [Step]) {
  var text = first_file(edit rng, count, is_input)
  var world = World { patches: patches_of(settings(text)) }
  for step in steps {
    (request, may_grow, placed) = expectation(world, step) else continue

    // A namelist.input can't say that grid 1 has left its center.
    is_off_center = is_input and placed?.is_centered() == false
    expected = if is_blocked_in(text, request, world) or is_off_center { none } else { placed }
    outcome = edits.apply(text, request, choices_for(world, may_grow)) catch Refusal(_) {
      expect expected is none
      continue
    }

    next = expected else panic("the model refuses this request")
    text = expect_edit(text, is_input, request, world, next, outcome)
    expect patches_of(settings(text)) == next.patches
    world = next
  }
}

test "in a file of any style, an edit changes just what the model does" (
  seed: Int,
  is_input: Bool,
  steps: List<Step>,
) {
  var rng = random.new(seed)
  count = rng.between(1, 3)
  expect_run(edit rng, count, is_input, steps.first_items(8))
}

// Random steps seldom give a new ratio to a grid with nests. Here grid 3 has one that's on, with
// another inside it, and up to two that are off.
test "a new ratio changes the grids inside just as the model does" {
  var rng = random.new(each(0..80))
  var steps: List<Step> = [
    :add(2, rng.chance(0.5), [0; 4], false),
    :add(3, rng.chance(0.5), [0; 4], false),
  ]
  for grid in [2, 3, 2, 2] {
    steps.push(:rescale(grid, RatioPick(rng.below(4)), none, rng.chance(0.5)))
  }

  expect_run(edit rng, 3, rng.chance(0.8), steps)
}

// The two files have their own styles, lists and switched-off grids.
test "in two files, an edit changes just what the model does in each" (
  seed: Int,
  steps: List<Step>,
) {
  var rng = random.new(seed)
  count = rng.between(1, 3)
  var wps = first_file(edit rng, count, false), input = first_file(edit rng, count, true)
  var world = World { patches: patches_of(settings(wps)) }
  for step in steps.first_items(6) {
    (request, may_grow, placed) = expectation(world, step) else continue

    is_blocked = is_blocked_in(wps, request, world) or is_blocked_in(input, request, world)
    files = pair.sources(Both { wps: "w", input: "i" }, wps, input)
    outcomes = pair.apply(files, request, choices_for(world, may_grow)) catch e {
      match e {
        Refusal(_) => expect placed is none
        InTheWay(file) =>
          expect is_blocked_in(if file.name == "w" { wps } else { input }, request, world)
        else => panic("two usable files that agreed were turned down")
      }

      continue
    }

    expect not is_blocked
    next = placed else panic("the model refuses this request")
    wps = expect_edit(wps, false, request, world, next, outcomes.wps)
    input = expect_edit(input, true, request, world, next, outcomes.input)

    // The namelist.input's grids lie where the namelist.wps's origin puts them.
    var on_map = settings(input)
    for name in ["ref_x", "ref_y"] {
      expect not on_map.has(name)
      if settings(wps).get(name) is some(origin) { on_map[name] = origin }
    }

    expect patches_of(settings(wps)) == next.patches and patches_of(on_map) == next.patches
    world = next
  }
}
