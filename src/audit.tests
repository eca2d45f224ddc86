// The audit has to turn down each way that an edit could go wrong.
import ./layout { Area, Span }
import ./samples { changed, with_max_dom }

const three = """
  title
  &physics ! schemes
   a = 1, 2, 3, ! per grid
   b = 2*7, , 9,
   ! about step
   step = 30,
   eta_levels = 1.0, 0.5, 0.0,
  /
  &domains max_dom = 3, parent_id = 3*1, parent_grid_ratio = 3*1, dx = 1, dy = 1,
   i_parent_start = 3*6, j_parent_start = 3*6, e_we = 41, 2*11, e_sn = 41, 2*11 /
  the end
  """

fn two() -> Text {
  changed(with_max_dom(three, 2), [("1, 2, 3,", "1, 3,"), ("2*7,", "7,")])
}

const cells = Area { x: Span { low: 5, high: 15 }, y: Span { low: 5, high: 15 } }

// Whether the values are kept, and whether the rest is.
fn verdicts(
  before: Str,
  after: Str,
  change: Change,
  overrides: Overrides = Overrides {},
) -> (Bool, Bool) {
  (was, now) = (config.read(before), config.read(after))
  (keeps_values(was, now, change, overrides), keeps_the_rest(was, now, change, overrides))
}

test "a right edit passes" {
  expect verdicts(three, two(), :remove(1)) == (true, true)
  expect verdicts(two(), changed(two(), [("1, 3,", "1, 3, 1,")]), :add(0, 1, cells)) == (true, true)
  expect verdicts(three, changed(three, [("41, 2*11", "41, 12, 11")]), :move(1, 1, cells))
    == (true, true)
}

test "a grid can't lose its value, gain one or get another's" {
  slip = each(
    ("1, 3,", "1, 2,"),
    ("1, 3,", "1,"),
    ("1, 3,", "2, 3,"),
    ("7, , 9", "7, 9"),
    ("a = 1, 3,", "a ="),
  )
  expect verdicts(three, changed(two(), [slip]), :remove(1)) == (false, true)
  expect verdicts(two(), changed(two(), [slip]), :add(0, 1, cells)) == (false, true)
}

test "nothing else may change" {
  slip = each(
    ("title", "Title"),
    ("the end", ""),
    (" ! schemes", ""),
    (" ! per grid", ""),
    ("! about step\n step = 30,", "step = 30, ! about step"),
    ("step = 30", "step = 31"),
    ("step = 30", "STEP = 30"),
    ("step = 30", "step=30"),
    ("step = 30,", "step = 30"),
    ("step = 30,", ""),
    ("step = 30,", "step = 30, new = 1,"),
    ("step = 30,", "step = 30, max_dom = 2,"),
    ("0.5, ", ""),
    ("&physics", "&dynamics"),
  )
  expect verdicts(three, changed(two(), [slip]), :remove(1)) == (true, false)
}

test "a list can't change in a move, or if the user said to leave it" {
  expect not verdicts(three, changed(three, [("2*7", "7, 7")]), :move(1, 1, cells)).1
  expect not verdicts(three, two(), :remove(1), Overrides { leave: ["a"] }).1
}

// Grid 3 is switched off in grid 2, and grids 4 and 5 are switched off in grid 3.
const trial_run = """
  &domains max_dom = 2, dx = 3, dy = 3, parent_id = 1, 1, 2, 2*3, parent_grid_ratio = 1, 4*3,
   i_parent_start = 1, 6, 7, 2*8, j_parent_start = 1, 6, 9, 2*10,
   e_we = 41, 61, 3*31, e_sn = 41, 61, 3*34, a = 1, 2, 3, 2*4, 5 /
  """

fn keeps_off(before: Str, after: Str, change: Change) -> Bool {
  keeps_switched_off(config.read(before), config.read(after), change, Overrides {})
}

test "a switched-off grid can't go along with its parent" {
  (from, dragged, kept) =
    each(("1, 6, 7,", "1, 7, 7,", "1, 7, 4,"), ("1, 6, 9,", "1, 5, 9,", "1, 5, 12,"))
  expect keeps_off(trial_run, changed(trial_run, [(from, kept)]), :move(1, 3, cells))
  expect not keeps_off(trial_run, changed(trial_run, [(from, dragged)]), :move(1, 3, cells))
}

test "a switched-off grid keeps its parent, its place and its values in an add or a remove" {
  added = """
    &domains max_dom = 3, dx = 3, dy = 3, parent_id = 1, 1, 1, 2, 2*4, parent_grid_ratio = 1, 5*3,
     i_parent_start = 1, 6, 6, 7, 2*8, j_parent_start = 1, 6, 6, 9, 2*10,
     e_we = 41, 2*61, 3*31, e_sn = 41, 2*61, 3*34, a = 1, 2, 1, 3, 2*4 /
    """
  removed = changed(trial_run, [(", 5 /", " /")])
  expect keeps_off(trial_run, added, :add(0, 3, cells)) and keeps_off(added, removed, :remove(2))
  expect not keeps_off(added, removed, :remove(1))

  slip = each(
    ("2, 2*4,", "2, 2*3,"),
    ("2, 2*4,", "3, 2*4,"),
    ("5*3", "4*3, 5"),
    ("2*8", "8, 9"),
    ("2*10", "9, 10"),
    ("3*31", "2*31"),
    ("3*31", "2*31, 34"),
    ("3*34", "31, 2*34"),
    ("3, 2*4 /", "3, 4 /"),
    ("1, 3, 2*4 /", "1, 2*4, 5 /"),
  )
  expect not keeps_off(trial_run, changed(added, [slip]), :add(0, 3, cells))
}

// Grid 3 is in grid 2, and grid 4 is beside that.
const coarse = """
  &domains max_dom = 4, parent_id = 1, 1, 2, 1, parent_grid_ratio = 4*1, e_we = 41, 3*11, e_sn = 41, 3*11,
   i_parent_start = 4*6, j_parent_start = 4*6, parent_time_step_ratio = 5*1, dx = 5*6, dy = 6, , 6 /
  """

test "a new ratio changes only the columns that it reaches, and adds none" {
  fine = changed(coarse, [
    ("4*1", "1, 2, 2*1"),
    ("5*1", "1, 2, 3*1"),
    ("5*6", "6, 2*3, 2*6"),
    (", , 6", ", , 3"),
  ])
  expect verdicts(coarse, fine, :move(1, 2, cells)) == (true, true)
  expect verdicts(coarse, fine, :move(1, 1, cells)) == (true, false)

  slip = each(
    ("2, 2*1", "2, 2, 1"),
    ("2, 3*1", "2, 2, 2*1"),
    ("2*3, 2*6", "3*3, 6"),
    ("2*3, 2*6", "2*3, 6, 3"),
    ("6, 2*3", "3*3"),
    (", , 3", ", 3, 3"),
    (", , 3", ""),
  )
  expect verdicts(coarse, changed(fine, [slip]), :move(1, 2, cells)) == (false, true)
}

test "under a new ratio, the switched-off grids at any depth have to be recounted" {
  finer = changed(trial_run, [
    ("1, 4*3", "1, 6, 3*3"),
    ("7, 2*8", "13, 2*15"),
    ("9, 2*10", "17, 2*19"),
    ("61, 3*31", "121, 3*61"),
    ("61, 3*34", "121, 3*67"),
  ])
  expect keeps_off(trial_run, finer, :move(1, 6, cells))

  slip = each(
    ("13,", "7,"),
    ("2*15", "15, 8"),
    ("2*19", "2*10"),
    ("3*61", "31, 2*61"),
    ("3*67", "2*67, 34"),
  )
  expect not keeps_off(trial_run, changed(finer, [slip]), :move(1, 6, cells))
}

test "a new ratio changes the time steps only of grids whose cells it changes, and adds none" {
  name = each("starting_time_step", "max_time_step", "min_time_step")
  before = changed(coarse, [(" /", ", {name} = 3*8, , 8 /")])
  fine = changed(before, [("4*1", "1, 2, 2*1"), ("3*8,", "8, 2*4,")])
  expect verdicts(before, fine, :move(1, 2, cells)) == (true, true)
  expect verdicts(before, changed(before, [("3*8,", "8, 2*4,")]), :move(1, 1, cells))
    == (true, false)

  slip = each(("8, 2*4", "3*4"), ("2*4, ,", "2*4, 4,"), (", 8 /", ", 4 /"), ("2*4", "4, 1*"))
  expect verdicts(before, changed(fine, [slip]), :move(1, 2, cells)) == (false, true)
}
