// The audit has to turn down each way that an edit could go wrong.
import ./layout { Area, Span }
import ./samples { changed }

const three = """
  title
  &physics ! schemes
   a = 1, 2, 3, ! per grid
   b = 2*7, , 9,
   ! about step
   step = 30,
   eta_levels = 1.0, 0.5, 0.0,
  /
  &domains max_dom = 3, parent_id = 3*1, parent_grid_ratio = 3*1, dx = 1, dy = 1,
   i_parent_start = 3*6, j_parent_start = 3*6, e_we = 41, 2*11, e_sn = 41, 2*11 /
  the end
  """

fn two() -> Text {
  changed(three, [("1, 2, 3,", "1, 3,"), ("2*7,", "7,"), ("max_dom = 3", "max_dom = 2")])
}

const cells = Area { x: Span { low: 5, high: 15 }, y: Span { low: 5, high: 15 } }

// Whether the values are kept, and whether the rest is.
fn verdicts(
  before: Str,
  after: Str,
  change: Change,
  overrides: Overrides = Overrides {},
) -> (Bool, Bool) {
  (was, now) = (config.read(before), config.read(after))
  (keeps_values(was, now, change, overrides), keeps_the_rest(was, now, change, overrides))
}

test "a right edit passes" {
  expect verdicts(three, two(), :remove(1)) == (true, true)
  expect verdicts(two(), changed(two(), [("1, 3,", "1, 3, 1,")]), :add(0, 1, cells)) == (true, true)
  expect verdicts(three, changed(three, [("41, 2*11", "41, 12, 11")]), :move(1, cells))
    == (true, true)
}

test "a grid can't lose its value, gain one or get another's" {
  slip = each(
    ("1, 3,", "1, 2,"),
    ("1, 3,", "1,"),
    ("1, 3,", "2, 3,"),
    ("7, , 9", "7, 9"),
    ("a = 1, 3,", "a ="),
  )
  expect verdicts(three, changed(two(), [slip]), :remove(1)) == (false, true)
  expect verdicts(two(), changed(two(), [slip]), :add(0, 1, cells)) == (false, true)
}

test "nothing else may change" {
  slip = each(
    ("title", "Title"),
    ("the end", ""),
    (" ! schemes", ""),
    (" ! per grid", ""),
    ("! about step\n step = 30,", "step = 30, ! about step"),
    ("step = 30", "step = 31"),
    ("step = 30", "STEP = 30"),
    ("step = 30", "step=30"),
    ("step = 30,", "step = 30"),
    ("step = 30,", ""),
    ("step = 30,", "step = 30, new = 1,"),
    ("0.5, ", ""),
    ("&physics", "&dynamics"),
  )
  expect verdicts(three, changed(two(), [slip]), :remove(1)) == (true, false)
}

test "a list can't change in a move, or if the user said to leave it" {
  expect not verdicts(three, changed(three, [("2*7", "7, 7")]), :move(1, cells)).1
  expect not verdicts(three, two(), :remove(1), Overrides { leave: ["a"] }).1
}
