// Moves that give a grid a new ratio, and the time steps that go by a grid's cell size.
import ./catalog { Overrides }
import ./edits { after, apply, edges, km, same }
import ./layout { Fault }
import ./requests { Choices, Edges, Request }
import ./samples { changed, input, nest_in, with_settings, wps }

// Returns the values of a time step after an edit, in a file whose grid 2 can take a ratio of 1
// or 5.
fn steps_after(values: Str, request: Request, overrides: Overrides = Overrides {}) -> Text {
  text = with_settings(changed(input(), [("151", "154")]), ["max_time_step = {values}"])
  saved = Text.from_latin1(apply(text, request, Choices { overrides }).bytes)
  line = saved.cut_text("max_time_step = ").1 else panic("it's still there")
  line.cut_text(",\n").0
}

// Sizes and cells

test "a new ratio changes the grid's size, and any cell size and time step that the file lists" {
  finer = [("151", "251"), ("81, 91, 91", "81, 91, 151")]
  expect after(wps(), :move(2, same, 5)) == changed(wps(), finer[..] + [("2*3", "3, 5")])
  expect after(input(), :move(2, same, 5))
    == changed(input(), finer[..] + [("9000, 3000", "9000, 1800"), ("1, 3, 3", "1, 3, 5")])
  expect after(input(), :move(2, same, 7)).contains("= 27000, 9000, 1285.714,\n dy")
}

test "the grids inside keep their ratios and their ground, and aren't said to grow" {
  expect after(input(), :move(1, same, 5), may_grow: each(false, true)) fails :blocked(
    :off_lines(2, 1),
    _,
  )

  text = changed(input(), [("151", "154")])
  outcome = apply(text, :move(1, same, 5), Choices { may_grow: each(false, true) })
  expect outcome.grown == []
  expect Text.from_latin1(outcome.bytes) == changed(text, [
    ("101, 121, 154", "101, 201, 256"),
    ("81, 91, 91", "81, 151, 151"),
    ("27000, 9000, 3000", "27000, 5400, 1800"),
    ("1, 31, 31", "1, 31, 51"),
    ("1, 26, 31", "1, 26, 51"),
    ("1, 3, 3", "1, 5, 3"),
  ])
}

test "a cell size that isn't listed isn't gained, and a chosen time step stays" {
  (name, values) = each(
    ("dx", each("27000", "27000, 9000", "27000, , 1*")),
    ("parent_time_step_ratio", each("1, 3, 4", "1, 3")),
  )
  line = input().lines().first_where(each => each.starts_with(" {name} ")) else panic("it has one")
  edited = " {name} = {values},\n"
  expect after(changed(input(), [("{line}\n", edited[..])]), :move(2, same, 5)).contains(edited)
}

test "the ratio that a grid already has is the same as none" {
  text = each(wps(), changed(input(), [("9000, 3000", "9e3, 1"), ("1, 3, 3", "1, 03, +3")]))
  (grid, wanted) = each((1, edges(-400, 700, -300, 500)), (1, same), (2, same))
  expect after(text, :move(grid, wanted, 3)) == after(text, :move(grid, wanted, none))
}

// Refusals

test "grid 1 can't be given a ratio, even its own" {
  expect after(wps(), :move(0, same, each(1, 3))) fails :has_no_parent
}

test "a coarser grid needs more room around its nest, which --grow doesn't make" {
  text = after(wps(), :move(2, edges(-459, 189, -135, 135), none))
  expect after(text, :move(1, same, 1), may_grow: each(false, true)) fails :blocked(
    :misfit(Fault { nest: 2, parent: 1, flaw: :too_close(:west, 3) }),
    5,
  )
  expect after(text, :move(1, Edges { ..same, west: km(-594) }, 1)).contains("101, 43, 73,")
}

test "a ratio that makes a grid too large for the model is refused" {
  expect after(wps(), :move(each(1, 2), same, 0x7fff_fffe)) fails :blocked(:too_large, _)
}

// Adaptive time steps

test "a new ratio keeps a time step's shorthand, and the spelling of one that stays" {
  expect steps_after("4*60", :move(1, same, 5)) == "60, 2*36, 60"
  expect steps_after("3*1", :move(1, same, 5)) == "3*1"
  expect steps_after("+9, +9, 01", :move(1, same, 5)) == "+9, 5, 01"
  expect steps_after("9, 60., '60'", :move(1, same, 5)) == "9, 60., '60'"
}

test "a time step of any length is scaled exactly" {
  expect steps_after("1, 2147483647, 9223372036854775807", :move(1, same, 1))
    == "1, 6442450941, 27670116110564327421"
  expect steps_after("3{"0".repeat(6000)}, 1", nest_in(0)).ends_with(", 1{"0".repeat(6000)}")
}

test "a new grid gets a time step only in a per-grid list that has its parent's" {
  expect steps_after("90, 30, 10", nest_in(1, 4)) == "90, 30, 10, 7"
  expect steps_after("90, 30, 10", nest_in(1), Overrides { leave: ["max_time_step"] })
    == "90, 30, 10"
  expect steps_after("90, 30", nest_in(2)) == "90, 30"
  expect steps_after("90", nest_in(0)) == "90"
  expect steps_after("90", nest_in(0), Overrides { per_grid: ["max_time_step"] }) == "90, 2*, 30"
}

test "time steps outside the grids' group don't go by the cell size" {
  other = "&old max_time_step = 90, 30, 10 /\n"
  expect after(input() + other, :move(2, same, 9)).ends_with(other)
  expect after(input() + other, nest_in(0)).ends_with("&old max_time_step = 90, 30, 10, 90 /\n")
}
