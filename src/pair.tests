import ./fraction { Fraction }
import ./layout { Ratio }
import ./requests { Edges }
import ./samples { changed, input, nest_in, with_settings, wps }

fn after(
  wps_text: Str,
  input_text: Str,
  request: Request,
  choices: Choices = Choices {},
) -> (Text, Text) {
  outcomes = apply(sources(Both { wps: "w", input: "i" }, wps_text, input_text), request, choices)
  (Text.from_latin1(outcomes.wps.bytes), Text.from_latin1(outcomes.input.bytes))
}

fn west_to(grid: Size, west: Int) -> Request {
  :move(grid, Edges { west: Fraction(west), east: none, south: none, north: none }, none)
}

fn with_ratio(grid: Size, ratio: Ratio) -> Request {
  :move(grid, Edges { west: none, east: none, south: none, north: none }, ratio)
}

test "grid 1 may go off center, and only the namelist.wps records that" {
  moved = [("1, 31, 31", "1, 21, 31"), ("101,", "91,")]
  reference = [("GEOG/',\n", "GEOG/',\n ref_x = 40.5,\n ref_y = 40.5,\n")]
  (wps_text, input_text) = after(wps(), input(), west_to(0, -1_080_000))
  expect (wps_text, input_text) == (changed(wps(), moved[..] + reference), changed(input(), moved))

  // From then on, it grows on just one side in both files.
  grown = after(wps_text, input_text, west_to(1, -1_080_000), Choices { may_grow: true })
  expect grown.1 == changed(input(), [("1, 31, 31", "1, 6, 91"), ("101, 121", "96, 181")])
}

test "the margin is the user's, or the namelist.input's, and never the namelist.wps's" {
  wps_text = with_settings(wps(), ["spec_bdy_width = {each("1", "junk")}"])
  wide = changed(input(), [("= 5,", "= 10,")])
  request = west_to(1, -1_107_000)
  expect after(wps_text, wide, request) fails Refusal(:needs_room(_, 10))
  expect after(wps_text, wide, request, Choices { margin: 9 }).1.contains("1, 10, 94")
  expect after(
    wps_text,
    changed(input(), [("spec_bdy_width         = 5,", "")]),
    west_to(1, -1_242_000),
  ) fails Refusal(:needs_room(_, 5))
}

test "a new grid's cells are in each file's own units" {
  in_degrees = changed(wps(), [("27000", "0.25"), ("lambert", "lat-lon")])
  (wps_text, input_text) = after(in_degrees, input(), nest_in(0, low: 0, high: 1))
  expect wps_text.contains("dx = 0.25,\n") and wps_text.contains("101, 121, 151, 13,")
  expect input_text.contains("dx                     = 27000, 9000, 3000, 9000,\n")
}

test "a name that's given need only be in one file" {
  extra = "heights = 2, 10, flag = T"
  choices = Choices { overrides: Overrides { per_grid: ["flag"], leave: ["heights"] } }
  expected = "heights = 2, 10, flag = T, 2*, T,"
  expect after(with_settings(wps(), [extra]), input(), nest_in(0), choices).0.contains(expected)
  expect after(wps(), with_settings(input(), [extra]), nest_in(0), choices).1.contains(expected)
  expect after(wps(), input(), nest_in(0), choices) fails Invalid {
    message: "neither file has a setting named flag",
  }
}

test "a file that stands in the way is named" {
  (spoil, name) = each((true, "w"), (false, "i"))
  (setting, refusal): (Str, Refusal) = each(
    ("move_id = 3", Refusal.is_named(2, :move_id)),
    ("eta_levels = 1, 0, vert_refine_method = 0, 2", Refusal.levels_per_grid),
    (
      "parent_id(4) = 3, parent_grid_ratio(4) = 3, i_parent_start(4) = 9, j_parent_start(4) = 9, "
        + "e_we(4) = 4, e_sn(4) = 4",
      Refusal.has_switched_off_nest(3, 2),
    ),
  )
  wps_text = if spoil { with_settings(wps(), [setting]) } else { wps() }
  input_text = if spoil { input() } else { with_settings(input(), [setting]) }
  _ = after(wps_text, input_text, :remove(2)) catch InTheWay(found) {
    expect found == InTheWay { name, cause: :refused(refusal) }
    return
  }

  panic("the remove should have been refused")
}

test "a file whose result couldn't be read is named" {
  choices = Choices { overrides: Overrides { leave: ["s_we"] } }
  setting = "s_we = 3*1, 5"
  expect after(with_settings(wps(), [setting]), input(), nest_in(0), choices) fails InTheWay {
    name: "w",
    cause: :unusable(_),
  }

  expect after(wps(), with_settings(input(), [setting]), nest_in(0), choices) fails InTheWay {
    name: "i",
    cause: :unusable(_),
  }
}

test "--grow isn't suggested for an add that the namelist.input rules out" {
  levels = with_settings(input(), ["vert_refine_method = 0, 2"])
  choices = Choices { margin: 45 }
  expect after(wps(), levels, nest_in(0), choices) fails InTheWay {
    name: "i",
    cause: :refused(:levels_per_grid),
  }

  expect after(wps(), levels, nest_in(0), Choices {
    overrides: Overrides { leave: ["eta_levels"] },
  }).1.contains("max_dom                = 4")
}

test "files that don't agree aren't edited, even by an edit that would make them agree" {
  expect after(wps(), changed(input(), [("151", "154")]), :remove(2)) fails Disagreement { .. }
}

test "a new ratio's cells are in each file's own units" {
  in_degrees = changed(wps(), [("dx = 27000", "dx = 0.9, 0.3, 0.1"), ("lambert", "lat-lon")])
  (wps_text, input_text) = after(in_degrees, input(), with_ratio(2, 5))
  expect wps_text.contains("dx = 0.9, 0.3, 0.06,\n dy = 27000,\n")
  expect input_text.contains("dx                     = 27000, 9000, 1800,\n")
}

test "a file whose switched-off grid couldn't keep its ground is named" {
  setting = "parent_id(4) = 3, parent_grid_ratio(4) = 3, i_parent_start(4) = 9, "
    + "j_parent_start(4) = 9, e_we(4) = 4, e_sn(4) = 4"
  expect after(with_settings(wps(), [setting]), input(), with_ratio(2, 5)) fails InTheWay {
    name: "w",
    cause: :refused(:strands_switched_off(3, 2)),
  }

  expect after(wps(), with_settings(input(), [setting]), with_ratio(2, 5)) fails InTheWay {
    name: "i",
    cause: :refused(:strands_switched_off(3, 2)),
  }
}
