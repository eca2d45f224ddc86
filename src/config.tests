import ./samples { changed, input, with_max_dom, with_settings, wps }

// Each grid's west, east, south and north edges, in kilometers.
fn edges(text: Str) -> List<Text> {
  read(text).footprints().map(each => {
    (x, y) = (each.bounds.x, each.bounds.y)
    [x.low, x.high, y.low, y.high].map(edge => "{edge.divided_by(Fraction(1000))}").join(" ")
  })
}

test "both kinds of file put the same grids in the same places" {
  expect edges(each(wps(), input()))
    == ["-1350 1350 -1080 1080", "-540 540 -405 405", "-270 180 -135 135"]
}

test "ref_x and ref_y name the center of a cell" {
  text = with_settings(wps(), ["ref_x = 1", "ref_y = 40.5"])
  expect edges(text)[0] == "-13.5 2686.5 -1080 1080"
}

test "columns past max_dom are ignored, and max_dom is 1 unless it's set" {
  expect edges(changed(with_max_dom(wps(), 2), [("151", "junk")])).size == 2
  expect edges("&geogrid e_we = 3, e_sn = 2, dx = 1d3, dy = 3000. /") == ["-1 1 -1.5 1.5"]
}

test "the margin is the user's, or the file's, or 5" {
  wide = read(changed(input(), [("= 5,", "= 10,")]))
  expect wide.margin(2) == 2 and wide.margin(none) == 10 and read(wps()).margin(none) == 5
}

test "an old copy of a group doesn't fill in for the model's defaults" {
  text =
    changed(input(), [("max_dom                = 3,", ""), ("spec_bdy_width         = 5,", "")])
  settings = read("&old max_dom = 3, spec_bdy_width = 1 /\n{text}")
  expect settings.layout.grids.size == 1 and settings.margin(none) == 5
}

test "max_dom is still found among the grids, or in a file with no &share" {
  misplaced = changed(wps(), [("max_dom = 3,", ""), ("dx =", "max_dom = 3, dx =")])
  expect edges(each(misplaced, changed(wps(), [("&share", "&shared")]))).size == 3
}

fn problem(from: Str, to: Str) -> Text {
  _ = read(changed(wps(), [(from, to)])) catch Invalid(e) { return e.message }
  "none"
}

test "a setting that makes no sense is named" {
  expect problem("max_dom = 3", "max_dom = 4") == "parent_id for grid 4 is missing"
  expect problem("max_dom = 3", each("max_dom = 0", "max_dom = 10001"))
    == "max_dom has to be a whole number from 1 to 10000"
  expect problem("1, 1, 2,", "1, 1, 3,")
    == "parent_id for grid 3 has to be a whole number from 1 to 2, not 3"
  expect problem("dx = 27000", "dx = 0") == "dx for grid 1 has to be above 0"
  expect problem("dy = 27000", "dy = far") == "dy for grid 1 has to be a number, not far"
  expect problem("dx =", "s_we = 1, 2, dx =") == "s_we for grid 2 has to be 1, not 2"
  expect problem("dx =", "grid_id = 1, 3, dx =") == "grid_id for grid 2 has to be 2, not 3"
  expect problem("dx =", "ref_x = 5, dx =") == "ref_y for grid 1 is missing"
  expect problem("2*3", "2*2000000000")
    == "parent_grid_ratio for grid 3 makes more cells than can be counted"
  expect problem("e_we", "size") == "there are no grids here, since no group sets e_we"
  expect problem("fg_name", "e_we") == "both &geogrid and &metgrid describe grids"
}

test "a chain of nests in the corner can't get finer without end" {
  text = """
    &geogrid max_dom = 3, parent_id = 1, 1, 2, parent_grid_ratio = 3*2000000000, dx = 1, dy = 1,
     i_parent_start = 3*1, j_parent_start = 3*1, e_we = 3*11, e_sn = 3*11 /
    """
  expect read(text) fails Invalid {
    message: "parent_grid_ratio for grid 3 makes more cells than can be counted",
  }

  expect read(with_max_dom(text, 2)).layout.grids.size == 2
}
