// Checks an edited file before it's saved, since the writing of its text isn't proved.
import ./audit
import ./catalog { Overrides }
import ./change { Change }
import ./config { Config, Invalid }
import ./ground { Footprint }
import ./layout { Margin, all_fit }
import ./namelist { SyntaxError }
import ./requests { is_same_places, passes_audit }

// The edited file would be one that the program can't use, as when its cells are too fine to count.
// It's kept apart from Refusal, whose reasons are proved true of the request.
pub data UnusableResult { reason: Text }

fn is_same_ground(a: Footprint, b: Footprint) -> Bool {
  a.parent == b.parent
    and a.ratio == b.ratio
    and a.bounds == b.bounds
    and a.lattice.x.cell == b.lattice.x.cell
    and a.lattice.y.cell == b.lattice.y.cell
}

pub fn is_as_expected(found: [Footprint], expected: [Footprint]) -> Bool {
  claim if result { is_same_places(found, expected) }

  found.size == expected.size
    and every at, footprint in found { is_same_ground(footprint, expected[at]) }
}

pub fn read_edited(bytes: [u8]) -> Config {
  config.read(bytes) catch e {
    match e {
      SyntaxError(error) => fail UnusableResult { reason: error.message }
      Invalid(error) => fail UnusableResult { reason: error.message }
    }
  }
}

// Reads the new bytes as a later run would, so that a slip in writing them is never saved.
pub fn read_back(bytes: [u8], expected: [Footprint], margin: Margin) -> Config {
  claim if succeeds {
    saved = config.read(bytes)
    identical(result, saved)
      and all_fit(saved.layout.grids, margin)
      and is_same_places(saved.footprints(), expected)
  }

  settings = read_edited(bytes)
  is_right = is_as_expected(settings.footprints(), expected)
  if not is_right or not settings.layout.faults(margin).is_empty() {
    panic("the edited file doesn't describe the planned grids")
  }

  settings
}

pub fn run_audit(before: Config, after: Config, change: Change, overrides: Overrides) {
  claim passes_audit(before, after, change, overrides)

  if not audit.keeps_values(before, after, change, overrides) {
    panic("the edit would change another grid's value in a list")
  }

  if not audit.keeps_the_rest(before, after, change, overrides) {
    panic("the edit would change a comment or a setting that it has to leave alone")
  }

  if not audit.keeps_switched_off(before, after, change, overrides) {
    panic("the edit would move a switched-off grid, or change one of its values")
  }
}
