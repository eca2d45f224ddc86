// Plans where each grid is to lie after a change, or says what's in the way.
import ./change { Change }
import ./config { Config, point_count }
import ./layout { Layout, Margin, Obstacle, Rules, all_fit }
import ./requests { Refusal, is_off_center, is_too_large, is_true_refusal }

// Returns what would keep the file from describing these grids. An offset needs no check, since
// that of a nest which fits is below its parent's size.
fn unwritable(settings: Config, planned: Layout, margin: Margin) -> Refusal? {
  claim if is_too_large(planned.grids) {
    result == Refusal.blocked(:too_large, margin)
  } else if is_off_center(settings, planned.grids) {
    result == Refusal.off_center
  } else {
    result is none
  }

  for grid in planned.grids {
    if i32.of(max(point_count(grid, :x), point_count(grid, :y))) is none {
      return :blocked(:too_large, margin)
    }
  }

  if not settings.has_reference
      and not settings.is_wps()
      and not planned.has_center_of(settings.layout) {
    return :off_center
  }

  none
}

// Names what's in the way, and whether growing would get past it.
fn refusal_for(obstacle: Obstacle, settings: Config, change: Change, rules: Rules) -> Refusal {
  proved require change.suits(settings.layout.grids)
  proved require change.is_blocked_by(obstacle, settings.layout.grids, rules)
  claim is_true_refusal(result, change, settings, rules)

  blocked = Refusal.blocked(obstacle, rules.margin)
  :misfit(fault) = obstacle else return blocked
  if rules.may_grow { return blocked }

  grown = change.applied_to(settings.layout, Rules { ..rules, may_grow: true }) catch _ {
    return blocked
  }

  if unwritable(settings, grown, rules.margin) is not none { return blocked }
  :needs_room(fault, rules.margin)
}

// Returns the grids as they're to be saved. Nothing after this refuses a request.
pub fn plan(settings: Config, change: Change, rules: Rules) -> Layout {
  spec grids = settings.layout.grids
  proved require change.suits(grids)
  claim if succeeds {
    all_fit(result.grids, rules.margin) and change.leads_to(result.grids, grids, rules)
  }

  claim if fails refusal { is_true_refusal(refusal, change, settings, rules) }

  // A change that fits is accepted, unless the file couldn't describe it.
  claim if change.fits(grids, rules.margin) and fails refusal {
    refusal is :off_center | :blocked(:too_large, _)
  }

  planned = change.applied_to(settings.layout, rules) catch obstacle {
    fail refusal_for(obstacle, settings, change, rules)
  }

  if unwritable(settings, planned, rules.margin) is some(reason) { fail reason }
  planned
}
