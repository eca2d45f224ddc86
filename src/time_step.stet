// Keeps an adaptive time step in proportion to its grid's cells.
import big { Integer }
import ./layout { Zoom }

// Returns a time step in proportion to the new cells, rounded down.
fn zoomed_step(step: Integer, zoom: Zoom) -> Integer {
  // It never comes to nothing, and it's too long for the cells only if 1 is.
  claim result.value() >= 1
  claim result.value() == 1 or result.value() * zoom.to <= step.value() * zoom.from

  // It's no shorter than it has to be.
  claim (result.value() + 1) * zoom.to > step.value() * zoom.from

  division = step.mul_int(zoom.from).div_rem_floor(Integer.from_int(zoom.to))
    else panic("a ratio is never zero")
  if division.quotient.sign() > 0 { division.quotient } else { Integer.from_int(1) }
}

// Returns a file's value for the new cells, or none if it stays as it's written, as WRF's -1 does.
pub fn zoomed(value: Str, zoom: Zoom) -> Text? {
  step = try Integer.parse_decimal(value, value.size)
  if step.sign() <= 0 { return none }

  new_step = zoomed_step(step, zoom)
  if new_step == step { none } else { new_step.decimal() }
}
