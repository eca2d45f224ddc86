// The lemmas behind the claims about a new ratio.
part of layout

proof fn divides_exactly(number: Int, divisor: Int, factor: Int) {
  require divisor > 0, factor > 0, number % (divisor * factor) == 0
  claim number / divisor * divisor == number
}

proof fn span_zooms_exactly(span: Span, ratio: Ratio, zoom: Zoom) {
  require (span.low * zoom.to) % (zoom.from * ratio) == 0,
    (span.high * zoom.to) % (zoom.from * ratio) == 0
  claim (zoomed_span(span, zoom) is not none)
    == (-(1 << 60) * zoom.from <= span.low * zoom.to
      and span.high * zoom.to <= (1 << 60) * zoom.from)
  claim if zoomed_span(span, zoom) is some(now) {
    now.low * zoom.from == span.low * zoom.to and now.high * zoom.from == span.high * zoom.to
  }

  prove (-(1 << 60) <= span.low * zoom.to / zoom.from)
    == (-(1 << 60) * zoom.from <= span.low * zoom.to)

  // The high edge goes as the low one does.
  divides_exactly(span.high * zoom.to, zoom.from, ratio)
}

// Edges that stay on their parent's lines are whole numbers of the nest's new cells.
proof fn zoom_is_exact(nest: Grid, zoom: Zoom) {
  require stays_on_lines(nest, zoom)
  claim (zoomed_area(nest.area, zoom) is not none) == is_countable_after(nest.area, zoom)
  claim if zoomed_area(nest.area, zoom) is some(area) { is_zoomed(area, nest.area, zoom) }

  span_zooms_exactly(nest.area.x, nest.ratio, zoom)
  span_zooms_exactly(nest.area.y, nest.ratio, zoom)
}

pub proof fn zoomed_keeps_ground(grids: [Grid], index: Size, ratio: Ratio) {
  require can_zoom(grids, index, ratio)
  claim is_with_ratio(zoomed(grids, index, ratio), grids, index, ratio)

  zoom = Zoom { from: grids[index].ratio, to: ratio }
  prove every at in 0..grids.size {
    if is_recounted(grids, at, index, ratio) {
      is_zoomed(zoomed_grid(grids, at, index, ratio).area, grids[at].area, zoom)
    }
  } by {
    zoom_is_exact(grids[at], zoom)
  }
}
