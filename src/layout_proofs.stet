// The lemmas behind the claims about nesting and growth.
part of layout

pub proof fn holds_nothing(grids: [Grid], index: Size, at: Size) {
  require every grid in grids { grid.parent != index }
  claim not is_inside(grids, at, index)
  decreases at

  if grids.get(at)?.parent is some(parent) and parent < at { holds_nothing(grids, index, parent) }
}

proof fn parent_is_around(grids: [Grid], inner: Size, middle: Size, outer: Size) {
  require outer < middle < grids.size, grids[middle].parent == outer
  require inner == middle or is_inside(grids, inner, middle)
  claim is_inside(grids, inner, outer)
  decreases inner

  if inner != middle and grids[inner].parent is some(parent) {
    parent_is_around(grids, parent, middle, outer)
  }
}

// The grids around a grid form one chain, so nothing on it lies between a grid and its parent.
proof fn path_is_a_chain(grids: [Grid], edited: Size, inner: Size, outer: Size) {
  require outer < inner, is_within(grids, edited, inner), is_within(grids, edited, outer)
  claim inner < grids.size and grids[inner].parent is some(parent) and outer <= parent
  decreases edited

  if edited != inner and grids[edited].parent is some(parent) {
    path_is_a_chain(grids, parent, inner, outer)
  }
}

// Making room never crowds a grid that had room.
proof fn growth_keeps_fit(asked: [Grid], grown: [Grid], edited: Size, rules: Rules, at: Size) {
  require makes_room(asked, grown, edited, rules), at < asked.size
  require is_within(asked, edited, at) or fits_at(asked, at, rules.margin)
  claim fits_at(grown, at, rules.margin)

  if not is_within(asked, edited, at) and asked[at].parent is some(parent) {
    prove grown[at] == asked[at] and covers(grown[parent].area, asked[parent].area)
  }
}

// Grids that all fit need no growth.
proof fn no_needless_growth(asked: [Grid], edited: Size, rules: Rules) {
  require asked.size > 0, all_fit(asked, rules.margin)
  claim makes_room(asked, asked, edited, rules)
  claim every grown: List<Grid> {
    if is_least_growth(asked, grown, edited, rules) { grown == asked }
  }
}
