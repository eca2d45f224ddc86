# Notes

## Open questions about the spec
None.

## Rules that must always hold
1. In a file that the program saves, every nest up to `max_dom` covers a whole number of its parent's
   cells, and keeps the margin on all four sides.
2. A grid that I didn't ask to move stays over the same ground. The one exception is a parent that
   I allowed to grow, which keeps all the ground it had. `--grow` never takes a centered grid 1 off center.
3. The grid that I placed covers all of the area that I asked for, and no spare row of cells. With
   `--ratio N`, N of its cells lie along each of its parent's.
4. A request that can't fit changes nothing, and tells me what's in the way.
5. An edit leaves the rest of my file as I wrote it, including comments.
   - After an add or a remove, every other grid still has its own value in every list. In a
     `namelist.wps`, nothing changes outside `&share` and `&geogrid`, apart from its `max_dom` and what
     I name with `--per-grid`.
   - A move without `--ratio`, or with the one that the grid has, changes no grid's ratio or cell size,
     and no `dx`, `dy` or `parent_time_step_ratio`.
   - A grid whose cell size stays the same keeps its time steps.
6. When I raise `max_dom` again, each grid that was switched off is over the same ground, with its
   own values.
7. A crash, or two runs at once, never leaves half a file or loses an edit.
8. No add or remove gives a grid another's vertical levels, unless I said to leave them.
9. With `--with`, every rule above holds for each of the two files, on the `namelist.wps`'s map, and an
   edit that succeeds leaves two that agree. One that's refused, or can't save either file, leaves both
   as they were. Only a crash or a failing disk between the two saves may leave one edited and the other not.

## Other rules that a user would notice
- An area snaps outward, so that none of it is left out.
- Two nests of one parent may overlap.
- An edit is refused unless every grid up to `max_dom` fits afterward, even over a fault that the file
  already had. One that mends the file's only faulty grid is accepted. If two nests of one parent
  both end inside a cell, one has to be mended by hand.
- A `max_dom` above 10,000 makes the file unusable, and an add that would pass that is refused.
- Grid 1 snaps to its own cells. If (0, 0) is its center on both axes before the edit, `--grow`
  enlarges it equally on opposite sides, and any `ref_x` and `ref_y` follow the center. Otherwise it
  grows only where it has to, like any other parent.
- A move of grid 1 itself may take it off center, even with `--grow`, which only enlarges parents.
- Moving grid 1 off its center adds `ref_x` and `ref_y` to a `namelist.wps`, so that the map stays
  put. A `namelist.input` can't record that, so there it's refused without `--with`.
- `--grow` never enlarges the grid that's being moved. If one of its nests wouldn't fit, it's refused.
- Under a new ratio, the grids inside the moved one, on or off and at any depth, keep their own ratios
  and their ground. So their starts, their sizes and any `dx` and `dy` listed for them change, and their
  margins are counted in the new cells. Their `parent_time_step_ratio` stays.
- A new ratio is refused if an edge of a nest that's on would fall inside one of its parent's new cells.
  One that's switched off blocks it only if its start or its size wouldn't be a whole number, since
  rule 6 comes first.
- `--ratio` on grid 1 is refused even if it's 1.
- A new ratio edits `dx`, `dy`, `parent_time_step_ratio` and the adaptive time steps only in the grids'
  group, and whatever `--per-grid` and `--leave` say. In another group, an add just copies a time step.
- A time step is scaled only if it's written as an integer, so `54.` isn't. One that comes out the same
  keeps its spelling, and one that passes 32 bits is written as it is. Rounding isn't undone by going
  back to the old ratio.
- In an add or a remove, a time step is a per-grid list by the same rules as any other. With `--leave`,
  it stays as written even where grids change columns, so rule 5 is then up to the user.
- Grid 1, a grid with nests, on or off, and a grid that `move_id` or `adaptation_domain` names can't
  be removed. Removing a grid renumbers the later ones, in those two settings, `parent_id` and
  `grid_id` too, but only in the grids' group.
- The refusal over `eta_levels` counts a `vert_refine_method` of 2 in any column, even past `max_dom`,
  and both settings in any group. `--per-grid eta_levels` doesn't lift it.
- A new grid is number `max_dom` + 1, with a ratio of 3 unless it's given. It doesn't copy its parent's
  `dx`, `dy`, `parent_time_step_ratio`, time steps or kind of boundary, but gets a nest's.
- Where rule 5 allows, any setting with several values is a per-grid list, apart from those that WRF
  uses otherwise, such as `eta_levels` and all of `&tc` and the `&wrfvar` groups. With several grids on,
  a setting with one value, even a time step, is left alone unless `--per-grid` names it.
- Where `max_dom` is 1, a setting with one value is a list only if the program knows it. Another, such
  as `gwd_opt`, is left to the model's default for the first nest, without a warning.
- A first nest gets its parent's switches, strengths, levels and times for grid, spectral and
  observation nudging. Other nudging settings, such as `if_ramping` and `max_obs`, keep their one value.
- A column past `max_dom` is a switched-off grid if it has whole numbers for its parent, ratio, starts
  and sizes, its parent is an earlier column, its ratio is positive, and every earlier column is a
  grid, on or off. There's no limit on how many there are, or on their numbers.
- An edit may take a switched-off grid's start or size past 32 bits. It's written as it is, with no
  warning about that, though the model can't read it.
- The remaining columns are spare. An add overwrites the first, and a remove shifts them down.
- A switched-off grid fits if it's whole and keeps the edit's margin in its own parent, so those inside
  one that's crowded out are named only if a new ratio spoils their own fit. A dry run warns too.
  Neighbors that are written as one repeat in all six lists are named as a range.
- An add renumbers the switched-off grids in the same four settings as a remove.
- Where a list has no value for the parent, it has none for the new grid either.
- A list that's assigned in pieces, as in `e_we(2) = 91`, becomes one plain list when it changes.
  The pieces' comments stay where they were.
- Subscripts with a stride or several dimensions are refused, and so is a repeat of a repeat.
- `max_dom` comes from `&share`, or `&domains` in a `namelist.input`, and `spec_bdy_width` from
  `&bdy_control`, or else either comes from the grids' group. Another group's counts only in a file
  that lacks the usual one.
- A group has to begin with `&`, at the start of a line or straight after the last group. One that
  follows other text, or begins with `$`, is refused. After `!`, it's a comment.
- A refusal suggests `--grow` only if that would make every grid fit. Otherwise it prefers to name a
  grid that growing wouldn't help.
- A file is refused if `grid_id` doesn't count up from 1, or `s_we` or `s_sn` isn't 1. Cell sizes come
  from grid 1's `dx` and `dy` and the ratios, whatever the file gives for the nests.
- Sizes and offsets up to `max_dom`, and the count of any repeat, have to fit the model's 32-bit
  integers. A file whose ratios multiply to more than 2^60 can't be used, and an edit that would make
  one is refused.
- Saving replaces the file. A symbolic link to it sees the edit, but another hard link doesn't.
- Printed edges are rounded inward by under a millionth of a cell, so they snap back to the same cells.
- A file is a `namelist.wps` if its grids are in `&geogrid`, whatever it's called. For `--with`, the
  other's have to be in `&domains`, and each has to be usable by itself, even where `dx` and `dy` aren't
  compared.
- `map_proj` is read from `&geogrid`, in either case and with either kind of quotes.
- A difference gives each number in plain decimals, however the file spells it. `show` lists the
  differences before the grids that don't fit.
- What only one file stands in the way of is refused before any lack of room. If both files do, the
  `namelist.wps` is named.
- `--per-grid` and `--leave` apply to each file that has the name.
- An edit with `--with` has to be able to save both files, even if it would change only one. It exits
  with 2, and saves neither, if another program changes one while it's working.
- Ctrl-C and other requests to stop are ignored between the two saves.
