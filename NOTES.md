# Notes

## Open questions about the spec
None.

## Rules that must always hold
1. In a file that the program saves, every nest up to `max_dom` covers a whole number of its parent's
   cells, and keeps the margin on all four sides.
2. A grid that I didn't ask to move stays over the same ground. The one exception is a parent that
   I allowed to grow, which keeps all the ground it had. `--grow` never takes a centered grid 1 off center.
3. The grid that I placed covers all of the area that I asked for, and no spare row of cells. With
   `--ratio N`, N of its cells lie along each of its parent's.
4. A request that can't fit changes nothing, and tells me what's in the way.
5. An edit leaves the rest of my file as I wrote it, including comments.
   - After an add or a remove, every other grid still has its own value in every list. In a
     `namelist.wps`, nothing changes outside `&share` and `&geogrid`, apart from its `max_dom` and what
     I name with `--per-grid`.
   - A move without `--ratio`, or with the one that the grid has, changes no grid's ratio or cell size,
     and no `dx`, `dy` or `parent_time_step_ratio`.
   - A grid whose cell size stays the same keeps its time steps.
6. When I raise `max_dom` again, each grid that was switched off is over the same ground, with its
   own values.
7. A crash, or two runs at once, never leaves half a file or loses an edit.
8. No add or remove gives a grid another's vertical levels, unless I said to leave them.
9. With `--with`, every rule above holds for each of the two files, on the `namelist.wps`'s map, and an
   edit that succeeds leaves two that agree. One that's refused, or can't save either file, leaves both
   as they were. Only a crash or a failing disk between the two saves may leave one edited and the other not.

## Other rules that a user would notice
Placing a grid:
- Two nests of one parent may overlap.
- An edit is refused even over a fault that the file already had, unless it mends it. So if two nests of
  one parent both end inside a cell, one has to be mended by hand.
- If grid 1 is centered on (0, 0) on both axes, `--grow` enlarges it equally on opposite sides, and any
  `ref_x` and `ref_y` follow the center. Otherwise it grows only where it has to. `--grow` never enlarges
  the grid that's being moved, even to hold its nests.
- A refusal that can't suggest `--grow` prefers to name a grid that growing wouldn't help.
- Printed edges are rounded inward by under a millionth of a cell, so they snap back to the same cells.

A new ratio:
- The margins inside the moved grid are counted in the new cells. The grids there keep their
  `parent_time_step_ratio`.
- It edits `dx`, `dy` and `parent_time_step_ratio` only in the grids' group, and whatever `--per-grid`
  and `--leave` say.
- A time step is scaled only if it's written as an integer, so `54.` isn't. One that comes out the same
  keeps its spelling. Rounding isn't undone by going back to the old ratio.

Adding and removing:
- A new grid has a ratio of 3 unless it's given. It gets a nest's own `dx`, `dy`,
  `parent_time_step_ratio` and kind of boundary, in any group that lists them for each grid. A time step
  outside the grids' group is just copied. In other lists, it has no value if its parent has none.
- With several grids on, a setting with one value, even a time step, is left alone unless `--per-grid`
  names it.
- Lists that WRF uses for something else, such as `eta_levels` and all of `&tc` and the `&wrfvar` groups,
  aren't per-grid.
- A list that `--leave` protects stays as written even where grids change columns, so rule 5 is then up
  to the user, time steps included.
- A first nest gets its parent's switches, strengths, levels and times for grid, spectral and observation
  nudging. Settings for the whole model, such as `if_ramping` and `max_obs`, keep their one value, and so
  does one that the program doesn't know, such as `gwd_opt`, without a warning.
- Grids are renumbered in `grid_id`, `parent_id`, `move_id` and `adaptation_domain`, in the grids' group only.
- The refusal over `eta_levels` counts a `vert_refine_method` of 2 in any column, even past `max_dom`,
  and both settings in any group. `--per-grid eta_levels` doesn't lift it.

Past `max_dom`:
- A column is a switched-off grid if it has whole numbers for its parent, ratio, starts and sizes, its
  parent is an earlier column, its ratio is positive, and every earlier column is a grid, on or off.
  There's no limit on how many there are, or on their numbers.
- The remaining columns are spare. An add overwrites the first, and a remove shifts them down.
- A switched-off grid fits if it's whole and keeps the edit's margin in its own parent, so those inside
  one that's crowded out are named only if a new ratio spoils their own fit. A dry run warns too.
  Neighbors that are written as one repeat in all six lists are named as a range.

Reading and saving a file:
- A group has to begin with `&`, at the start of a line or straight after the last group. One that
  follows other text, or begins with `$`, is refused. After `!`, it's a comment.
- Subscripts with a stride or several dimensions are refused, and so is a repeat of a repeat.
- A list that's assigned in pieces, as in `e_we(2) = 91`, becomes one plain list when it changes.
  The pieces' comments stay where they were.
- A file is a `namelist.wps` if its grids are in `&geogrid`, whatever it's called. `map_proj` is read from
  that group, in either case and with either kind of quotes.
- `max_dom` comes from `&share`, or `&domains` in a `namelist.input`, and `spec_bdy_width` from
  `&bdy_control`, or else either comes from the grids' group. Another group's counts only in a file
  that lacks the usual one.
- A file is refused if `grid_id` doesn't count up from 1, or `s_we` or `s_sn` isn't 1.
- Sizes and offsets up to `max_dom`, and the count of any repeat, have to fit the model's 32-bit
  integers. A scaled time step, or a switched-off grid's start or size, may pass that, and is written
  with no warning, though the model can't read it.
- A file whose ratios multiply to more than 2^60 can't be used, and an edit that would make one is refused.
- Saving replaces the file. A symbolic link to it sees the edit, but another hard link doesn't.

With `--with`:
- The `namelist.input`'s grids have to be in `&domains`, and each file has to be usable by itself, even
  where `dx` and `dy` aren't compared.
- A difference gives each number in plain decimals, however the file spells it. `show` lists the
  differences before the grids that don't fit.
- What only one file stands in the way of is refused before any lack of room. If both files do, the
  `namelist.wps` is named.
- `--per-grid` and `--leave` apply to each file that has the name.
- An edit has to be able to save both files, even if it would change only one. It exits with 2, and
  saves neither, if another program changes one while it's working.
- Ctrl-C and other requests to stop are ignored between the two saves.
