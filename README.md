# nestgrid

Moves, resizes, adds or removes one grid in a WRF `namelist.wps` or `namelist.input`. It snaps the
grid to its parent's cells, works out the sizes and offsets so that the other grids stay over the
same ground, and edits the file in place, keeping its comments and its `3*value` shorthand.

## Running it

    stet build -o tmp/nestgrid
    cp examples/namelist.wps tmp/ && cd tmp

    ./nestgrid show namelist.wps
    ./nestgrid move namelist.wps 2 --west -400000 --east 700000 --south -300000 --north 500000
    ./nestgrid move namelist.wps 3 --west -600000 --grow
    ./nestgrid add namelist.wps --parent 2 --ratio 5 --west 3e5 --east 4e5 --south 0 --north 1e5
    ./nestgrid remove namelist.wps 3

Coordinates are in the units of `dx`, usually meters, east and north of the point that `ref_lat` and
`ref_lon` name. That's normally the center of grid 1. `show` prints each grid's edges, and names any
grid that doesn't fit. In a `move`, an edge that you leave out stays where it is.

| Option | What it does |
|-|-|
| `--grow` | Lets `move` and `add` enlarge the grids around the one that you place. |
| `--margin CELLS` | Sets how many parent cells must lie around a nest. The default is the file's `spec_bdy_width`, or 5. |
| `--dry-run` | Prints the result without saving it. |
| `--per-grid NAME`, `--leave NAME` | Tells `add` and `remove` that a setting does or doesn't have a column for each grid. |

A new grid takes its parent's value in each list, so check choices such as `cu_physics`. Every edit
names the settings that it changed. In a file with one grid, lists look like single settings, so
only WRF's common ones get a second column unless you name others with `--per-grid`.

If you lower `max_dom` for a trial run, the grids past it are *switched off*. The table leaves them
out and commands can't name them, but they keep their ground and their values:
- When a parent is moved or enlarged, their starts change to match, even if they fall below 1. They
  never block a move or an add, or make anything grow.
- If one fitted before a move and doesn't afterward, standard error says so. The exit code is still 0.
- A new grid becomes number `max_dom` + 1, and they move up one column and are renumbered.
- To remove the parent of one, raise `max_dom` and remove that one first.

With `vert_refine_method = 2`, `eta_levels` holds each grid's vertical levels in turn, and the program
doesn't edit those. So if a file has `eta_levels` and any `vert_refine_method` is 2, an add or a remove
is refused. `--leave eta_levels` lets it go ahead, and then you have to mend the levels yourself.

To keep a `namelist.wps` and a `namelist.input` in step, run the same command on both. That works as
long as both have the same margin, and grid 1 is centered on (0, 0). `--grow` keeps it centered, and
updates any `ref_x` and `ref_y`.

A request that can't fit changes nothing, exits with 1, and says why:

    nestgrid: nothing was changed: grid 3 would be 7 cells outside the west edge of grid 2, and the margin is 5 cells (--grow would enlarge grid 2)

A wrong command line, or a file that can't be read, understood or saved, exits with 2. If an edit
was saved but its summary couldn't be printed, it exits with 3, so don't run it again. A file may
have up to 10,000 grids switched on.

## What's proved, and what's tested

`stet prove` proves the claims, and `stet test --scripts` runs the tests. The main claims are on
`apply` in src/edits.stet, which turns the old file's bytes and a request into the new file's.

**Proved of the plan for every edit,** in exact map coordinates, for the grids up to `max_dom`:
- Every nest covers a whole number of its parent's cells, and keeps the margin on all four sides.
- Every grid that you didn't move or remove keeps its parent, its ratio and its ground. With `--grow`
  the grids around the placed one may gain ground, and they never lose any.
- The placed grid covers all of the area that you asked for, with less than one of its parent's
  cells to spare on each side. Grid 1 goes by its own cells.
- No parent grows more than it must: any other way to make room would take in all the same cells.
  If grid 1 is centered, that's among the ways that keep it so.
- If grid 1 is centered on (0, 0), only a move of grid 1 itself can take it off center.

**Proved of the plan's refusals:**
- A move, an add or a remove after which every grid fits isn't refused, unless it passes a limit on
  sizes or grids, takes grid 1 off center in a `namelist.input`, would upset `eta_levels`, or
  removes grid 1, a grid with nests (even switched-off ones) or a grid that `move_id` or
  `adaptation_domain` names.
- A refusal's reason is true, including the grid, the side and the distance. With `--grow`, that's
  the distance after the least growth. `--grow` is suggested only if it would make every grid fit.
- With `--grow`, among grids that all fit, a new grid or one without nests never lacks room.
- The check behind `show` misses no grid that doesn't fit, and blames none wrongly.

An edit is also refused if its result can't be read back, as when its cells are too fine to count.
No proof says when that happens, and a suggestion of `--grow` doesn't allow for it.

**Also proved:**
- What's saved is `apply`'s answer for what the file held. A run saves at most once, and a dry run
  never does.
- An add or a remove in a file that's found to have levels for each grid never goes ahead without
  `--leave eta_levels`. Recognizing such a file is only tested.
- Once its save has succeeded, an edit ends with 0 or 3.
- An edit calls your file faulty only if the reader turns it down as it was before the edit, or it
  lacks a setting that you named.
- Setting, inserting or removing a column of a list in memory keeps its other columns' values, however
  its repeats fall. An insertion loses only the spare column that it's given.

**Checked on every edit, since writing the text isn't proved.** The new text is read back before
it's saved, and it's proved that these checks can't be skipped. If one fails, that's a bug, and the
program panics with exit code 101 and saves nothing.
- The new text describes the planned grids, so the first list above holds of the saved file.
- Every other grid has the value that it had in each per-grid list, apart from the settings that
  place or number the grids. That includes the switched-off grids.
- Every switched-off grid has the same parent, ratio and size, and lies over the same ground.
- All other settings, every comment, and the text between groups are as they were written, and in
  the same order.

The library's greatest common divisor has no proof either, so each fraction that's reduced checks
that it divides.

**Only tested:**
- Reading a namelist, and working out its grids, which of them are switched off, and its margin. The
  claims and the checks see both files through that one reader, so they'd share its mistakes. No proof
  says that the reader accepts every good file, or that a right edit always passes the checks.
- Which settings count as per-grid lists, and the comparisons in src/audit.stet.
- A new grid's own values, the spare columns past the last grid, finding and renumbering `move_id` and
  `adaptation_domain`, a switched-off grid's `grid_id`, the shorthand in an edited list, and the
  blanks and line breaks between settings.
- The warning that a switched-off grid no longer fits.
- The command line, the wording of messages, the table, and the other exit codes.
- That a refusal, a crash or a second run at the same time never damages the file, which rests on
  the standard library's `io.update`.

Runs of random edits are compared with an independent model (src/model.tests). src/files.tests does
that on both kinds of file, with comments, switched-off grids, spare columns, short lists and lists in
pieces. The output hasn't been run through WRF itself.
