# nestgrid

Moves, resizes, adds or removes one grid in a WRF `namelist.wps` or `namelist.input`. It snaps the
grid to its parent's cells, works out the sizes and offsets so that the other grids stay over the
same ground, and edits the file in place, keeping its comments and its `3*value` shorthand.

## Running it

    stet build -o tmp/nestgrid
    cp examples/namelist.wps tmp/ && cd tmp

    ./nestgrid show namelist.wps
    ./nestgrid move namelist.wps 2 --west -400000 --east 700000 --south -300000 --north 500000
    ./nestgrid move namelist.wps 3 --west -600000 --grow
    ./nestgrid add namelist.wps --parent 2 --ratio 5 --west 3e5 --east 4e5 --south 0 --north 1e5
    ./nestgrid remove namelist.wps 3

Coordinates are in the units of `dx`, usually meters, east and north of the point that `ref_lat` and
`ref_lon` name. That's normally the center of grid 1. `show` prints each grid's edges, and names any
grid that doesn't fit. In a `move`, an edge that you leave out stays where it is.

| Option | What it does |
|-|-|
| `--grow` | Lets `move` and `add` enlarge the grids around the one that you place. |
| `--margin CELLS` | Sets how many parent cells must lie around a nest. The default is the file's `spec_bdy_width`, or 5. |
| `--dry-run` | Prints the result without saving it. |
| `--per-grid NAME`, `--leave NAME` | Tells `add` and `remove` that a setting does or doesn't have a column for each grid. |

A new grid takes its parent's value in each list, so check choices such as `cu_physics`. Every edit
names the settings that it changed. In a file with one grid, lists look like single settings, so
only WRF's common ones get a second column unless you name others with `--per-grid`.

To keep a `namelist.wps` and a `namelist.input` in step, run the same command on both. That works as
long as grid 1 stays centered, and both have the same margin.

A request that can't fit changes nothing, exits with 1, and says why:

    nestgrid: nothing was changed: grid 3 would be 7 cells outside the west edge of grid 2, and the margin is 5 cells (--grow would enlarge grid 2)

A wrong command line, or a file that can't be read, understood or saved, exits with 2.

## What's proved, and what's tested

These are proved of the planned grids, counted in cells (src/layout.stet):
- After a move, an add or a remove, every nest covers a whole number of its parent's cells and keeps
  the margin on all four sides.
- The grid that's placed gets exactly the cells that it was snapped to. Every other grid keeps its
  cells, except that with `--grow` the grids around it may gain some. They never lose any.
- With `--grow`, moving a grid that has no nests, among grids that all fit, is never refused for
  lack of room.
- The check for grids that don't fit misses none, and blames none wrongly.

It's also proved that a dry run never calls the one function that writes files.

Checked on every edit: the new text is read back before it's saved, and has to describe the planned
grids, on the planned ground, all fitting.

Only tested: reading and writing the namelist; snapping coordinates to cells; that parents grow no
more than they must; the other lists' columns and shorthand; the messages; and that a refusal, a
crash or a second run at the same time never damages the file. Runs of random edits are compared
with an independent model (src/model.tests). The output hasn't been run through WRF itself.
