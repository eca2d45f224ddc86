# nestgrid

The WRF weather model runs fine grids, called nests, inside coarser ones. Its two settings files,
`namelist.wps` and `namelist.input`, describe them in parallel lists with one column for each grid, so
moving one grid by hand means working out several numbers again.

nestgrid does that for you. You tell it what area a grid should cover. It snaps the grid to its parent's
cells, and works out the sizes and offsets that keep the other grids over the same ground. It can also
add a grid, remove one, or change its resolution. It edits the file in place, and keeps your comments and
your `3*value` shorthand. If the grid can't fit, it changes nothing and says what's in the way.

It's proved that the grids which are switched on are planned to fit, and that those you didn't move keep
their ground. The new text is checked against that plan before every save. Reading a file, choosing which
other lists to edit, and surviving a crash are only tested.
[The last section](#whats-proved-and-whats-tested) has the details.

## Running it

Build the program, and go to a copy of the example files. The commands on this page follow on from
each other, so run them in order.

    stet build -o tmp/nestgrid
    cp examples/namelist.* tmp/ && cd tmp

`show` prints each grid's edges, and names any grid that doesn't fit. `move` gives a grid new edges, and
prints the new table. Here it moves grid 2, and grid 3 stays where it was:

    ./nestgrid show namelist.wps
    ./nestgrid move namelist.wps 2 --west -400000 --east 700000 --south -300000 --north 500000

Coordinates are in the units of `dx`, usually meters, east and north of the point that `ref_lat` and
`ref_lon` name. That's normally the center of grid 1. In a `move`, an edge that you leave out stays where
it is. If you move grid 1 off its center, a `namelist.wps` gains `ref_x` and `ref_y`, so that the map
stays put. A `namelist.input` can't record that, so there it's refused without `--with`.

The next commands stretch grid 3 to the west and enlarge its parent to make room, make its cells finer,
add a fourth grid, and remove the third:

    ./nestgrid move namelist.wps 3 --west -600000 --grow
    ./nestgrid move namelist.wps 3 --ratio 5
    ./nestgrid add namelist.wps --parent 2 --ratio 5 --west 3e5 --east 4e5 --south 0 --north 1e5
    ./nestgrid remove namelist.wps 3

| Option | What it does |
|-|-|
| `--with OTHER` | Compares and edits a `namelist.wps` and a `namelist.input` together. See below. |
| `--ratio N` | Sets how many of the grid's cells lie along one of its parent's, in a `move` or an `add`. |
| `--grow` | Lets `move` and `add` enlarge the grids around the one that you place. |
| `--margin CELLS` | Sets how many parent cells must lie around a nest. The default is the file's `spec_bdy_width`, or 5. |
| `--dry-run` | Prints the result without saving it. |
| `--per-grid NAME`, `--leave NAME` | Tells `add` and `remove` that a setting does or doesn't have a column for each grid. |

A request that can't fit changes nothing, exits with 1, and says why. Without `--grow`, the stretch
of grid 3 above would have printed this:

    nestgrid: nothing was changed: grid 3 would be 22 cells outside the west edge of grid 2, and the margin is 5 cells (--grow would enlarge grid 2)

A wrong command line, or a file that can't be read, understood or saved, exits with 2. If an edit
was saved but its summary couldn't be printed, it exits with 3, so don't run it again.

## Adding and removing grids

`add` puts a new grid after the last one that's on. `remove` takes out a nest that has none of its own, and
renumbers the later grids.

A new grid takes its parent's value in each list, so check choices such as `cu_physics`. Every edit
names the settings that it changed. In a file with one grid, lists look like single settings, so
only WRF's common ones, including those for nudging, get a second column unless you name others with
`--per-grid`.

In a `namelist.wps`, only `&share` and `&geogrid` hold per-grid lists. A setting in any other group is
left alone, unless `--per-grid` names it. **In those two groups, and in any other file, a list that the
program doesn't know counts as per-grid,** so an add or a remove edits it even if it lists something
else. Read the line that names the changed settings, and protect such a list with `--leave`.

In the grids' own group, `grid_id` and the lists that place the grids (`parent_id`, `parent_grid_ratio`,
`i_parent_start`, `j_parent_start`, `e_we` and `e_sn`) always follow an edit, even with `--leave`. In any
other group they're ordinary settings, which are never renumbered and which `--leave` protects. But a
second group with `e_we` describes grids too, so that file is refused.

With `vert_refine_method = 2`, `eta_levels` holds each grid's vertical levels in turn, and the program
doesn't edit those. So if a file has `eta_levels` and any `vert_refine_method` is 2, an add or a remove
is refused. `--leave eta_levels` lets it go ahead, and then you have to mend the levels yourself.

## Changing a grid's resolution

`move --ratio N` changes a nest's resolution, with or without new edges. The grid keeps its number, its
parent and its choices. Any `dx` and `dy` that the file lists for it become its new cell size, and its
`parent_time_step_ratio` becomes N if it equaled the old ratio. Grid 1 has no parent, so it's refused.

The grids inside it keep their own ratios and their ground, so their cells get finer or coarser along
with its own, and their starts, sizes, `dx` and `dy` change to match. If one would have an edge inside
a new cell, the edit is refused. Move that one first, onto lines that the old and new cells share, such
as those of the changed grid's parent.

The adaptive time steps in the grids' group, `starting_time_step`, `max_time_step` and `min_time_step`,
follow the cell size, whether or not adaptive stepping is on:
- A new grid gets its parent's value divided by its ratio, unless you `--leave` the list.
- A new ratio multiplies the value by the old ratio over the new, for the moved grid and every grid
  inside it, on or off. `--leave` doesn't stop that, and a grid that has no value gains none.
- The result is rounded down to a whole number, but never below 1. Anything but a positive whole
  number, such as WRF's -1, is copied or kept as it is.

## Switched-off grids

If you lower `max_dom` for a trial run, the grids past it are *switched off*. The table leaves them
out and commands can't name them, but they keep their ground and their values:
- When a parent is moved or enlarged, their starts change to match, even if they fall below 1. They
  never make anything grow, or block an add or a move that keeps its ratio.
- Under a new ratio, their sizes and any `dx` and `dy` change too. If no whole start or size would keep
  one over the same ground, the move is refused.
- If one fitted before a move and doesn't afterward, standard error says so. The exit code is still 0.
- A new grid becomes number `max_dom` + 1, and they move up one column and are renumbered.
- To remove the parent of one, raise `max_dom` and remove that one first.

## Editing both files together

A run of WRF needs the same grids in both files, and `--with` makes one edit in the two together. They
have to agree beforehand. The commands above edited only the `namelist.wps`, so start from new copies:

    cp ../examples/namelist.* .
    ./nestgrid show namelist.wps --with namelist.input
    ./nestgrid move namelist.wps 1 --east 2000000 --with namelist.input

Name one `namelist.wps` and one `namelist.input`, in either order. They're told apart by their
contents. They *agree* if they have the same `max_dom`, the same `e_we`, `e_sn`, `dx` and `dy` for
grid 1, and the same parent, ratio, starts and sizes for each nest that's on. With
`map_proj = 'lat-lon'`, `dx` and `dy` aren't compared, and each file keeps its own units.

If they don't agree, every command lists the differences, changes nothing and exits with 1. Each
difference is a line like this:

    nestgrid: grid 2: e_we is 121 in namelist.wps and 124 in namelist.input

- Coordinates and the table come from the `namelist.wps`. So grid 1 may go off center, and only that
  file gains `ref_x` and `ref_y`. From then on, edit the `namelist.input` only with `--with`, since by
  itself it puts (0, 0) at grid 1's center.
- The margin comes from the `namelist.input`, unless you give `--margin`.
- Each file keeps its own lists, comments and switched-off grids. If either stands in the way, it's
  named, and neither changes. A name for `--per-grid` or `--leave` need only be in one of them.
- If either file can't be saved, the exit code is 2 and both are left as they were. Runs on either
  file take turns, with or without `--with`.

**After a crash.** The files are replaced one after the other, the `namelist.input` first. A crash or
a failing disk between the two saves can leave it edited, and the `namelist.wps` not. Neither is ever
half written. To recover:
1. Run `show` with `--with`. If it lists differences that weren't there before, the `namelist.wps`
   missed the edit.
2. Run the same edit on the `namelist.wps` alone. Unless it had a `--margin`, add one with the
   `namelist.input`'s `spec_bdy_width`, or 5. Leave out any `--per-grid` or `--leave` name that the
   `namelist.wps` doesn't have.
3. Run `show` with `--with` again, which should say that the files agree.

One half-saved edit lists no differences: sliding grid 1 at the same size while all its nests are
switched off. There, do step 2 if only the `namelist.input` has a new modification time.

## Limits
- Degrees given for meters shrink a nest to a cell or so, with no warning, so try `--dry-run` first.
- A nest's wrong `dx` isn't pointed out, since cell sizes come from grid 1's and the ratios. A global
  `'lat-lon'` file without `dx` is refused.
- A new ratio changes how far a preset move goes, since `move_cd_x` and `move_cd_y` count cells and are
  left as they are.
- A switched-off grid that a move has crowded out, and that has a nest, can't be removed until it fits again.
- A first nest gets no `starting_time_step_den` or the like, unless you name it with `--per-grid`.
- `--with` waits silently while another program has a lock on either file.
- `show` or a dry run exits with 101 if its output can't be written, as on a full disk.
- A file may have up to 10,000 grids switched on.

## What's proved, and what's tested

From the project's top folder, `stet prove` proves the claims, and `stet test --scripts` runs the
tests. The main claims are on `apply` in src/edits.stet, which turns the old file's bytes and a request
into the new file's, and on `apply` in src/pair.stet, which does that for two files. An edit reads the
grids from the file, makes a *plan* of where each is to lie, and writes that plan into the text.

**Proved of the plan for every edit,** in exact map coordinates, for the grids up to `max_dom`:
- Every nest covers a whole number of its parent's cells, and keeps the margin on all four sides.
- Every grid that you didn't move or remove keeps its parent, its ratio and its ground. With `--grow`
  the grids around the placed one may gain ground, and they never lose any.
- The placed grid covers all of the area that you asked for, with less than one of its parent's
  cells to spare on each side. Grid 1 goes by its own cells.
- After a move with `--ratio N`, N of the grid's cells lie along each of its parent's. Without it, the
  grid keeps its ratio.
- No parent grows more than it must: any other way to make room would take in all the same cells.
  If grid 1 is centered, that's among the ways that keep it so.
- If grid 1 is centered on (0, 0), only a move of grid 1 itself can take it off center.

**Proved of the plan's refusals:**
- A move, an add or a remove after which every grid fits is refused only if it would:
  - pass a limit on sizes or on the number of grids
  - give grid 1 a ratio, or take it off center in a lone `namelist.input`
  - put `eta_levels` out of step with the grids
  - set a ratio at which a switched-off grid can't keep its ground
  - remove grid 1, a grid with nests (even switched-off ones), or a grid that `move_id` or
    `adaptation_domain` names
- A refusal's reason is true, including the grid, the side and the distance. With `--grow`, that's
  the distance after the least growth. `--grow` is suggested only if it would make every grid fit.
- With `--grow`, among grids that all fit, a new grid or one without nests never lacks room.
- The check behind `show` misses no grid that doesn't fit, and blames none wrongly.

An edit is also refused if its result can't be read back, as when its cells are too fine to count.
No proof says when that happens, and a suggestion of `--grow` doesn't allow for it.

**Proved of `--with`:**
- Files that don't agree, as defined above, are always found to differ, and are never edited. Files
  that agree are never said to differ.
- The new `namelist.wps` is just what the edit would make of it alone, with the `namelist.input`'s
  margin or yours. The new `namelist.input` is checked against it on every edit, so what's proved of
  the plan holds of both files, on the `namelist.wps`'s map.
- A refused edit replaces neither file.

**Also proved:**
- A run tries to save at most once, and a dry run never does. What it tries to save is your edit of
  what the file or files held.
- An add or a remove in a file that's found to have levels for each grid never goes ahead without
  `--leave eta_levels`. Recognizing such a file is only tested.
- Once its save has succeeded, an edit ends with 0 or 3.
- An edit calls your file faulty only if the program couldn't read it before the edit, or it lacks a
  setting that you named. With `--with`, that's only tested.
- In a `namelist.wps`, an add or a remove leaves each group but `&share` and `&geogrid` as it was read,
  unless it holds the file's `max_dom` or a setting that you named with `--per-grid`. That the rest of
  such a group stays is only tested.
- A scaled time step is the exact product rounded down, or 1 if that would be 0. Which steps are
  scaled, by which ratios, and reading and writing their digits, are only tested.
- Setting, inserting or removing a column of a list in memory keeps its other columns' values, however
  its repeats fall. An insertion loses only the spare column that it's given.

**Checked on every edit, since writing the text isn't proved.** The new text is read back before
it's saved, and it's proved that these checks can't be skipped. If one fails, that's a bug, and the
program panics with exit code 101 and saves nothing.
- The new text describes the planned grids, so what's proved of the plan holds of the saved file.
- With `--with`, the two new texts agree, and the three checks below are made of each.
- Every other grid has the value that it had in each per-grid list, apart from the settings that
  place or number the grids. That includes the switched-off grids. A new ratio may also change the `dx`,
  `dy` and time steps of the grids inside the moved one, but gives none to a grid that had none.
- Every switched-off grid has the same parent and ratio, and lies over the same ground.
- All other settings, every comment, and the text between groups are as they were written, and in
  the same order.

The library's greatest common divisor has no proof either, so each fraction that's reduced checks
that it divides.

**Only tested:**
- Reading a namelist, and working out its grids, which of them are switched off, and its margin. The
  claims and the checks see both files through that one reader, so they'd share its mistakes. No proof
  says that the reader accepts every good file, or that a right edit always passes the checks.
- Which other settings count as per-grid lists. If one is wrongly taken for such a list, the checks
  above don't object.
- The comparisons that those checks make (src/audit.stet). They line up lists by column with the same
  code as an edit does.
- A new grid's own values, the spare columns past the last grid, finding and renumbering `move_id` and
  `adaptation_domain`, a switched-off grid's `grid_id`, the shorthand in an edited list, and the
  blanks and line breaks between settings.
- The `dx`, `dy`, `parent_time_step_ratio` and time steps that a new ratio writes, and that the ratio
  which a grid already has edits the file just as none does.
- The warning that a switched-off grid no longer fits.
- The command line, the wording of messages, the table, and the other exit codes.
- That a refusal, a crash or a second run at the same time never damages the file, which rests on
  the standard library's `io.update`.
- With `--with`: recognizing each kind of file and `'lat-lon'`, which differences are listed and in
  what order, that any other refusal is called for and names the right file, and that the
  `namelist.input` gains no `ref_x`.
- Saving two files (src/two_files.stet): taking turns, leaving both as they were after a failure, and
  the order of the saves. The tests use a simulated disk that's read-only, full, failing or losing
  power, and real runs at once.

Runs of random edits are compared with an independent model (src/model.tests). src/files.tests does
that on both kinds of file, alone and together, with comments, switched-off grids, spare columns, short
lists and lists in pieces. The output hasn't been run through WRF itself.
