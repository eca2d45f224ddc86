# Reviews

## 2027-01-07, at 0700827

### What I tried
- 50,000 random edits, compared with a reader and a model of my own. They covered `--ratio`, `--grow`,
  `--with`, switched-off grids and their warnings, in files with repeats, pieces, skipped columns,
  comments and CRLF. All matched.
- 60,000 runs on damaged files, some with repeats of 2^31 - 1. None panicked or hung.
- A file cut short at every byte, a file twice over, links, permissions, pipes, and full or closed outputs.
- 120 runs at once on a pair of files, and 300 runs under a kill timer. No edit was lost. Six were killed
  between the two saves, and README.md's recovery mended each.
- 10,000 grids written out, where an edit with `--with` takes 7 to 8 s.

There's no WRF, WPS or Fortran compiler here, so what I say of them is from memory of their guides.

### Bugs
**1. An add or a remove changes the pressure levels in `&ungrib`'s `new_plvl`.** On a copy of
examples/namelist.wps:

    echo '&ungrib add_lvls = .true., new_plvl = 97500, 92500, 87500, 82500 /' >> namelist.wps
    nestgrid remove namelist.wps 3

- Right: `new_plvl` stays as written. It lists the extra pressure levels that ungrib interpolates to,
  and has nothing to do with the grids. Rule 6 says that the rest of the file stays, and NOTES.md says
  that lists which WRF uses otherwise aren't per-grid.
- The program saves `new_plvl = 97500, 92500, 82500` and exits with 0, so a level is lost. The only sign
  is the name at the end of the "Changed" line. It does the same with `--with`.
- `add namelist.wps --parent 1 --west 0 --east 1e5 --south 0 --north 1e5` overwrites the last level, and
  saves `97500, 92500, 87500, 97500`.
- In the start, end and step form, `100000, 70000, -1000`, the remove drops the step. That turns 31
  levels into two.

`--leave new_plvl` avoids it.

### Gaps for the owner to decide
1. **An unused third column can block `--ratio`** (the open question in NOTES.md). It needs nothing
   unusual: `max_dom = 2`, with `parent_id = 0, 1, 2`, `parent_grid_ratio = 1, 3, 3`,
   `i_parent_start = 1, 31, 30` and `e_we = 74, 112, 94` left over from a sample file. `move FILE 2 --ratio 5`
   is refused over grid 3, which the user may never have wanted. The message says to move that grid,
   though removing it would do too.
2. **Any list that the program doesn't know is taken to be per-grid,** so bug 1 can recur under another
   name, and the checks before saving don't notice. Should an add or a remove warn of such a list?
3. **A lone `namelist.input` has a different map once grid 1 is off center,** and nothing warns. On the
   examples, after `move namelist.wps 1 --east 2000000 --with namelist.input`, `move FILE 3 --west -200000`
   gives `e_we` 130 in the `namelist.wps` and 16 in the `namelist.input`. README.md does say to use `--with`.
4. **A new ratio changes how far a preset move goes.** With `move_id = 3` and `move_cd_x = 1`, taking
   grid 2 from 9 km to 3 km leaves `move_cd_x` alone. It's counted in grid 2's cells, so grid 3 would
   travel a third as far. Neither the output nor the documents mention it.
5. **A global `'lat-lon'` file, which has no `dx` or `dy`, can't be used.** It exits with 2, and says
   "dx for grid 1 is missing".
6. **A dry run whose output is a full disk exits with 101,** which README.md gives as the sign of a bug.
   Nothing is harmed.
