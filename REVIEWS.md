# Reviews

## 2027-01-07, at 0700827

### What I tried
- 50,000 random edits, compared with a reader and a model of my own. They covered `--ratio`, `--grow`,
  `--with`, switched-off grids and their warnings, in files with repeats, pieces, skipped columns,
  comments and CRLF. All matched.
- 60,000 runs on damaged files, some with repeats of 2^31 - 1. None panicked or hung.
- A file cut short at every byte, a file twice over, links, permissions, pipes, and full or closed outputs.
- 120 runs at once on a pair of files, and 300 runs under a kill timer. No edit was lost. Six were killed
  between the two saves, and README.md's recovery mended each.
- 10,000 grids written out, where an edit with `--with` takes 7 to 8 s.

There's no WRF, WPS or Fortran compiler here, so what I say of them is from memory of their guides.

### Bugs
**1. An add or a remove changes the pressure levels in `&ungrib`'s `new_plvl`.** On a copy of
examples/namelist.wps:

    echo '&ungrib add_lvls = .true., new_plvl = 97500, 92500, 87500, 82500 /' >> namelist.wps
    nestgrid remove namelist.wps 3

- Right: `new_plvl` stays as written. It lists the extra pressure levels that ungrib interpolates to,
  and has nothing to do with the grids. Rule 6 says that the rest of the file stays, and NOTES.md says
  that lists which WRF uses otherwise aren't per-grid.
- The program saves `new_plvl = 97500, 92500, 82500` and exits with 0, so a level is lost. The only sign
  is the name at the end of the "Changed" line. It does the same with `--with`.
- `add namelist.wps --parent 1 --west 0 --east 1e5 --south 0 --north 1e5` overwrites the last level, and
  saves `97500, 92500, 87500, 97500`.
- In the start, end and step form, `100000, 70000, -1000`, the remove drops the step. That turns 31
  levels into two.

`--leave new_plvl` avoids it.

### Gaps for the owner to decide
1. **An unused third column can block `--ratio`** (the open question in NOTES.md). It needs nothing
   unusual: `max_dom = 2`, with `parent_id = 0, 1, 2`, `parent_grid_ratio = 1, 3, 3`,
   `i_parent_start = 1, 31, 30` and `e_we = 74, 112, 94` left over from a sample file. `move FILE 2 --ratio 5`
   is refused over grid 3, which the user may never have wanted. The message says to move that grid,
   though removing it would do too.
2. **Any list that the program doesn't know is taken to be per-grid,** so bug 1 can recur under another
   name, and the checks before saving don't notice. Should an add or a remove warn of such a list?
3. **A lone `namelist.input` has a different map once grid 1 is off center,** and nothing warns. On the
   examples, after `move namelist.wps 1 --east 2000000 --with namelist.input`, `move FILE 3 --west -200000`
   gives `e_we` 130 in the `namelist.wps` and 16 in the `namelist.input`. README.md does say to use `--with`.
4. **A new ratio changes how far a preset move goes.** With `move_id = 3` and `move_cd_x = 1`, taking
   grid 2 from 9 km to 3 km leaves `move_cd_x` alone. It's counted in grid 2's cells, so grid 3 would
   travel a third as far. Neither the output nor the documents mention it.
5. **A global `'lat-lon'` file, which has no `dx` or `dy`, can't be used.** It exits with 2, and says
   "dx for grid 1 is missing".
6. **A dry run whose output is a full disk exits with 101,** which README.md gives as the sign of a bug.
   Nothing is harmed.

## 2027-01-07, second review, at f54d915

The code is the same as at the review above, so its bug and its gaps still stand.

### What I tried
- 135,000 random edits, of which 100,000 were saved, with `--per-grid` and `--leave` on any name,
  `move_id`, `adaptation_domain`, `ref_x`, `'lat-lon'`, settings that are empty or given twice, and one-grid
  files that lack a nest's lists. A reader of my own compared the comments and several lists. None lost
  a grid's value or a comment, and none panicked.
- A file edited, deleted or locked by another program during a `--with` save, drafts left by `kill -9`,
  and a limit on file size. No edit was lost, and nothing was half saved.
- Owners and extended attributes, chains of links, long or non-UTF-8 file names, and numbers such as `+2`.
- Following the refusals' own advice, and groups that other tools add to a namelist.
- 9,999 grids with each column assigned apart, as in `e_we(7) = 31`. `show` takes 16 s and an add 21 s.
  With 1,000 grids, both take under 0.2 s.

What I say of WRF and its tools is from memory, since none of them is here.

### Bugs
**1. An add or a remove changes the words of an unquoted description.** WRF Domain Wizard adds a group
to the `namelist.wps` that WPS never reads, and writes the user's description there without quotes. On a
copy of examples/namelist.wps:

    printf '&domain_wizard\n dwiz_desc =Denver run without nudging\n/\n' >> namelist.wps
    nestgrid remove namelist.wps 3

- Right: the description stays as written, by rule 6. It's a sentence, and not a value for each grid.
- The program saves `dwiz_desc =Denver run nudging` and exits with 0. The only sign is the name at the
  end of the "Changed" line. It drops a word with `--with` too.
- `add namelist.wps --parent 1 --west 0 --east 1e5 --south 0 --north 1e5` saves
  `Denver run without Denver`.

`--leave dwiz_desc` avoids it. This is a second case of gap 2 above, so mend it along with `new_plvl`.

### Gaps for the owner to decide
1. **Switched-off grids that are crowded out can't be removed as the messages advise.** On
   examples/namelist.wps with `max_dom = 1`, `move FILE 1 --west 0` warns of grid 2. With `max_dom = 2`,
   `remove FILE 2` says to raise `max_dom` and remove grid 3 first. With 3, `remove FILE 3` is refused because
   grid 2 doesn't fit, even with `--margin 0`. The user has to enlarge grid 1 again, or edit by hand.
2. **A first nest can get a feature without its settings.** In a one-grid file, an add copies `grid_fdda`,
   `guv` and `obs_nudge_opt`, but not `if_no_pbl_nudging_uv`, `obs_coef_wind` or `fdda_end`. So the nest is
   nudged differently from its parent, and nothing warns. `--per-grid` is the remedy, for a user who knows.
3. **Adaptive time steps don't follow the cell size.** With `starting_time_step = 162, 54, 18` and
   `max_time_step = 216, 72, 24`, `move FILE 3 --ratio 9` leaves a 1 km grid with a 3 km grid's steps, and a
   new nest of grid 1 gets 162 and 216. The model may then be unstable.
4. **`--with` waits without a word while another program has a lock on either file.** So
   `flock namelist.wps nestgrid show namelist.wps --with namelist.input` waits on its own wrapper, as does an
   edit, until it's killed. Without `--with`, an edit under `flock` works. An edit that's waiting can hold
   up other edits too.
5. **`--leave` is ignored, silently, for `grid_id` and the six lists that place the grids, in any group.**
   With `&record2 grid_id = 2 /` from OBSGRID in examples/namelist.input, an add saves `grid_id = 2, 2*, 4`
   even with `--leave grid_id`. README.md gives no such exception, and NOTES.md says that a setting with
   one value is left alone.
6. **A wrong `dx` for a nest isn't pointed out.** With `dx = 27000, 5000, 1000` and ratios of 3, `show --with`
   prints 9000 and 3000, and says that the files agree.
7. **Degrees given for meters shrink a nest to one parent cell.** On examples/namelist.wps,
   `move FILE 3 --west -105.5 --east -104.5 --south 39 --north 40` saves `e_we` and `e_sn` of 4 and exits
   with 0. The table shows it, but the old sizes are gone, and WRF can't run a grid so small.
