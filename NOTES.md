# Notes

## Open questions about the spec
- **Which model?** The spec names none. Its parallel lists and repeat shorthand are those of WRF, so
  the program edits WRF's Fortran namelists, both `namelist.wps` and `namelist.input`.
- **What is the required margin?** The spec gives no number. It's `--margin`, or else the file's
  `spec_bdy_width`, or else 5 of the parent's cells, which is WRF's usual boundary zone.
- **Where is (0, 0) on the flat map?** It's the point that `ref_lat` and `ref_lon` name, which is
  the center of grid 1 unless the file has `ref_x` and `ref_y`.
- **Which way does an area snap?** Outward, so that none of the wanted area is left out.
- **May two nests of one parent overlap?** The spec doesn't forbid it, so they may.
- **May an edit leave a fault that the file already had?** No. It's refused unless every grid fits
  afterward. An edit that mends the file's only faulty grid is accepted.

## Rules that must always hold
1. In a file that the program saves, every nest covers a whole number of its parent's cells, and
   keeps the margin on all four sides.
2. A grid that I didn't ask to move stays over the same ground. The one exception is a parent that
   I allowed to grow, and that keeps all the ground it had.
3. The grid that I placed covers all of the area that I asked for, and no spare row of cells.
4. A request that can't fit changes nothing, and tells me what's in the way.
5. After I add or remove a grid, every other grid still has its own value in every list.
6. The rest of my file, including comments, stays as I wrote it.
7. A crash, or two runs at once, never leaves half a file or loses an edit.
