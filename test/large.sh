#!/bin/sh
# Runs each command on 1,000 grids, each inside the last, with 300 other lists. WRF is usually built
# for at most 21 grids.
set -eu

awk -v n=1000 'BEGIN {
  print "&domains\n max_dom = " n "\n dx = 1000, dy = 1000"
  print " parent_grid_ratio = " n "*1\n i_parent_start = " n "*6\n j_parent_start = " n "*6"
  printf " parent_id ="; for (i = 0; i < n; i++) printf " %d,", i
  printf "\n e_we ="; for (i = n; i > 0; i--) printf " %d,", 10 * i + 11
  printf "\n e_sn ="; for (i = n; i > 0; i--) printf " %d,", 10 * i + 11
  for (k = 0; k < 300; k++) {
    printf "\n option%d =", k; for (i = 0; i < n; i++) printf " %d,", i
  }
  print "\n/"
}' > large
cp large original

"$PROGRAM" add large --parent 1000 --west 0 --east 1 --south 0 --north 1 > out
test "$(grep -c ' 998, 999, 999,$' large)" = 300
"$PROGRAM" remove large 1001 > out
cmp large original

"$PROGRAM" move large 1000 --west -50000 --grow > out
test "$(grep -c '^Enlarged' out)" = 999
"$PROGRAM" show large > out

# A new ratio for grid 2 recounts the 998 inside it, on or off, and the old one undoes that.
for count in 1000 2; do
  sed "s/max_dom = 1000/max_dom = $count/" original > coarse
  cp coarse fine
  "$PROGRAM" move fine 2 --ratio 3 > out
  sed 's/max_dom = 2$/max_dom = 1000/' fine > raised
  "$PROGRAM" show raised | awk 'NR > 2 { print $8, $10, $11, $12, $13 }' > now
  "$PROGRAM" show original | awk 'NR > 2 { print "333.3333", $10, $11, $12, $13 }' > was
  cmp now was
  "$PROGRAM" move fine 2 --ratio 1 > out
  "$PROGRAM" show coarse > was
  head -n $((count + 1)) out | cmp - was
done

# Their time steps follow, on or off, and a new grid's come from its parent's.
for count in 1000 2; do
  awk -v count="$count" '/max_dom/ {
    printf " max_dom = %d\n min_time_step = 2000000000*90\n max_time_step =", count
    for (i = 1; i <= 1000; i++) printf " %d,", 3 * i
    $0 = ""
  } 1' original > steps
  "$PROGRAM" move steps 2 --ratio 3 > out
  grep -qF ' min_time_step = 90, 999*30, 1999999000*90' steps
  grep -qxF " max_time_step = 3, $(seq -s ', ' 2 1000)," steps
  "$PROGRAM" add steps --parent 2 --ratio 2 --west 0 --east 1 --south 0 --north 1 > out
  grep -q ' min_time_step = .*, 15,' steps
done

# All but the first are switched off, and come back as they were after a move, an add and a remove.
sed 's/max_dom = 1000/max_dom = 1/' original > trial
"$PROGRAM" add trial --parent 1 --west 0 --east 1 --south 0 --north 1 > out
test "$(grep -c '^ option.* = 0, 0, 1, 2, .* 998, 999,$' trial)" = 300
"$PROGRAM" move trial 1 --west -5000000 --east 5000000 > out 2> err
test "$(cat err)" = "nestgrid: grid 3 is switched off, and no longer fits in grid 1"
"$PROGRAM" remove trial 2 > out
sed 's/max_dom = 1$/max_dom = 1000/' trial > raised
"$PROGRAM" show raised --margin 0 | awk 'NR > 2 { print $10, $11, $12, $13 }' > now
"$PROGRAM" show original | awk 'NR > 2 { print $10, $11, $12, $13 }' > was
test "$(wc -l < now)" -eq 999
cmp now was

# The most grids that a file may have can be edited, but not added to.
cat > full <<'END'
&geogrid max_dom = 9999, dx = 1, dy = 1, e_we = 101, 2000000000*11, e_sn = 101, 2000000000*11,
 parent_id = 2000000000*1, parent_grid_ratio = 2000000000*1,
 i_parent_start = 2000000000*6, j_parent_start = 2000000000*6 /
END
"$PROGRAM" add full --parent 1 --west 0 --east 1 --south 0 --north 1 > out
cp full original
code=0
"$PROGRAM" add full --parent 1 --west 0 --east 1 --south 0 --north 1 2> err || code=$?
test "$code" = 1
grep -q "can't have more than 10000 grids" err
cmp full original
"$PROGRAM" remove full 2 > out

# So can two such files together, and every difference between them is listed.
sed 's/&geogrid/\&domains/' full > full.input
"$PROGRAM" add full --parent 1 --west 0 --east 1 --south 0 --north 1 --with full.input > out
"$PROGRAM" move full 1 --west -60 --with full.input > out
"$PROGRAM" move full 9999 --ratio 5 --with full.input > out
"$PROGRAM" remove full 2 --with full.input > out
"$PROGRAM" show full --with full.input > out
sed 's/\*11/*12/g' full.input > other.input
code=0
"$PROGRAM" show full --with other.input > out 2> err || code=$?
test "$code" = 1
test "$(grep -c ' is 11 in full and 12 in other.input$' err)" -eq 19992

# The smallest cells that can be written take thousands of digits to print.
sed 's/max_dom = 9999, dx = 1,/max_dom = 1000, dx = 1e-4932,/' full > tiny
"$PROGRAM" show tiny > out
test "$(wc -l < out)" -eq 1001
