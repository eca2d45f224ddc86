#!/bin/sh
# Tests the output and exit codes of the built program, $PROGRAM. It runs in an empty folder.
set -eu

# Runs a command, saves what it prints in the files out and err, and checks its exit code.
expect_exit() {
  expected_code=$1
  shift
  code=0
  "$@" > out 2> err || code=$?
  if [ "$code" != "$expected_code" ]; then
    echo "$*: expected exit code $expected_code, but got $code: $(cat err)"
    exit 1
  fi
}

expect_text() {
  grep -qF -- "$2" "$1" || { echo "expected '$2' in $1, but got: $(cat "$1")"; exit 1; }
}

cat > namelist.wps <<'END'
&share max_dom = 2 /
&geogrid
 parent_id = 2*1, parent_grid_ratio = 1, 3,
 i_parent_start = 1, 11, j_parent_start = 1, 11,
 e_we = 41, 31, e_sn = 41, 31, dx = 9000, dy = 9000,
/
END
expect_exit 0 "$PROGRAM" show namelist.wps
expect_text out '-90000'

# A refusal leaves the file alone.
cp namelist.wps original
expect_exit 1 "$PROGRAM" move namelist.wps 2 --west -170000
expect_text err 'west edge of grid 1'
cmp namelist.wps original

# An edit through a link changes the file that it names, and keeps that file's permissions.
chmod 640 namelist.wps
ln -s namelist.wps link
expect_exit 0 "$PROGRAM" move link 2 --west -170000 --grow
expect_text namelist.wps 'e_we = 49, 58,'
test -L link
ls -l namelist.wps | grep -q '^-rw-r-----'

# No edit is lost when several run at once.
for _ in 1 2 3 4 5 6; do
  "$PROGRAM" add namelist.wps --parent 1 --west 0 --east 1 --south 0 --north 1 > /dev/null &
done
wait
expect_text namelist.wps 'max_dom = 8'
expect_text namelist.wps 'parent_id = 8*1,'

# A run that has saved says so, even if its summary can't be printed.
expect_exit 3 sh -c '"$PROGRAM" remove namelist.wps 8 > /dev/full'
expect_text err 'the edit was saved'
expect_text namelist.wps 'max_dom = 7'

# Two files are edited together, in different folders and through a link.
mkdir wrf
cp original namelist.wps
sed '1d; s/&geogrid/\&domains max_dom = 2/' original > wrf/namelist.input
expect_exit 0 "$PROGRAM" move wrf/namelist.input 1 --east 270000 --with link
expect_text out 'Changed e_we, ref_x, ref_y in link.'
expect_text wrf/namelist.input 'e_we = 51, 31,'
test -L link
ls -l namelist.wps | grep -q '^-rw-r-----'
cat wrf/namelist.input | expect_exit 0 "$PROGRAM" show link --with /dev/stdin

# Runs at once take turns, whichever file they name first. The ones without --with change nothing,
# so that the files still agree, but they take their turns too.
area='--parent 1 --west 0 --east 1 --south 0 --north 1'
runs=
for _ in 1 2 3 4 5 6; do
  for arguments in "add link $area --with wrf/namelist.input" "move namelist.wps 2" \
    "add wrf/namelist.input $area --with namelist.wps" "show link --with wrf/namelist.input"; do
    "$PROGRAM" $arguments > /dev/null &
    runs="$runs $!"
  done
done
for run in $runs; do wait "$run"; done
expect_exit 0 "$PROGRAM" show namelist.wps --with wrf/namelist.input
expect_text wrf/namelist.input 'max_dom = 14'

# Neither a refusal nor a save leaves a draft behind.
expect_exit 1 "$PROGRAM" remove link 1 --with wrf/namelist.input
test -z "$(ls -A . wrf | grep '^\.[^:]')"

expect_exit 3 sh -c '"$PROGRAM" remove link 14 --with wrf/namelist.input > /dev/full'
expect_text wrf/namelist.input 'max_dom = 13'

expect_exit 2 "$PROGRAM" show missing
expect_text err 'no such file or folder'

expect_exit 0 "$PROGRAM" --help
expect_text out usage
