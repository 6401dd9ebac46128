#!/bin/sh
# Runs the built program, $PROGRAM, in an empty folder.
set -eu

# check_blobs PICTURE MIN_AREA
# The report counts a blob for each of the picture's paths, and none under the minimum. This leaves
# the count in $blobs.
check_blobs() {
  tail -n 1 report | tr -d , > last_line
  read -r blobs _ _ _ _ smallest _ < last_line
  test "$(grep -c '<path' "$1")" = "$blobs"
  test "$smallest" -ge "$2"
}

"$PROGRAM" --help | grep -q usage

# The noise is computed on several cores, which mustn't change the file.
"$PROGRAM" --seed 7 -o saved.svg
"$PROGRAM" --seed 7 > printed.svg
cmp saved.svg printed.svg

# A designer may keep only the seed, so a change to what it draws has to be a deliberate one.
test "$(cksum < saved.svg)" = "2336157873 130923"

"$PROGRAM" --size 128 -o tile.svg 2> report
grep -q '^54 blobs, the smallest of 17 pixels$' report

# A large tile. The second color's tiny weight breaks it into thousands of specks, which all merge.
"$PROGRAM" --size 4096 --weights 1,0.002,1,2 --min-area 5000 -o large.svg 2> report
check_blobs large.svg 5000

# A snow suit. Its white runs on around thousands of gray blobs, and has one line in the report.
"$PROGRAM" --size 2048 --scale 128 -c white,gray,fff,white -w 3,2,2,1 -o snow.svg 2> report
test "$(sed -n 's/^\(#[^ ]*\) .* /\1 /p' report | tr '\n' ' ')" = "#ffffff 75.0% #808080 25.0% "
check_blobs snow.svg 17

# A file that some viewers refuse is still written, with a warning just before the report.
"$PROGRAM" --size 2100 --scale 24 -c white,gray,white,white -o big.svg 2> report
test "$(tail -n 1 big.svg)" = "</svg>"
test "$(sed -n 1p report)" = "warning: the file is over 10 MB, and some viewers may refuse it"
test "$(sed -n 2p report)" = "color     share  wanted"
"$PROGRAM" --size 2100 --scale 24 -c white,gray,white,white > big_printed.svg 2> printed_report
cmp big.svg big_printed.svg
cmp report printed_report

# A sheet of one color, at its real size.
"$PROGRAM" --size 1220x610 --scale 300x100 --pixel-size 2.50mm -w 0,0,1,0 > sheet.svg 2> report
grep -q 744,200 report
cmp sheet.svg - <<'END'
<svg xmlns="http://www.w3.org/2000/svg" xmlns:xlink="http://www.w3.org/1999/xlink" width="3050mm" height="1525mm" viewBox="0 0 12200 6100" stroke-linejoin="round" stroke-width="0">
<use xlink:href="#blobs-2ad2a1d4" stroke-width="1" shape-rendering="crispEdges"/>
<g id="blobs-2ad2a1d4">
<path fill="#55683c" stroke="#55683c" vector-effect="non-scaling-stroke" d="M0 0l12200 0 0 6100 -12200 0z"/>
</g>
</svg>
END

# The design for a seed is kept at other shapes and scales too.
"$PROGRAM" --size 700x300 --scale 200x100 --seed 7 --repeat across > oblong.svg
test "$(cksum < oblong.svg)" = "1970727517 426487"

# The longest tiles. Each is 64 scales long, and so has about 64 times 55 blobs, since only its
# short edges are cut.
for shape in "65535x64 --scale 1024x64 --repeat down" "64x65535 --scale 64x1024 --repeat across"; do
  "$PROGRAM" --size $shape -o long.svg 2> report
  check_blobs long.svg 66
  test "$blobs" -ge 3250
  test "$blobs" -le 3750
done
