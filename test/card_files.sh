#!/bin/sh
set -e
# Saves cards where only a real machine can: through links, and to standard output.

printf 'ncols 3 nrows 1 xllcorner 0 yllcorner 0 cellsize 100\n0 0 0\n' > h.asc
printf 'P6 3 1 255\n5z55z55z5' > c.ppm
printf 'name,east,north\nBarn,250,50\n' > l.csv
draw() { "$PROGRAM" draw h.asc c.ppm --at 50 50 --width 360 --landmarks l.csv "$@"; }

# The first argument is what the card is said to be. Nothing may be printed.
refused() {
  reason=$1 status=0
  shift
  draw "$@" > printed 2> message || status=$?
  test "$status" = 1
  test ! -s printed
  grep "it's $reason, so it can't be the card too" message
}

draw -o plain.png > lines

ln -s l.csv soft.csv
ln l.csv hard.csv
refused 'an input' -o v.png --card soft.csv
refused 'an input' -o v.png --card hard.csv
refused 'standard output' -o v.png --card /dev/stdout
refused 'standard output' -o v.png --card printed
ln -s . here
refused 'the picture' -o v.png --card here/v.png
test ! -e v.png

# These links lead to nothing until the picture is saved.
ln -s first.png first.csv
refused 'the picture' -o first.png --card first.csv
cmp first.png plain.png
ln -s second.csv second.png
refused 'the picture' -o second.png --card second.csv
cmp second.png plain.png

# The picture can still go down a pipe.
cat plain.png lines > both
for pipe in /dev/stdout /dev/fd/1; do
  rm -f card.csv
  draw -o "$pipe" --card card.csv | cmp - both
  grep -x 'Barn,250.0,50.0,0.0,90.00,-4.29,200.0' card.csv
done
