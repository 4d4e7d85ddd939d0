#!/bin/sh
set -e
# Looks for two fires on the sample that earlier versions left out.

python3 "$(dirname "$0")/../demo/make_sample.py"

# This smoke rises behind a sharp crest that's 183 m away, between two steps.
"$PROGRAM" smoke heights.asc --at 509255 4409135 --bearing 101 --angle 5.3 \
  --cross 513721 4402000 0 > answer
grep '^nearest   180.0 m ' answer
grep '^ridge     180.0 m ' answer
grep '^crossing  4549.6 m .*, fits$' answer

# In a narrow picture, this pixel holds the smoke of a fire that's 8,870 m away.
"$PROGRAM" draw heights.asc colors.ppm --at 512015 4411985 --width 720 -o narrow.png
"$PROGRAM" locate narrow.png 95 20 > answer
grep -x 'error     0.50 degrees' answer
reading=$(awk '$3 == "degrees" { print "--" $1, $2 }' answer)
"$PROGRAM" smoke heights.asc --at 512015 4411985 $reading --cross 518552 4410000 0 > answer
grep '^crossing  8866.4 m .*, fits$' answer
