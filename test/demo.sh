#!/bin/sh
set -e
# Runs the example in README.md.

python3 "$(dirname "$0")/../demo/make_sample.py"
"$PROGRAM" draw heights.asc colors.ppm --at 512015 4411985 --landmarks landmarks.csv -o view.png > report
grep -x 'Bald Peak: labeled at pixel 318 118' report
grep -x 'Sawtooth: hidden by nearer ground' report
"$PROGRAM" locate view.png 318 120 > answer
grep -x 'position  518812.7 east, 4422948.6 north' answer

"$PROGRAM" locate view.png 1333 171 > answer
grep -x 'bearing   133.30 degrees' answer
grep -x 'angle     -2.65 degrees' answer
"$PROGRAM" smoke heights.asc --at 512015 4411985 --bearing 133.30 --angle -2.65 \
  --landmarks landmarks.csv --cross 522275 4412015 240 > answer
diff - answer <<END
nearest   4080.0 m at 514984.3 east, 4409186.9 north
farthest  8715.0 m at 518357.5 east, 4406008.1 north
ridge     4342.5 m at 515175.4 east, 4409006.8 north, hides to 8587.5 m, 13 m SE of Elk Knob
crossing  5328.8 m at 515893.1 east, 4408330.4 north, fits, 999 m SE of Elk Knob
END
