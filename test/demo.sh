#!/bin/sh
set -e
# Runs the example in README.md.

python3 "$(dirname "$0")/../demo/make_sample.py"
"$PROGRAM" draw heights.asc colors.ppm --at 512015 4411985 --landmarks landmarks.csv -o view.png > report
grep -x 'Bald Peak: labeled at pixel 318 118' report
grep -x 'Sawtooth: hidden by nearer ground' report
"$PROGRAM" locate view.png 318 120 > answer
grep -x 'position  518812.7 east, 4422948.6 north' answer
