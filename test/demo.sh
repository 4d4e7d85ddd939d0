#!/bin/sh
set -e
# Runs the example in README.md.

python3 "$(dirname "$0")/../demo/make_sample.py"
"$PROGRAM" draw heights.asc colors.ppm --at 512015 4411985 --landmarks landmarks.csv -o view.png > report
grep -x 'Bald Peak: labeled at pixel 318 118' report
grep -x 'Sawtooth: hidden by nearer ground' report

"$PROGRAM" locate view.png 1333 171 > answer
diff - answer <<END
cell      column 504, row 498
bearing   133.30 degrees
angle     -2.65 degrees
distance  4275.0 m
position  515126.2 east, 4409053.1 north
END

smoke() {
  "$PROGRAM" smoke heights.asc --at 512015 4411985 --bearing 133.30 --angle -2.65 \
    --landmarks landmarks.csv "$@"
}

smoke --cross 522275 4412015 240 > answer
diff - answer <<END
nearest   4072.5 m at 514978.9 east, 4409192.0 north
farthest  8715.0 m at 518357.5 east, 4406008.1 north
ridge     4342.5 m at 515175.4 east, 4409006.8 north, hides to 8587.5 m, 13 m SE of Elk Knob
crossing  5328.8 m at 515893.1 east, 4408330.4 north, fits, 999 m SE of Elk Knob
END
smoke > uncrossed
head -n 3 answer | diff - uncrossed

"$PROGRAM" draw heights.asc colors.ppm --at 512015 4411985 --landmarks landmarks.csv -o again.png \
  --card card.csv > answer
cmp report answer
cmp view.png again.png
diff - card.csv <<END
name,east,north,height,bearing,angle,distance
Bald Peak,518825.0,4422965.0,10.0,31.81,2.62,12920.4
Tamarack Ridge,517655.0,4417985.0,10.0,43.23,1.21,8234.7
Mount Ida,522275.0,4412015.0,10.0,89.83,0.81,10260.0
Elk Knob,515165.0,4409015.0,10.0,133.32,-2.45,4329.4
Cañon Butte,510875.0,4406075.0,10.0,190.92,0.40,6018.9
Grizzly Dome,504935.0,4400435.0,10.0,211.51,2.85,13547.3
Owl Hill,506045.0,4414295.0,10.0,291.15,0.59,6401.3
END

# The ground under Bald Peak's label is beside the card's position for it.
"$PROGRAM" locate view.png 318 120 > answer
grep -x 'position  518812.7 east, 4422948.6 north' answer
