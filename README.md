# lookout
Draws the full-circle view from a fire lookout, with its landmarks labeled, and turns any pixel of it into a map position and a distance. So when you spot smoke, you can find the ridge that it's rising behind, and the hidden ground that the fire can be on.

## Try it
Build it with `stet build -o tmp/lookout`. This makes up a mountain range, and looks at it:

    cd tmp
    python3 ../demo/make_sample.py
    ./lookout draw heights.asc colors.ppm --at 512015 4411985 --landmarks landmarks.csv -o view.png

It prints a line for each landmark, such as `Bald Peak: labeled at pixel 318 118` or `Sawtooth: hidden by nearer ground`. Open view.png, and ask about a pixel by its x and y from the top left:

    $ ./lookout locate view.png 318 120
    cell      column 627, row 35
    bearing   31.80 degrees
    angle     2.45 degrees
    distance  12900.0 m
    position  518812.7 east, 4422948.6 north

A sky pixel names no cell, but gives the pixel of the skyline below it. `locate` also calls all that's beyond a cell with no height sky, and only `draw` warns of that. The PNG itself remembers the ground behind each pixel, so `locate` needs no other file. Keep the original, since a copy that an editor has saved can't be located. An earlier version can't locate in a new picture.

## A card of the landmarks in view
To check a fire finder against known bearings, add `--card card.csv` to that `draw`. It saves a line for each labeled landmark, in order of bearing:

    name,east,north,height,bearing,angle,distance
    Bald Peak,518825.0,4422965.0,10.0,31.81,2.62,12920.4
    Tamarack Ridge,517655.0,4417985.0,10.0,43.23,1.21,8234.7
    Mount Ida,522275.0,4412015.0,10.0,89.83,0.81,10260.0
    Elk Knob,515165.0,4409015.0,10.0,133.32,-2.45,4329.4
    Cañon Butte,510875.0,4406075.0,10.0,190.92,0.40,6018.9
    Grizzly Dome,504935.0,4400435.0,10.0,211.51,2.85,13547.3
    Owl Hill,506045.0,4414295.0,10.0,291.15,0.59,6401.3

The bearing, angle and distance are those of the landmark's own top, and not of its pixel. A card also serves as `--landmarks`, so `smoke` can give places from only the landmarks that you see.

`--card` needs `--landmarks`, and replaces its file without asking. But it's refused if that file is its own list or another input, the picture or standard output, so keep your full list under another name. A list that's piped in isn't protected, so `--card` can replace the file that it came from.

## From a smoke to the fire
Say that smoke is rising from behind Elk Knob. Find the lowest of it in the picture, and ask about that pixel:

    $ ./lookout locate view.png 1333 171
    cell      column 504, row 498
    bearing   133.30 degrees
    angle     -2.65 degrees
    distance  4275.0 m
    position  515126.2 east, 4409053.1 north

That's only the ground in front of the smoke. Give the bearing and the angle to `smoke`, with the same `--at` and `--eye` that drew the picture. In a picture under 1,800 wide, `locate` also prints an `error`, which you need to give as `--error`. A picture that gives no angle is from an earlier version, and has to be drawn again. A fire finder's sighting does as well as a pixel, but every bearing is from the grid's north, which in UTM can be 2 degrees or more from true north.

    $ ./lookout smoke heights.asc --at 512015 4411985 --bearing 133.30 --angle -2.65 --landmarks landmarks.csv
    nearest   4072.5 m at 514978.9 east, 4409192.0 north
    farthest  8715.0 m at 518357.5 east, 4406008.1 north
    ridge     4342.5 m at 515175.4 east, 4409006.8 north, hides to 8587.5 m, 13 m SE of Elk Knob

So the fire is from 4.1 to 8.7 km away, and nearly all of that is hidden behind Elk Knob. That allows for the angle being 0.2 degrees out, which `--error` changes. If a line ends in `or beyond`, the fire can also be past the ground that the grid knows.

**The bearing is taken as exact.** On the sample, a bearing that's half a degree out loses about one fire in six, with no warning. So make `--error` at least as much as the bearing may be out. That brings back nearly all of them, but isn't a guarantee.

Now the lookout on Mount Ida reports the same smoke at 240 degrees. Add its position and bearing, as `--cross 522275 4412015 240`, and there's one more line:

    crossing  5328.8 m at 515893.1 east, 4408330.4 north, fits, 999 m SE of Elk Knob

That's where to send the crew. If the two sightings disagree, it says how far `too near` or `too far` the crossing is, or `none` if the bearings don't cross ahead of both lookouts or are less than 5 degrees from parallel.

## Your own ground
- **Heights** are an ESRI ASCII grid in meters, in a projection such as UTM. It can have up to 32,768 cells each way, of 0.1 to 1,000 m, and heights within 12 km of 0. The Earth's curve is rounded, and on cells of about 0.25 m or less it's lost. So a landmark that's nearly hidden can be wrongly labeled or left out. Whatever the cells' size, its top can be misjudged by up to about 0.3 m at 8,000 cells away, and 10 m from corner to corner of the largest grid.
- **Colors** are a binary PPM with one pixel for each cell.
- **Landmarks** are a CSV with the columns `name`, `east`, `north` and, if you like, `height` above the ground. Give a summit the height of its trees or its mast, or its own shoulder may hide it. One within a centimeter of the lookout, across the map, is never labeled.
- **A lookout or a landmark** can be on any edge or corner of the map, but not in or beside a cell with no height. So one at the very center of the next cell may be refused.

`./lookout draw --help` lists the options for the eye's height and the picture's size, and `./lookout smoke --help` those for a sighting. The exit code is 1 for a problem with a file, a position or a pixel, and 2 for a wrong option, which includes any that's given twice. So to check reports from two other lookouts, run `smoke` once for each.

## How it works
Each column marches outward in fixed point, a quarter of a cell at a step, over ground that's blended between the cells' centers. It allows for the Earth's curve and for refraction. Pixels are filled from the bottom up, once each, and blocks of ground that are below the line of sight are skipped. Start reading at src/march.stet, which does that plainly for one column. `draw` uses src/bundle.stet, which gives the same answers for 16 columns at a time. Likewise src/shading.stet colors one pixel, and src/scenery.stet 16 at a time. A landmark has a line of its own, which src/ticks.stet follows between the steps too. `smoke` starts at src/smoke.stet. It follows its two lines with the plain march, and the lower one between the steps too. The longer lemmas are in src/proofs.

The heights are parsed as they're read, and kept in about two bytes each. Only the colors that are in view are read. The picture is painted, compressed and saved in bands, so it's never all in memory.

These are the times on four cores with AVX-512, for a grid of 8,000 by 8,000 with 500 landmarks:

| Width | `draw` | Its memory | `locate` | The PNG |
|---|---|---|---|---|
| 3,600 | 0.13 s | 160 MB | 3 ms | 2 MB |
| 14,400 | 0.23 s | 180 MB | 5 ms | 19 MB |
| 36,000 | 0.61 s | 210 MB | 9 ms | 72 MB |

The sample takes 0.03 s. The largest grid with the largest picture takes about 3 s and 2.6 GB. `smoke` takes about 1 s and 2.2 GB on that grid, or 4 s with 7,000 ridges and 100,000 landmarks. It's slower for a line that skims a slope: a hundredth of a millimeter above all of the longest row, it takes 19 s. A card of that many adds about half a second to `draw`. An input that comes through a pipe is held in memory whole.

## What's proved
These hold for any run of `draw`, `locate` or `smoke` that doesn't panic. They share two gaps:

- The proofs are about the program's own numbers. Reading the files, turning meters and degrees into lines of sight with the Earth's curve, and writing or printing the answers are only tested.
- For a pixel, a ridge or `farthest`, ground is looked at only at *steps*, a quarter of a cell apart. A line of sight that cuts a crest between two steps goes on to the ground behind. That draws the crest too low, by under a tenth of a pixel on the sample, but by 8 pixels if it's sharp, 30 m high and two 100 m cells away. So a landmark can be called hidden where the picture shows its ground. For a label or `nearest`, it's looked at between the steps too, at every 1/4096 of a cell, which is as finely as it's blended. With `--eye 0` on a slope, that rounding can make `nearest` the lookout when the line really clears the ground.

The rules are:

- **Heights.** Once a height is rounded to a centimeter, storing it in two bytes doesn't change it.
- **The map.** Every position that the grid covers, edges included, is on the map.
- **The nearest ground.** Each ground pixel shows the nearest step at which its line of sight meets the ground. A pixel is sky only if its line meets no ground before the map ends or it comes to a cell with no height.
- **Skipping.** Skipping blocks of low ground never changes the picture. It's the one that trying every step would give.
- **The cell that paints a pixel** is the cell that `locate` finds for it, and a pixel with no cell has the sky's color. A ground pixel has its cell's color, shaded exactly as src/shading.stet says, or unchanged with `--flat`. Only a label's pole ever covers the view. Saving this record in the PNG, and finding a pixel's place in it again, are only tested.
- **Labels.** A landmark is labeled only if the line from the eye to its top passes over known ground all the way, between the steps too. Ground within 1/64 of a cell of the lookout, or an eighth of a cell of the landmark, doesn't count. A landmark on known ground whose line is clear is always labeled, if it's on the map, over a centimeter from the lookout, and in the picture with a millimeter to spare. A label's column, its distance and how it's drawn are only tested too.
- **The card** has one line for each labeled landmark, and no other. If `draw` succeeds with `--card`, it has saved the card for that same picture. What a line says, and the lines' order, are only tested.
- **Where the fire can be.** With an exact bearing, the fire is never left out, whether it or the crest that hides it is at a step or between two. If smoke rising from a place would first appear less than the error from the angle, that place lies from `nearest` to `farthest`, or past a `farthest` that says `or beyond`. So does the ground of any pixel on that bearing whose angle is within the error. `nearest` is the last step short of where the line of sight at the angle minus the error first meets the ground, or unknown ground between two known steps. `farthest` is the first step that reaches the line at the angle plus the error. Either is the last known step if its line meets nothing up to there.
- **Ridges.** `smoke` finds every ridge from `nearest` up to `farthest`, and no other. Each is in view, all that it's said to hide is hidden, and the step after that is in view or unknown.
- **Inputs and outputs.** `draw` saves only the picture and the card, and first checks that neither is one of its inputs. It also checks that the card is neither the picture nor standard output. That doesn't protect a file that's piped in, or cover a link that's changed after the check. `smoke` writes no file.

`stet prove` lists `Ray.of_column`, `Aim.toward`, `Station.sight`, `to_altitude` and the card's `line` as assumed to return. The code makes those calls itself, so that only leaves out runs that panic.

## What's only tested
- Turning meters and degrees into lines of sight, and points back into the positions, distances and bearings that `locate` prints, is compared with geometry in floats on generated terrain. So is each landmark's verdict, with the exact top of all the ground that its line crosses.
- `nearest` and `farthest` are compared with geometry in floats too, and `nearest` with that exact top.
- At the default width and error, the bearing and angle that `locate` prints give `smoke` the pixel's own ray, and a line on each side of the pixel's. That's tried for every column and row, on four sizes of cell. With what's proved about where the fire can be, it puts the ground that `locate` names from `nearest` to `farthest`, which the built program is also tried for.
- At any width, the angle that `locate` prints, with its error or else the default, gives `smoke` a line below all of that pixel and one above it.
- A crossing, whether it fits, and the distance and direction from the closest landmark.
- A card's bearings, angles and distances are compared with geometry in floats. It reads back as a list, and the picture and the printed lines are the same with it as without.
- The built program draws large grids, flat and shaded. Another PNG decoder reads them, and sampled pixels have to have the color of the cell that `locate` names.
- Parsing 16 heights at a time is compared with parsing each alone.
- The count of columns that a hole cut short is compared with the plain march's.
- An edge is on the map as it's typed, where floats can't hold it exactly, and a millimeter past it is off.
- Each option is refused if it's given twice.
- The file formats, labels and messages, that a damaged or edited picture is refused, and that one from an earlier version can still be located.

Tests also try what's proved. They compare the two marches, on grids of up to 2,100 cells that reach the largest blocks, the two ways of shading, and the ridges with those from trying every pair of steps.

## What's checked as it runs
- `locate` checks a checksum of the pixels and the saved view, that no chunk has been added to the PNG, and that each step that it reads is on the map.
- Only the files that `--out` and `--card` name can be written, by the limits in package.stet.
- Indexes and arithmetic that the compiler can't show to be safe.
