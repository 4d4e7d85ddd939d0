# lookout
This command helps a fire lookout find the fire under a smoke. `draw` makes a full-circle picture of the view from a grid of heights, and labels its landmarks. `locate` turns any pixel of that picture into a place on the map. `smoke` says which ridge the smoke is rising behind, and how near and how far the fire can be.

## From a grid to a fire
Start in the project's folder. These commands build the program, make up a mountain range, and draw the view from a lookout in it:

    stet build -o tmp/lookout
    cd tmp
    python3 ../demo/make_sample.py
    ./lookout draw heights.asc colors.ppm --at 512015 4411985 --landmarks landmarks.csv -o view.png

`draw` prints a line for each landmark, such as `Bald Peak: labeled at pixel 318 118` or `Sawtooth: hidden by nearer ground`.

Open view.png, and suppose that smoke is rising from behind Elk Knob. Find the pixel where its lowest part would be, and give that pixel's x and y from the top left:

    $ ./lookout locate view.png 1333 171
    cell      column 504, row 498
    bearing   133.30 degrees
    angle     -2.65 degrees
    distance  4275.0 m
    position  515126.2 east, 4409053.1 north

That position is only the ground in front of the smoke. Give the bearing and the angle to `smoke`, with the same `--at` and `--eye` that drew the picture. A sky pixel or a fire finder's sighting does as well. If `locate` also prints an `error`, as it does in a picture under 1,800 wide, give that as `--error`.

    $ ./lookout smoke heights.asc --at 512015 4411985 --bearing 133.30 --angle -2.65 --landmarks landmarks.csv
    nearest   4072.5 m at 514978.9 east, 4409192.0 north
    farthest  8715.0 m at 518357.5 east, 4406008.1 north
    ridge     4342.5 m at 515175.4 east, 4409006.8 north, hides to 8587.5 m, 13 m SE of Elk Knob

So the fire is from 4.1 to 8.7 km away, and Elk Knob hides nearly all of that ground. This allows for the angle being 0.2 degrees out, which `--error` changes. If a line ends in `or beyond`, the fire can also be past the ground that the grid knows.

**The bearing is taken as exact.** On the sample, a bearing that's half a degree out loses about one fire in six, with no warning. So make `--error` at least as much as the bearing may be out. That brings back nearly all of them, but isn't a guarantee.

**Every bearing is clockwise from the grid's north.** In UTM, that can be 2 degrees or more from true north.

Now the lookout on Mount Ida reports the same smoke at 240 degrees. Add its position and its bearing:

    $ ./lookout smoke heights.asc --at 512015 4411985 --bearing 133.30 --angle -2.65 --landmarks landmarks.csv --cross 522275 4412015 240
    nearest   4072.5 m at 514978.9 east, 4409192.0 north
    farthest  8715.0 m at 518357.5 east, 4406008.1 north
    ridge     4342.5 m at 515175.4 east, 4409006.8 north, hides to 8587.5 m, 13 m SE of Elk Knob
    crossing  5328.8 m at 515893.1 east, 4408330.4 north, fits, 999 m SE of Elk Knob

The crossing is where to send the crew. If the two sightings disagree, that line says how much `too near` or `too far` it is. It says `none` if the bearings don't cross ahead of both lookouts, or are less than 5 degrees from parallel. For a third lookout's report, run `smoke` again.

## Your own ground
- The heights are an ESRI ASCII grid in meters, in a projection such as UTM.
- The colors are a binary PPM with one pixel for each cell.
- The landmarks are a CSV with the columns `name`, `east`, `north` and, if you like, `height` above the ground. Give a summit the height of its trees or its mast, or its own shoulder may hide it.

Each command lists its options with `--help`. The exit code is 1 for a problem with a file, a position or a pixel, and 2 for a wrong option.

To check a fire finder against known bearings, add `--card card.csv` to a `draw` that has `--landmarks`. The card has a line for each labeled landmark, with the bearing, angle and distance of its top. It can also serve as `--landmarks`. The sample's card begins like this:

    name,east,north,height,bearing,angle,distance
    Bald Peak,518825.0,4422965.0,10.0,31.81,2.62,12920.4

## Limits
- **The grid** can have up to 32,768 cells each way, of 0.1 to 1,000 m. Its heights are rounded to a centimeter, and have to be within 12 km of 0.
- **A cell with no height ends the view,** so a lake that's stored that way cuts off the far shore. `draw` warns of this, but `locate` calls all that's beyond it sky. A lookout can't stand in or beside such a cell, and a landmark there or behind it isn't labeled. That can include the very center of the next cell.
- **A sharp crest can be drawn too low.** Pixels, ridges and `farthest` look at the ground only at *steps*, a quarter of a cell apart. That costs under a tenth of a pixel on the sample, but 8 pixels for a 30 m crest that's two 100 m cells away. Labels and `nearest` look between the steps too, at every 1/4096 of a cell, so a landmark can be called hidden where the picture shows its ground.
- **The Earth's curve is rounded,** and is lost on cells of about 0.25 m or less. On any cells, a landmark's top can be misjudged by about 0.3 m at 8,000 cells away, and 10 m across the largest grid. So one that's nearly hidden can be wrongly labeled or left out.
- **With `--eye 0` on a slope,** rounding can make `nearest` the lookout when the line really clears the ground.
- **Keep the original picture.** It holds all that `locate` needs, but a copy that an editor has saved can't be located. If it gives no angle, draw it again, since it's from an old version. Those versions can't read a new picture.
- **The picture and the card replace their files without asking.** `draw` refuses to write over an input, or to put the card where the picture or standard output goes. That doesn't protect a file that's piped in, or cover a link that's changed while it runs.
- **Time and memory grow with the grid.** On four cores with AVX-512, a grid of 8,000 by 8,000 takes about 0.1 s and 180 MB to draw, or 0.6 s and 260 MB at the greatest width. The largest grid and picture take about 5 s and 5.5 GB with most of the map in view. `smoke` takes about 1 s and 2.3 GB on that grid, and can take 19 s for a line that skims a slope all the way. An input that's piped in is held in memory whole.

## What's proved
The compiler proves these rules for any run that doesn't panic. They're about the program's own numbers. Reading the files, turning meters and degrees into lines of sight, and writing the answers are only tested.

- **The map.** Every position that the grid covers is on the map, edges included. Storing a height in two bytes doesn't change it.
- **The nearest ground.** Each ground pixel shows the nearest step at which its line of sight meets the ground. A pixel is sky only if its line meets none before the map ends or a cell has no height. Skipping blocks of low ground never changes that.
- **The cell that paints a pixel** is the one that `locate` finds for it. The pixel has that cell's color, shaded unless you give `--flat`, and a pixel with no cell has the sky's. Only a label's pole ever covers the view. Saving this record in the PNG, and finding a pixel's place in it again, are only tested.
- **Labels.** A landmark is labeled only if the line from the eye to its top passes over known ground all the way. Ground within 1/64 of a cell of the lookout, or an eighth of a cell of the landmark, doesn't count. One on known ground whose line is clear is always labeled, if it's over a centimeter from the lookout and in the picture with a millimeter to spare. A label's column, its distance and how it's drawn are only tested.
- **Where the fire can be.** With an exact bearing, the fire is never left out. If smoke rising from a place would first appear less than the error from the angle, that place lies from `nearest` to `farthest`, or past a `farthest` that says `or beyond`. Each of those two is at the step that NOTES.md describes.
- **Ridges.** `smoke` finds every ridge from `nearest` up to `farthest`, and no other. Each is in view, all that it's said to hide is hidden, and the step after that is in view or unknown.
- **The card** has one line for each labeled landmark, and no other. If `draw` succeeds, it has saved the card for that same picture. What a line says, and the lines' order, are only tested.
- **Files.** `draw` saves only the picture and the card, after checking that neither is an input, and that the card is neither the picture nor standard output. `smoke` writes no file.

## What's only tested
- Positions, distances, bearings and angles are compared with geometry in floats, on generated terrain. So are the landmarks' verdicts, `nearest` and `farthest`.
- Tests check that the angle and error from `locate` cover the whole pixel, at any width. At the default width, they check that `smoke` follows the pixel's own bearing, so that its answer includes that pixel's ground.
- Crossings, directions from a landmark, the count of columns that are cut short, the file formats, the options and the messages are tested by their cases.
- The built program draws large grids, and another PNG decoder checks sampled pixels against `locate`.
- Pictures from earlier versions are located, and damaged or edited ones are refused.

Some things are checked on every run instead. `locate` verifies the picture's checksum and that each step is on the map. Only the files that `--out` and `--card` name can be written. Any index or arithmetic that the compiler can't show to be safe is checked too.

## For programmers
NOTES.md has the exact rules. To check a change, run `stet prove --thorough` and then `stet test --thorough --scripts`. The prover lists a few functions as assumed to return. The code makes those calls itself, so that only leaves out runs that panic.

- Start at src/march.stet, which marches one column outward in fixed point. src/bundle.stet gives the same answers for 16 columns at a time. Likewise src/shading.stet colors one pixel, and src/scenery.stet colors 16. The fast ones are checked against the plain ones, so keep them apart.
- src/station.stet places the lookout, src/camera.stet gives each pixel its line of sight, and src/aim.stet gives each landmark one, which src/ticks.stet follows between the steps.
- The three commands start from src/main.stet, and go on in src/drawing.stet, src/locating.stet and src/smoke.stet. Their tests are in src/commands, and the longer lemmas are in src/proofs.
