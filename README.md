# lookout
Draws the full-circle view from a fire lookout, with its landmarks labeled, and turns any pixel of it into a map position and a distance. So when you spot smoke, you can find the ridge that it's rising behind.

## Try it
Build it with `stet build -o tmp/lookout`. This makes up a mountain range, and looks at it:

    cd tmp
    python3 ../demo/make_sample.py
    ./lookout draw heights.asc colors.ppm --at 512015 4411985 --landmarks landmarks.csv -o view.png

It prints a line for each landmark, such as `Bald Peak: labeled at pixel 318 118` or `Sawtooth: hidden by nearer ground`. Open view.png, and ask about a pixel by its x and y from the top left:

    $ ./lookout locate view.png 318 120
    cell      column 627, row 35
    bearing   31.80 degrees
    distance  12900.0 m
    position  518812.7 east, 4422948.6 north

A sky pixel names no cell, but gives the pixel of the skyline below it. The PNG itself remembers the ground behind each pixel, so `locate` needs no other file. Keep the original, since a copy that an editor has saved can't be located.

## Your own ground
- **Heights** are an ESRI ASCII grid in meters, in a projection such as UTM. It can have up to 32,768 cells each way, of 0.1 to 1,000 m.
- **Colors** are a binary PPM with one pixel for each cell.
- **Landmarks** are a CSV with the columns `name`, `east`, `north` and, if you like, `height` above the ground. Give a summit the height of its trees or its mast, or its own shoulder may hide it.

`./lookout draw --help` lists the options for the eye's height and the picture's size. The exit code is 1 for a problem with a file, a position or a pixel, and 2 for a wrong option.

## How it works
Each column marches outward in fixed point, a quarter of a cell at a step, over ground that's blended between the cells' centers. It allows for the Earth's curve and for refraction. Pixels are filled from the bottom up, once each, and blocks of ground that are below the line of sight are skipped. Start reading at src/march.stet, which does that plainly for one column. `draw` uses src/sweep.stet, which gives the same answers for 16 columns at a time.

The heights are parsed as they're read, and kept in about two bytes each. Only the colors that are in view are read. The picture is painted, compressed and saved in bands, so it's never all in memory.

These are the times on four cores with AVX-512, for a grid of 8,000 by 8,000 with 500 landmarks:

| Width | `draw` | Its memory | `locate` | The PNG |
|---|---|---|---|---|
| 3,600 | 0.13 s | 160 MB | 3 ms | 2 MB |
| 14,400 | 0.23 s | 180 MB | 5 ms | 19 MB |
| 36,000 | 0.61 s | 210 MB | 9 ms | 72 MB |

The sample takes 0.03 s. The largest grid with the largest picture takes about 3 s and 2.6 GB. An input that comes through a pipe is held in memory whole.

## What's proved
These hold at each step of the march, for any run that doesn't panic. Ground between two steps isn't looked at. They're about the heights as they're kept in memory, and reading those from the file is only tested.
- In the plain march, each ground pixel gets the nearest point at which its line of sight meets the ground. A pixel is sky only if its line doesn't meet the ground before the map ends or a hole stops it. That the faster march in `draw` gives the same pixels is only tested.
- In the plain march, and for a landmark, skipping blocks finds the same step as trying every one. The faster march's skipping is only tested.
- A landmark is judged to be seen only if the line that's aimed at it passes over known ground at every nearer step. Aiming that line, and labeling those that are seen, are only tested.

## What's tested
- The faster march is compared with the plain one on generated terrain, and on ground that only just touches a line of sight.
- Turning meters and degrees into lines of sight, and points back into positions, distances and bearings, is compared with geometry in floats on generated terrain. So is each landmark's verdict.
- With `--flat`, a ground pixel has exactly the color of the cell that `locate` names. That's also checked on the built program, with large grids and another PNG decoder.
- Shading 16 pixels at a time is compared with shading each alone, and parsing 16 heights at a time with parsing each alone.
- The file formats, labels and messages, that a damaged picture is refused, that one from an earlier version can still be located, and that an input is never overwritten.

Indexes and arithmetic that the compiler can't show to be safe are checked at run time.
