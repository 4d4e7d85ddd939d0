# lookout
Draws the full-circle view from a fire lookout, with its landmarks labeled, and turns any pixel of it into a map position and a distance. So when you spot smoke, you can find the ridge that it's rising behind.

## Try it
Build it with `stet build -o tmp/lookout`. This makes up a mountain range, and looks at it:

    cd tmp
    python3 ../demo/make_sample.py
    ./lookout draw heights.asc colors.ppm --at 512015 4411985 --landmarks landmarks.csv -o view.png

It prints a line for each landmark, such as `Bald Peak: labeled at pixel 318 118` or `Sawtooth: hidden by nearer ground`. Open view.png, and ask about a pixel by its x and y from the top left:

    $ ./lookout locate view.png 318 120
    cell      column 627, row 35
    bearing   31.80 degrees
    distance  12900.0 m
    position  518812.7 east, 4422948.6 north

A sky pixel names no cell, but gives the pixel of the skyline below it. The PNG itself remembers the ground behind each pixel, so `locate` needs no other file. Keep the original, since a copy that an editor has saved can't be located.

## Your own ground
- **Heights** are an ESRI ASCII grid in meters, in a projection such as UTM. It can have up to 32,768 cells each way, of 0.1 to 1,000 m.
- **Colors** are a binary PPM with one pixel for each cell.
- **Landmarks** are a CSV with the columns `name`, `east`, `north` and, if you like, `height` above the ground. Give a summit the height of its trees or its mast, or its own shoulder may hide it.

`./lookout draw --help` lists the options for the eye's height and the picture's size. The exit code is 1 for a problem with a file, a position or a pixel, and 2 for a wrong option.

## How it works
Each column marches outward in fixed point, a quarter of a cell at a step, over ground that's blended between the cells' centers. It allows for the Earth's curve and for refraction. Pixels are filled from the bottom up, once each, and blocks of ground that are below the line of sight are skipped. Start reading at src/march.stet.

On four cores, the sample takes under 0.1 s, and a grid of 8,192 by 8,192 about 0.5 s, most of it to read the heights. The largest grid with the largest picture takes 12 s and 9.5 GB.

## What's proved
These hold at each step of the march, for any run that doesn't panic. Ground between two steps isn't looked at.
- Each ground pixel remembers the nearest point at which its line of sight meets the ground. A pixel is sky only if its line doesn't meet the ground before the map ends or a hole stops it.
- Skipping blocks finds the same step as trying every one.
- A landmark is judged to be seen only if the line that's aimed at it passes over known ground at every nearer step. Aiming that line, and labeling those that are seen, are only tested.

## What's tested
- Turning meters and degrees into lines of sight, and points back into positions, distances and bearings, is compared with geometry in floats on generated terrain. So is each landmark's verdict.
- With `--flat`, a ground pixel has exactly the color of the cell that `locate` names. That's also checked on the built program, with large grids and another PNG decoder.
- The file formats, shading, labels and messages, that a damaged picture is refused, and that an input is never overwritten.

Indexes and arithmetic that the compiler can't show to be safe are checked at run time.
