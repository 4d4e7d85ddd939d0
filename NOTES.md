# Notes

## Open questions
- **May a pixel miss a crest that's between two steps?** Today it can, and then shows a farther ridge or the sky. On the sample that's about 1 ground pixel in 1,500, each within a tenth of a pixel of the crest, but one names ground 4 km too far. A sharp crest near the lookout loses more: one that's 30 m high and two 100 m cells away is drawn 8 pixels too low. Labels don't miss it, so a landmark can be called hidden where the picture shows its ground. The alternative is to march every column as a landmark's line is followed, which would be much slower and would change what a picture saves.
- **Is the Earth's curve exact enough on cells of a meter or less?** It's rounded to the march's fixed point, and is lost on cells of about 0.25 m or less. Across the widest such grid, that can label a landmark that's 1.4 m too low, or hide one that's 2.4 m clear. The alternative is wider numbers in the march.
- **Must an input survive if `--out` becomes a link to it while `draw` runs?** Today it's overwritten, since the files are compared once, at the start. The alternative is never to save through a link.
- **Which files does it read?** SPEC.md names no formats. Heights are an ESRI ASCII grid in meters, and colors a binary PPM, since every GIS can export both.
- **What lies in a cell with no height?** It could hide anything, so the view ends there, as it does at the map's edge. A lake that's stored as "no data" therefore cuts off the far shore.
- **Does a rounded summit clear its own shoulder?** Only if it really does. The rule allows only for the eighth of a cell that it stands on, so such a landmark needs a height, as of a mast or of its trees.

## Rules that must always hold
1. A pixel shows the nearest ground on its line of sight. Ground never shows through a nearer ridge, apart from the first open question.
2. Every ground pixel names the cell that painted it, and sky pixels name none.
3. The position, distance and bearing that I'm given for a pixel are those of the ground that I see there.
4. A landmark is labeled only if it clears the nearer terrain.
5. Skipping blocks of low ground never changes the picture.
6. A picture that's been damaged or edited never gives me a wrong position.
7. Drawing never overwrites an input, apart from the third open question.

## Other rules
- Bearings are clockwise from the grid's north, and the middle of column 0 is due north. Distances are across the map. Cells count from 0 at the north-west corner.
- A pixel's position is the first step that reaches its line of sight, so it can be up to a quarter of a cell beyond where the line really lands, or farther if the line only cuts a crest between two steps. Ground that only touches a line stops it.
- A hole is a cell with the grid's `NODATA_value`, which is -9999 if it gives none, or `nan`. The ground is unknown as far as the centers of the cells around it. What's beyond a hole or the map's edge is sky, and `draw` says how many columns a hole cut short.
- Heights are rounded to a centimeter, and have to be within 12 km of 0.
- A landmark has to clear all of the ground on the way to it, between the march's steps too, apart from what's within an eighth of a cell of it or 1/64 of a cell of the lookout. It isn't labeled if it's off the map, on or behind a hole, or above or below the picture.
- A list of landmarks may have other columns, which are ignored. But if it has no `height`, it's refused for a heading that begins with that word in any case, such as `Height (m)`.
- Labels go in a band above the view, which moves the view down, and the compass goes below it. `locate` takes the picture's own pixels, and refuses one in either band. Under a label's pole, it names the ground that the pole covers.
- Labels are in capitals without accents. A character that the font lacks is a question mark, and a name that's wider than the picture is cut off.
- The landmarks' lines always go to standard output, so with `-o /dev/stdout` they follow the end of the PNG.
- A grid, a PPM or a picture is read in pieces, so it's refused if its size or its time changes meanwhile. Saving a new file over it, as `draw` does, is harmless.
- A picture that has had anything added, even a caption, can't be located, since metadata can have a viewer turn or mirror it.
- `locate` reads the pictures of every earlier version, but an earlier version can't locate in a new picture.
