# Notes

## Open questions
- **Which files does it read?** SPEC.md names no formats. Heights are an ESRI ASCII grid in meters, and colors a binary PPM, since every GIS can export both.
- **What lies in a cell with no height?** It could hide anything, so the view ends there, as it does at the map's edge. A lake that's stored as "no data" therefore cuts off the far shore.
- **Does a rounded summit clear its own shoulder?** Only if it really does. The rule has no allowance, so such a landmark needs a height, as of a mast or of its trees.

## Rules that must always hold
1. A pixel shows the nearest ground on its line of sight. Ground never shows through a nearer ridge.
2. Every ground pixel names the cell that painted it, and sky pixels name none.
3. The position, distance and bearing that I'm given for a pixel are those of the ground that I see there.
4. A landmark is labeled only if it clears the nearer terrain.
5. Skipping blocks of low ground never changes the picture.
6. A damaged file is refused, and never gives a wrong position. Drawing never overwrites an input.

## Other rules
