# Notes

## Open questions
- Should a step that's exactly on the north or west edge count, for a lookout on the opposite edge? It does for any other lookout. But one on the south or east edge stands a hair inside the map, so from `--at 0 0` on a 300 m map, looking due north, the last known step is at 275 m and not 300, just as it is due east.

## Rules that must always hold
1. A pixel shows the nearest ground on its line of sight. Ground never shows through a nearer ridge. The limit is that ground is looked at only every quarter of a cell, so a line that cuts a crest between two of those steps goes on to the ground or the sky behind it.
2. Every ground pixel names the cell that painted it, and sky pixels name none.
3. The position, distance and bearing that I'm given for a pixel are those of the ground that I see there.
4. A landmark is labeled only if it clears the nearer terrain.
5. Skipping blocks of low ground never changes the picture.
6. A picture that's been damaged or edited never gives me a wrong position.
7. Drawing never overwrites an input. The limit is that the files are compared once, at the start, so an input is overwritten if `--out` or `--card` is made a link to it while `draw` runs. A list that's piped in isn't protected.
8. With an exact bearing, the fire is never left out, whether it or the crest that hides it is at a step or between two: all ground from which rising smoke would first show less than the error from the angle lies from `nearest` to `farthest`, or past a `farthest` that says "or beyond".
9. Every ridge that `smoke` gives is in view, and all that it's said to hide is hidden.
10. At the default width and error, the ground that `locate` names lies from `nearest` to `farthest` for the bearing and angle that it prints.
11. The card has every landmark that's labeled, and no other.
12. When `draw` succeeds, its picture and its printed lines are the same with a card as without.
13. Nothing that I give on the command line is silently replaced by something later.

## Other rules
- Bearings are clockwise from the grid's north, and the middle of column 0 is due north. Distances are across the map. Cells count from 0 at the north-west corner.
- A pixel's position is the first step that reaches its line of sight, so it can be up to a quarter of a cell beyond where the line really lands, or farther if the line only cuts a crest between two steps. Ground that only touches a line stops it.
- A crest that's between two steps is drawn too low: by under a tenth of a pixel on the sample, but by 8 pixels if it's sharp, 30 m high and two 100 m cells away. Labels don't miss it, so a landmark can be called hidden where the picture shows its ground.
- A hole is a cell with the grid's `NODATA_value`, which is -9999 if it gives none, or `nan`. The ground is unknown as far as the centers of the cells around it. What's beyond a hole or the map's edge is sky, so a lake that's stored as "no data" cuts off the far shore. `draw` says how many columns a hole cut short.
- An option that's given twice, in either spelling and even with the same value, is a wrong option. The message gives its long name, and nothing is written.
- A lookout or a landmark that's on any edge or corner of the map, to within a micrometer, is on the map. But a step that's exactly on the south or east edge is off it, unless the line runs along that edge.
- Heights are rounded to a centimeter, and have to be within 12 km of 0.
- A landmark has to clear all of the ground on the way to it, between the march's steps too, apart from what's within an eighth of a cell of it or 1/64 of a cell of the lookout. It isn't labeled if it's off the map, on or behind a hole, or above or below the picture. However close it is, it's judged like any other, unless it's within a centimeter of the lookout, across the map. Then it's called `above or below the picture`.
- A list of landmarks may have other columns, which are ignored. But if it has no `height`, it's refused for a heading that begins with that word in any case, such as `Height (m)`.
- Labels go in a band above the view, which moves the view down, and the compass goes below it. `locate` takes the picture's own pixels, and refuses one in either band. Under a label's pole, it names the ground that the pole covers.
- Labels are in capitals without accents. A character that the font lacks is a question mark, and a name that's wider than the picture is cut off.
- The landmarks' lines always go to standard output, so with `-o /dev/stdout` they follow the end of the PNG.
- A grid, a PPM or a picture is read in pieces, so it's refused if its size or its time changes meanwhile. Saving a new file over it, as `draw` does, is harmless.
- A picture that has had anything added, even a caption, can't be located, since metadata can have a viewer turn or mirror it.
- `locate` gives the angle of the middle of the pixel, sky or ground. In a picture under 1,800 wide, it follows that with the error to give `smoke`, which is 360 over the width, rounded up to a hundredth. It reads the pictures of every earlier version, but gives no angle or error for one that was drawn before there were angles. An earlier version can't locate in a new picture.

### The card
- `--card` is a wrong option without `--landmarks`. It replaces what's at its file without asking, but is refused, with exit code 1, if that's an input (rule 7), the picture or standard output (rule 12).
- The card is saved after the picture and before the lines are printed, whole or not at all. If it can't be saved, the new picture stays, nothing is printed and the exit code is 1. If the picture can't be, the old card stays.
- It has the heading `name,east,north,height,bearing,angle,distance`, and a line for each labeled landmark. Lines are in order of the bearing as written, and in the list's order on a tie. Each ends in a line feed.
- A name is as in the list, less the spaces around it, and is quoted only if it has a comma, a quote, a line feed or a carriage return. `east`, `north` and `height` are the list's, with a height of 0 where it gives none.
- `bearing`, `angle` and `distance` are those of the landmark's top, with the picture's curve.
- Meters have one decimal, and degrees two. A bearing that rounds to 360.00 is 0.00, and nothing that rounds to zero has a minus sign. A distance that's within a micrometer of a half rounds up.
- A card serves as `--landmarks`. Its positions and heights are rounded, so a landmark that was only just in view may not be when it's drawn from the card.

### Smoke
- `--angle` is from -45 to 45, `--error` from 0 to 5, and a bearing from 0 to 360. Anything else is a wrong option. The grid, `--at`, `--eye` and the landmarks are read and refused as for `draw`. No file is written.
- The steps and the curve are a pixel's. `nearest` is the last step short of where the line of sight at the angle minus the error first meets the ground, between the steps too, and may be the lookout. Unknown ground between two known steps counts as met. `farthest` is the first step that reaches the line at the angle plus the error.
- A line that meets nothing up to the last known step gives that step, or the lookout if there's none, and adds `or beyond the map` or `or beyond cells with no height`.
- With `--eye 0`, the very point that the eye is on doesn't count as met, but all other ground does, however close.
- A step is hidden if a nearer step reaches the line from the eye to its ground. A ridge is a step that isn't hidden, followed by four or more in a row that are, and it hides to the last of that run. Each ridge from `nearest` up to but not including `farthest` is given, nearest first.
- The second lookout and the crossing may be off the map. That lookout's coordinates only have to be within 1e300 of 0, beyond which the arithmetic overflows.
- A crossing is `too near` if it's short of `nearest`, and `too far` if it's past a `farthest` that has no "or beyond". That's in whole meters, and 0 fits. It's `none` if the bearings are less than 5 degrees from parallel, or don't cross ahead of both lookouts. A crossing at a lookout isn't ahead of it.
- With `--landmarks`, each ridge and each crossing that has a place is given from the closest landmark, whether or not that's in view or on the map. Closeness is judged before rounding, and a tie goes to the first listed. It's in whole meters and the closest of eight compass points, which is N whenever it says 0 m. An empty list adds nothing.
- For a crossing and for the closest landmark, lengths that are within a micrometer count as equal. Half a meter rounds up.
