# Notes

## Rules that must always hold
1. A pixel shows the nearest ground on its line of sight, looking at each step of a quarter of a cell. Skipping blocks of low ground never changes the picture.
2. Every ground pixel names the cell that painted it, with the position, distance and bearing of that ground. Sky pixels name none.
3. A landmark is labeled only if it clears the nearer terrain, between the steps too.
4. A picture from any earlier version can be located, and one that's been damaged or edited never gives a wrong position.
5. Drawing never overwrites an input, within the limits that README.md gives.
6. With an exact bearing, the fire is never left out, whether it or the crest that hides it is at a step or between two. All ground from which rising smoke would first show less than the error from the angle lies from `nearest` to `farthest`, or past a `farthest` that says "or beyond". At the default width and error, so does the ground that `locate` names, for the bearing and angle that it prints.
7. Every ridge that `smoke` gives is in view, and all that it's said to hide is hidden.
8. The card has every landmark that's labeled, and no other. When `draw` succeeds, asking for a card changes neither the picture nor the printed lines.
9. Nothing on the command line is silently replaced. An option that's given twice, in either spelling and even with the same value, is refused by its long name, and nothing is written.

## Other rules

### The ground
- Distances are across the map. Cells count from 0 at the north-west corner. Ground that only touches a line of sight stops it.
- A hole is a cell with the grid's `NODATA_value`, which is -9999 if it gives none, or `nan`. The ground is unknown as far as the centers of the cells around it.
- A lookout or a landmark within a micrometer of an edge is on the map. A step that's exactly on the south or east edge is off it, unless the line runs along that edge. From the south or east edge, so is a step that's exactly on the opposite edge.
- A grid, a PPM or a picture is refused if its size or its time changes while it's read. Saving a new file over it, as `draw` does, is harmless.

### The picture
- The middle of column 0 is due north. A pixel's position is the first step that reaches its line of sight, so it can be up to a quarter of a cell beyond where the line lands.
- Labels go in a band above the view, which moves the view down, and the compass goes below it. `locate` takes the picture's own pixels, and refuses one in either band. Under a label's pole, it names the ground that the pole covers.
- `locate` gives the angle of the middle of the pixel, sky or ground. Its `error` is 360 over the width, rounded up to a hundredth. A picture that has no angles has no error either.
- Adding anything to a picture, even a caption, counts as editing it, since metadata can have a viewer turn or mirror it.

### Landmarks
- A list may have other columns, which are ignored. But if it has no `height`, it's refused for a heading that begins with that word in any case, such as `Height (m)`.
- A landmark within a centimeter of the lookout is called `above or below the picture`.
- Labels are in capitals without accents. A character that the font lacks is a question mark, and a name that's wider than the picture is cut off.
- With `-o /dev/stdout`, the landmarks' lines follow the end of the PNG.

### The card
- It's saved after the picture and before the lines are printed, whole or not at all. If it can't be saved, the new picture stays, nothing is printed and the exit code is 1. If the picture can't be, the old card stays.
- Lines are in order of the bearing as written, and in the list's order on a tie. Each ends in a line feed.
- A name is as in the list, less the spaces around it, and is quoted only if it has a comma, a quote, a line feed or a carriage return. `east`, `north` and `height` are the list's, with a height of 0 where it gives none. The angle allows for the Earth's curve, as the picture does.
- Meters have one decimal, and degrees two. A bearing that rounds to 360.00 is 0.00, and nothing that rounds to zero has a minus sign. A distance that's within a micrometer of a half rounds up.
- Because of that rounding, a landmark that was only just in view may not be when it's drawn from the card.

### Smoke
- `--angle` is from -45 to 45, `--error` from 0 to 5, and a bearing from 0 to 360. The second lookout and the crossing may be off the map, so long as that lookout's coordinates are within 1e300 of 0.
- `nearest` is the last step short of where the line of sight at the angle minus the error first meets the ground, between the steps too, and may be the lookout. Unknown ground between two known steps counts as met. With `--eye 0`, the very point that the eye is on doesn't, but all other ground does, however close.
- `farthest` is the first step that reaches the line at the angle plus the error.
- A line that meets nothing up to the last known step gives that step, or the lookout if there's none, and adds `or beyond the map` or `or beyond cells with no height`.
- A step is hidden if a nearer step reaches the line from the eye to its ground. A ridge is a step that isn't hidden, followed by four or more in a row that are, and it hides to the last of that run. Each ridge from `nearest` up to but not including `farthest` is given, nearest first.
- A crossing is `too near` if it's short of `nearest`, and `too far` if it's past a `farthest` that has no "or beyond". That's in whole meters, and 0 fits. A crossing at a lookout isn't ahead of it.
- With `--landmarks`, each ridge and each crossing that has a place is given from the closest landmark, whether or not that's in view or on the map. Closeness is judged before rounding, and a tie goes to the first listed. It's in whole meters and the closest of eight compass points, which is N whenever it says 0 m. An empty list adds nothing.
- For a crossing and for the closest landmark, lengths that are within a micrometer count as equal. Half a meter rounds up.
