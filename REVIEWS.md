# Reviews

## 2027-01-07, of commit 3711534
One small bug, and four gaps for the owner to decide. The first gap matters more than the bug.

### Bug: a landmark close to the lookout is called "above or below the picture" when it's in the picture
    printf 'ncols 3 nrows 1 xllcorner 0 yllcorner 0 cellsize 1000\n0 0 0\n' > h.asc
    printf 'P6 3 1 255\n5z55z55z5' > c.ppm
    printf 'name,east,north,height\nMast,620,500,10\nBarn,630,500,10\n' > l.csv
    lookout draw h.asc c.ppm --at 500 500 --landmarks l.csv -o v.png --card card.csv

- **The right answer:** both are labeled, and both are on the card. Mast is 120 m away over level ground, at -2.39 degrees, and the picture reaches from -20 to 10. None of NOTES.md's reasons for leaving a landmark out applies, and README.md said that one on known ground and in the picture is labeled unless its line is stopped.
- **What it did:** it printed `Mast: above or below the picture` and `Barn: labeled at pixel 900 145`, and left Mast off the card.

That happens within an eighth of a cell of the lookout, so it's rare on fine grids. On 90 m cells, it happened to a mast that's 10 m away and level with the eye.

### For the owner to decide
1. **Should `smoke` allow for ground between its steps?** It looks only at the steps, as its ticket asked, so a true sighting can leave the fire out by kilometers, with no warning. A sharp crest near the lookout can be more than the 0.2 degrees of error above the steps beside it. On the sample, take a fire at 513721 4408267, which is 4,550 m from a hilltop at 509255 4409135. Its smoke clears a crest 183 m away at 5.30 degrees, and `draw`'s own labels agree. But this says that it's 15,015 m away or beyond the map, and calls the correct crossing `10465 m too near`:

       lookout smoke heights.asc --at 509255 4409135 --bearing 101 --angle 5.3 --cross 513721 4402000 0

   With exact sightings of random fires on the sample, `nearest` was more than a step past the fire for 0 of 1,000 from the sample's own lookout, 3 of 2,000 from other hilltops, and 22 of 2,000 from anywhere. A fire in plain view can also be up to a step short of `nearest`: on 1,000 m cells, a correct crossing was `210 m too near`.
2. **Should `locate` say when its "sky" is really unknown ground?** On 100 m cells of `0 0 0 -9999 0 0 100 0`, from 50 50, pixel 900 60 points at the 100 m hill. It gives `none (sky)`, and the hole's edge as the skyline. `draw` warns once and `smoke` says `or beyond cells with no height`, but someone who has only the picture isn't told.
3. **Is the Earth's curve exact enough on the widest grids?** It's rounded on cells of any size, and a landmark can be out by more than the 2.4 m that README.md gave. On a row of 32,768 cells with a ridge at cell 1,000, a mast at the far end was labeled though 4.4 m too low on 0.25 m cells, and 4.3 m too low on 3 m cells. On 2 m cells it was hidden though 3.5 m clear.
4. **Is it all right that an input can be lost in these two ways?** A link from `--card` to the list, made while `draw` ran, replaced the list, as rule 7 warns. So does `cat l.csv | lookout draw … --landmarks /dev/stdin --card l.csv`, which rule 7 doesn't mention. Each loses the landmarks that are out of view.

### What I tried, and found nothing else in
- About 5,500 random grids, with 43,000 pixels located and 16,000 sightings. Another decoder unpacked each picture. For about two grids in five, the answers and the cards were compared with geometry of my own. The grids had 1 to 32,768 cells a side, cells of 0.1 to 1,000 m, holes, cliffs, ten ways of writing numbers, lookouts on edges and the limits of the options. Also 1,500 crossings, with their closest landmarks.
- About 50 odd lists, with byte-order marks, line endings, quotes, ragged rows and repeated headings. Each card was read back.
- 3,000 pictures that were cut short or had a bit flipped. None gave a wrong position. A grid that's cut within its very last number is read with that shorter number.
- Pipes in and out, `draw` into `locate`, a full disk, a closed output, eight `draw`s to one file at once, an interrupted `draw`, and a grid that's touched or replaced while it's read. A named pipe as an output is refused, with a clear message.
- The largest grid and picture. With most of the map in view that took 4.5 s and 5.4 GB, where README.md gives 3 s and 2.6 GB. 100,000 landmarks that are nearly all in view took 12 s.
- The sample on one core, and without AVX-512. The picture is the same.

## 2027-01-07, of commit 51659be
A second review of the same code, looking where the first didn't. I found no new bug, and three more gaps for the owner to decide. The first two can send a crew to the wrong place.

### For the owner to decide
1. **Should `smoke` allow for an error in the bearing, or for a narrow picture's large pixels?** README.md says that the bearing is taken as exact, and rule 10 is only for the default width. Neither says what that costs: the fire can be left out by kilometers, with no warning. On the sample, smoke from a fire at 518552 4417980, 8,870 m away, first shows at bearing 47.48 and angle -0.49. With those, the crossing below `fits`. With the bearing a quarter of a degree out, `nearest` is `16192.5 m … or beyond the map`, and the crossing is `7359 m too near`:

       lookout smoke heights.asc --at 512015 4411985 --bearing 47.73 --angle -0.49 --cross 518552 4410000 0

   Following README.md with a picture drawn at `--width 720` does the same. That smoke is in pixel 95 20, for which `locate` gives 47.50 and -0.25, and the crossing is then `7386 m too near`. From the pixel below, it's `571 m too far`. Of 1,000 random fires seen from the sample's own lookout, these were left out at the default `--error`:

   | The sighting | By over 100 m | By over 1 km |
   |---|---|---|
   | Exact, or with the bearing 0.1 degrees out | 0 | 0 |
   | The bearing 0.25 degrees out | 22 | 10 |
   | The bearing 0.5 degrees out | 156 | 86 |
   | The bearing 1 degree out | 385 | 222 |
   | A pixel at a width of 3,600 or 1,800 | 0 | 0 |
   | A pixel at a width of 1,200 | 8 | 5 |
   | A pixel at a width of 720 | 145 | 83 |
   | A pixel at a width of 360 | 484 | 276 |

   A larger `--error` helps: 0.5 brought the 156 down to 3 and the 145 to 0, and 1 brought the 484 to 0. But nothing tells a user to raise it. README.md also says that a fire finder's sighting does as well, and doesn't say that its bearing has to be from the grid's north. Only `--help` and NOTES.md do, and in UTM that can be 2 degrees from true north.
2. **Should an option that's given twice be refused?** The last one wins, with no message. Someone who has reports from two other lookouts could well write this, which prints one crossing, and that `fits`. The first report is dropped, though alone it's `1898 m too far`:

       lookout smoke heights.asc --at 512015 4411985 --bearing 133.30 --angle -2.65 --cross 506045 4414295 125 --cross 522275 4412015 240

   Likewise `--landmarks a.csv --landmarks b.csv` labels only those in b.csv. With `--card a.csv` too, a.csv is replaced, since it no longer counts as an input.
3. **Should a place that's exactly on a boundary be treated the same on every side?** A landmark or a lookout at the center of a cell is `in or beside a cell with no height` if the hole is to its east or south, and is fine if it's to the west or north. On 100 m cells of `0 0 0 0 -9999`, from 250 50, a landmark at 350 50 is left out, but its mirror image is labeled. The sample's own landmarks are at centers, so that's an ordinary place to be. Also, the map's west and north edges are on it, and its east and south edges aren't. So on a grid whose corner is 0 0, `--at 0 0` is `off the map, which covers 0.0 to 300.0 east, and 0.0 to 100.0 north`.

### What I tried, and found nothing else in
- Five earlier versions, built from this history, drew 30 pictures. For 1,200 pixels, today's `locate` answered just as the version that drew it did.
- 400 random grids, each also turned, mirrored, and moved to negative coordinates and other heights. The verdicts and `smoke`'s distances were the same, and the pictures agreed in at least 99.5% of their pixels. Each label's name, distance and pole, and the compass's ticks, were read back from the pixels. `locate` can print `-0.0 east`.
- Labels in several alphabets. A name in Cyrillic, Greek or Chinese is all question marks, as NOTES.md allows.
- Two more of the gaps that README.md and NOTES.md name. Of 414 summits on the sample that are labeled with a 10 m mast, 396 are with none. Drawing from a card lost 2 of its 5,444 landmarks.
- Outputs named through `..`, a trailing slash, /dev/fd, a loop of links, 255 bytes or bytes that aren't UTF-8. None replaced an input. Also closed and redirected standard streams, and a PPM that's cut short while `draw` runs.
- Inputs chosen to be slow: heights of 20 to 30 digits, ground that wavers around sea level, lines that graze a slope, and 30,000 labels at the narrowest width. None took over 6 s. A 400 MB picture of cliffs took 8 s.
