# Reviews

## 2027-01-09, of e6ce60d

Two bugs, both against rule 4 (a crossing doesn't sprout). README.md says that with centered lines a crossing is clean "to within a pixel or two", apart from the limits in its table, and neither bug is one of those. Both inputs have the default pace and no given reach. A pixel is 255 if its middle (x, y) is in the shape, and otherwise 0.

### Bug 1: a stem sprouts horns from a crossbar that tapers at both ends
- **Input:** a 100 × 100 plus sign, whose bar is shaped as a brush or a pressure pen leaves it. It has ink where `40 < x < 60`, or where `|y - 50| <= 12 * (1 - ((x - 50) / 40)^2)`. The strokes are (50, 0) to (50, 100), and then (10, 50) to (90, 50).
- **Right answer:** only columns 40 to 59, give or take two, show before the bar is begun at 1800 ms. The lines are centered and cross at a right angle.
- **What it did:** 160 of the bar's pixels appear with the stem, as four horns that stick out 8 pixels. Pixel (67, 59) is on stroke 0, at 994 ms.
- **Also seen:** the horns are still 4 pixels long if the bar's line stops 10 pixels short of each tip. A t, f, 7 and Q with such strokes, 28 pixels wide in the middle, sprouted by 7 to 12 pixels. Bars that were four or more times as long as they're wide sprouted by 4 pixels at most, and usually by 1. A reach of 12 for the bar avoids it, and one of 10 for the stem doesn't.

### Bug 2: a thin stroke that ends inside a later, thick one shows a blob of it
- **Input:** an 80 × 110 picture, with ink where `42 < x < 58`, or within 1 pixel of the line from (10, 90) to (54, 46). The strokes are that line, and then (50, 0) to (50, 110). So a hairline meets a stem at 45 degrees and ends just past its middle, as a lead-in might.
- **Right answer:** only the hairline shows before the stem is begun at 1423 ms. The table excuses this only at under 20 degrees.
- **What it did:** the hairline ends in a blob as wide as the stem. 108 pixels that are more than 2 pixels from its ink appear with it. Pixel (56, 40), which is 5 away, is on stroke 0, at 1021 ms.
- **Also seen:** it's clean if the hairline ends at (53, 47), or is given a reach of 1. It happened too at 24 to 37 degrees, and with stems from 12 to 24 pixels wide. Of 5,000 random pairs of bars at 20 to 160 degrees, 24 sprouted by over 2.5 pixels, and the worst by 9. Nearly all that I looked at were of this kind.

### Known gaps, for the owner to decide
- **A lag is cut short at a stroke's end,** which is the open question in NOTES.md. With the README's 60 ms on a stroke that's 12 pixels wide, the last 78 pixels appear in one millisecond, where with no lag 6 do. So each stroke ends with a jump.
- **A forgotten stroke can go unreported.** A plus sign with only its upright's line has a `stray_count` of 0, and its bar appears with the upright. On a scan whose paper is 3 and not 0, an i's forgotten dot isn't reported either, and appears first. On clean paper it counts as 144 stray pixels, and comes last.
- **A joined letter isn't finished at its `end` if there's a lag.** In the ticket's joined-up m, doubled, with a lag of 100 ms, half of the first m is still to come. A caller that replays a letter from `start` to `end` cuts it off.
- **The README's limits on sprouting** are as it says, in the three that I tried. A bar whose line is 3 pixels off its middle, a pale bar, and a hairline at 11 degrees each gave a sprout of 4 or 5 pixels. The zigzag in NOTES.md took 1.7 s and 840 MB.

### What else I tried, and found nothing in
All of it went through a separate program that added the package by `stet add`.
- 6,000 random alphabets and texts with given reaches, against a model that I wrote from the tickets. They had overlaps, ties, 1,863 joins, waiting strokes, specks and lags. Every pixel had the model's stroke, and its moment to within a millisecond. The model took a lone letter's out-of-reach moments from the package.
- 30,000 letters and texts with extreme points, reaches, steps and paces, and seeks far past either end. None panicked.
- 28 letters and signs, in three sizes and three weights, against the pen that drew them. With a round pen of even width, none sprouted by more than 2 pixels. With a pointed pen or a broad nib, some did by up to 12. The worst were at joins that are nearly tangent, or where square ends meet, which the README's table comes close to covering.
- Times, with one argument changed: 2 to 100,000 points, tiny and huge reaches, 10,000 dots, 10,000 letters and 5,000 different ones. The slowest took 7 s, for 100,000 points with a reach of 900. I didn't try a picture of 2^32 pixels.
- Empty texts, odd characters, both of the README's examples, and the demo.
