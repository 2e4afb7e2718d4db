# Reviews

## 2027-01-09, of e6ce60d

Two bugs, both against rule 4 (a crossing doesn't sprout). README.md says that with centered lines a crossing is clean "to within a pixel or two", apart from the limits in its table, and neither bug is one of those. Both inputs have the default pace and no given reach. A pixel is 255 if its middle (x, y) is in the shape, and otherwise 0.

### Bug 1: a stem sprouts horns from a crossbar that tapers at both ends
- **Input:** a 100 × 100 plus sign, whose bar is shaped as a brush or a pressure pen leaves it. It has ink where `40 < x < 60`, or where `|y - 50| <= 12 * (1 - ((x - 50) / 40)^2)`. The strokes are (50, 0) to (50, 100), and then (10, 50) to (90, 50).
- **Right answer:** only columns 40 to 59, give or take two, show before the bar is begun at 1800 ms. The lines are centered and cross at a right angle.
- **What it did:** 160 of the bar's pixels appear with the stem, as four horns that stick out 8 pixels. Pixel (67, 59) is on stroke 0, at 994 ms.
- **Also seen:** the horns are still 4 pixels long if the bar's line stops 10 pixels short of each tip. A t, f, 7 and Q with such strokes, 28 pixels wide in the middle, sprouted by 7 to 12 pixels. Bars that were four or more times as long as they're wide sprouted by 4 pixels at most, and usually by 1. A reach of 12 for the bar avoids it, and one of 10 for the stem doesn't.

### Bug 2: a thin stroke that ends inside a later, thick one shows a blob of it
- **Input:** an 80 × 110 picture, with ink where `42 < x < 58`, or within 1 pixel of the line from (10, 90) to (54, 46). The strokes are that line, and then (50, 0) to (50, 110). So a hairline meets a stem at 45 degrees and ends just past its middle, as a lead-in might.
- **Right answer:** only the hairline shows before the stem is begun at 1423 ms. The table excuses this only at under 20 degrees.
- **What it did:** the hairline ends in a blob as wide as the stem. 108 pixels that are more than 2 pixels from its ink appear with it. Pixel (56, 40), which is 5 away, is on stroke 0, at 1021 ms.
- **Also seen:** it's clean if the hairline ends at (53, 47), or is given a reach of 1. It happened too at 24 to 37 degrees, and with stems from 12 to 24 pixels wide. Of 5,000 random pairs of bars at 20 to 160 degrees, 24 sprouted by over 2.5 pixels, and the worst by 9. Nearly all that I looked at were of this kind.

### Known gaps, for the owner to decide
- **A lag is cut short at a stroke's end,** which is the open question in NOTES.md. With the README's 60 ms on a stroke that's 12 pixels wide, the last 78 pixels appear in one millisecond, where with no lag 6 do. So each stroke ends with a jump.
- **A forgotten stroke can go unreported.** A plus sign with only its upright's line has a `stray_count` of 0, and its bar appears with the upright. On a scan whose paper is 3 and not 0, an i's forgotten dot isn't reported either, and appears first. On clean paper it counts as 144 stray pixels, and comes last.
- **A joined letter isn't finished at its `end` if there's a lag.** In the ticket's joined-up m, doubled, with a lag of 100 ms, half of the first m is still to come. A caller that replays a letter from `start` to `end` cuts it off.
- **The README's limits on sprouting** are as it says, in the three that I tried. A bar whose line is 3 pixels off its middle, a pale bar, and a hairline at 11 degrees each gave a sprout of 4 or 5 pixels. The zigzag in NOTES.md took 1.7 s and 840 MB.

### What else I tried, and found nothing in
All of it went through a separate program that added the package by `stet add`.
- 6,000 random alphabets and texts with given reaches, against a model that I wrote from the tickets. They had overlaps, ties, 1,863 joins, waiting strokes, specks and lags. Every pixel had the model's stroke, and its moment to within a millisecond. The model took a lone letter's out-of-reach moments from the package.
- 30,000 letters and texts with extreme points, reaches, steps and paces, and seeks far past either end. None panicked.
- 28 letters and signs, in three sizes and three weights, against the pen that drew them. With a round pen of even width, none sprouted by more than 2 pixels. With a pointed pen or a broad nib, some did by up to 12. The worst were at joins that are nearly tangent, or where square ends meet, which the README's table comes close to covering.
- Times, with one argument changed: 2 to 100,000 points, tiny and huge reaches, 10,000 dots, 10,000 letters and 5,000 different ones. The slowest took 7 s, for 100,000 points with a reach of 900. I didn't try a picture of 2^32 pixels.
- Empty texts, odd characters, both of the README's examples, and the demo.

## 2027-01-09, of 0158a69

This looked where the review above didn't, in the same code. Two more bugs, both against rule 4, and neither is in README.md's table of limits. Pace, reaches and pixels are as above.

### Bug 3: part of a bold i's dot appears with its stem, across bare paper
- **Input:** a 44 × 100 i, with ink where `10 < x < 34`, and either `y < 20` or `y > 26`. The strokes are (22, 26) to (22, 100), and then a dot at (22, 10). So the stem's line starts at its flat top, as in the README's own i.
- **Right answer:** nothing above row 26 shows until the dot is made, at 1540 ms. The dot is a later stroke, and 6 rows of paper part it from the stem.
- **What it did:** 100 of the dot's 480 pixels appear at 400 ms, on stroke 0, as a strip that floats over the stem. It's as wide as the dot and up to 6 rows deep, and includes (22, 14) and (10, 19). Rule 3 could be read as excusing those within 12 pixels of the line's end, but 18 are farther. And the table, which is meant to give every limit, has this only between two letters of a text.
- **Also seen:** the i of DejaVu Sans Bold does it at each size that I tried, from 48 to 400 pixels to the em. At 200, it's 88 of the dot's 1,015 pixels. A round dot does it too. In "ill", with a dot that waits, the strip floats there for 4 seconds. Giving the stem its true reach of 12 doesn't avoid it, but starting its line at (22, 32) does.

### Bug 4: where three strokes meet, the first swells into the other two
- **Input:** a 100 × 100 asterisk, with ink within 8 pixels of any of its lines. They are (50, 10) to (50, 90), then (19, 24) to (81, 76), and then (81, 24) to (19, 76). They're centered and equally wide, and cross at 50 degrees or more.
- **Right answer:** only columns 42 to 57, give or take two, show before the second stroke is begun at 1600 ms. That's what happens if the third stroke and its ink are left out.
- **What it did:** columns 37 to 62 show, as a block with four points in the middle of the stem. 240 pixels that are more than 2 pixels from the stem appear with it. Pixel (62, 70) is on stroke 0, at 980 ms.
- **Also seen:** it grows with the picture, to 17 pixels on each side at four times the size. A Ж and a 木, from a round pen that's 16 pixels wide, sprouted by 3 and 5 pixels. At this size, the asterisk is over 2 pixels out with its arms at 40, 45 and 50 degrees to the stem, and clean at 55 and 60. A reach of 8 for the stem avoids it.

### Known gaps, for the owner to decide
- **Ink with pinholes, as chalk or a crayon leaves it, isn't clean.** With 2% of its pixels blank, a t sprouted by 5 pixels, and an a had a notch of 7. The README takes ink to be about equally dark, but its table doesn't list this. One pinhole, anywhere in a plus sign, did no harm.
- **A flat end takes ink from the next letter,** as the table says. In a bold "Ll", with strokes 24 pixels wide and a gap of 6, 82 of the l's pixels appear with the L's foot. Ordinary spacing is enough for this.
- **Letters that are drawn exactly 2 pixels apart may not join,** as NOTES.md says. With a line from (0.85, 0.5) to (14.85, 0.5) and a step of 16, the pencil lifts between two of them. It did so for 24 of the 100 such lines, by hundredths.
- **A shaky line makes a lesson much slower.** A plus sign's stem that shakes by a pixel, at 10 points to the pixel, stretches the lesson from 3.2 to 12.8 seconds. It also sprouts by 4 pixels.

### What else I tried, and found nothing in
All of it went through a separate program that added the package by `stet add`.
- The largest pictures, with little ink. A letter of 65,536 × 65,536 was right to its last pixel, and took 21 s and 16 GB. A text that's 2^32 pixels wide was right too, and one that's a pixel wider was refused.
- 180,000 random seeks and advances in 3,000 lessons. A canvas kept by `painted()` and `erased()` always matched the picture, and the pencil and the lesson's length matched my own model.
- 26 letters and signs from two real fonts, one bold and one with serifs, judged by eye. Only the bold i was plainly wrong.
- 24 letters and signs from a round pen, in pictures up to 1,000 pixels square, with strokes up to 160 wide. All but the Ж and the 木 were clean to within 2 pixels. So were 600 random crossings of two bars that were 20 to 80 wide.
- Blurred edges, ink that varies from 60% to 100%, and lines that are rounded to whole pixels or run past a free end.
