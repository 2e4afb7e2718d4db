# Notes

## Open questions
- **How close to the middle will the teacher's lines be?** Rule 4 holds to about a pixel only for centered lines. A line that's off the middle leaves a strip of its stroke out of reach, and an earlier stroke can sprout into that strip, by about twice the line's error. If lines are traced by hand on thick letters, they may need centering first. The package doesn't do that, since an off-center line looks just like a centered one beside a later pass, as on the stem of an n. A line that shakes by a pixel either way, at many points to the pixel, needs smoothing first too, or it can sprout as far as the crossing is wide.
- **Must rule 4 hold where the ink alone doesn't show whose it is?** Each stroke is measured without looking at the others' lines, which leaves the cases below. A given reach mends all but the last. The alternative is to measure the strokes together, or to have the teacher give each one's width.
  - A thin stroke that crosses a thick one at under 20 degrees looks like a pen that swells. It takes up to the thick one's whole width there.
  - A short stroke's tips can be misjudged, by up to half its width. That's about one in 5,000 of those whose lines run into their tips, and a thin stroke that sticks out only 1 to 3 pixels from a stubby later one.
  - Where two square ends meet, a corner can go to the wrong stroke, by about a fifth of its width.
- **Is all of a letter's ink about equally dark?** Here it's taken to be, apart from soft edges. A stroke that's less than half as dark as the darkest pixel gets the least reach, so a stroke that crosses it can sprout by half its width. For scans of pencil, the alternative is to judge each stroke by the ink under its own line.
- **Will lessons come from anyone but a teacher?** Nothing limits the length of a line but the lesson's 49 days, and that's checked after measuring. 10,000 points that zigzag across a picture 1000 pixels wide take 700 MB.
- **How far is a stroke's "reach"?** SPEC.md doesn't say, and gives only shapes and center lines as input. Here it's measured from the ink, as the distance from the line to the stroke's nearer edge, unless the caller gives one. A reach that's given too wide does take bits of a later stroke, because the rule that the earlier stroke wins comes first.
- **What form is a "filled letter shape"?** Here it's a picture, with a byte of ink for each pixel. Filling a font's outlines is the caller's job.
- **When does ink appear that no stroke leads to,** such as a speck, or a dot that the teacher forgot? Here it's kept, and appears as the last stroke ends. A forgotten stroke that touches another, such as a t's crossbar, appears with that one, and isn't reported.

## Rules that must always hold
1. The last frame is exactly the letter that I gave.
2. Ink never disappears while the lesson plays forward.
3. A pixel within reach of two strokes belongs to the earlier one, and where a stroke crosses itself, to the earlier pass.
4. A crossing doesn't sprout bits of a stroke that hasn't been written yet.
5. Seeking to a moment shows the same picture as playing up to it.
6. Playing paints only the pixels that have just come due, each of them once.
7. No ink appears while the pencil is lifted.

## Other rules
- A lesson begins and ends with a lift, so its first frame is blank and its last is held for a moment.
- While it's lifted between strokes, the pencil glides straight from the end of one to the start of the next.
- Moments are rounded up to whole milliseconds, and a pace's `lift` and `dot` are rounded down. A lift has to be at least 1 ms.
- A pixel is within reach if its middle is, including exactly at the limit. It appears all at once, at its full amount of ink.
- A measured reach ends where the ink is half as dark as the shape's darkest, and is at least 0.75 pixels.
- A line may run past its ink by about a quarter of the stroke's width and 2 pixels, without changing its reach.
- The pencil follows every point that it's given, so a shaky or stepped line takes longer to draw than a smooth one.
- A line that's shorter than its ink's half-width is measured as a dot, whose reach is to the nearest edge in any direction.
- Ink that's out of reach, and equally near two strokes through the ink, waits for the later one.
- Playing or seeking past either end of the lesson stops at that end.
- A letter needs at least one stroke, even if its shape is blank. A stroke that adds no ink is still drawn by the pencil.
- A point may be off the picture by up to the picture's longer side. One that's farther is refused, as being in the wrong units.
- A shape has at most 2^32 pixels, and a lesson lasts at most 2^32 - 1 ms (49 days), since both are kept in 32 bits.
