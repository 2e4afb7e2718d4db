# Notes

## Open questions
- **How close to the middle will the teacher's lines be?** Rule 4 holds to about a pixel only for centered lines. A line that's off the middle leaves a strip of its stroke out of reach, and an earlier stroke can sprout into that strip, by about twice the line's error. If lines are traced by hand on thick letters, they may need centering first. The package doesn't do that, since an off-center line looks just like a centered one beside a later pass, as on the stem of an n.
- **How far is a stroke's "reach"?** SPEC.md doesn't say, and gives only shapes and center lines as input. Here it's measured from the ink, as the distance from the line to the stroke's nearer edge, unless the caller gives one. A reach that's given too wide does take bits of a later stroke, because the rule that the earlier stroke wins comes first.
- **What form is a "filled letter shape"?** Here it's a picture, with a byte of ink for each pixel. Filling a font's outlines is the caller's job.
- **When does ink appear that no stroke leads to,** such as a speck, or a dot that the teacher forgot? Here it's kept, and appears as the last stroke ends.

## Rules that must always hold
1. The last frame is exactly the letter that I gave.
2. Ink never disappears while the lesson plays forward.
3. A pixel within reach of two strokes belongs to the earlier one, and where a stroke crosses itself, to the earlier pass.
4. A crossing doesn't sprout bits of a stroke that hasn't been written yet.
5. Seeking to a moment shows the same picture as playing up to it.
6. Playing paints only the pixels that have just come due, each of them once.
7. No ink appears while the pencil is lifted.

## Other rules
- A lesson begins and ends with a lift, so its first frame is blank and its last is held for a moment.
- While it's lifted between strokes, the pencil glides straight from the end of one to the start of the next.
- Moments are rounded up to whole milliseconds, and a pace's `lift` and `dot` are rounded down. A lift has to be at least 1 ms.
- A pixel is within reach if its middle is, including exactly at the limit. It appears all at once, at its full amount of ink.
- A measured reach ends where the ink is half as dark as the shape's darkest, and is at least 0.75 pixels.
- A line that's shorter than its ink's half-width is measured as a dot, whose reach is to the nearest edge in any direction.
- Ink that's out of reach, and equally near two strokes through the ink, waits for the later one.
- Playing or seeking past either end of the lesson stops at that end.
- A letter needs at least one stroke, even if its shape is blank. A stroke that adds no ink is still drawn by the pencil.
- A point may be off the picture by up to the picture's longer side. One that's farther is refused, as being in the wrong units.
- A shape has at most 2^32 pixels, and a lesson lasts at most 2^32 - 1 ms (49 days), since both are kept in 32 bits.
