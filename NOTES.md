# Notes

## Open questions
- **How far is a stroke's "reach"?** SPEC.md doesn't say, and gives only shapes and center lines as input. Here it's measured from the ink, as the distance from the line to the stroke's nearer edge, unless the caller gives one. A reach that's given too wide does take bits of a later stroke, because the rule that the earlier stroke wins comes first.
- **What form is a "filled letter shape"?** Here it's a picture, with a byte of ink for each pixel. Filling a font's outlines is the caller's job.
- **When does ink appear that no stroke leads to,** such as a speck, or a dot that the teacher forgot? Here it's kept, and appears as the last stroke ends.

## Rules that must always hold
1. The last frame is exactly the letter that I gave.
2. Ink never disappears while the lesson plays forward.
3. A pixel within reach of two strokes belongs to the earlier one, and where a stroke crosses itself, to the earlier pass.
4. A crossing doesn't sprout bits of a stroke that hasn't been written yet.
5. Seeking to a moment shows the same picture as playing up to it.
6. Playing paints only the pixels that have just come due, each of them once.
7. No ink appears while the pencil is lifted.
