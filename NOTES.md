# Notes

## Open questions
None.

## Rules that must always hold
These hold for a text's lesson as they do for a letter's.

1. The last frame is exactly the letter that I gave. For a text, it's exactly my letters, left to right by their steps, with their baselines level and the darker ink where they overlap.
2. Ink never disappears while the lesson plays forward.
3. A pixel within reach of two strokes belongs to the earlier one, whichever letters they're from, and where a stroke crosses itself, to the earlier pass.
4. A crossing doesn't sprout bits of a stroke that hasn't been written yet. This rule has limits, which README.md gives, and rule 3 comes first.
5. Seeking to a moment shows the same picture as playing up to it.
6. Playing paints only the pixels that have just come due, each of them once.
7. No ink appears while the pencil is lifted.
8. A letter that no neighbor overlaps, reaches or joins is revealed just as it is alone: each pixel at the same point of the same stroke, to within a millisecond.
9. A lag never makes a pixel appear sooner, or later by more than the lag. At every moment, the pencil is just where it would be with no lag.
10. A reach that I give is taken as given, even across bare paper. A stroke with no given reach never shows ink from a separate patch that its line stays more than a pixel away from. Such ink isn't within its reach. Stray ink is the one exception, and still appears as its letter's last stroke ends.

## Other rules
These are the ones that neither SPEC.md nor README.md gives.

### Reach and patches
- A pixel is within reach if its middle is, including exactly at the limit. It appears all at once, at its full amount of ink.
- A measured reach ends where the ink is half as dark as the shape's darkest. A line may run past its ink by about a quarter of the stroke's width and 2 pixels, without changing its reach.
- The ink that covers a stroke is measured, even if the other stroke's reach was given. A stroke that never comes clear is measured from the ink alone. One that comes clear only at its tips, or that keeps one edge of its own, is never made narrower than the ink alone shows.
- A line that's shorter than its ink's half-width is measured as a dot, whose reach is to the nearest edge in any direction, unless it meets another stroke and comes clear of it.
- Two ink pixels are in one patch if they're at most 2 apart, both across and down. Any ink counts, however faint. A line comes within a pixel of a patch if it's at most 1 from the middle of one of its pixels.
- Ink that's out of reach, and equally near two strokes through the ink, waits for the later one.

### The pencil and the clock
- A lesson begins and ends with a lift, so its last frame is held for a moment. Playing or seeking past either end stops at that end.
- The pencil follows every point that it's given, so a shaky or stepped line takes longer to draw than a smooth one. It draws a stroke that adds no ink too, even on a blank shape. While it's lifted, it glides straight from the end of one stroke to the start of the next.
- Moments are rounded up to whole milliseconds, and a pace's `lift`, `dot` and `lag` are rounded down.

### What's refused
- A pace needs a positive, finite speed and a lift of at least 1 ms. A negative `dot` or `lag` is impossible, even if it's under a millisecond. No lag is too long.
- A point may be off the picture by up to the picture's longer side. One that's farther is refused, as being in the wrong units.
- A picture has at most 2^32 pixels, and a lesson lasts at most 2^32 - 1 ms (49 days), since both are kept in 32 bits. A lesson's length is checked only after its lines are measured.
- A letter of an alphabet has one code point, a baseline from 0 to its height, and a step of at least 1. Its first stroke can't wait. A space's step is at least 1. A refusal names the first letter at fault. An alphabet may have no letters.
- A text is refused before its picture is made. If the alphabet lacks several of its characters, the first is named.

### Texts
- Only U+0020 is a space. A tab, a line break or a combining accent needs a letter of its own.
- A word's letters are written in turn, and then its waiting strokes, in the same order, before the next word.
- A link goes straight across at the pencil's usual speed. It has the reach that the part before it ended with, which counts as given only if that part's was.
- The gap between two letters is measured in floating point. So one that's exactly 2 in decimals, such as from 14.01 to 16.01, may round either way, but does so everywhere in a text.
- Joined strokes count as one. So each measured part may take ink from any patch that the whole line comes near, and a pace's `dot` is the least time for the whole. A part starts and ends as the pencil passes, and the last part ends as the pencil lifts.
- A text's patches are those of its whole picture. But a stroke never takes ink of its own letter that it's kept from when that letter is alone, or a neighbor could break rule 8.
- A pixel that's stray in the letter that it follows is stray in the text. It appears as that letter's last stroke ends, even if that one waits.
