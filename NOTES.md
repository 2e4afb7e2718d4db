# Notes

## Open questions
None.

## Rules that must always hold
Rules 1 to 7 and 9 to 13 hold for a word's lesson as they do for a letter's.

1. The last frame is exactly the letter that I gave. For a text, it's exactly my letters, left to right by their steps, with their baselines level and the darker ink where they overlap.
2. Ink never disappears while the lesson plays forward.
3. A pixel within reach of two strokes belongs to the earlier one, whichever letters they're from, and where a stroke crosses itself, to the earlier pass.
4. A crossing doesn't sprout bits of a stroke that hasn't been written yet. This rule has limits, which README.md gives, and rule 3 comes first.
5. Seeking to a moment shows the same picture as playing up to it.
6. Playing paints only the pixels that have just come due, each of them once.
7. No ink appears while the pencil is lifted.
8. A letter that no neighbor overlaps, reaches or joins is revealed just as it is alone: each pixel at the same point of the same stroke, to within a millisecond.
9. With no lag, every lesson is exactly as it was before a pace had one.
10. A lag never makes a pixel appear sooner, or later by more than the lag.
11. At every moment, the pencil is just where it would be with no lag.
12. A stroke with no given reach never shows ink from a separate patch that its line stays more than a pixel away from. Such ink isn't within its reach. Stray ink is the one exception, and still appears as its letter's last stroke ends.
13. A reach that I give is taken as given, even across bare paper. So patches and measuring change nothing in a lesson whose reaches are all given.

## Other rules
- Lessons come only from teachers. So nothing limits the length of a line but the lesson's 49 days, and that's checked after measuring. 10,000 points that zigzag across a picture 1000 pixels wide take about 1 GB.
- Lines are taken as given. The package doesn't center or smooth them.
- A letter's ink is taken to be about equally dark, apart from soft edges.
- A letter's shape is a picture, with a byte of ink for each pixel. Filling a font's outlines is the caller's job.
- A stroke's reach is the distance from its line to its nearer edge, unless the caller gives one. It's measured on its own letter's shape and lines, and never on a neighbor's.
- Where a stroke runs through other strokes' ink, or ends inside it, it's as wide as it is where it comes clear of them, or the wider of the two if it comes clear on both sides. Another pass of the same stroke counts as another stroke. The others' ink is measured, even if their reach was given.
- A stroke that never comes clear is measured from the ink alone. One that comes clear only at its tips, or that keeps one edge of its own, is never made narrower than the ink alone shows.
- Two ink pixels are in one patch if they're at most 2 apart, both across and down. Any ink counts, however faint. A line comes within a pixel of a patch if it's at most 1 from the middle of one of its pixels.
- Ink that no stroke leads to is stray. It's kept, and appears as its letter's last stroke ends. A forgotten stroke that touches another appears with that one, and isn't reported.
- A lesson begins and ends with a lift, so its first frame is blank and its last is held for a moment.
- While it's lifted between strokes, the pencil glides straight from the end of one to the start of the next.
- Moments are rounded up to whole milliseconds, and a pace's `lift`, `dot` and `lag` are rounded down. A lift has to be at least 1 ms.
- A lag delays ink that's within reach, and ink that's joined to it, but never past the end of its stroke, so whatever is still to come appears then. It doesn't delay stray ink, or change a pixel's stroke, the lesson's length, or a letter's start and end.
- A lag is 0 unless it's given. A negative one is an impossible pace, even if it's under a millisecond. No lag is too long.
- A pixel is within reach if its middle is, including exactly at the limit. It appears all at once, at its full amount of ink.
- A measured reach ends where the ink is half as dark as the shape's darkest, and is at least 0.75 pixels.
- A line may run past its ink by about a quarter of the stroke's width and 2 pixels, without changing its reach.
- The pencil follows every point that it's given, so a shaky or stepped line takes longer to draw than a smooth one.
- A line that's shorter than its ink's half-width is measured as a dot, whose reach is to the nearest edge in any direction, unless it meets another stroke and comes clear of it.
- Ink that's out of reach, and equally near two strokes through the ink, waits for the later one.
- Playing or seeking past either end of the lesson stops at that end.
- A letter needs at least one stroke, even if its shape is blank. A stroke that adds no ink is still drawn by the pencil.
- A point may be off the picture by up to the picture's longer side. One that's farther is refused, as being in the wrong units.
- A shape has at most 2^32 pixels, and a lesson lasts at most 2^32 - 1 ms (49 days), since both are kept in 32 bits.

### Alphabets and texts
- A letter has one code point, a baseline from 0 to its height, a step of at least 1 (by default its width), and a count of last strokes that wait (by default none, and never its first). A space's step is at least 1.
- An alphabet is refused for a number out of range, a repeated character, a letter for the space, or malformed strokes. The first letter at fault is named. An alphabet may have no letters.
- Only U+0020 is a space. A tab, a line break or a combining accent needs a letter of its own.
- Each space adds its step, except at the text's ends. The picture is just big enough for the letters' pictures.
- A text is refused if it has no letters, has a character that the alphabet lacks (the first is named), or is past the limits on a shape or a lesson. That's decided before its picture is made.
- A word's letters are written in turn, and then its waiting strokes, in the same order, before the next word.
- In a joined-up alphabet, the pencil stays down if a letter's last stroke that doesn't wait ends at most 2 pixels from where the word's next letter starts. It goes straight across at its usual speed, with the reach that the first part ended with.
- A text's patches are those of its whole picture, so letters that are under 2 pixels apart share one. But a stroke never takes ink of its own letter that it's kept from when that letter is alone, or a neighbor could break rule 8.
- Joined strokes have one line, so each measured part may take ink from any patch that the whole comes near. A link's reach counts as given only if the first part's was.
- A gap is measured in floating point, like a reach. So one that's exactly 2 in decimals, such as from 14.01 to 16.01, may round either way, but does so everywhere in a text.
- Joined strokes count as one, so a pace's `dot` is the least time for the whole of it, and not for each part. A part starts and ends as the pencil passes, rounded up to a whole millisecond, and the last part ends as the pencil lifts.
- A pixel that no stroke reaches follows the letter that's darkest there, or the first in the text of those that tie. It appears at the same point of the same stroke as when that letter is alone with no lag, and the lag is added to that. If it's stray there, it counts as stray, and appears as that letter's last stroke ends, even if that one waits.
- Lagging ink carries on across a join. So a joined letter's last ink can appear after its reported end, and after its stray ink.
- For each letter of a text, the caller is told its picture's top left corner, when its first stroke starts, and when its last stroke that doesn't wait ends.
- A text takes time in proportion to its picture and points. Letters that overlap each cost their own picture.
