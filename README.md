# letters

Gives every pixel of a letter a time from its pen paths, so that a handwriting lesson can reveal the strokes cleanly through loops and crossings. A lesson needs only a letter's picture and the teacher's center lines, so there's no video to send.

## Using it

Add this folder to your project with `stet add DIR school/letters`.

```stet
import school/letters { Player, Point, Shape, Stroke, Timeline }

fn main() {
  // A plus sign. Each pixel is a byte of ink, from 0 for paper to 255.
  rows = ["..#..", "..#..", "#####", "..#..", "..#.."]
  shape = Shape(5, 5, rows.join("").bytes.map(cell => if cell == '#' { 255 } else { 0 }))

  // The center lines, in the order that they're written. The first pixel's middle is (0.5, 0.5).
  down = Stroke { points: [Point { x: 2.5, y: 0.0 }, Point { x: 2.5, y: 5.0 }] }
  across = Stroke { points: [Point { x: 0.0, y: 2.5 }, Point { x: 5.0, y: 2.5 }] }

  var player = Player(Timeline(shape, [down, across]))
  while not player.is_finished() {
    player.advance(20ms)
    for dab in player.painted() {
      Console.print("{player.now}: paint ({dab.index % 5}, {dab.index / 5}) with {dab.ink}")
    }
  }
}
```

| Call | What it does |
|-|-|
| `Shape(width, height, ink)` | Makes a filled letter from its pixels, row by row from the top left. |
| `Stroke { points, reach }` | A center line, or a dot if it has one point. Leave out `reach`, and it's measured from the ink. |
| `Pace { pixels_per_second, lift, dot }` | The pencil's speed (100), its pause in the air (400ms), and its least time on the paper (150ms). |
| `Timeline(shape, strokes, pace)` | Times every ink pixel. `pace` is optional. Like `Shape`, it fails with a `Problem` that says what's wrong. |
| `timeline.timing_at(x, y)` | A pixel's stroke and moment, or none for paper. |
| `timeline.dabs`, `.duration()` | The sorted list of ink pixels, and the lesson's length. |
| `timeline.stray_count` | How many ink pixels no stroke leads to. More than a few means that a stroke is missing. A missing stroke that touches another isn't counted. |
| `player.advance(elapsed)`, `.seek(moment)` | Plays on, or jumps either way. `elapsed` can't be negative. |
| `player.picture` | The current frame, laid out like the shape's ink. |
| `player.painted()`, `.erased()` | What the latest of those calls changed, for a canvas of your own. Read them after each call. |
| `player.pencil()` | Where to draw the pencil dot over the picture, whether it's down, and its stroke. |

To watch a word being written in your terminal, build the demo with `stet build demo/main.stet -o tmp/demo`, and run `tmp/demo`.

## How it works

1. Each stroke's reach is measured about every two pixels, however close its points are, as the distance to its nearer edge. At a crossing it's taken from the stretches before and after, or on a short stroke, from the narrowest place between its tips.
2. A round tip of that size runs along the strokes in order. A pixel's moment is when the tip first touches it.
3. Ink that's out of reach, such as a serif or a soft edge, takes its moment from the ink that it's joined to.
4. The pixels are sorted by moment, so a frame costs one binary search and the pixels that change.

Crossings are cleanest when the lines follow the middle of the ink. A line that's off center can leave a notch in its stroke until the later one fills it, and can let an earlier stroke sprout into it, each by about twice the line's error. Where two square ends meet, a corner may go to the wrong stroke. A thin stroke that crosses a much thicker one at under 20 degrees can bulge there, unless you give it a `reach`. Give one too for a stroke that's less than half as dark as the rest, or a line that shakes by a pixel or more from point to point. Lines that are closely spaced, rounded to whole pixels, or run a little past their ink need no cleaning up.

bench/main.stet times a looped letter whose side is its argument. On one core:

| Picture | Ink pixels | Making the timeline | Playing all 305 frames |
|-|-|-|-|
| 256 × 256 | 20,000 | 1 ms | 0.03 ms |
| 1024 × 1024 | 309,000 | 14 ms | 1 ms |
| 16384 × 16384 | 78 million | 4 to 6 s, and 2.6 GB | 55 ms |

Time also grows in proportion to the number of points, and measuring takes about 70 bytes for each pixel of a line's length.

## What's proved

For every letter that's accepted, and every call that returns:

- The first frame is blank, and the last frame is exactly the shape that you gave.
- Playing forward never removes or changes ink.
- Seeking to a moment gives the same picture as playing up to it, however the time is cut into frames.
- The picture has just the pixels whose moments have come. `painted()` has just those that came due in the latest step, and `erased()` just those that it went back past.
- No pixel is in the list twice. Playing a lesson from start to end paints each ink pixel exactly once, and never paper.
- A pixel within reach of several strokes belongs to the earliest. It's due just when the first part of that stroke to reach it does so, so a loop's later pass takes nothing from an earlier one.
- The strokes are yours, in your order. Each is one unbroken line that starts at its first point and visits all the others, with the reach that you gave it, if you gave one.
- A pixel appears at the moment that `timing_at` gives, and `pencil()` is then down, on the stroke that it names. A step paints nothing if the pencil is lifted all through it.

It's also proved that a letter with well-formed strokes and a possible pace is refused only as `too_long`, and that every other letter is refused.

The proofs stop at the geometry. In them, "within reach", the moment of a touch and "near the picture" mean what the package's own floating-point code says, and a measured reach could be any size. The rules about several calls are in src/proved.stet, and those about the earlier stroke are at the end of src/timeline.stet.

## What's only tested

- That "within reach" and the moment of a touch agree with plain geometry, and that the sweep's shortcuts skip no pixel. These are compared with plain versions on random letters.
- The measuring of reaches, and so that crossings don't sprout. Centered bars of several widths, crossing at 20 to 120 degrees, are clean to within a pixel. Every frame of 14 letters is also compared with what a pen would have written by then. They have loops, retraced stems and joins, and their strokes are 2 to 16 pixels wide.

  | Letters | No sprout or notch is deeper than |
  |-|-|
  | Centered lines, with round, flat or square ends | 1.25 pixels |
  | The same, where square ends meet at a corner | That, and 21% of the stroke's width |
  | Lines that are off the middle by a tenth of the stroke's width | That 1.25, and twice the line's error |
- That harder crossings of two bars are clean to within 1.75 pixels: lines from a tablet, a later stroke that ends at the crossing, a dot with a stroke through it (plus the length of its slide, if the tap slid), and 800 short strokes whose lines run into or past their tips. A longer search of those last finds a worse flaw in about one case in 5,000. Crosses whose bars are 1 to 4 pixels wide, with arms of 1 to 6, are exact.
- That closely spaced points and very long lines don't make it slow.
- Which moment goes to ink that's out of reach, which is compared with a plain version, and `stray_count`.
- The pencil's position and pace, that it takes a stroke's points in order, and that it's at the ink that it reaches.
- Which points are too far away, which lessons are too long, and which `Problem` a bad stroke gets.

## What's checked at run time

A negative `elapsed` panics. So would an index or a sum that's out of range, where the compiler can't prove that it's safe. It isn't proved that making a timeline always finishes without a panic.
