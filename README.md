# letters

Gives every pixel of a letter a time from its pen paths, so that a handwriting lesson can reveal the strokes cleanly through loops and crossings. A lesson needs only a letter's picture and the teacher's center lines, so there's no video to send. Prepare an alphabet once, and any line of text becomes a lesson.

## Using it

Add this folder to your project with `stet add DIR school/letters`.

```stet
import school/letters { Player, Point, Shape, Stroke, Timeline }

fn main() {
  // A plus sign. Each pixel is a byte of ink, from 0 for paper to 255.
  rows = ["..#..", "..#..", "#####", "..#..", "..#.."]
  shape = Shape(5, 5, rows.join("").bytes.map(cell => if cell == '#' { 255 } else { 0 }))

  // The center lines, in the order that they're written. The first pixel's middle is (0.5, 0.5).
  down = Stroke { points: [Point { x: 2.5, y: 0.0 }, Point { x: 2.5, y: 5.0 }] }
  across = Stroke { points: [Point { x: 0.0, y: 2.5 }, Point { x: 5.0, y: 2.5 }] }

  var player = Player(Timeline(shape, [down, across]))
  while not player.is_finished() {
    player.advance(20ms)
    for dab in player.painted() {
      Console.print("{player.now}: paint ({dab.index % 5}, {dab.index / 5}) with {dab.ink}")
    }
  }
}
```

| Call | What it does |
|-|-|
| `Shape(width, height, ink)` | Makes a filled letter from its pixels, row by row from the top left. |
| `Stroke { points, reach }` | A center line, or a dot if it has one point. Leave out `reach`, and it's measured from the ink. A reach that you give is taken as given, even across bare paper. |
| `Pace { pixels_per_second, lift, dot, lag }` | The pencil's speed (100), its pause in the air (400ms), its least time on the paper (150ms), and how long the ink trails it (0s). |
| `Timeline(shape, strokes, pace)` | Times every ink pixel. `pace` is optional. Like `Shape`, it fails with a `Problem` that says what's wrong. |
| `timeline.timing_at(x, y)` | A pixel's stroke and moment, including any lag, or none for paper. |
| `timeline.dabs`, `.duration()` | The sorted list of ink pixels, and the lesson's length. |
| `timeline.stray_count` | How many ink pixels no stroke leads to. More than a few means that a stroke is missing. A missing stroke that touches another isn't counted. |
| `player.advance(elapsed)`, `.seek(moment)` | Plays on, or jumps either way. `elapsed` can't be negative. |
| `player.picture` | The current frame, laid out like the shape's ink. |
| `player.painted()`, `.erased()` | What the latest of those calls changed, for a canvas of your own. Read them after each call. |
| `player.pencil()` | Where to draw the pencil dot over the picture, whether it's down, and its stroke. |

To keep the ink behind the pencil, choose a `lag` of at least the time that the pencil takes to travel half a stroke's width, such as 60ms for a stroke that's 12 pixels wide at the default speed. No ink appears while the pencil is lifted, so whatever is still to come as a stroke ends appears then, all at once. Stray ink doesn't lag.

To watch a word being written in your terminal, build the demo with `stet build demo/main.stet -o tmp/demo`, and run `tmp/demo`.

## Writing words

```stet
import school/letters { Alphabet, Letter, Player, Point, Shape, Stroke, Writing }

fn drawing(rows: [Str]) -> Shape {
  Shape(rows[0].size, rows.size, rows.join("").bytes.map(cell => if cell == '#' { 255 } else { 0 }))
}

fn line(points: [(F64, F64)]) -> Stroke {
  Stroke { points: points.map(((x, y)) => Point { x, y }) }
}

fn main() {
  l = Letter {
    character: 'l',
    shape: drawing(["#", "#", "#", "#", "#"]),
    strokes: [line([(0.5, 0.0), (0.5, 5.0)])],
    baseline: 5,
    step: 2,
  }

  i = Letter {
    character: 'i',
    shape: drawing(["#", ".", "#", "#", "#"]),
    strokes: [line([(0.5, 2.0), (0.5, 5.0)]), line([(0.5, 0.5)])],
    baseline: 5,
    step: 2,
    waiting: 1,
  }

  t = Letter {
    character: 't',
    shape: drawing([".#.", "###", ".#.", ".#.", ".#."]),
    strokes: [line([(1.5, 0.0), (1.5, 5.0)]), line([(0.0, 1.5), (3.0, 1.5)])],
    baseline: 5,
    waiting: 1,
  }

  alphabet = Alphabet([l, i, t], space_step: 3)
  writing = Writing(alphabet, "lit")
  var player = Player(writing.timeline)
  for _ in 0..5 {
    player.advance(550ms)
    Console.print("{player.now}")
    for row in player.picture.chunks(writing.timeline.shape.width) {
      Console.print(row.map(ink => if ink == 0 { "." } else { "#" }).join(""))
    }
  }

  // Go back to just before the t, to watch it again.
  player.seek(writing.letters[2].start - 1ms)
}
```

It prints these frames, one under another. The i's dot and the t's crossbar wait for the end of the word.

```
550ms     1.1s      1.65s     2.2s      2.75s
#......   #......   #....#.   #.#..#.   #.#..#.
#......   #......   #....#.   #....#.   #...###
#......   #.#....   #.#..#.   #.#..#.   #.#..#.
#......   #.#....   #.#..#.   #.#..#.   #.#..#.
#......   #.#....   #.#..#.   #.#..#.   #.#..#.
```

| Call | What it does |
|-|-|
| `Letter { character, shape, strokes, baseline, step, waiting }` | `baseline` is how many of its rows are above the writing line. `step` is how far right the next picture starts (its width), and `waiting` is how many of its last strokes wait for the end of the word (0). |
| `Alphabet(letters, space_step, is_joined_up)` | Checks the letters and measures their reaches, each on its own shape and lines. It isn't joined-up unless you say so. It fails with an `AlphabetProblem`, which names any letter at fault. |
| `Writing(alphabet, text, pace)` | Makes a text's lesson. `pace` is optional. It fails with a `TextProblem` if the text has no letters or one that the alphabet lacks, and with a `Problem` if the pace is impossible or the lesson is too large or too long. |
| `writing.timeline` | An ordinary timeline, for a `Player`. |
| `writing.letters` | For each letter but a space: its `character`, its picture's top left corner (`x`, `y`), the `start` of its first stroke, and the `end` of its last stroke that doesn't wait. |

Letters stand left to right with their baselines level, and the darker ink counts where they overlap. Spaces at the text's ends add nothing.

In a joined-up alphabet, the pencil stays down if a letter's last stroke that doesn't wait ends at most 2 pixels from where the word's next letter starts. The two then count as one stroke. The link between them adds no ink to the picture. Lagging ink carries on across it, so some of a joined letter's ink can appear after its `end`.

A pixel within reach of any strokes belongs to the earliest, whichever letter that's from. Any other follows the letter that's darkest there, or the first of those that tie, and appears as it does when that letter is alone with no lag. Any lag is then added.

## How it works

1. Each stroke's reach is measured about every two pixels, however close its points are, as the distance to its nearer edge. A bulge, such as a serif, is left out.
2. **Where a stroke runs through other strokes' ink, or ends inside it, it's taken to be as wide as it is where it comes clear of them.** If it comes clear on both sides, it takes the wider. The same goes for a stroke that crosses itself.
3. **Ink is in separate patches where 2 or more pixels of bare paper part it.** A stroke with no given reach takes nothing from a patch, in its own letter or another, unless its line comes within a pixel of that patch. Such ink isn't within its reach. A patch that no stroke leads to is stray.
4. A round tip as wide as the reach runs along the strokes in order. A pixel's moment is when the tip first touches it.
5. Ink that's out of reach, such as a serif or a soft edge, takes its moment from the ink that it's joined to.
6. Any lag is added to those moments, as far as the end of each one's stroke.
7. The pixels are sorted by moment, so a frame costs one binary search and the pixels that change.

bench/main.stet times a looped letter whose side is its argument. On one core:

| Picture | Ink pixels | Making the timeline | Playing all 305 frames |
|-|-|-|-|
| 256 × 256 | 20,000 | 1.4 ms | 0.03 ms |
| 1024 × 1024 | 309,000 | 16 ms | 1 ms |
| 16384 × 16384 | 78 million | 4 to 6 s, and 2.6 GB | 55 ms |

Time also grows in proportion to the number of points, and measuring takes about 100 bytes for each pixel of a line's length. It's slowest where a very wide stroke goes over the same ink many times. Nothing limits that length, so take lessons only from teachers.

bench/text.stet times a text of letters that are 100 pixels square. 1,000 of them take 0.1 s and 130 MB, and 100,000 take 12 to 26 s and 11 GB. Each letter costs its own picture and the area that its strokes reach, even where it overlaps others. So a text costs more for its size if its steps are tiny, or a given reach spans many letters.

## Where a crossing can sprout

A picture can't always tell how wide a stroke is where others cover it, and the rule above doesn't suit every letter. Lines are taken as given, and a letter's ink is taken to be about equally dark. Lines that are closely spaced, rounded to whole pixels, or run a little past their ink need no cleaning up. With centered lines, a crossing is clean to within a pixel or two, apart from these limits:

| Case | What can happen | What to do |
|-|-|-|
| A stroke narrows inside other ink, as a brush's tip may, or has different widths on its two sides | It sprouts there, as far as its width where it comes clear | Give a `reach`, or end the stroke where its width changes |
| A stroke swells inside other ink, and both its edges are hidden | It has a notch until a later stroke fills it, or an earlier one sprouts into it, by as much as it swells | Give a `reach` |
| A stroke never comes clear, or only by a pixel or two, like a dot inside a stem or a hairline along one | It may take the other's whole width, or too little of its own | Give a `reach` |
| A line is off the middle of its ink | It leaves a notch in its stroke until a later one fills it, and an earlier stroke can sprout into it, each by about twice the line's error. A thinner stroke that crosses it at a slant may sprout by more | Center the line |
| A line shakes by a pixel or more, at many points to the pixel | A sprout as long as the crossing is wide | Smooth the line, or give a `reach` |
| A short stroke's line runs into its tips (about one in 10,000) | Its tips are misjudged, by up to half its width | Give a `reach` |
| Two square ends meet | A corner goes to the wrong stroke, by about a fifth of its width | A given `reach` doesn't mend this |
| A stroke is less than half as dark as its letter's darkest pixel | A stroke that crosses it sprouts by half its width | Give a `reach` |
| The ink has pinholes, as chalk leaves it | A pinhole is taken for an edge, so a crossing has sprouts and notches of up to half a stroke's width | Fill the pinholes, or give a `reach` |
| A given reach is wider than its stroke, or a stroke is thinner than the least measured reach of 0.75 pixels | It takes bits of a later stroke, since the earlier stroke always wins | Give a smaller `reach` |
| A stroke was forgotten, and touches another | It appears with that one, and isn't in `stray_count` | Add the stroke |
| A given reach crosses bare paper, as at a bold stroke's flat end | It takes that part of a later stroke or letter | Leave out the `reach`, or end the line sooner |
| A stroke or a link passes within its reach of later ink, in a patch that its line comes near. Letters that are under 2 pixels apart share a patch | That ink appears early, even where the earlier stroke has none | Give a wider step, or end the line sooner |
| In a text, letters overlap where no stroke reaches | The ink follows the darker letter, whichever is written first | Give a wider step, or a `reach` that covers it |

## What's proved

These hold for every letter or text that's accepted, in every call that doesn't panic.

- The first frame is blank, and the last frame is exactly the shape that you gave, or for a text, the picture that's described below.
- Playing forward never removes or changes ink.
- Seeking to a moment gives the same picture as playing up to it, however the time is cut into frames.
- The picture has just the pixels whose moments have come. `painted()` has just those that came due in the latest step, and `erased()` just those that it went back past.
- No pixel is in `dabs` twice. Playing a lesson from start to end paints each ink pixel exactly once, and never paper.
- A pixel within reach of several strokes belongs to the earliest. Where a stroke crosses itself, the pixel belongs to the earlier pass.
- A pixel within reach appears when the pencil's tip first touches it, plus the lag, but never after its stroke ends.
- A pixel appears at the moment that `timing_at` gives, and `pencil()` is then down, on the stroke that it names. No ink appears while the pencil is lifted.
- A lag never makes a pixel appear sooner, later by more than the lag, or on another stroke. It doesn't change the pencil, the lesson's length or a text's `letters`.

For one letter:

- Its lesson has your strokes, in your order. Each is one unbroken line that starts at its first point and visits all the others, with the reach that you gave it, if you gave one. No patch is left out of that reach.
- It's refused if its strokes are malformed or its pace is impossible, and otherwise only as `too_long`. Strokes are malformed if there are none, or if one has no points, a point far outside the picture, or a reach that isn't positive and finite.

For alphabets and texts:

- An alphabet is accepted just when its numbers are in range, its strokes aren't malformed, and no character is repeated or is the space. It keeps each letter's own picture, numbers and strokes.
- A text's picture has its letters in order, with their baselines level. Each stands to the right of the one before, by that one's step and those of any spaces. The picture is just big enough for them, and each pixel has the darkest ink that any of them has there.
- `writing.letters` has those letters' characters and corners.
- A text is refused if it has no letters, has one that the alphabet lacks, or has an impossible pace. Otherwise it's refused only as `bad_size` or `too_long`.

The proofs leave out five things, which are only tested:

- **That crossings don't sprout.** The rules above would hold whatever size a measured reach came out as, and whichever stroke took the ink that's out of reach.
- **The patches.** In the rules above, ink that the package has kept a stroke from isn't within its reach. It isn't proved that this is just the ink of the patches that its line stays away from.
- **The geometry.** The proofs take the package's own arithmetic on trust for what's within reach, when the tip touches it, where the pencil is, and which points are too far outside.
- **A text's strokes.** The rules hold for whatever strokes its lesson has. It isn't proved that those are your letters' strokes, in the right order and with the right joins.
- **The limits.** It isn't proved that a lesson that's refused as `too_long` or `bad_size` really is too long or too large.

The rules about several calls are in src/proved.stet, and those about the earlier stroke are in src/timeline.stet.

## What's only tested

- That "within reach" and the moment of a touch agree with plain geometry, and that the sweep's shortcuts skip no pixel. These are compared with plain versions on random letters.
- The measuring of reaches, and so that crossings don't sprout. Centered bars of several widths, crossing at 20 to 120 degrees, are clean to within a pixel. Every frame of 14 letters is also compared with what a pen would have written by then. They have loops, retraced stems and joins, and their strokes are 2 to 16 pixels wide.

  | Letters | No sprout or notch is deeper than |
  |-|-|
  | Centered lines, with round, flat or square ends | 1.25 pixels |
  | The same, where square ends meet at a corner | That, and 21% of the stroke's width |
  | Lines that are off the middle by a tenth of the stroke's width | That 1.25, and twice the line's error |
- That harder crossings of two bars are clean to within 1.75 pixels: lines from a tablet, a later stroke that ends at the crossing, a dot with a stroke through it (plus the length of its slide, if the tap slid), and 800 short strokes whose lines run into or past their tips. A longer search of those last finds a worse flaw in about one case in 10,000. Crosses whose bars are 1 to 4 pixels wide, with arms of 1 to 6, are exact.
- That a covered stroke keeps its width, to within 2 pixels, on random letters: three or four strokes that cross in one place, a stroke that ends inside a thicker one, and a tapered bar with a stem. A thin stem that sticks out of a stubby bar by 2 pixels or more is exact, if the bar sticks out by 3.
- That a stroke with no given reach shows no ink from a patch that its line stays away from, unless that's stray, and keeps the rest of what it reaches first. This is compared with a plain version on random letters and texts.
- That closely spaced points and very long lines don't make it slow.
- Which moment goes to ink that's out of reach, which is compared with a plain version, and `stray_count`.
- That a lag delays such ink as it does the rest, unless it's stray.
- The pencil's position and pace, that it takes a stroke's points in order, and that it's at the ink that it reaches.
- Which points are too far away, which lessons are too long, and which `Problem` a bad stroke gets.
- Which strokes a text has, their order, their joins and their reaches, each letter's `start` and `end`, and which letter a pixel follows when it's out of reach. These are compared with a plain version on random alphabets and texts.
- That a letter that no neighbor overlaps, reaches or joins is revealed as it is alone, to within a millisecond.
- That a long text takes time in proportion to its size, which texts are too large, and which character a refusal names.

## What's checked at run time

A negative `elapsed` panics. So would an index or a sum that's out of range, where the compiler can't prove that it's safe. It isn't proved that making a timeline always finishes without a panic.
