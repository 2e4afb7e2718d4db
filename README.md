# letters

This package lets a child watch a letter or a word being written, over a connection that can't carry video. You give it a picture of the finished letter, and the lines that the teacher's pen followed. It gives every pixel of ink a stroke and a moment, and then plays the letter back as a lesson, with a moving pencil and a pause at each lift. Where two strokes cross, the first is drawn without showing bits of the second.

To use it, add this folder to your project with `stet add DIR school/letters`.

## A lesson for a letter

A lesson is made from a shape and its strokes. The *shape* is the picture, and each *stroke* is a line along the middle of the ink, which the pencil draws without lifting. A `Timeline` works out when each pixel appears, and a `Player` plays it.

```stet
import school/letters { Player, Point, Shape, Stroke, Timeline }

fn main() {
  // A plus sign. Each pixel is a byte of ink, from 0 for paper to 255.
  rows = ["..#..", "..#..", "#####", "..#..", "..#.."]
  shape = Shape(5, 5, rows.join("").bytes.map(cell => if cell == '#' { 255 } else { 0 }))

  // The center lines, in the order that they're written. The first pixel's middle is (0.5, 0.5).
  down = Stroke { points: [Point { x: 2.5, y: 0.0 }, Point { x: 2.5, y: 5.0 }] }
  across = Stroke { points: [Point { x: 0.0, y: 2.5 }, Point { x: 5.0, y: 2.5 }] }

  var player = Player(Timeline(shape, [down, across]))
  while not player.is_finished() {
    player.advance(20ms)
    for dab in player.painted() {
      Console.print("{player.now}: paint ({dab.index % 5}, {dab.index / 5}) with {dab.ink}")
    }
  }
}
```

It prints a line for each pixel as it comes due. The upright is written first, and then, after a lift, the rest of the crossbar.

```
400ms: paint (2, 0) with 255
420ms: paint (2, 1) with 255
420ms: paint (2, 2) with 255
440ms: paint (2, 3) with 255
440ms: paint (2, 4) with 255
960ms: paint (0, 2) with 255
960ms: paint (1, 2) with 255
980ms: paint (3, 2) with 255
1s: paint (4, 2) with 255
```

To watch a larger lesson in your terminal, build the demo with `stet build demo/main.stet -o tmp/demo`, and run `tmp/demo`.

### Words that this page uses

- A stroke's **reach** is how far its ink extends from its line, which is half its width. The package measures it from the picture, unless you give it. A pixel within reach of two strokes belongs to the earlier one.
- A crossing **sprouts** if bits of a later stroke appear with an earlier one. A **notch** is the opposite flaw, where part of the earlier stroke is missing until the later one fills it.
- A **patch** is ink that 2 or more pixels of bare paper part from all other ink, like the dot of an i.
- Ink is **stray** if no stroke leads to it, which means that no stroke reaches it or any ink that it's connected to. A speck of dirt is stray, and so is a dot whose stroke was forgotten. Stray ink is kept, and appears as its letter's last stroke ends.
- The **lag** is how long the ink trails the pencil. There's none unless you ask for one.

### The calls

| Call | What it does |
|-|-|
| `Shape(width, height, ink)` | It makes a filled letter from its pixels, row by row from the top left. |
| `Stroke { points, reach }` | This is a center line, or a dot if it has one point. If you leave out `reach`, it's measured. A reach that you give is taken as given, even across bare paper. |
| `Pace { pixels_per_second, lift, dot, lag }` | These are the pencil's speed (100), its pause in the air (400ms), its least time on the paper (150ms), and the lag (0s). |
| `Timeline(shape, strokes, pace)` | It times every ink pixel, and `pace` is optional. Like `Shape`, it fails with a `Problem` that says what's wrong. |
| `timeline.timing_at(x, y)` | It returns a pixel's stroke and moment, including any lag, or none for paper. |
| `timeline.dabs`, `.duration()` | These are the ink pixels in the order that they appear, and the lesson's length. |
| `timeline.stray_count` | It counts the stray pixels. More than a few means that a stroke is missing. |
| `player.advance(elapsed)`, `.seek(moment)` | The first plays on, and the second jumps either way. `elapsed` can't be negative. |
| `player.picture` | This is the current frame, laid out like the shape's ink. |
| `player.painted()`, `.erased()` | They return the pixels that the latest `advance` or `seek` changed, for a canvas of your own. Read them after each call. |
| `player.pencil()` | It says where to draw the pencil dot over the picture, whether it's down, and which stroke it's on. |

To keep the ink behind the pencil, choose a lag of at least the time that the pencil takes to travel half a stroke's width. That's 60ms for a stroke that's 12 pixels wide, at the default speed. No ink appears while the pencil is lifted, so whatever is still to come as a stroke ends appears then, all at once. Stray ink doesn't lag.

## A lesson for a word

Prepare an `Alphabet` once, and any line of text becomes a lesson. A `Writing` has the text's timeline, which is played just as a letter's is.

```stet
import school/letters { Alphabet, Letter, Player, Point, Shape, Stroke, Writing }

fn drawing(rows: [Str]) -> Shape {
  Shape(rows[0].size, rows.size, rows.join("").bytes.map(cell => if cell == '#' { 255 } else { 0 }))
}

fn line(points: [(F64, F64)]) -> Stroke {
  Stroke { points: points.map(((x, y)) => Point { x, y }) }
}

fn main() {
  l = Letter {
    character: 'l',
    shape: drawing(["#", "#", "#", "#", "#"]),
    strokes: [line([(0.5, 0.0), (0.5, 5.0)])],
    baseline: 5,
    step: 2,
  }

  i = Letter {
    character: 'i',
    shape: drawing(["#", ".", "#", "#", "#"]),
    strokes: [line([(0.5, 2.0), (0.5, 5.0)]), line([(0.5, 0.5)])],
    baseline: 5,
    step: 2,
    waiting: 1,
  }

  t = Letter {
    character: 't',
    shape: drawing([".#.", "###", ".#.", ".#.", ".#."]),
    strokes: [line([(1.5, 0.0), (1.5, 5.0)]), line([(0.0, 1.5), (3.0, 1.5)])],
    baseline: 5,
    waiting: 1,
  }

  alphabet = Alphabet([l, i, t], space_step: 3)
  writing = Writing(alphabet, "lit")
  var player = Player(writing.timeline)
  for _ in 0..5 {
    player.advance(550ms)
    Console.print("{player.now}")
    for row in player.picture.chunks(writing.timeline.shape.width) {
      Console.print(row.map(ink => if ink == 0 { "." } else { "#" }).join(""))
    }
  }

  // Go back to just before the t, to watch it again.
  player.seek(writing.letters[2].start - 1ms)
}
```

It prints five frames, one under another, which are set side by side here. The i's dot and the t's crossbar wait for the end of the word.

```
550ms     1.1s      1.65s     2.2s      2.75s
#......   #......   #....#.   #.#..#.   #.#..#.
#......   #......   #....#.   #....#.   #...###
#......   #.#....   #.#..#.   #.#..#.   #.#..#.
#......   #.#....   #.#..#.   #.#..#.   #.#..#.
#......   #.#....   #.#..#.   #.#..#.   #.#..#.
```

| Call | What it does |
|-|-|
| `Letter { character, shape, strokes, baseline, step, waiting }` | `baseline` is how many of its rows are above the writing line. `step` is how far right the next picture starts, which is its width unless you say. `waiting` is how many of its last strokes wait for the end of the word, which is none unless you say. |
| `Alphabet(letters, space_step, is_joined_up)` | It checks the letters and measures their reaches, each on its own shape and lines. It isn't joined-up unless you say so. It fails with an `AlphabetProblem`, which names any letter at fault. |
| `Writing(alphabet, text, pace)` | It makes a text's lesson, and `pace` is optional. It fails with a `TextProblem` if the text has no letters, or has one that the alphabet lacks. It fails with a `Problem` if the pace is impossible, or the lesson is too large or too long. |
| `writing.timeline` | This is an ordinary timeline, for a `Player`. |
| `writing.letters` | For each letter but a space, this has its `character`, its picture's top left corner (`x`, `y`), the `start` of its first stroke, and the `end` of its last stroke that doesn't wait. |

Letters stand left to right with their baselines level, and the darker ink counts where they overlap. Spaces at the text's ends add nothing.

In a joined-up alphabet, the pencil stays down if a letter's last stroke that doesn't wait ends at most 2 pixels from where the word's next letter starts. The two then count as one stroke. The pencil's way across is called a link, and adds no ink to the picture. Lagging ink carries on across it, so some of a joined letter's ink can appear after its `end`.

A pixel within reach of any strokes belongs to the earliest, whichever letter that's from. Any other follows the letter that's darkest there, or the first of those that tie, and appears as it does when that letter is alone with no lag. Any lag is then added.

## How it works

1. Each stroke's reach is measured about every two pixels, however close its points are, as the distance to its nearer edge. A bulge, such as a serif, is left out.
2. Where a stroke runs through other strokes' ink, or ends inside it, it's taken to be as wide as it is where it comes clear of them. If it comes clear on both sides, it takes the wider. The same goes for a stroke that crosses itself.
3. A stroke with no given reach takes nothing from a patch, in its own letter or another, unless its line comes within a pixel of that patch. Such ink isn't within its reach.
4. A round tip, whose radius is the reach, runs along the strokes in order. A pixel's moment is when the tip first touches it.
5. Ink that's out of reach, such as a serif or a soft edge, takes its moment from the ink that it's connected to. What's left is stray.
6. Any lag is added to those moments, as far as the end of each one's stroke.
7. The pixels are sorted by moment, so a frame costs one binary search and the pixels that change.

## How long it takes

bench/main.stet times a looped letter whose side is its argument. These times are for one core, and the ranges cover both a quiet machine and a busy one.

| Picture | Ink pixels | Making the timeline | Playing all 305 frames |
|-|-|-|-|
| 256 × 256 | 20,000 | 1.3 to 2 ms | 0.03 to 0.05 ms |
| 1024 × 1024 | 309,000 | 16 to 32 ms | 1 ms |
| 16384 × 16384 | 78 million | 4 to 10 s, and 2 GB | 55 to 260 ms |

Time also grows in proportion to the number of points, and measuring takes about 100 bytes for each pixel of a line's length. It's slowest where a very wide stroke goes over the same ink many times. Nothing limits that length, so take lessons only from teachers.

bench/text.stet times a text of letters that are 100 pixels square. 1,000 of them take 0.1 to 0.2 s and 120 MB, and 100,000 take 12 to 33 s and 11 GB. Each letter costs its own picture and the area that its strokes reach, even where it overlaps others. So a text costs more for its size if its steps are tiny, or a given reach spans many letters.

## Limits

A picture can't always tell how wide a stroke is where others cover it, so measuring doesn't suit every letter. Lines are taken as given, and a letter's ink is taken to be about equally dark. Lines that are closely spaced, rounded to whole pixels, or run a little past their ink need no cleaning up. With centered lines, a crossing is clean to within a pixel or two, apart from the cases in this table.

| Case | What can happen | What to do |
|-|-|-|
| A stroke narrows inside other ink, as a brush's tip may, or has different widths on its two sides | It sprouts there, as far as its width where it comes clear | Give a `reach`, or end the stroke where its width changes |
| A stroke swells inside other ink, and both its edges are hidden | It has a notch until a later stroke fills it, or an earlier one sprouts into it, by as much as it swells | Give a `reach` |
| A stroke never comes clear, or only by a pixel or two, like a dot inside a stem or a hairline along one | It may take the other's whole width, or too little of its own | Give a `reach` |
| A line is off the middle of its ink | It leaves a notch in its stroke until a later one fills it, and an earlier stroke can sprout into it, each by about twice the line's error. A thinner stroke that crosses it at a slant may sprout by more | Center the line |
| A line shakes by a pixel or more, at many points to the pixel | A sprout as long as the crossing is wide | Smooth the line, or give a `reach` |
| A short stroke's line runs into its tips (about one in 10,000) | Its tips are misjudged, by up to half its width | Give a `reach` |
| Two square ends meet | A corner goes to the wrong stroke, by about a fifth of its width | A given `reach` doesn't mend this |
| A stroke is less than half as dark as its letter's darkest pixel | A stroke that crosses it sprouts by half its width | Give a `reach` |
| The ink has pinholes, as chalk leaves it | A pinhole is taken for an edge, so a crossing has sprouts and notches of up to half a stroke's width | Fill the pinholes, or give a `reach` |
| A given reach is wider than its stroke, or a stroke is thinner than the least measured reach of 0.75 pixels | It takes bits of a later stroke, since the earlier stroke always wins | Give a smaller `reach` |
| A stroke was forgotten, and touches another | It appears with that one, and isn't in `stray_count` | Add the stroke |
| The paper isn't exactly 0, as in a scan whose paper is off-white | The paper counts as ink, so a forgotten dot isn't reported as stray, and can appear first | Set the paper's pixels to 0 |
| A given reach crosses bare paper, as at a bold stroke's flat end | It takes that part of a later stroke or letter | Leave out the `reach`, or end the line sooner |
| A stroke or a link passes within its reach of later ink, in a patch that its line comes near. Letters that are under 2 pixels apart share a patch | That ink appears early, even where the earlier stroke has none | Give a wider step, or end the line sooner |
| In a text, letters overlap where no stroke reaches | The ink follows the darker letter, whichever is written first | Give a wider step, or a `reach` that covers it |

## What's proved

These hold for every letter or text that's accepted, in every call that doesn't panic.

- The first frame is blank, and the last frame is exactly the shape that you gave, or for a text, the picture that's described below.
- Playing forward never removes or changes ink.
- Seeking to a moment gives the same picture as playing up to it, however the time is cut into frames.
- The picture has just the pixels whose moments have come. `painted()` has just those that came due in the latest step, and `erased()` just those that it went back past.
- No pixel is in `dabs` twice. Playing a lesson from start to end paints each ink pixel exactly once, and never paper.
- A pixel within reach of several strokes belongs to the earliest. Where a stroke crosses itself, the pixel belongs to the earlier pass.
- A pixel within reach appears when the pencil's tip first touches it, plus the lag, but never after its stroke ends.
- A pixel appears at the moment that `timing_at` gives, and `pencil()` is then down, on the stroke that it names. No ink appears while the pencil is lifted.
- A lag never makes a pixel appear sooner, later by more than the lag, or on another stroke. It doesn't change the pencil, the lesson's length or a text's `letters`.

These hold for the lesson of one letter.

- Its lesson has your strokes, in your order. Each is one unbroken line that starts at its first point and visits all the others, with the reach that you gave it, if you gave one. No patch is left out of that reach.
- It's refused if its strokes are malformed or its pace is impossible, and otherwise only as `too_long`. Strokes are malformed if there are none, or if one has no points, a point far outside the picture, or a reach that isn't positive and finite.

These hold for alphabets and texts.

- An alphabet is accepted just when its numbers are in range, its strokes aren't malformed, and no character is repeated or is the space. It keeps each letter's own picture, numbers and strokes.
- A text's picture has its letters in order, with their baselines level. Each stands to the right of the one before, by that one's step and those of any spaces. The picture is just big enough for them, and each pixel has the darkest ink that any of them has there.
- `writing.letters` has those letters' characters and corners.
- A text is refused if it has no letters, has one that the alphabet lacks, or has an impossible pace. Otherwise it's refused only as `bad_size` or `too_long`.

The rules about several calls are in src/proved.stet, and those about the earlier stroke are in src/timeline.stet.

## What's only tested

The proofs leave out the things below, so tests check them. Where a test uses a plain version, that's slow, obvious code which is compared with the package on random letters or texts.

- **It's only tested that crossings don't sprout.** The proved rules would hold whatever size a measured reach came out as. The tests draw letters whose true ink is known, and find no sprout or notch that's deeper than this:

  | Letters | Deepest flaw |
  |-|-|
  | Centered bars of several widths, crossing at 20 to 120 degrees | 1 pixel |
  | Every frame of 14 letters with loops, retraced stems and junctions, whose strokes are 2 to 16 pixels wide, with centered lines and round, flat or square ends | 1.25 pixels |
  | The same, where square ends meet at a corner | 1.25 pixels, and 21% of the stroke's width |
  | The same, with lines that are off the middle by a tenth of the stroke's width | 1.25 pixels, and twice the line's error |
  | Two bars whose lines are from a tablet, or of which the later ends at the crossing | 1.75 pixels |
  | A dot with a stroke through it | 1.75 pixels, and the length of its slide if the tap slid |
  | 800 short strokes whose lines run into or past their tips | 1.75 pixels, though a longer search finds worse in about one case in 10,000 |
  | Three or four random strokes that cross in one place, a stroke that ends inside a thicker one, or a tapered bar with a stem | 2 pixels |
  | Crosses whose bars are 1 to 4 pixels wide, with arms of 1 to 6 | None |
  | A thin stem that sticks out of a stubby bar by 2 pixels or more, if the bar sticks out by 3 | None |

- **The patches are only tested.** In the proved rules, ink that the package has kept a stroke from isn't within its reach. A plain version checks that this is just the ink of the patches that its line stays away from, and that the stroke keeps the rest of what it reaches first.
- **The geometry is only tested.** The proofs take the package's own arithmetic on trust for what's within reach, when the tip touches it, and where the pencil is. Plain versions check the first two, and that no shortcut skips a pixel. Other tests check the pencil's position and pace, that it takes a stroke's points in order, and that it's at the ink that it reaches.
- **Ink that's out of reach is only tested.** The proved rules would hold whichever stroke took it. Plain versions check its moments and `stray_count`, and that a lag delays it unless it's stray.
- **A text's strokes are only tested.** The proved rules hold for whatever strokes its lesson has. A plain version checks that those are your letters' strokes, with the right order, joins and reaches. It also checks each letter's `start` and `end`, and which letter a pixel follows when it's out of reach. Another test checks that a letter that no neighbor overlaps, reaches or joins is revealed as it is alone, to within a millisecond.
- **The details of a refusal are only tested.** These are which points are too far outside the picture, which lessons really are too long or too large, which `Problem` a bad stroke gets, and which character a refusal names.
- **Speed is only tested.** Closely spaced points and very long lines don't make it slow, and a long text takes time in proportion to its size.

## What's checked at run time

A negative `elapsed` panics. So would an index or a sum that's out of range, where the compiler can't prove that it's safe. It isn't proved that making a timeline always finishes without a panic.
