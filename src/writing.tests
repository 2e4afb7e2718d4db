import /tests/frames { due, filled, line, solid, times }
import ./alphabet { Letter }
import ./helpers { random_mixed_letter }
import ./player { Player }
import ./stroke { Point, Stroke }
import ./samples { i, l, letters, m, p, r, t, thin }

fn write(text: Str) -> Writing { Writing(Alphabet(letters(), 10), text) }

fn Writing.size(self) -> (Int, Int) { (@timeline.shape.width, @timeline.shape.height) }
fn Writing.corners(self) -> List<(Int, Int)> { @letters.map(letter => (letter.x, letter.y)) }

// Watches the pencil, and returns the first and last millisecond of each stroke.
fn Writing.strokes(self) -> List<(Int, Int)> {
  var strokes = List<(Int, Int)>()
  for now in 0..=@timeline.duration().ms() {
    pencil = @timeline.pencil_at(now * 1ms)
    if not pencil.is_down { continue }
    if pencil.stroke == strokes.size { strokes.push((now, now)) }
    strokes[pencil.stroke].1 = now
  }

  strokes
}

test "letters are written in turn, each where it stands" {
  lp = write("lp")
  expect lp.size() == (6, 28) and lp.corners() == [(0, 0), (5, 8)]
  expect lp.strokes() == [(400, 600), (1000, 1200)] and lp.timeline.duration() == 1600ms
  expect due(lp.timeline, 5, 18) == (1, 1098)
}

test "a text of one letter is just that letter's lesson" {
  (letter, pace) = (letters()[each(0..letters().size)], each(Pace {}, Pace { lag: 100ms }))
  expect Writing(Alphabet(letters(), 10), "{letter.character}", pace).timeline
    == Timeline(letter.shape, letter.strokes, pace)
}

test "an i's dot waits for the end of its word" {
  text = write(" il i ")
  expect text.size() == (21, 20) and text.corners() == [(0, 0), (5, 0), (20, 0)]
  expect text.letters.map(letter => letter.character) == ['i', 'l', 'i']
  expect text.strokes() == [(400, 560), (960, 1160), (1560, 1710), (2110, 2270), (2670, 2820)]
  expect text.timeline.duration() == 3220ms and due(text.timeline, 0, 0) == (2, 1560)
  expect times(text) == [(400, 560), (960, 1160), (2110, 2270)]
}

test "the pencil stays down between joined letters, and leaves no ink of its own" {
  mm = Writing(Alphabet([m()], 10, is_joined_up: true), "mm")
  expect mm.size() == (41, 1) and mm.strokes() == [(400, 800)] and mm.timeline.duration() == 1200ms
  expect due(mm.timeline, 21, 0) == (0, 603) and due(mm.timeline, 20, 0) is none
  expect times(mm) == [(400, 590), (610, 800)]
  expect mm.timeline.pencil_at(600ms).at.x == 20.5
}

test "the pencil lifts if the gap is wider, or the alphabet isn't joined-up" {
  (step, is_joined_up) = each((22, true), (21, false))
  mm = Writing(Alphabet([Letter { ..m(), step }], 10, is_joined_up), "mm")
  expect mm.strokes() == [(400, 590), (990, 1180)] and mm.timeline.duration() == 1580ms
}

test "where letters overlap, a pixel appears once, with the darker ink" {
  nm = write("nm")
  expect nm.size() == (35, 1)
  expect nm.timeline.shape.ink == List.filled(15, u8(100)) + List.filled(20, u8(255))
  expect nm.timeline.dabs.filter(dab => dab.index == 19).map(dab => dab.ink) == [255]
  expect due(nm.timeline, 19, 0) == (0, 583) and due(nm.timeline, 20, 0) == (1, 1033)
}

test "a crossbar that waits doesn't sprout from the next letter" {
  tl = write("tl")
  expect tl.size() == (20, 20) and tl.strokes() == [(400, 600), (1000, 1200), (1600, 1800)]
  expect due(tl.timeline, 10, 5) == (1, 1048)
    and due(tl.timeline, 9, 5) == (2, 1688)
    and due(tl.timeline, 11, 5) == (2, 1708)
}

test "ink that's out of reach stays with its own letter, though it touches another" {
  rl = write("rl")
  expect rl.timeline.timing_at(4, 10) == Timeline(r().shape, r().strokes).timing_at(4, 10)
  expect due(rl.timeline, 4, 0) == (0, 600) and rl.timeline.stray_count == 1
}

test "a pale letter is measured on its own shape, and not beside a darker one" {
  shape = filled(60, 60, (x, y) => 24.0 < x < 36.0 or 24.0 < y < 36.0, 100)
  strokes = [line([(30.0, 0.0), (30.0, 60.0)]), line([(0.0, 30.0), (60.0, 30.0)])]
  plus = Letter { character: '+', shape, strokes, baseline: 60, step: 70 }
  (text, alone) = (Writing(Alphabet([plus, l()], 10), "+l"), Timeline(shape, strokes))
  for y in 0..60 {
    for x in 0..60 {
      expect text.timeline.timing_at(x, y) == alone.timing_at(x, y)
    }

    for x in 24..=35 { expect text.timeline.timing_at(x, y)?.stroke == 0 }
  }
}

test "a text that can't be written is refused, before its picture is made" {
  expect write(each("", "  ")) fails TextProblem.no_letters
  expect write("lxz") fails TextProblem.missing('x')
  expect Writing(Alphabet([Letter { ..l(), step: 1 << 32 }], 10), "ll") fails Problem.bad_size

  // This picture is just within the limit, at 2^32 pixels.
  vast = Alphabet([Letter { ..m(), step: (1 << 32) - 20 }], 10)
  expect Writing(vast, "mm", Pace { lift: 0s }) fails Problem.bad_pace
  expect Writing(vast, "mm", Pace { lift: 500h }) fails Problem.too_long
}

test "a tie goes to the first letter, and a darker letter wins though it's later" {
  shade = each(100, 101)
  over = Letter {
    ..r(),
    character: 'R',
    shape: filled(5, 20, (x, y) => x == 0.5 or y == 10.5, u8(shade)),
  }

  under = Letter { ..r(), shape: filled(5, 20, (x, y) => x == 0.5 or y == 10.5, 100), step: 1 }
  expect due(Writing(Alphabet([under, over], 10), "rR").timeline, 4, 10)?.0 == shade - 100
}

test "a speck waits for its letter's waiting stroke, and isn't stray if a neighbor reaches it" {
  dotted = Letter {
    ..r(),
    strokes: r().strokes + [thin([(0.5, 0.5)])],
    waiting: 1,
    step: each(4, 5),
  }

  rl = Writing(Alphabet([dotted, l()], 10), "rl")
  expect (due(rl.timeline, 4, 0), rl.timeline.stray_count)
    == if dotted.step == 4 { (some((1, 1000)), 0) } else { (some((2, 1750)), 1) }
}

test "a joined stroke's least time is for the whole of it" {
  dash = Letter { ..m(), shape: solid(3, 1), strokes: [thin([(0.5, 0.5), (2.5, 0.5)])], step: 3 }

  mm = Writing(Alphabet([dash], 10, is_joined_up: true), "mm")
  expect mm.strokes() == [(400, 550)] and times(mm) == [(400, 420), (430, 550)]
}

test "a bold crossbar that waits leaves the next letter's stem clean, with measured reaches" {
  bold_t = Letter {
    character: 't',
    shape: filled(60, 60, (x, y) => 10.0 < x < 18.0 or 16.0 < y < 24.0),
    strokes: [line([(14.0, 0.0), (14.0, 60.0)]), line([(0.0, 20.0), (60.0, 20.0)])],
    baseline: 60,
    step: 36,
    waiting: 1,
  }

  bold_l = Letter {
    character: 'l',
    shape: solid(8, 60),
    strokes: [line([(4.0, 0.0), (4.0, 60.0)])],
    baseline: 60,
  }

  tl = Writing(Alphabet([bold_t, bold_l], 10), "tl")
  for dab in tl.timeline.dabs {
    (x, y) = (dab.index % 60, dab.index / 60)
    expect due(tl.timeline, x, y)?.0 == if 10 <= x < 18 { 0 } else if 36 <= x < 44 { 1 } else { 2 }
  }
}

// Its points are tenths, which round, and its step keeps its neighbors out of reach.
fn lone_letter(character: Char, seed: u64) -> Letter {
  (shape, scribbles) = random_mixed_letter(seed)
  strokes = scribbles.map(stroke => Stroke {
    points: stroke.points.map(point => Point { x: 0.8 * point.x + 0.1, y: 0.8 * point.y + 0.1 }),
    reach: stroke.reach.map(reach => 0.8 * reach),
  })

  (baseline, waiting) = (Int(seed % 4), Int(seed / 4 % u64(strokes.size)))
  Letter { character, shape, strokes, baseline, step: shape.width + 30, waiting }
}

// Returns a pixel's stroke, and how long after that stroke's start it appears.
fn into_stroke(timeline: Timeline, x: Int, y: Int) -> (Int, Duration)? {
  timing = try timeline.timing_at(x, y)
  var (low, high) = (0, timing.moment.ms())
  while low < high {
    middle = (low + high) / 2
    pencil = timeline.pencil_at(middle * 1ms)
    if pencil.is_down and pencil.stroke == timing.stroke { high = middle } else { low = middle + 1 }
  }

  (timing.stroke, timing.moment - low * 1ms)
}

test "a letter that no neighbor overlaps, reaches or joins is revealed as it is alone" (
  seed: u64,
  other: u64,
) {
  set_time_limit(120s)
  (a, b) = (lone_letter('a', seed), lone_letter('b', other))
  pace = each(Pace {}, Pace { pixels_per_second: 7.3, lift: 1ms, dot: 0s }, Pace { lag: 100ms })
  text = Writing(Alphabet([a, b], 3, is_joined_up: true), "b bab", pace)
  (alone, beside) = (Timeline(a.shape, a.strokes, pace), Timeline(b.shape, b.strokes, pace))
  expect text.timeline.stray_count == alone.stray_count + 3 * beside.stray_count

  // Before its first stroke come a whole word and the b's start. A waiting one follows both b's.
  first = 2 * b.strokes.size - b.waiting
  for dab in alone.dabs {
    (x, y) = (dab.index % a.shape.width, dab.index / a.shape.width)
    (own, delay) = try into_stroke(alone, x, y)
    (stroke, delay_in_text) =
      try into_stroke(text.timeline, text.letters[2].x + x, text.letters[2].y + y)
    expect stroke == first + own + if own < a.strokes.size - a.waiting { 0 } else { b.strokes.size }
    expect -1ms <= delay_in_text - delay <= 1ms
  }
}

test "a letter can be watched again, from just before its start to its end" {
  text = write("lp")
  var player = Player(text.timeline)
  player.seek(1h)
  player.seek(text.letters[1].start - 1ms)
  player.advance(text.letters[1].end - player.now)
  expect player.painted().size == 20 and player.painted().all(dab => dab.index % 6 == 5)
}

// Each case takes about a second. If each letter cost as much as the whole picture, or the whole
// stroke that it's joined to, it would take minutes.
test "a long text takes time in proportion to its picture and points" {
  set_time_limit(60s)
  (count, given) = (20_000, each(none, 0.75, 1e300))
  bar = line(List.filled_by(21, x => (F64(x), 5.5)), given)
  letter = Letter { ..t(), strokes: [bar, line([(2.5, 0.0), (2.5, 20.0)], given)], step: 20 }
  is_joined_up = each(false, true)
  pace = Pace { lag: each(0s, 100ms) }
  text = Writing(Alphabet([letter], 10, is_joined_up), "t".repeat(count), pace)
  expect text.size() == (20 * count, 20) and text.timeline.dabs.size == 39 * count
  expect text.timeline.pencil_at(text.letters[count - 1].end).stroke
    == if is_joined_up { 0 } else { count - 1 }
}
