import ./alphabet { Letter }
import ./helpers { line }
import ./samples { i, inked, l, letters, m, p, r, thin }

fn write(text: Str) -> Writing { Writing(Alphabet(letters(), 10), text) }

fn Writing.size(self) -> (Int, Int) { (@timeline.shape.width, @timeline.shape.height) }
fn Writing.corners(self) -> List<(Int, Int)> { @letters.map(letter => (letter.x, letter.y)) }

fn Writing.times(self) -> List<(Int, Int)> {
  @letters.map(letter => (letter.start.ms(), letter.end.ms()))
}

// Returns a pixel's stroke and its moment in milliseconds.
fn Writing.due(self, x: Int, y: Int) -> (Int, Int)? {
  @timeline.timing_at(x, y).map(timing => (timing.stroke, timing.moment.ms()))
}

// Watches the pencil, and returns the first and last millisecond of each stroke.
fn Writing.strokes(self) -> List<(Int, Int)> {
  var strokes = List<(Int, Int)>()
  for now in 0..=@timeline.duration().ms() {
    pencil = @timeline.pencil_at(now * 1ms)
    if not pencil.is_down { continue }
    if pencil.stroke == strokes.size { strokes.push((now, now)) }
    strokes[pencil.stroke].1 = now
  }

  strokes
}

test "letters are written in turn, each where it stands" {
  lp = write("lp")
  expect lp.size() == (6, 28) and lp.corners() == [(0, 0), (5, 8)]
  expect lp.strokes() == [(400, 600), (1000, 1200)] and lp.timeline.duration() == 1600ms
  expect lp.due(5, 18) == (1, 1098)
}

test "a text of one letter is just that letter's lesson" {
  letter = letters()[each(0..letters().size)]
  expect write("{letter.character}").timeline == Timeline(letter.shape, letter.strokes)
}

test "an i's dot waits for the end of its word" {
  text = write(" il i ")
  expect text.size() == (21, 20) and text.corners() == [(0, 0), (5, 0), (20, 0)]
  expect text.letters.map(letter => letter.character) == ['i', 'l', 'i']
  expect text.strokes() == [(400, 560), (960, 1160), (1560, 1710), (2110, 2270), (2670, 2820)]
  expect text.timeline.duration() == 3220ms and text.due(0, 0) == (2, 1560)
  expect text.times() == [(400, 560), (960, 1160), (2110, 2270)]
}

test "the pencil stays down between joined letters, and leaves no ink of its own" {
  mm = Writing(Alphabet([m()], 10, is_joined_up: true), "mm")
  expect mm.size() == (41, 1) and mm.strokes() == [(400, 800)] and mm.timeline.duration() == 1200ms
  expect mm.due(21, 0) == (0, 603) and mm.due(20, 0) is none
  expect mm.times() == [(400, 590), (610, 800)]
  expect mm.timeline.pencil_at(600ms).at.x == 20.5
}

test "the pencil lifts if the gap is wider, or the alphabet isn't joined-up" {
  (step, is_joined_up) = each((22, true), (21, false))
  mm = Writing(Alphabet([Letter { ..m(), step }], 10, is_joined_up), "mm")
  expect mm.strokes() == [(400, 590), (990, 1180)] and mm.timeline.duration() == 1580ms
}

test "where letters overlap, a pixel appears once, with the darker ink" {
  nm = write("nm")
  expect nm.size() == (35, 1)
  expect nm.timeline.shape.ink == List.filled(15, u8(100)) + List.filled(20, u8(255))
  expect nm.timeline.dabs.filter(dab => dab.index == 19).map(dab => dab.ink) == [255]
  expect nm.due(19, 0) == (0, 583) and nm.due(20, 0) == (1, 1033)
}

test "a crossbar that waits doesn't sprout from the next letter" {
  tl = write("tl")
  expect tl.size() == (20, 20) and tl.strokes() == [(400, 600), (1000, 1200), (1600, 1800)]
  expect tl.due(10, 5) == (1, 1048) and tl.due(9, 5) == (2, 1688) and tl.due(11, 5) == (2, 1708)
}

test "ink that's out of reach stays with its own letter, though it touches another" {
  rl = write("rl")
  expect rl.timeline.timing_at(4, 10) == Timeline(r().shape, r().strokes).timing_at(4, 10)
  expect rl.due(4, 0) == (0, 600) and rl.timeline.stray_count == 1
}

test "a pale letter is measured on its own shape, and not beside a darker one" {
  shape = inked(60, 60, 100, (x, y) => 24 <= x <= 35 or 24 <= y <= 35)
  strokes = [line([(30.0, 0.0), (30.0, 60.0)]), line([(0.0, 30.0), (60.0, 30.0)])]
  plus = Letter { character: '+', shape, strokes, baseline: 60, step: 70 }
  (text, alone) = (Writing(Alphabet([plus, l()], 10), "+l"), Timeline(shape, strokes))
  for y in 0..60 {
    for x in 0..60 {
      expect text.timeline.timing_at(x, y) == alone.timing_at(x, y)
    }

    for x in 24..=35 { expect text.timeline.timing_at(x, y)?.stroke == 0 }
  }
}

test "a text that can't be written is refused, before its picture is made" {
  expect write(each("", "  ")) fails TextProblem.no_letters
  expect write("lxz") fails TextProblem.missing('x')
  expect Writing(Alphabet([Letter { ..l(), step: 1 << 32 }], 10), "ll") fails Problem.bad_size

  // This picture is just within the limit, and would take 20 GB to time.
  vast = Alphabet([Letter { ..m(), step: (1 << 32) - 20 }], 10)
  expect Writing(vast, "mm", Pace { lift: 0s }) fails Problem.bad_pace
  expect Writing(vast, "mm", Pace { lift: 500h }) fails Problem.too_long
}
