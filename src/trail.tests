import /tests/frames { due, line, times }
import ./alphabet { Alphabet, Letter }
import ./helpers { random_mixed_letter, solid }
import ./player { Player }
import ./problem { Problem }
import ./route { Pace }
import ./samples { inked, m, thin }
import ./stroke { Point }
import ./timeline { Timeline }
import ./writing { Writing }

const lagging = Pace { lag: 100ms }

// Its line runs on well past its ink.
fn u() -> Letter {
  shape = inked(30, 1, 255, (x, _) => x <= 9)
  Letter { character: 'u', shape, strokes: [thin([(0.5, 0.5), (29.5, 0.5)])], baseline: 1 }
}

// The u, with a serif and a stray speck.
fn r() -> Letter {
  shape = inked(30, 5, 255, (x, y) => y == 0 and x <= 9 or x == 5 and y <= 2 or (x, y) == (20, 4))
  Letter { ..u(), character: 'r', shape, baseline: 5, step: 40 }
}

fn alone(letter: Letter, pace: Pace) -> Timeline { Timeline(letter.shape, letter.strokes, pace) }

test "the ink comes out behind the pencil, by whole milliseconds" {
  timeline = alone(u(), Pace { lag: each(100ms, 100_900us) })
  expect due(timeline, 0, 0) == (0, 500) and due(timeline, 9, 0) == (0, 583)
  expect timeline.duration() == 1090ms

  var player = Player(timeline)
  player.advance(550ms)
  expect player.pencil() == alone(u(), Pace {}).pencil_at(550ms)
  expect player.picture == inked(30, 1, 255, (x, _) => x <= 5).ink

  // With or without a lag, this is 150/290 of the way along, which a float rounds.
  expect player.pencil().at.distance_to(Point { x: 15.5, y: 0.5 }) < 1e-14
}

test "there's no lag unless one is given" {
  timeline = alone(u(), each(Pace {}, Pace { lag: 0s }, Pace { lag: 999us }))
  expect due(timeline, 0, 0) == (0, 400) and due(timeline, 9, 0) == (0, 483)
}

test "a crossing's ink trails its own stroke" {
  shape = inked(30, 30, 255, (x, y) => x == 10 and 5 <= y <= 14 or y == 10 and 5 <= x <= 14)
  strokes = [thin([(10.5, 0.0), (10.5, 30.0)]), thin([(0.0, 10.5), (30.0, 10.5)])]
  timeline = Timeline(shape, strokes, lagging)
  expect due(timeline, 10, 10) == (0, 598) and due(timeline, 9, 10) == (1, 1288)
  expect timeline.duration() == 1800ms
}

test "a dot's ink trails too" {
  timeline = Timeline(inked(1, 1, 255, (_, _) => true), [thin([(0.5, 0.5)])], lagging)
  expect due(timeline, 0, 0) == (0, 500) and timeline.duration() == 950ms
}

test "a serif trails with its stroke, and a speck doesn't" {
  timeline = alone(r(), lagging)
  expect due(timeline, 5, 1) == (0, 553) and due(timeline, 5, 2) == (0, 553)
  expect due(timeline, 20, 4) == (0, 690) and timeline.stray_count == 1
}

test "ink that would trail into a lift appears as its stroke ends" {
  timeline = alone(m(), lagging)
  expect due(timeline, 9, 0) == (0, 583)
  expect due(timeline, each(10..20), 0) == (0, 590) and timeline.duration() == 990ms
}

test "however long the lag, ink stays on its own stroke" {
  strokes = [thin([(0.5, 0.5)]), thin([(2.5, 0.5)])]
  pace = Pace { lag: each(151ms, 600ms, (1 << 32) * 1ms, Duration.from_ms(Int.max_value())) }
  timeline = Timeline(inked(3, 1, 255, (x, _) => x != 1), strokes, pace)
  expect due(timeline, 0, 0) == (0, 550) and due(timeline, 2, 0) == (1, 1100)
  expect timeline.duration() == 1500ms
}

test "the README's lag keeps a wide stroke's ink behind the pencil" {
  lag = each(0s, 60ms)
  timeline = Timeline(solid(100, 12), [line([(0.0, 6.0), (100.0, 6.0)])], Pace { lag })
  leads =
    timeline.dabs.map(dab => F64(dab.index % 100) + 0.5 - timeline.pencil_at(dab.due_ms * 1ms).at.x)
  expect if lag == 0s { leads.any(lead => lead > 5.5) } else { leads.all(lead => lead <= 0.0) }
}

test "a negative lag is refused" {
  expect alone(u(), Pace { lag: -1ms }) fails :bad_pace
  expect Writing(Alphabet([u()], 10), "u", Pace { lag: -1ms }) fails Problem.bad_pace
}

// A stray pixel is due as the last stroke ends, so in one letter it needs no case of its own.
test "a letter's pixel waits for the lag or its stroke's end, and nothing else changes" (
  seed: u64,
  lag: u8,
) {
  (shape, strokes) = random_mixed_letter(seed)
  pace = each(Pace {}, Pace { pixels_per_second: 700.0, lift: 1ms, dot: 0s })
  prompt = Timeline(shape, strokes, pace)
  lagged = Timeline(shape, strokes, Pace { ..pace, lag: lag * 1ms })
  expect lagged.duration() == prompt.duration() and lagged.stray_count == prompt.stray_count

  var ends = List.filled(strokes.size, 0)
  for now in 0..=prompt.duration().ms() {
    pencil = prompt.pencil_at(now * 1ms)
    expect lagged.pencil_at(now * 1ms) == pencil
    if pencil.is_down { ends[pencil.stroke] = now }
  }

  for index in 0..shape.ink.size {
    (x, y) = (index % shape.width, index / shape.width)
    expect due(lagged, x, y)
      == due(prompt, x, y).map(((stroke, moment)) => (stroke, min(moment + lag, ends[stroke])))
  }
}

test "in a text, a serif trails, a speck doesn't, and the letters keep their times" {
  rr = Writing(Alphabet([r()], 10), "rr", lagging)
  expect due(rr.timeline, 45, 2) == (1, 1243) and due(rr.timeline, 60, 4) == (1, 1380)
  expect times(rr) == [(400, 690), (1090, 1380)] and rr.timeline.duration() == 1780ms
}

test "ink trails across a join" {
  mu = Writing(Alphabet([m(), u()], 10, is_joined_up: true), "mu", lagging)
  expect due(mu.timeline, 19, 0) == (0, 683) and due(mu.timeline, 21, 0) == (0, 703)
  expect due(mu.timeline, 30, 0) == (0, 793)
  expect times(mu) == [(400, 590), (610, 900)] and mu.timeline.duration() == 1300ms
}

test "a serif trails past its own letter's end if that's joined, and a speck still doesn't" {
  shape = inked(20, 3, 255, (x, y) => y == 0 or x == 19 or (x, y) == (5, 2))
  hooked = Letter { ..m(), shape, baseline: 3 }
  mm = Writing(Alphabet([hooked], 10, is_joined_up: true), "mm", lagging)
  expect times(mm) == [(400, 590), (610, 800)] and mm.timeline.stray_count == 2
  expect due(mm.timeline, 19, 2) == (0, 683) and due(mm.timeline, 5, 2) == (0, 590)
  expect due(mm.timeline, 40, 2) == (0, 800) and due(mm.timeline, 26, 2) == (0, 800)
}

test "a speck trails if a neighbor reaches it" {
  shape = inked(20, 3, 255, (x, y) => y == 0 or (x, y) == (15, 2))
  specked = Letter { ..m(), shape, baseline: 3, step: 10 }
  mu = Writing(Alphabet([specked, u()], 10), "mu", lagging)
  expect due(mu.timeline, 15, 2) == (1, 1133) and mu.timeline.stray_count == 0
}
