import /tests/frames { due, filled, line, solid, times }
import ./alphabet { Alphabet, Letter }
import ./helpers { random_mixed_letter }
import ./player { Player }
import ./problem { Problem }
import ./route { Pace }
import ./samples { m, thin }
import ./stroke { Point }
import ./timeline { Timeline }
import ./writing { Writing }

const lagging = Pace { lag: 100ms }

// Its line runs on well past its ink.
fn u() -> Letter {
  shape = filled(30, 1, (x, _) => x < 10.0)
  Letter { character: 'u', shape, strokes: [thin([(0.5, 0.5), (29.5, 0.5)])], baseline: 1 }
}

// The u, with a serif and a stray speck.
fn serifed_u() -> Letter {
  shape =
    filled(30, 5, (x, y) => y == 0.5 and x < 10.0 or x == 5.5 and y < 3.0 or (x, y) == (20.5, 4.5))
  Letter { ..u(), shape, baseline: 5, step: 40 }
}

fn alone(letter: Letter, pace: Pace) -> Timeline { Timeline(letter.shape, letter.strokes, pace) }

test "the ink comes out behind the pencil, by whole milliseconds" {
  timeline = alone(u(), Pace { lag: each(100ms, 100_900us) })
  expect due(timeline, 0, 0) == (0, 500) and due(timeline, 9, 0) == (0, 583)
  expect timeline.duration() == 1090ms

  var player = Player(timeline)
  player.advance(550ms)
  expect player.pencil() == alone(u(), Pace {}).pencil_at(550ms)
  expect player.picture == filled(30, 1, (x, _) => x < 6.0).ink

  // With or without a lag, this is 150/290 of the way along, which a float rounds.
  expect player.pencil().at.distance_to(Point { x: 15.5, y: 0.5 }) < 1e-14
}

test "there's no lag unless one is given" {
  timeline = alone(u(), each(Pace {}, Pace { lag: 0s }, Pace { lag: 999us }))
  expect due(timeline, 0, 0) == (0, 400) and due(timeline, 9, 0) == (0, 483)
}

test "a crossing's ink trails its own stroke" {
  shape = filled(30, 30, (x, y) => x == 10.5 and 5.0 < y < 15.0 or y == 10.5 and 5.0 < x < 15.0)
  strokes = [thin([(10.5, 0.0), (10.5, 30.0)]), thin([(0.0, 10.5), (30.0, 10.5)])]
  timeline = Timeline(shape, strokes, lagging)
  expect due(timeline, 10, 10) == (0, 598) and due(timeline, 9, 10) == (1, 1288)
  expect timeline.duration() == 1800ms
}

test "a dot's ink trails too" {
  timeline = Timeline(solid(1, 1), [thin([(0.5, 0.5)])], lagging)
  expect due(timeline, 0, 0) == (0, 500) and timeline.duration() == 950ms
}

test "a serif trails with its stroke, and a speck doesn't" {
  timeline = alone(serifed_u(), lagging)
  expect due(timeline, 5, 1) == (0, 553) and due(timeline, 5, 2) == (0, 553)
  expect due(timeline, 20, 4) == (0, 690) and timeline.stray_count == 1
}

test "ink that would trail into a lift appears as its stroke ends" {
  timeline = alone(m(), lagging)
  expect due(timeline, 9, 0) == (0, 583)
  expect due(timeline, each(10..20), 0) == (0, 590) and timeline.duration() == 990ms
}

test "however long the lag, ink stays on its own stroke" {
  strokes = [thin([(0.5, 0.5)]), thin([(2.5, 0.5)])]
  pace = Pace { lag: each(151ms, 600ms, (1 << 32) * 1ms, Duration.from_ms(Int.max_value())) }
  timeline = Timeline(filled(3, 1, (x, _) => x != 1.5), strokes, pace)
  expect due(timeline, 0, 0) == (0, 550) and due(timeline, 2, 0) == (1, 1100)
  expect timeline.duration() == 1500ms
}

test "the README's lag keeps a wide stroke's ink behind the pencil" {
  lag = each(0s, 60ms)
  timeline = Timeline(solid(100, 12), [line([(0.0, 6.0), (100.0, 6.0)])], Pace { lag })
  leads =
    timeline.dabs.map(dab => F64(dab.index % 100) + 0.5 - timeline.pencil_at(dab.due_ms * 1ms).at.x)
  expect if lag == 0s { leads.any(lead => lead > 5.5) } else { leads.all(lead => lead <= 0.0) }
}

test "a negative lag is refused" {
  expect alone(u(), Pace { lag: -1ms }) fails :bad_pace
  expect Writing(Alphabet([u()], 10), "u", Pace { lag: -1ms }) fails Problem.bad_pace
}

// A stray pixel is due as the last stroke ends, so in one letter it needs no case of its own.
test "a letter's pixel waits for the lag or its stroke's end, and nothing else changes" (
  seed: u64,
  lag: u8,
) {
  (shape, strokes) = random_mixed_letter(seed)
  pace = each(Pace {}, Pace { pixels_per_second: 700.0, lift: 1ms, dot: 0s })
  prompt = Timeline(shape, strokes, pace)
  lagged = Timeline(shape, strokes, Pace { ..pace, lag: lag * 1ms })
  expect lagged.duration() == prompt.duration() and lagged.stray_count == prompt.stray_count

  var ends = List.filled(strokes.size, 0)
  for now in 0..=prompt.duration().ms() {
    pencil = prompt.pencil_at(now * 1ms)
    expect lagged.pencil_at(now * 1ms) == pencil
    if pencil.is_down { ends[pencil.stroke] = now }
  }

  for index in 0..shape.ink.size {
    (x, y) = (index % shape.width, index / shape.width)
    expect due(lagged, x, y)
      == due(prompt, x, y).map(((stroke, moment)) => (stroke, min(moment + lag, ends[stroke])))
  }
}

test "in a text, a serif trails, a speck doesn't, and the letters keep their times" {
  uu = Writing(Alphabet([serifed_u()], 10), "uu", lagging)
  expect due(uu.timeline, 45, 2) == (1, 1243) and due(uu.timeline, 60, 4) == (1, 1380)
  expect times(uu) == [(400, 690), (1090, 1380)] and uu.timeline.duration() == 1780ms
}

test "ink trails across a join" {
  mu = Writing(Alphabet([m(), u()], 10, is_joined_up: true), "mu", lagging)
  expect due(mu.timeline, 19, 0) == (0, 683) and due(mu.timeline, 21, 0) == (0, 703)
  expect due(mu.timeline, 30, 0) == (0, 793)
  expect times(mu) == [(400, 590), (610, 900)] and mu.timeline.duration() == 1300ms
}

test "a serif trails past its own letter's end if that's joined, and a speck still doesn't" {
  shape = filled(20, 3, (x, y) => y == 0.5 or x == 19.5 or (x, y) == (5.5, 2.5))
  hooked = Letter { ..m(), shape, baseline: 3 }
  mm = Writing(Alphabet([hooked], 10, is_joined_up: true), "mm", lagging)
  expect times(mm) == [(400, 590), (610, 800)] and mm.timeline.stray_count == 2
  expect due(mm.timeline, 19, 2) == (0, 683) and due(mm.timeline, 5, 2) == (0, 590)
  expect due(mm.timeline, 40, 2) == (0, 800) and due(mm.timeline, 26, 2) == (0, 800)
}

test "a speck trails if a neighbor reaches it" {
  shape = filled(20, 3, (x, y) => y == 0.5 or (x, y) == (15.5, 2.5))
  specked = Letter { ..m(), shape, baseline: 3, step: 10 }
  mu = Writing(Alphabet([specked, u()], 10), "mu", lagging)
  expect due(mu.timeline, 15, 2) == (1, 1133) and mu.timeline.stray_count == 0
}
