import /tests/frames { drawing, line }
import ./helpers { random_mixed_letter }

// Its pixels are due at 400, 410, 420 and 430 ms, and it ends at 950 ms.
fn dash() -> Player {
  Player(Timeline(drawing(["####."]), [line([(0.0, 0.5), (4.0, 0.5)], 0.5)]))
}

fn painted_in(elapsed: Duration, edit player: Player) -> List<u32> {
  player.advance(elapsed)
  player.painted().map(dab => dab.index)
}

test "a pixel is painted at its moment, and only then" {
  var player = dash()
  expect painted_in(399_999us, edit player) == []
  expect painted_in(1us, edit player) == [0]
  expect painted_in(0s, edit player) == []
  expect painted_in(25ms, edit player) == [1, 2]
  expect player.picture == [255, 255, 255, 0, 0]
  expect player.pencil().at.x == 2.5 and player.pencil().is_down and not player.is_finished()
}

test "steps of less than a millisecond add up" {
  var player = dash()
  for _ in 0..1000 { player.advance(410us) }
  expect player.picture == [255, 255, 0, 0, 0]
}

test "playing and seeking stop at the ends of the lesson" {
  var player = dash()
  for _ in 0..2 { player.advance(Duration.from_ms(Int.max_value())) }
  expect player.now == 950ms and player.is_finished() and not player.pencil().is_down
  player.seek(-1h)
  expect player.erased().size == 4
  expect player.now == 0s and player.picture == [0, 0, 0, 0, 0]
}

type Step = advance(u8) | seek(u8)

test "after any steps, the picture and a caller's canvas show just the pixels that are due" (
  seed: u64,
  steps: List<Step>,
) {
  (shape, strokes) = random_mixed_letter(seed)
  timeline = Timeline(shape, strokes)
  unit = timeline.duration() / 200
  var player = Player(timeline), canvas = List.filled(shape.ink.size, u8(0)), now = 0s
  for step in steps + [Step.seek(255)] {
    match step {
      :advance(n) => {
        now += unit * n / 8
        player.advance(unit * n / 8)
      }
      :seek(n) => {
        now = unit * n
        player.seek(now)
      }
    }

    update(edit canvas, player)
    expected = List.filled_by(shape.ink.size, i => {
      timing = timeline.timing_at(i % shape.width, i / shape.width) else return u8(0)
      if timing.moment <= now { shape.ink[i] } else { 0 }
    })

    expect player.picture == expected and canvas == expected
  }

  expect player.is_finished() and canvas == shape.ink
}

fn update(edit canvas: [u8], player: Player) {
  for dab in player.painted() {
    expect canvas[dab.index] == 0
    canvas[dab.index] = dab.ink
  }

  for dab in player.erased() {
    expect canvas[dab.index] != 0
    canvas[dab.index] = 0
  }
}
