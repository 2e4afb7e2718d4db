// Compares random texts with a plain version, which does just what the rules say, pixel by pixel.

import random
import /tests/frames { line }
import ./alphabet { Alphabet, Letter }
import ./plain_reach { first_reach }
import ./route { Pace }
import ./shape { Shape }
import ./stroke { Point, Stroke }
import ./timeline { Timeline }
import ./writing { Writing, WrittenLetter }

data Job { letters: List<Letter>, space_step: Int, is_joined_up: Bool, text: Text }

// The letters are small and have two shades, so that they often overlap, tie and join.
fn random_job(seed: u64) -> Job {
  var rng = random.new(seed)
  letters = ['a', 'é', '字'].map(character => {
    (width, height) = (1 + rng.below(7), 1 + rng.below(5))
    shape =
      Shape(width, height, List.filled_by(width * height, _ => [u8(0), 0, 100, 255][rng.below(4)]))
    strokes = List.filled_by(1 + rng.below(3), _ => {
      points = List.filled_by(
        1 + rng.below(3),
        _ => (F64(rng.below(2 * width + 1)) / 2.0, F64(rng.below(2 * height + 1)) / 2.0),
      )
      line(points, F64(1 + rng.below(6)) / 4.0)
    })

    (baseline, step) = (rng.below(height + 1), 1 + rng.below(width + 1))
    Letter { character, shape, strokes, baseline, step, waiting: rng.below(strokes.size) }
  })

  ends = List.filled_by(
    2,
    _ => List.filled_by(rng.below(6), _ => ["a", "é", "字", " "][rng.below(4)]).join(""),
  )
  Job {
    letters,
    space_step: 1 + rng.below(3),
    is_joined_up: rng.below(4) > 0,
    text: ends.join("a"),
  }
}

data Standing { letter: Letter, x: Int, y: Int, word: Int }

fn Standing.ink_at(self, x: Int, y: Int) -> u8 {
  Shape { width, height, ink } = @letter.shape
  if 0 <= x - @x < width and 0 <= y - @y < height { ink[(y - @y) * width + x - @x] } else { 0 }
}

fn Standing.stroke(self, own: Int) -> Stroke {
  Stroke { points, reach } = @letter.strokes[own]
  line(points.map(point => (point.x + F64(@x), point.y + F64(@y))), reach)
}

// Its last stroke that doesn't wait for the end of the word.
fn Standing.last_in_turn(self) -> Int { @letter.strokes.size - @letter.waiting - 1 }

fn Job.standing(self) -> List<Standing> {
  var all = List<Standing>(), x = 0, word = 0
  for character in @text.trim().chars {
    if @letters.first_where(letter => letter.character == character) is some(letter) {
      all.push(Standing { letter, x, y: -letter.baseline, word })
      x += letter.step else letter.shape.width
    } else {
      (x, word) = (x + @space_step, word + 1)
    }
  }

  top = all.map(each => each.y).min() else 0
  all.map(each => Standing { ..each, y: each.y - top })
}

// One of a letter's own strokes, or a link if it has no owner. Its times are in milliseconds.
data Move { line: Stroke, owner: (Int, Int)?, stroke: Int, start: F64 = 0.0, end: F64 = 0.0 }

fn moves_of(all: [Standing], is_joined_up: Bool) -> List<Move> {
  var owners = List<(Int, Int)>()
  for i, each in all {
    for own in 0..each.letter.strokes.size { owners.push((i, own)) }
  }

  owners.sort_by(((i, own)) => (all[i].word, own > all[i].last_in_turn()))
  var moves = List<Move>(), stroke = -1
  for (i, own) in owners {
    next = all[i].stroke(own)
    stroke += 1
    if is_joined_up and own == 0 and i > 0 and all[i - 1].word == all[i].word {
      before = all[i - 1].stroke(all[i - 1].last_in_turn())
      link = Stroke {
        points: [before.points[before.points.size - 1], next.points[0]],
        reach: before.reach,
      }

      if length(link) <= 2.0 {
        stroke -= 1
        moves.push(Move { line: link, owner: none, stroke })
      }
    }

    moves.push(Move { line: next, owner: (i, own), stroke })
  }

  moves
}

fn length(stroke: Stroke) -> F64 {
  var total = 0.0
  for i in 1..stroke.points.size { total += stroke.points[i - 1].distance_to(stroke.points[i]) }
  total
}

fn set_times(edit moves: [Move], pace: Pace) {
  var now = 0.0, down = 0.0
  for i in 0..moves.size {
    if i == 0 or moves[i - 1].stroke != moves[i].stroke {
      now += F64(pace.lift.ms())
      down = now
    }

    moves[i].start = now
    now += length(moves[i].line) * 1000.0 / pace.pixels_per_second
    if moves.get(i + 1)?.stroke != moves[i].stroke {
      now = max(now.ceil(), down + F64(pace.dot.ms()))
    }

    moves[i].end = now
  }
}

// Whether a pixel is connected, through the letter's ink, to one that the letter reaches.
fn is_led_to(letter: Letter, x: Int, y: Int) -> Bool {
  (own, steps) = (Standing { letter, x: 0, y: 0, word: 0 }, [-1, 0, 1])
  var connected: List<(Int, Int)> = [(x, y)], at = 0
  while at < connected.size {
    (u, v) = connected[at]
    for dx in steps {
      for dy in steps {
        if own.ink_at(u + dx, v + dy) != 0 { connected.push_unique((u + dx, v + dy)) }
      }
    }

    at += 1
  }

  connected.any(((u, v)) => first_reach(letter.strokes, u, v) is not none)
}

fn move_of(moves: [Move], i: Int, own: Int) -> Move {
  moves.first_where(move => move.owner == (i, own)) else panic("every stroke is drawn")
}

// A pixel's stroke, and its moment before that's rounded up.
data Due { stroke: Int, moment: F64, is_stray: Bool = false }

fn due_at(all: [Standing], moves: [Move], pace: Pace, x: Int, y: Int) -> Due {
  if first_reach(moves.map(move => move.line), x, y) is some((at, traveled)) {
    return Due {
      stroke: moves[at].stroke,
      moment: moves[at].start + traveled * 1000.0 / pace.pixels_per_second,
    }
  }

  i = all.find_min_by(each => -Int(each.ink_at(x, y))) else panic("there's a letter")
  (letter, own_x, own_y) = (all[i].letter, x - all[i].x, y - all[i].y)
  if not is_led_to(letter, own_x, own_y) {
    last = move_of(moves, i, letter.strokes.size - 1)
    return Due { stroke: last.stroke, moment: last.end, is_stray: true }
  }

  timing =
    Timeline(letter.shape, letter.strokes, pace).timing_at(own_x, own_y) else panic("it's ink")
  var alone = moves_of([all[i]], false)
  set_times(edit alone, pace)
  move = move_of(moves, i, timing.stroke)
  elapsed = F64(timing.moment.ms()) - alone[timing.stroke].start
  Due { stroke: move.stroke, moment: min(move.start + elapsed, move.end) }
}

// The same, with a lag. It doesn't delay stray ink, or any ink past the end of its stroke.
fn Due.lagged(self, lag: Duration, moves: [Move]) -> Due {
  if @is_stray { return self }
  last = moves.last_where(move => move.stroke == @stroke) else panic("every stroke is drawn")
  Due { ..self, moment: min(@moment + F64(lag.ms()), last.end) }
}

fn rounded_up(ms: F64) -> Duration {
  Duration.from_ms(ms.ceil().to_int() else panic("not a number"))
}

test "a text's picture, letters, pencil and ink agree with a plain version" (seed: u64, delay: u8) {
  set_time_limit(120s)
  job = random_job(seed)
  pace = each(Pace {}, Pace { pixels_per_second: 2000.0, lift: 1ms, dot: 0s })

  // Up to a little more than the time of a usual stroke, at either pace.
  lag = each(0s, (pace.dot + 10ms) * delay / 200)
  alphabet = Alphabet(job.letters, job.space_step, job.is_joined_up)
  Writing { timeline, letters } = Writing(alphabet, job.text, Pace { ..pace, lag })
  all = job.standing()
  var moves = moves_of(all, job.is_joined_up)
  set_times(edit moves, pace)

  expect timeline.duration() == rounded_up(moves[moves.size - 1].end) + pace.lift
  expect letters == List.filled_by(all.size, i => {
    (start, end) = (move_of(moves, i, 0).start, move_of(moves, i, all[i].last_in_turn()).end)
    WrittenLetter {
      character: all[i].letter.character,
      x: all[i].x,
      y: all[i].y,
      start: rounded_up(start),
      end: rounded_up(end),
    }
  })

  // The pencil passes the start of each move, to within the microsecond that's asked about.
  for move in moves {
    pencil = timeline.pencil_at(rounded_up(1000.0 * move.start) / 1000)
    expect pencil.is_down and pencil.stroke == move.stroke
    expect pencil.at.distance_to(move.line.points[0]) <= 1.001e-6 * pace.pixels_per_second
  }

  shape = timeline.shape
  expect shape.width == try all.map(each => each.x + each.letter.shape.width).max()
  expect shape.height == try all.map(each => each.y + each.letter.shape.height).max()
  var stray_count = 0
  for index, ink in shape.ink {
    (x, y) = (index % shape.width, index / shape.width)
    expect ink == try all.map(each => each.ink_at(x, y)).max()
    if ink == 0 { continue }
    timing = try timeline.timing_at(x, y)
    due = due_at(all, moves, pace, x, y).lagged(lag, moves)
    expect timing.stroke == due.stroke
    expect -0.001 < F64(timing.moment.ms()) - due.moment < 1.001
    if due.is_stray {
      expect timing.moment == rounded_up(due.moment)
      stray_count += 1
    }
  }

  expect timeline.stray_count == stray_count
}
