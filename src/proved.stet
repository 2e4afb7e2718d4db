// Rules about several calls. This file is here only for its proofs.

import ./alphabet { Alphabet }
import ./player { Player }
import ./problem { Problem, TextProblem }
import ./route { Pace }
import ./shape { Shape }
import ./stroke { Stroke }
import ./timeline { Timeline, a_delay_does_no_harm }
import ./writing { Writing }

pub type Elapsed = Duration where it >= 0s

// However the time is cut into frames, playing up to a moment shows what seeking to it does, from
// wherever the seeker was before.
pub fn seeking_equals_playing(edit seeker: Player, frames: [Elapsed]) -> Bool {
  claim result

  var watcher = Player(seeker.timeline), total = 0s
  for elapsed in frames {
    invariant total >= 0s and watcher.now == min(total, watcher.timeline.duration())

    watcher.advance(elapsed)
    total += elapsed
  }

  seeker.seek(total)
  seeker.picture == watcher.picture
}

// The last frame is the shape that the caller gave, whatever the strokes and the pace.
pub fn last_frame(shape: Shape, strokes: [Stroke], pace: Pace) -> List<u8> fails Problem {
  claim if succeeds { result == shape.ink }

  var player = Player(Timeline(shape, strokes, pace))
  player.advance(player.timeline.duration())
  player.picture
}

// However a whole lesson is cut into frames, this counts how often a caller is told to paint one
// pixel. That's once if it has ink, and never if it's paper.
pub fn times_painted(timeline: Timeline, frames: [Elapsed], index: Size) -> Int {
  require index < timeline.shape.ink.size

  claim result == Int(timeline.shape.ink[index] != 0)

  var player = Player(timeline), count = 0
  for elapsed in frames {
    invariant count == Int(player.picture[index] != 0)

    count += times_painted_in(elapsed, edit player, index)
  }

  count + times_painted_in(timeline.duration(), edit player, index)
}

fn times_painted_in(elapsed: Elapsed, edit player: Player, index: Size) -> Int {
  require index < player.picture.size

  claim result == Int(player.picture[index] != 0) - Int((old player).picture[index] != 0)

  player.advance(elapsed)
  painted = player.painted()
  var count = 0
  for at, dab in painted {
    invariant count == Int(painted[..at].any(earlier => earlier.index == index))

    if dab.index == index { count += 1 }
  }

  count
}

// A pixel appears at just the moment that `timing_at` gives, and the pencil is then down, on the
// stroke that it names.
pub fn appears_while_its_stroke_is_drawn(edit player: Player, x: Int, y: Int) -> Bool {
  claim result

  timing = player.timeline.timing_at(x, y) else return true
  index = y * player.timeline.shape.width + x
  player.seek(timing.moment - 1us)
  was_blank = player.picture[index] == 0
  player.advance(1us)
  pencil = player.pencil()
  was_blank and player.picture[index] != 0 and pencil.is_down and pencil.stroke == timing.stroke
}

// If the pencil is in the air all through a step, that step paints nothing.
pub fn a_lift_paints_nothing(edit player: Player, elapsed: Elapsed) {
  spec is_lifted = every moment: Duration {
    if old player.now < moment <= old player.now + elapsed {
      not (old player).timeline.pencil_at(moment).is_down
    }
  }

  claim if is_lifted {
    player.painted().is_empty() and player.picture == old player.picture
  }

  player.advance(elapsed)
  prove every dab in player.painted() { player.timeline.pencil_at(dab.due_ms * 1ms).is_down }
}

// A lag changes nothing in a letter's lesson but when its ink appears.
pub fn a_lag_only_delays_a_letters_ink(
  shape: Shape,
  strokes: [Stroke],
  pace: Pace,
) -> ProofOnly<Bool> fails Problem {
  claim if succeeds { result }

  lagged = Timeline(shape, strokes, pace)
  prompt = Timeline(shape, strokes, Pace { ..pace, lag: 0s })
  proof a_delay_does_no_harm(lagged, prompt)
  proof_only(lagged.is_at_most_behind(prompt, pace.lag))
}

// The same goes for a text, whose letters keep their starts and ends.
pub fn a_lag_only_delays_a_texts_ink(alphabet: Alphabet, text: Str, pace: Pace) -> ProofOnly<Bool>
    fails TextProblem | Problem {
  claim if succeeds { result }

  lagged = Writing(alphabet, text, pace)
  prompt = Writing(alphabet, text, Pace { ..pace, lag: 0s })
  proof a_delay_does_no_harm(lagged.timeline, prompt.timeline)
  proof_only(
    lagged.timeline.is_at_most_behind(prompt.timeline, pace.lag)
      and lagged.letters == prompt.letters
  )
}
