// Rules about several calls. This file is here only for its proofs.

import ./player { Player }
import ./problem { Problem }
import ./route { Pace }
import ./shape { Shape }
import ./stroke { Stroke }
import ./timeline { Timeline }

pub type Elapsed = Duration where it >= 0s

// However the time is cut into frames, playing up to a moment shows what seeking to it does, from
// wherever the seeker was before.
pub fn seeking_equals_playing(edit seeker: Player, frames: [Elapsed]) -> Bool {
  claim result

  var watcher = Player(seeker.timeline), total = 0s
  for elapsed in frames {
    invariant total >= 0s and watcher.now == min(total, watcher.timeline.duration())

    watcher.advance(elapsed)
    total += elapsed
  }

  seeker.seek(total)
  seeker.picture == watcher.picture
}

// The last frame is the shape that the caller gave, whatever the strokes and the pace.
pub fn last_frame(shape: Shape, strokes: [Stroke], pace: Pace) -> List<u8> fails Problem {
  claim if succeeds { result == shape.ink }

  var player = Player(Timeline(shape, strokes, pace))
  player.advance(player.timeline.duration())
  player.picture
}
