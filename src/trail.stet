// Lets the ink trail the pencil.

import ./route { Route, Tick }

// Delays each pixel that has a moment and isn't stray. No ink may appear while the pencil is
// lifted, so a pixel is never delayed past the end of its stroke.
pub fn delay(route: Route, lag: Duration, edit moments: [Tick], is_stray: fn(Size) -> Bool) {
  require lag >= 0s

  if lag < 1ms { return }
  var stroke = 0
  for i, edit moment in moments {
    if moment == 0 or is_stray(i) { continue }

    // Neighbors are mostly on the same stroke, which saves searching a long text's route.
    if not route.legs[stroke].down <= moment <= route.legs[stroke].up {
      stroke = route.stroke_at(Duration.from_ms(moment))
    }

    moment = Tick(min(Int(moment) + lag.ms(), Int(route.legs[stroke].up)))
  }
}
