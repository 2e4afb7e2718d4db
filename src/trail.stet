// Lets the ink trail the pencil.

import ./pixel_set { PixelSet }
import ./route { Route, Tick }

// Delays each pixel that has a moment and isn't stray. No ink may appear while the pencil is
// lifted, so a pixel is never delayed past the end of its stroke.
pub fn delay(route: Route, lag: Duration, stray: PixelSet, edit moments: [Tick]) {
  require lag >= 0s
  proved require every moment in moments { moment == 0 or route.is_down(moment) }

  claim every i, before in old moments {
    if before == 0 or stray.holds(i) {
      moments[i] == before
    } else {
      trails(route, lag, before, moments[i])
    }
  }

  // No pixel is sooner, or later by more than the lag. So with no lag, nothing changes.
  claim every i, before in old moments { before <= moments[i] <= before + lag.ms() }

  if lag < 1ms { return }
  var stroke = 0
  for i, edit moment in moments {
    if moment == 0 or stray.has(i) { continue }

    // Neighbors are mostly on the same stroke, which saves searching a long text's route.
    if not route.legs[stroke].down <= moment <= route.legs[stroke].up {
      stroke = route.stroke_at(Duration.from_ms(moment))
    }

    moment = Tick(min(Int(moment) + lag.ms(), Int(route.legs[stroke].up)))
  }
}

// Whether `after` is a lag later than `before`, or at the end of its stroke if that's sooner.
pub spec fn trails(route: Route, lag: Duration, before: Tick, after: Tick) -> Bool {
  any leg in route.legs {
    leg.down <= before <= leg.up and after == min(before + lag.ms(), leg.up)
  }
}
