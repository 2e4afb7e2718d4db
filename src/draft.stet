// A lesson's moments, before any lag is added to them.

import ./pixel_set { PixelSet }
import ./route { Route, Tick }
import ./shape { Shape }
import ./spread
import ./sweep

pub data Draft {
  // A moment for each pixel, which is 0 for paper.
  moments: List<Tick>,
  // The ink that no stroke leads to. Its moment is when its letter's last stroke ends.
  stray: PixelSet,
}

pub fn Draft.of_letter(shape: Shape, route: Route) -> Draft {
  claim result.times(shape, route)

  var untimed = PixelSet.of_ink(shape.ink), moments = List.filled(shape.ink.size, Tick(0))
  sweep.time_reached(shape, route, edit untimed, edit moments)
  spread.time_connected(shape, edit untimed, edit moments)
  time_strays(untimed, route.legs[route.legs.size - 1].up, edit moments)
  Draft { moments, stray: untimed }
}

fn time_strays(stray: PixelSet, last: Tick, edit moments: [Tick]) {
  claim every i, moment in moments {
    moment == if stray.holds(i) { last } else { (old moments)[i] }
  }

  var index = stray.first_in(0, moments.size)
  while index < moments.size {
    invariant index == moments.size or stray.holds(index)
    invariant every i, moment in moments {
      moment == if i < index and stray.holds(i) { last } else { (old moments)[i] }
    }

    moments[index] = last
    index = stray.first_in(index + 1, moments.size)
  }
}

// All the ink is due while the pencil is down. What the route reaches is due at its first touch,
// and isn't stray.
pub spec fn Draft.times(self, shape: Shape, route: Route) -> Bool {
  @moments.size == shape.ink.size and every i, ink in shape.ink {
    if ink == 0 {
      @moments[i] == 0
    } else if sweep.first_in_route(shape, route, route.legs.size, i) is some(moment) {
      @moments[i] == moment and not @stray.holds(i)
    } else {
      route.is_down(@moments[i])
    }
  }
}
