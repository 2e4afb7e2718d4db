// A letter or a text whose every ink pixel has a stroke and a moment.

import ./draft { Draft }
import ./piece { follows }
import ./problem { Problem }
import ./reach
import ./route { Pace, Pencil, Route, Tick, pieces_of }
import ./shape { Shape }
import ./stroke { Stroke }
import ./sweep
import ./trail

// One pixel's worth of ink. Its index is y * width + x.
pub data Dab { index: u32, due_ms: Tick, ink: u8 }

pub fn Dab.is_due(self, now: Duration) -> Bool { Duration.from_ms(@due_ms) <= now }

pub data Timing { stroke: Int, moment: Duration }

pub type Timeline {
  pub readonly shape: Shape,
  // Every ink pixel, in the order that they come due.
  pub readonly dabs: List<Dab>,
  // How many ink pixels no stroke leads to. They appear as their letter's last stroke ends. If
  // there are more than a few specks, a stroke is missing.
  pub readonly stray_count: Size,
  route: Route,
  lag: Duration,
  moments: List<Tick>,
}
  claim @lag >= 0s and keeps_reached(@shape, @route, @lag, @moments)
  claim every i, ink in @shape.ink { ink == 0 or @route.is_down(@moments[i]) }
  claim lists_the_ink(@dabs, @shape.ink, @moments) and has_no_pixel_twice(@dabs)
  claim @dabs.sorted((a, b) => a.due_ms < b.due_ms)

// The strokes are in the order that they're written.
pub fn Timeline.new(take shape: Shape, strokes: [Stroke], pace: Pace = Pace {}) -> Timeline
    fails Problem {
  claim if succeeds { identical(result.shape, old shape) and result.draws(strokes) }
  claim if succeeds { result.lags_by(pace.lag) }
  claim (succeeds or fails :too_long)
    == (stroke.are_well_formed(strokes, old shape) and pace.is_possible())

  stroke.check(strokes, shape)
  route = Route(reach.pieces(strokes, shape), pace)
  draft = Draft.of_letter(shape, route)
  Timeline.of(shape, route, pace.lag, draft)
}

// Adds the lag to a draft's moments, and sorts the ink by them.
internal fn Timeline.of(
  take shape: Shape,
  take route: Route,
  lag: Duration,
  take draft: Draft,
) -> Timeline {
  proved require lag >= 0s and draft.times(shape, route)

  claim identical(result.shape, old shape) and identical(result.route, old route)
  claim result.lags_by(lag)
  claim if lag == 0s { identical(result.moments, (old draft).moments) }
  claim every i, before in (old draft).moments {
    result.moments[i] == before or trail.trails(result.route, lag, before, result.moments[i])
  }

  var moments = take draft.moments
  trail.delay(route, lag, draft.stray, edit moments)
  dabs = sorted_dabs(shape.ink, moments)
  Timeline { shape, dabs, stray_count: draft.stray.count(), route, lag, moments }
}

fn sorted_dabs(ink: [u8], moments: [Tick]) -> List<Dab> {
  require moments.size == ink.size

  claim lists_the_ink(result, ink, moments) and has_no_pixel_twice(result)
  claim result.sorted((a, b) => a.due_ms < b.due_ms)

  var dabs = List<Dab>()
  for i in 0..ink.size {
    if ink[i] != 0 {
      dabs.push(Dab { index: u32(i), due_ms: moments[i], ink: ink[i] })
    }
  }

  dabs.sort_by_int(dab => dab.due_ms)
  dabs
}

// The whole lesson, including the lifts before the first stroke and after the last.
pub fn Timeline.duration(self) -> Duration { Duration.from_ms(@route.end) }

// Returns none for bare paper, or for a place outside the picture.
pub fn Timeline.timing_at(self, x: Int, y: Int) -> Timing? {
  spec place = y * @shape.width + x
  spec is_inside = 0 <= x < @shape.width and 0 <= y < @shape.height

  claim (result is not none) == (is_inside and @shape.ink[place] != 0)
  claim if result is some(timing) {
    every dab in @dabs {
      if dab.index == place { timing.moment == dab.due_ms * 1ms }
    }
  }

  claim if result is some(timing) {
    @pencil_at(timing.moment).is_down and @pencil_at(timing.moment).stroke == timing.stroke
  }

  if not (0 <= x < @shape.width and 0 <= y < @shape.height) { return none }
  index = y * @shape.width + x
  if @shape.ink[index] == 0 { return none }
  moment = Duration.from_ms(@moments[index])
  Timing { stroke: @route.stroke_at(moment), moment }
}

pub fn Timeline.pencil_at(self, moment: Duration) -> Pencil { @route.pencil_at(moment) }

// What a pixel should show at a moment.
pub spec fn Timeline.ink_at(self, index: Int, now: Duration) -> u8 {
  is_due = 0 <= index < @moments.size and Duration.from_ms(@moments[index]) <= now
  if is_due { @shape.ink[index] } else { 0 }
}

// There's a moment for each pixel, and that of ink that the route reaches trails its first touch.
spec fn keeps_reached(shape: Shape, route: Route, lag: Duration, moments: [Tick]) -> Bool {
  moments.size == shape.ink.size and every i, ink in shape.ink {
    if ink != 0 and sweep.first_in_route(shape, route, route.legs.size, i) is some(moment) {
      trail.trails(route, lag, moment, moments[i])
    }
  }
}

// Each dab is an ink pixel with its own amount and moment, and each ink pixel has a dab.
spec fn lists_the_ink(dabs: [Dab], ink: [u8], moments: [Tick]) -> Bool {
  moments.size == ink.size
    and (every dab in dabs {
      dab.index < ink.size and 0 < dab.ink == ink[dab.index] and dab.due_ms == moments[dab.index]
    })
    and every i in 0..ink.size {
      ink[i] == 0 or any dab in dabs { dab.index == i }
    }
}

pub spec fn has_no_pixel_twice(dabs: [Dab]) -> Bool {
  every j in 0..dabs.size {
    every i in 0..j { dabs[i].index != dabs[j].index }
  }
}

// The timeline's strokes are these ones, in this order.
pub spec fn Timeline.draws(self, strokes: [Stroke]) -> Bool {
  @route.legs.size == strokes.size
    and every i, leg in @route.legs { follows(pieces_of(leg.segments), strokes[i]) }
}

pub spec fn Timeline.lags_by(self, lag: Duration) -> Bool { @lag == lag }

// Whether a pixel is within reach of any part of a stroke.
pub spec fn Timeline.reaches(self, stroke: Int, index: Int) -> Bool {
  leg = @route.legs.get(stroke) else return false
  any segment in leg.segments { sweep.touch(@shape, leg, segment, index) is not none }
}

// When one of a stroke's segments, counting from 0, first reaches a pixel.
pub spec fn Timeline.touch(self, stroke: Int, segment: Int, index: Int) -> Tick? {
  leg = try @route.legs.get(stroke)
  sweep.touch(@shape, leg, try leg.segments.get(segment), index)
}

// A pixel within reach of several strokes belongs to the earliest of them.
pub proof fn the_earlier_stroke_wins(timeline: Timeline, x: Int, y: Int, stroke: Int) {
  spec index = y * timeline.shape.width + x

  claim if timeline.timing_at(x, y) is some(timing) and timeline.reaches(stroke, index) {
    timing.stroke <= stroke and timeline.reaches(timing.stroke, index)
  }
}

// Within that stroke, it's due just a lag after the first segment to reach it does so, or as the
// stroke ends if that's sooner.
pub proof fn the_earlier_pass_wins(timeline: Timeline, x: Int, y: Int, segment: Int) {
  spec index = y * timeline.shape.width + x

  claim if timeline.timing_at(x, y) is some(timing)
      and timeline.touch(timing.stroke, segment, index) is some(moment)
      and every earlier in 0..segment { timeline.touch(timing.stroke, earlier, index) is none } {
    timing.moment == min(moment + timeline.lag.ms(), timeline.route.legs[timing.stroke].up) * 1ms
  }
}

// It has another's picture, length and pencil. Each pixel is on the same stroke, and appears no
// sooner, and at most `lag` later.
pub spec fn Timeline.is_at_most_behind(self, prompt: Timeline, lag: Duration) -> Bool {
  identical(@shape, prompt.shape)
    and @duration() == prompt.duration()
    and (every now: Duration { identical(@pencil_at(now), prompt.pencil_at(now)) })
    and every x in 0..@shape.width {
      every y in 0..@shape.height {
        if prompt.timing_at(x, y) is some(before) {
          @timing_at(x, y) is some(after)
            and after.stroke == before.stroke
            and before.moment <= after.moment <= before.moment + lag
        }
      }
    }
}

// That holds for two timelines that differ only in that some of one's moments trail the other's.
pub proof fn a_delay_does_no_harm(lagged: Timeline, prompt: Timeline) {
  require identical(lagged.shape, prompt.shape), identical(lagged.route, prompt.route)
  require every i, before in prompt.moments {
    lagged.moments[i] == before or trail.trails(lagged.route, lagged.lag, before, lagged.moments[i])
  }

  claim lagged.is_at_most_behind(prompt, lagged.lag)
}
