import /tests/frames { drawing, line, solid }
import ./helpers { random_letter, random_mixed_letter }

// Draws each pixel as the number of its stroke.
fn owners(timeline: Timeline) -> List<Text> {
  List.filled_by(timeline.shape.height, y => {
    List
      .filled_by(timeline.shape.width, x => {
        if timeline.timing_at(x, y) is some(timing) { "{timing.stroke}" } else { "." }
      })
      .join("")
  })
}

test "a crossing belongs to whichever stroke is first" {
  shape = drawing(["..###..", "#######", "#######", "#######", "..###.."])
  (stem, bar) = (line([(3.5, 0.5), (3.5, 4.5)], 1.5), line([(0.5, 2.5), (6.5, 2.5)], 1.5))
  expect owners(Timeline(shape, [stem, bar]))
    == ["..000..", "1100011", "1100011", "1100011", "..000.."]
  expect owners(Timeline(shape, [bar, stem]))
    == ["..111..", "0000000", "0000000", "0000000", "..111.."]
}

test "ink that no stroke leads to is counted, and appears as the last stroke ends" {
  strokes = [line([(0.5, 0.5), (0.5, 2.5)], 0.5), line([(4.5, 0.5)], 0.5)]
  timeline = Timeline(drawing(["#.#.#", "#...#", "#...."]), strokes)
  expect owners(timeline) == ["0.1.1", "0...1", "0...."] and timeline.stray_count == 1
  expect timeline.timing_at(2, 0) == Timing { stroke: 1, moment: 1100ms }
  expect timeline.duration() == 1500ms
}

test "a place outside the picture has no timing" {
  timeline = Timeline(drawing(["##", "##"]), [line([(1.0, 1.0)], 1.0)])
  (x, y) = each((-1, 1), (2, 0), (0, -1), (0, 2), (Int.max_value(), Int.max_value()))
  expect timeline.timing_at(x, y) is none
}

test "bad strokes and a bad pace are refused" {
  expect Timeline(drawing(["#"]), []) fails :no_strokes
  expect Timeline(drawing(["#"]), [line([(0.5, 0.5)], 1.0)], Pace { lift: 0s }) fails :bad_pace
}

test "each ink pixel is listed once, in order, for a moment when its stroke is being drawn" (
  seed: u64,
) {
  (shape, strokes) = random_mixed_letter(seed)
  timeline =
    Timeline(shape, strokes, each(Pace {}, Pace { pixels_per_second: 1e9, lift: 1ms, dot: 0s }))
  var picture = List.filled(shape.ink.size, u8(0)), previous = Timing { stroke: 0, moment: 0s }
  for dab in timeline.dabs {
    expect picture[dab.index] == 0
    picture[dab.index] = dab.ink
    timing = try timeline.timing_at(dab.index % shape.width, dab.index / shape.width)
    expect timing.moment.ms() == dab.due_ms
    expect timing.moment >= previous.moment and timing.stroke >= previous.stroke
    pencil = timeline.pencil_at(timing.moment)
    expect pencil.is_down and pencil.stroke == timing.stroke
    previous = timing
  }

  expect picture == shape.ink
}

// The sweep's own tests give each reach. This one has measured reaches too, and numbers that round.
test "no pixel waits for a later stroke or pass than one that reaches it" (seed: u64) {
  (shape, strokes) = random_mixed_letter(seed)
  timeline = Timeline(shape, strokes)
  for dab in timeline.dabs {
    (x, y) = (dab.index % shape.width, dab.index / shape.width)
    middle = stroke.Point { x: F64(x) + 0.5, y: F64(y) + 0.5 }
    for leg in timeline.route.legs {
      for segment in leg.segments {
        piece = segment.piece
        if middle.distance_to(piece.from.toward(piece.to, 0.5)) < piece.reach - 1e-9 {
          expect F64(dab.due_ms) <= segment.end.ceil() and dab.due_ms <= leg.up
        }
      }
    }
  }
}

test "ink that a stroke reaches appears at the pencil's tip" (seed: u64) {
  (shape, strokes) = random_letter(seed)
  timeline = Timeline(shape, strokes)
  for dab in timeline.dabs {
    (x, y) = (dab.index % shape.width, dab.index / shape.width)
    middle = stroke.Point { x: F64(x) + 0.5, y: F64(y) + 0.5 }
    pencil = timeline.pencil_at(dab.due_ms * 1ms)
    Stroke { points, reach: given } = strokes[pencil.stroke]
    limit = try given
    if points.any(point => point.distance_to(middle) <= limit) {
      // The pencil moves a tenth of a pixel in the millisecond that a moment is rounded up to.
      expect pencil.at.distance_to(middle) <= limit + 0.1 + 1e-9
    }
  }
}

test "a line that's 100,000 pixels long still reaches ink that's exactly at its limit" {
  (length, is_upright) = (100_000, each(false, true))
  shape = if is_upright { solid(3, length) } else { solid(length, 3) }
  (start, end) = if is_upright {
    ((1.5, 0.5), (1.5, 99_999.5))
  } else {
    ((0.5, 1.5), (99_999.5, 1.5))
  }

  for dab in Timeline(shape, [line([start, end], 1.0)]).dabs {
    (x, y) = (dab.index % shape.width, dab.index / shape.width)
    (along, across) = if is_upright { (y, x) } else { (x, y) }
    expected = 400 + 10 * if across == 1 { max(along - 1, 0) } else { along }

    // A rounding error just above a whole millisecond is rounded up.
    expect expected <= dab.due_ms <= expected + 1
  }
}

test "points that are nearly the same, and extreme reaches and speeds, are still played" {
  tiny = each(0.0, 5e-324, 1e-160, 1e-15)
  strokes = [
    line([(0.0, 0.0), (tiny, tiny), (2.0, 2.0), (2.0, 2.0 + tiny)], each(none, 5e-324, 1e300)),
  ]
  pace = Pace { pixels_per_second: each(1e-6, F64.max_value()) }
  timeline = Timeline(drawing(["##.", ".##", "..#"]), strokes, pace)
  expect timeline.dabs.size == 5 and timeline.stray_count == 0
  for dab in timeline.dabs {
    pencil = timeline.pencil_at(Duration.from_ms(dab.due_ms))
    expect pencil.is_down and 0.0 <= pencil.at.x <= 2.0 and 0.0 <= pencil.at.y <= 2.1
  }
}

test "a blank shape, or one that no stroke touches, still has a lesson" {
  strokes = [line([(-1.0, -1.0), (-1.0, 2.0)])]
  expect Timeline(drawing([".."]), strokes).dabs.is_empty()
  expect Timeline(drawing(["##"]), strokes).stray_count == 2
}

type Crowd = creeping | trembling | flickering | scribbling

// Where a pen is at each of its samples, in a picture that's 12 pixels square.
fn Crowd.position(self, sample: Int) -> (F64, F64) {
  (n, is_odd) = (F64(sample), sample % 2 == 1)
  match self {
    :creeping => (2.0 + n / 50_000.0, 6.0)
    :trembling => (6.0 + 1e-4 * n.cos(), 6.0 + 1e-4 * n.sin())
    :flickering => if is_odd { (6.0, 6.0) } else { (7.0, 7.0) }
    :scribbling => (6.0 + 2.0 * n.cos(), 6.0 + 2.0 * n.sin())
  }
}

// Each case takes well under a second. If any step compared each point or stroke with the others,
// it would take minutes.
test "however its points are crowded, a letter takes time in proportion to their number" {
  set_time_limit(30s)
  (crowd, given) = (each(Crowd.all), each(none, 6.0))
  points = List.filled_by(400_000, i => crowd.position(i))
  strokes = points.chunks(each(points.size, 4)).map(chunk => line(chunk, given))
  expect Timeline(solid(12, 12), strokes).stray_count == 0
}
