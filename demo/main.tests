import system { FakeStdout }

fn lesson() -> Player { Player(Timeline(sample.shape(), sample.strokes())) }

test "the word is written first, then the crossbar, then the dot" {
  timeline = lesson().timeline
  expect timeline.stray_count == 0
  expect timeline.timing_at(57, 15)?.stroke == 0  // This is where the crossbar crosses the t.
  expect timeline.timing_at(61, 14)?.stroke == 1
  expect timeline.timing_at(37, 12)?.stroke == 2
}

test "the animation and the stills both end with the whole word, and no pencil" {
  var stdout = FakeStdout.new(), player = lesson()
  with Console = edit stdout {
    if each(true, false) { animate(edit player) } else { print_stills(edit player) }
  }

  expect player.picture == sample.shape().ink
  expect stdout.out.ends_with(frame(player) + "\n") and stdout.out.contains("●")
  expect not frame(player).contains("○")
}
