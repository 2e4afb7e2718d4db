// Writes a word in the terminal. If the output isn't a terminal, it prints a still for each second.

import letters { Pace, Player, Timeline }
import tasks
import ./sample

const frame_time = 40ms

fn main() {
  timeline = Timeline(sample.shape(), sample.strokes(), Pace { pixels_per_second: 50.0 })
  var player = Player(timeline)
  if Terminal.is_terminal(:output) { animate(edit player) } else { print_stills(edit player) }
}

fn animate(edit player: Player) {
  Console.print(frame(player))
  cursor_up = "\u{1b}[{player.timeline.shape.height / 2}A"
  while not player.is_finished() and tasks.sleep(frame_time) is :woke {
    player.advance(frame_time)
    Console.print(cursor_up + frame(player))
  }
}

fn print_stills(edit player: Player) {
  while not player.is_finished() {
    player.advance(1s)
    Console.print("{player.now}: {player.painted().size} new pixels\n{frame(player)}")
  }
}

// Each character shows two pixels, one above the other. The pencil is hollow while it's lifted.
fn frame(player: Player) -> Text {
  (width, height) = (player.timeline.shape.width, player.timeline.shape.height)
  pencil = player.pencil()
  pencil_cell = (pencil.at.x.floor(), (pencil.at.y / 2.0).floor())
  var text = ""
  for row in 0..height / 2 {
    if row > 0 { text.add("\n") }
    for x in 0..width {
      if pencil_cell == (F64(x), F64(row)) and not player.is_finished() {
        text.add(if pencil.is_down { "●" } else { "○" })
      } else {
        top = 2 * row * width + x
        text.add(block(player.picture[top] >= 128, player.picture[top + width] >= 128))
      }
    }
  }

  text
}

table block(has_top: Bool, has_bottom: Bool) -> Str {
  true  | true  => "█"
  true  | false => "▀"
  false | true  => "▄"
  false | false => " "
}
