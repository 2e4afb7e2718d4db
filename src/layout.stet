// Where each letter of a text stands, and the picture that they make together.

import ./alphabet { Alphabet, Glyph }
import ./problem { Problem, TextProblem }
import ./shape { Corner, Shape, Side, max_pixels }

// `position` counts the characters before it in the text, including spaces.
pub data Placed { character: Char, position: Size, glyph: read Glyph, corner: Corner }

pub type Layout {
  pub readonly width: Side,
  pub readonly height: Side,
  pub readonly letters: List<Placed>,
}
  claim @width * @height <= max_pixels and not @letters.is_empty()
  claim every letter in @letters { letter.right() <= @width and letter.bottom() <= @height }

pub fn Layout.new(alphabet: Alphabet, text: [Char]) -> Layout fails TextProblem | Problem {
  claim (succeeds or fails Problem.bad_size) == can_spell(alphabet, text)
  claim if succeeds { result.lays_out(alphabet, text) }

  above = rows_above_line(alphabet, text)

  // A step can be as large as an Int, and matters only if a letter follows it.
  var letters = List<Placed>(), x: i128 = 0, width = 0, height = 0
  for position, character in text {
    invariant spells(letters, alphabet, text[..position])
      and stand_in_line(letters, alphabet.space_step)
    invariant every letter in letters { letter.corner.y + letter.glyph.baseline == above }
    invariant width == 0 or any letter in letters { letter.right() == width }
    invariant height == 0 or any letter in letters { letter.bottom() == height }
    invariant if letters.last() is some(last) {
      letters[0].corner.x == 0
        and x
          == last.corner.x + last.glyph.step + (position - last.position - 1) * alphabet.space_step
    } else {
      x == 0
    }

    if character == ' ' {
      if not letters.is_empty() { x += alphabet.space_step }
      continue
    }

    glyph = alphabet.glyph(character) else panic("each letter was just looked up")
    left = u32.of(x) else fail Problem.bad_size
    top = u32.of(above - glyph.baseline) else fail Problem.bad_size
    letter = Placed { character, position, glyph, corner: Corner { x: left, y: top } }
    (width, height) = (max(width, letter.right()), max(height, letter.bottom()))
    letters.push(letter)
    x += glyph.step
  }

  if letters.is_empty() { fail TextProblem.no_letters }
  if width > max_pixels / height { fail Problem.bad_size }
  Layout { width, height, letters }
}

fn rows_above_line(alphabet: Alphabet, text: [Char]) -> Int fails TextProblem {
  claim succeeds == has_every_letter(alphabet, text)
  claim if succeeds {
    result == 0 or any character in text {
      character != ' ' and alphabet.glyph(character)?.baseline == result
    }
  }

  var rows = 0
  for character in text {
    if character == ' ' { continue }
    glyph = alphabet.glyph(character) else fail :missing(character)
    rows = max(rows, glyph.baseline)
  }

  rows
}

pub fn Placed.right(self) -> Int { Int(@corner.x) + @glyph.shape.width }
fn Placed.bottom(self) -> Int { Int(@corner.y) + @glyph.shape.height }

// Where letters overlap, the darker ink counts.
pub fn Layout.picture(self) -> Shape {
  claim @is_shown_by(result)

  var ink = List.filled(@width * @height, u8(0))
  for letter in @letters { stamp(letter, @width, edit ink) }
  Shape(@width, @height, ink) catch _ { panic("a layout's size is a possible one") }
}

fn stamp(letter: Placed, width: Side, edit ink: [u8]) {
  proved require letter.right() <= width

  claim every i, amount in ink {
    amount == max((old ink)[i], letter.ink_at(i % width, i / width))
  }

  own = letter.glyph.shape
  for y in 0..own.height {
    start = (letter.corner.y + y) * width + letter.corner.x
    darken(edit ink[start..start + own.width], own.ink[y * own.width..(y + 1) * own.width])
  }
}

fn darken(edit row: [u8], ink: [u8]) {
  require row.size == ink.size

  claim every x, amount in row { amount == max((old row)[x], ink[x]) }

  for x in 0..row.size { row[x] = max(row[x], ink[x]) }
}

// The letter's own ink at a place in the text's picture.
pub spec fn Placed.ink_at(self, x: Int, y: Int) -> u8 {
  (column, row, own) = (x - @corner.x, y - @corner.y, @glyph.shape)
  if 0 <= column < own.width and 0 <= row < own.height {
    own.ink.get(row * own.width + column) else 0
  } else {
    0
  }
}

// Each pixel has the darkest ink that any letter has there.
pub spec fn Layout.is_shown_by(self, picture: Shape) -> Bool {
  picture.width == @width and picture.height == @height and every i, ink in picture.ink {
    (every letter in @letters { letter.ink_at(i % @width, i / @width) <= ink })
      and (ink == 0 or any letter in @letters { letter.ink_at(i % @width, i / @width) == ink })
  }
}

pub spec fn can_spell(alphabet: Alphabet, text: [Char]) -> Bool {
  (any character in text { character != ' ' }) and has_every_letter(alphabet, text)
}

spec fn has_every_letter(alphabet: Alphabet, text: [Char]) -> Bool {
  every character in text { character == ' ' or alphabet.glyph(character) is not none }
}

pub spec fn Layout.lays_out(self, alphabet: Alphabet, text: [Char]) -> Bool {
  spells(@letters, alphabet, text) and stand_in_line(@letters, alphabet.space_step) and @is_tight()
}

// The letters are the alphabet's, one for each character but a space, in the text's order.
spec fn spells(letters: [Placed], alphabet: Alphabet, text: [Char]) -> Bool {
  (every letter in letters {
    letter.position < text.size
      and text[letter.position] == letter.character
      and letter.character != ' '
      and alphabet.glyph(letter.character) is some(glyph)
      and identical(glyph, letter.glyph)
  })
    and (every i in 1..letters.size { letters[i - 1].position < letters[i].position })
    and every position, character in text {
      character == ' ' or any letter in letters { letter.position == position }
    }
}

// Each letter is to the right of the one before by that one's step and those of any spaces between
// them, and has its baseline at the same height.
spec fn stand_in_line(letters: [Placed], space_step: Int) -> Bool {
  every i in 1..letters.size {
    (before, letter) = (letters[i - 1], letters[i])
    spaces = letter.position - before.position - 1
    letter.corner.x == before.corner.x + before.glyph.step + spaces * space_step
      and letter.corner.y + letter.glyph.baseline == before.corner.y + before.glyph.baseline
  }
}

// Some letter's picture touches each of the four edges.
spec fn Layout.is_tight(self) -> Bool {
  @letters[0].corner.x == 0
    and (any letter in @letters { letter.corner.y == 0 })
    and (any letter in @letters { letter.right() == @width })
    and any letter in @letters { letter.bottom() == @height }
}
