// Letters that are checked and measured once, for any text to be written with.

import ./piece { Piece, follows }
import ./problem { AlphabetProblem }
import ./reach
import ./shape { Shape }
import ./stroke { Stroke }

pub data Letter {
  character: Char,
  shape: Shape,
  strokes: List<Stroke>,
  // How many of its rows are above the writing line.
  baseline: Int,
  // How many pixels farther right the next picture starts. If it's left out, it's the width.
  step: Int? = none,
  // How many of its last strokes wait until the end of the word, as an i's dot does.
  waiting: Int = 0,
}

// A letter that was accepted, with its reaches measured on its own shape.
pub data Glyph { shape: Shape, strokes: List<List<Piece>>, baseline: Int, step: Int, waiting: Int }
  where 0 <= baseline <= shape.height and step >= 1 and 0 <= waiting < strokes.size

// If none of its strokes wait, this is their number.
pub fn Glyph.first_waiting(self) -> Int { @strokes.size - @waiting }

pub type Alphabet {
  glyphs: Map<Char, Glyph>,
  pub readonly space_step: Int,
  pub readonly is_joined_up: Bool,
}
  claim @space_step >= 1

pub fn Alphabet.new(letters: [Letter], space_step: Int, is_joined_up: Bool = false) -> Alphabet
    fails AlphabetProblem {
  claim succeeds
    == (space_step >= 1 and every i, letter in letters {
      letter.is_well_formed()
        and every earlier in 0..i { letters[earlier].character != letter.character }
    })

  claim if succeeds {
    result.space_step == space_step and result.is_joined_up == is_joined_up
  }

  claim if succeeds {
    every letter in letters {
      result.glyph(letter.character) is some(glyph) and glyph.is_from(letter)
    }
  }

  claim if succeeds {
    every character: Char {
      result.glyph(character) is none or any letter in letters { letter.character == character }
    }
  }

  if space_step < 1 { fail :bad_space_step }
  var glyphs = Map<Char, Glyph>()
  for at, letter in letters {
    invariant every character, _ in glyphs {
      any i in 0..at { letters[i].character == character }
    }

    if glyphs.has(letter.character) { fail :repeated(letter.character) }
    glyphs[letter.character] = prepare(letter)
  }

  Alphabet { glyphs, space_step, is_joined_up }
}

fn prepare(letter: Letter) -> Glyph fails AlphabetProblem {
  claim succeeds == letter.is_well_formed()
  claim if succeeds { result.is_from(letter) }

  Letter { character, shape, strokes, baseline, waiting, .. } = letter
  step = letter.step else shape.width
  if character == ' ' { fail :letter_for_space }
  stroke.check(strokes, shape) catch problem { fail :bad_strokes(character, problem) }
  if not 0 <= baseline <= shape.height { fail :bad_baseline(character) }
  if step < 1 { fail :bad_step(character) }
  if not 0 <= waiting < strokes.size { fail :bad_waiting(character) }
  Glyph { shape, strokes: reach.pieces(strokes, shape), baseline, step, waiting }
}

internal fn Alphabet.glyph(self, character: Char) -> read Glyph? { @glyphs.get(character) }

spec fn Letter.is_well_formed(self) -> Bool {
  @character != ' '
    and stroke.are_well_formed(@strokes, @shape)
    and 0 <= @baseline <= @shape.height
    and (@step else 1) >= 1
    and 0 <= @waiting < @strokes.size
}

// The glyph has the letter's own picture, numbers and strokes.
spec fn Glyph.is_from(self, letter: Letter) -> Bool {
  identical(@shape, letter.shape)
    and @baseline == letter.baseline
    and @step == (letter.step else letter.shape.width)
    and @waiting == letter.waiting
    and @strokes.size == letter.strokes.size
    and every i, pieces in @strokes { follows(pieces, letter.strokes[i]) }
}
