// Why a shape, a letter's lesson or a text's lesson was refused. A text can only have `bad_size`,
// `bad_pace` or `too_long`. A case's number is the index of the stroke that's at fault.
pub type Problem =
  | bad_size
  | wrong_ink_size
  | no_strokes
  | empty_stroke(Int)
  | bad_point(Int)
  | bad_reach(Int)
  | bad_pace
  | too_long

Problem is Shown {
  fn text(self) -> Text {
    match self {
      :bad_size => "a shape needs a positive width and height, and at most 2^32 pixels"
      :wrong_ink_size => "a shape needs one byte of ink for each pixel"
      :no_strokes => "a letter needs at least one stroke"
      :empty_stroke(i) => "stroke {i} has no points"
      :bad_point(i) => "stroke {i} has a point that's far outside the picture, or isn't a number"
      :bad_reach(i) => "stroke {i} needs a reach that's positive and finite"
      :bad_pace =>
        "a pace needs a positive, finite speed, a lift of 1ms or more and no negative dot or lag"
      :too_long => "the lesson would last more than 2^32 - 1 milliseconds (49 days)"
    }
  }
}

// Why an alphabet was refused. A case's character is that of the first letter at fault.
pub type AlphabetProblem =
  | bad_space_step
  | letter_for_space
  | repeated(Char)
  | bad_strokes(Char, Problem)
  | bad_baseline(Char)
  | bad_step(Char)
  | bad_waiting(Char)

AlphabetProblem is Shown {
  fn text(self) -> Text {
    match self {
      :bad_space_step => "a space needs a step of at least 1"
      :letter_for_space => "' ' can't have a letter, since it separates words"
      :repeated(c) => "'{c}' has more than one letter"
      :bad_strokes(c, problem) => "in '{c}', {problem}"
      :bad_baseline(c) => "'{c}' needs a baseline from 0 to its height"
      :bad_step(c) => "'{c}' needs a step of at least 1"
      :bad_waiting(c) => "'{c}' needs a count of waiting strokes from 0 to all but its first"
    }
  }
}

// Why an alphabet can't spell a text. The character is the first one that it lacks.
pub type TextProblem = no_letters | missing(Char)

TextProblem is Shown {
  fn text(self) -> Text {
    match self {
      :no_letters => "a text needs at least one letter"
      :missing(c) => "the alphabet has no '{c}'"
    }
  }
}
