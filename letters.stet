// Gives every pixel of a letter a time from its pen paths, so that a handwriting lesson can reveal
// the strokes cleanly through loops and crossings. With an alphabet, it does so for any text.

pub module

import ./src/alphabet
import ./src/player
import ./src/problem
import ./src/route
import ./src/shape
import ./src/stroke
import ./src/timeline
import ./src/writing

// What goes in.
pub type Shape = shape.Shape
pub type Side = shape.Side
pub type Point = stroke.Point
pub type Stroke = stroke.Stroke
pub type Pace = route.Pace
pub type Problem = problem.Problem

// A stroke and a moment for each ink pixel.
pub type Timeline = timeline.Timeline
pub type Timing = timeline.Timing
pub type Dab = timeline.Dab

// Letters that are prepared once, for any text.
pub type Letter = alphabet.Letter
pub type Alphabet = alphabet.Alphabet
pub type AlphabetProblem = problem.AlphabetProblem

// A text's timeline, and where and when each of its letters is written.
pub type Writing = writing.Writing
pub type WrittenLetter = writing.WrittenLetter
pub type TextProblem = problem.TextProblem

// Playback.
pub type Player = player.Player
pub type Pencil = route.Pencil
