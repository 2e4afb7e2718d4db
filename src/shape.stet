// A filled letter, as a picture.

import ./problem { Problem }

// A pixel's index is kept in 32 bits, which keeps the list that playback reads small.
pub const max_pixels = 1 << 32

pub type Side = Int where 1 <= it <= max_pixels

// Where a letter's picture has its top left corner, in the picture of a whole text.
pub data Corner { x: u32 = 0, y: u32 = 0 }

// `ink` has a byte for each pixel, row by row from the top left. 0 is bare paper and 255 is solid
// ink, and the values between them are for smooth edges.
pub type Shape { pub readonly width: Side, pub readonly height: Side, pub readonly ink: List<u8> }
  claim @ink.size == @width * @height and @ink.size <= max_pixels

pub fn Shape.new(width: Int, height: Int, take ink: List<u8>) -> Shape fails Problem {
  claim succeeds == (width >= 1 and height >= 1 and width * height == old ink.size <= max_pixels)
  claim never panics
  claim if succeeds {
    result.width == width and result.height == height and result.ink == old ink
  }

  if width < 1 or height < 1 or width > max_pixels / height { fail :bad_size }
  if ink.size != width * height { fail :wrong_ink_size }
  Shape { width, height, ink }
}
