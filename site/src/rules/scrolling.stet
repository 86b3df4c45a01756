// How far the page scrolls to bring a place in the picture onto the screen. Lengths are in pixels.

// Where to scroll the picture's top to, from `top`, so as to show what's this far `down` it.
// `picture` and `screen` are heights.
pub fn top_to_show(down: F64, top: F64, picture: F64, screen: F64) -> F64 {
  spare = screen - picture
  if spare >= 0.0 { top.clamp(0.0, spare) } else { (screen / 2.0 - down).clamp(spare, 0.0) }
}

// All of the picture that's within half a screen of the place is then on the screen. So is the
// whole picture if it fits, and if it already was, it isn't moved.
pub proof fn shows_the_place(down: F64, top: F64, picture: F64, screen: F64, row: F64) {
  require 0.0 <= row <= picture <= 1e6, 0.0 <= screen <= 1e6, top.abs() <= 1e6, down.abs() <= 1e6

  claim if (row - down).abs() <= screen / 2.0 or picture <= screen {
    -0.001 <= top_to_show(down, top, picture, screen) + row <= screen + 0.001
  }

  claim if 0.0 <= top <= screen - picture { top_to_show(down, top, picture, screen) == top }
}
