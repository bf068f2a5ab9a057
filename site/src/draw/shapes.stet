// What all the shaders share.
import shading { Camera2d, Vec2, saturate, vec2 }

// The part of the room that the canvas shows, in the tank's centimeters. Its height is negative
// because y runs up.
pub const stage = Camera2d { top_left: vec2(-6, 57), size: vec2(132, -66) }

// `pixel` is the size of one of the picture's pixels, in centimeters.
pub data Look { pixel: F32, time: F32 }

// How much of a pixel is inside a shape whose edge is this far away.
pub fn Look.cover(self, distance: F32) -> F32 { saturate(0.5 - distance / @pixel) }

// The distance to a box that's centered on the origin, which is negative inside it.
pub fn box(at: Vec2, half_width: F32, half_height: F32, rounding: F32 = 0) -> F32 {
  beyond = at.abs() - vec2(half_width, half_height) + rounding
  beyond.max(Vec2.zero()).length() + min(max(beyond.x, beyond.y), 0) - rounding
}
