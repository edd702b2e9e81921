// Places on the stage, in pixels from its top left. A pixel is one column wide and half a row tall,
// so it's about square.

pub const stage_width = 80
pub const stage_height = 40

// The lowest pixel that's above the boards.
pub const floor_y = F64(stage_height - 1)

pub data Point { x: F64 = 0.0, y: F64 = 0.0 }

pub fn point(x: F64, y: F64) -> Point { Point { x, y } }

pub fn Point.plus(self, other: Point) -> Point { point(@x + other.x, @y + other.y) }

pub fn Point.minus(self, other: Point) -> Point { point(@x - other.x, @y - other.y) }

pub fn Point.times(self, factor: F64) -> Point { point(@x * factor, @y * factor) }

pub fn Point.distance(self, other: Point) -> F64 {
  apart = @minus(other)
  (apart.x * apart.x + apart.y * apart.y).sqrt()
}

// Returns a step of one pixel. An angle of 0 points down, and a positive one turns to the right.
pub fn heading(angle: F64) -> Point { point(angle.sin(), angle.cos()) }

// Returns the nearest whole pixel. Halves go the same way on both sides of 0, unlike with `round`.
pub fn nearest(place: F64) -> Int {
  (place + 0.5).floor().to_int() else panic("a place is finite")
}

expect point(1.0, 1.0).distance(point(4.0, 5.0)) == 5.0
expect nearest(-0.5) == 0 and nearest(0.5) == 1
