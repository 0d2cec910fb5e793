// Where things are in the picture, whose origin is the middle of the table.
import math { tau }

pub const table_radius = 284.0
pub const gift_radius = 194.0
pub const guest_radius = 356.0

pub data Point { x: F64, y: F64 }

// A place counts seats clockwise from the top, and may fall between two of them.
pub fn point_at(place: F64, seat_count: Size, radius: F64) -> Point {
  angle = tau * place / F64(seat_count)
  Point { x: radius * angle.sin(), y: -radius * angle.cos() }
}

pub fn Point.text(self) -> Text { "{@x.round()} {@y.round()}" }

pub fn Point.toward(self, other: Point, share: F64) -> Point {
  Point { x: @x + (other.x - @x) * share, y: @y + (other.y - @y) * share }
}

// A wish floats just clockwise of its guest. On the right that's below them, so it needs more room
// to clear their name, but it always stays nearer to them than to their neighbor.
pub fn wish_point(seat: Size, seat_count: Size) -> Point {
  rightward = max(point_at(F64(seat), seat_count, 1.0).x, 0.0)
  offset = min((0.045 + 0.008 * rightward) * F64(seat_count), 0.43)
  point_at(F64(seat) + offset, seat_count, guest_radius + 14.0)
}

expect point_at(1.0, 4, 100.0).text() == "100 0"
expect point_at(3.5, 4, 100.0).text() == "-71 -71"
