// Where things are in the picture, whose origin is the middle of the table.
import math { tau }

pub const table_radius = 284.0
pub const gift_radius = 194.0
pub const guest_radius = 356.0

pub data Point { x: F64, y: F64 }

// A place counts seats clockwise from the top, and may fall between two of them.
pub fn point_at(place: F64, seat_count: Size, radius: F64) -> Point {
  angle = tau * place / F64(seat_count)
  Point { x: radius * angle.sin(), y: -radius * angle.cos() }
}

pub fn Point.text(self) -> Text { "{@x.round()} {@y.round()}" }

pub fn Point.toward(self, other: Point, fraction: F64) -> Point {
  Point { x: @x + (other.x - @x) * fraction, y: @y + (other.y - @y) * fraction }
}

// The way that leads away from the table's middle line: 1 for right, and -1 for left.
pub fn outward_at(seat: Size, seat_count: Size) -> F64 {
  if 2 * seat <= seat_count { 1.0 } else { -1.0 }
}

// Where things go round a guest: their wish, the two dots that lead to it, and their badge once
// they're picked. Each is measured from the face, outward and then down.
pub table Spot | wish: (Int, Int) | big_dot: (Int, Int) | small_dot: (Int, Int)
    | badge: (Int, Int) {
  beside | (106, -16) | (62, 12)  | (48, 21)  | (-52, -22)
  aslant | (86, -62)  | (60, -16) | (52, 1)   | (-52, -22)
  above  | (37, -125) | (46, -70) | (42, -52) | (58, 4)
}

// A wish goes on its guest's outer side, and rises as the picture's edge leaves less room there.
pub fn spot_for(chair: Point) -> Spot {
  if chair.x.abs() < 285.0 { :beside } else if chair.x.abs() < 310.0 { :aslant } else { :above }
}

// An arriving gift is shown on the outer side of its mat. The top one is raised, since the next mat
// is on that side too.
pub fn arrival_point(seat: Size, seat_count: Size) -> Point {
  mat = point_at(F64(seat), seat_count, gift_radius)
  Point {
    x: mat.x + 65.0 * outward_at(seat, seat_count),
    y: mat.y + if seat == 0 { -40.0 } else { 5.0 },
  }
}

expect point_at(1.0, 4, 100.0).text() == "100 0"
expect point_at(3.5, 4, 100.0).text() == "-71 -71"
