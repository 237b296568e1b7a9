// Every blend is a point in a triangle. The nearer it is to a corner, the more that basis counts.
import ../rules/charter { Blend }

pub const width = 260.0
pub const height = 150.0

// Equal votes are at the top, work at the bottom left, and money at the bottom right.
const top = 22.0
const bottom = 138.0
const left = 50.0
const side = 160.0

pub data Point { x: F64, y: F64 }

pub fn point_of(blend: Blend) -> Point {
  (equal, money) = (F64(blend.equal) / 100.0, F64(blend.money) / 100.0)
  Point { x: left + side * (money + equal / 2.0), y: bottom - (bottom - top) * equal }
}

// A point outside the triangle is brought to its edge.
pub fn blend_at(point: Point) -> Blend {
  equal = (100.0 * (bottom - point.y) / (bottom - top)).round().to_int_clamped(0, 100)
  across = 100.0 * (point.x - left) / side - F64(equal) / 2.0
  money = across.round().to_int_clamped(0, 100 - equal)
  Blend { equal, work: 100 - equal - money, money }
}

test "each corner is one basis alone" {
  expect blend_at(Point { x: 130.0, y: -50.0 }).equal == 100
  expect blend_at(Point { x: 0.0, y: 150.0 }).work == 100
  expect blend_at(Point { x: 999.0, y: 138.0 }).money == 100
}

test "a blend is found again at its own point" (equal: charter.Percent, work: charter.Percent) {
  blend = Blend { equal: 0, work, money: 100 - work }.with_part(:equal, equal)
  expect blend_at(point_of(blend)) == blend
}
