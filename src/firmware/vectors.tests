import ./angles { turn }
import ./fixed { one }

type Part = Int where -100 * one <= it <= 100 * one

test "a frame that's a quarter turn ahead sees phase A behind it" {
  expect Vector { x: one }.into_frame(turn / 4) == Vector { y: -one }
  expect Vector { x: one }.out_of_frame(turn / 4) == Vector { y: one }
}

test "a vector comes back from any frame" (x: Part, y: Part, angle: Angle) {
  back = Vector { x, y }.into_frame(angle).out_of_frame(angle)
  expect (back.x - x).abs() < one / 100 and (back.y - y).abs() < one / 100
}

test "a long vector is shortened along the q axis first" {
  expect Vector { x: 3, y: -4 }.limited(5) == Vector { x: 3, y: -4 }
  expect Vector { x: 3, y: -9 }.limited(5) == Vector { x: 3, y: -4 }
  expect Vector { x: -7, y: 9 }.limited(5) == Vector { x: -5, y: 0 }
}

fn Vector.plain_limited(self, radius: Int) -> Vector {
  x = @x.clamp(-radius, radius)
  room = radius * radius - x * x
  if @y * @y <= room { return Vector { x, y: @y } }

  Vector { x, y: if @y < 0 { -room.isqrt() } else { room.isqrt() } }
}

test "any vector is shortened as the plain version does it" (x: Part, y: Part, radius: Part) {
  for vector in [Vector { x, y }, Vector { x: x / 4, y }, Vector { x: x % 9, y: y % 9 }] {
    for length in [radius.abs(), radius.abs() % 12] {
      expect vector.limited(length) == vector.plain_limited(length)
    }
  }
}
