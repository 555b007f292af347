// Currents and voltages as vectors in a plane. In the stator's frame, x lies along phase A. In a
// turning frame, x is the d axis, along the magnet, and y is the q axis, which makes torque.
must not panic

import ./angles { Angle, cosine, sine }
import ./fixed { Fixed, fraction_bits, shift_down }

pub data Vector { x: Fixed = 0, y: Fixed = 0 }

// The size of the larger part. It's how the proofs keep track of headroom.
pub fn Vector.extent(self) -> Int { max(@x.abs(), @y.abs()) }

// The Park transform, from the stator's frame into one that's turned by `angle`.
pub inline fn Vector.into_frame(self, angle: Angle) -> Vector {
  require @extent() < 1 << 30
  claim result.extent() <= 2 * @extent()

  (cos, sin) = (cosine(angle), sine(angle))
  Vector {
    x: shift_down(@x * cos + @y * sin, fraction_bits),
    y: shift_down(@y * cos - @x * sin, fraction_bits),
  }
}

// The inverse Park transform, back into the stator's frame.
pub inline fn Vector.out_of_frame(self, angle: Angle) -> Vector {
  require @extent() < 1 << 30
  claim result.extent() <= 2 * @extent()

  (cos, sin) = (cosine(angle), sine(angle))
  Vector {
    x: shift_down(@x * cos - @y * sin, fraction_bits),
    y: shift_down(@y * cos + @x * sin, fraction_bits),
  }
}

// Shortens a vector that's longer than `radius`. The q axis gets what the d axis leaves.
pub fn Vector.limited(self, radius: Fixed) -> Vector {
  require radius >= 0
  claim result.x * result.x + result.y * result.y <= radius * radius
  claim result.extent() <= radius
  claim min(@y, 0) <= result.y <= max(@y, 0)
  claim if @x * @x + @y * @y <= radius * radius { result == self }

  if @x * @x + @y * @y <= radius * radius { return self }

  @shortened(radius)
}

// This rare case is kept apart, so that `limited` is small enough to be inlined.
fn Vector.shortened(self, radius: Fixed) -> Vector {
  require radius >= 0
  claim result.x * result.x + result.y * result.y <= radius * radius
  claim result.extent() <= radius
  claim min(@y, 0) <= result.y <= max(@y, 0)

  x = @x.clamp(-radius, radius)
  room = (radius * radius - x * x).isqrt()
  Vector { x, y: @y.clamp(-room, room) }
}
