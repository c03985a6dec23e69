// Ways to shape a ring. None of them promises a fair moon, which is for `Moon.if_fair` to decide.
import math { tau }
import random { Rng }
import ./moon { longest_edge }
import ./outline { Ring }
import ./point { Point }

// Enough that even the steep wall of a notch has several corners.
const rough_corners = 360

// An ellipse that's longest from north to south, with random swells round it. They're kept low, or
// the trough between two of them could pass for a notch.
pub fn lumpy_oval(edit rng: Rng, half_width: Int, half_length: Int) -> Ring {
  var swells = List<(F64, F64, F64)>()
  for count in 3..=11 {
    height = (0.12 + 0.28 * rng.float()) / F64(count).pow(1.5)
    swells.push((F64(count), height, tau * rng.float()))
  }

  List.filled_by(rough_corners, i => {
    angle = tau * F64(i) / F64(rough_corners)
    var size = 1.0
    for (count, height, phase) in swells { size += height * (count * angle + phase).sin() }
    Point.nearest(F64(half_width) * size * angle.cos(), F64(half_length) * size * angle.sin())
  })
}

// Squeezes the ring from east and west, so that at `y` it loses this share of its width.
pub fn squeezed(ring: Ring, y: Int, share: F64) -> Ring {
  reach = 6500.0
  ring.map(corner => {
    loss = share * (-(F64(corner.y - y) / reach).powi(2)).exp()
    Point.nearest(F64(corner.x) * (1.0 - loss), F64(corner.y))
  })
}

// Presses a steep-sided hollow into the north of the ring.
pub fn dented(ring: Ring, half_width: Int, depth: Int) -> Ring {
  ring.map(corner => {
    if corner.y <= 0 { return corner }
    drop = F64(depth) * (-(F64(corner.x.abs()) / F64(half_width)).powi(3)).exp()
    Point.nearest(F64(corner.x), F64(corner.y) - drop)
  })
}

pub fn shifted(ring: Ring, offset: Point) -> Ring {
  ring.map(corner => Point { x: corner.x + offset.x, y: corner.y + offset.y })
}

// Walks round the ring in equal strides, which are short enough for a Moon's edges.
pub fn evenly_spaced(ring: Ring) -> Ring {
  stride = 0.95 * F64(longest_edge)
  var corners = List<Point>(), ahead = 0.0
  for i, from in ring {
    to = ring[(i + 1) % ring.size]
    length = from.distance_to(to)
    while ahead < length {
      corners.push(from.toward(to, ahead / length))
      ahead += stride
    }

    ahead -= length
  }

  corners
}
