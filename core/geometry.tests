import random

fn at(x: F64, y: F64) -> Point { Point { x, y } }

test "a turn is found where rounding would hide it" {
  // The first point is nudged off the line y = x by a few units in the last place.
  across = each(0..12)
  up = each(0..12)
  a = at(0.5 + F64(across).ldexp(-53), 0.5 + F64(up).ldexp(-53))
  expected: Turn = if up > across { :left } else if up < across { :right } else { :straight }
  expect turn(a, at(12.0, 12.0), at(24.0, 24.0)) == expected
}

test "a turn is found where products overflow or underflow" {
  size = each(5e-324, 1e-200, 1e200, 1e308)
  expect turn(at(-size, -size), at(size, size), at(0.0, size)) == :left
  expect turn(at(-size, -size), at(size, size), at(size, 0.0)) == :right
  expect turn(at(-size, -size), at(size, size), at(0.0, 0.0)) == :straight
}

// The proof that an answer is simple rests on `turn`. At the smallest scales here, its products
// lose their last few bits to underflow.
test "the quick way to find a turn never disagrees with the exact one" (seed: Int) {
  var rng = random.new(seed)
  for exponent in [-520, -514, -513, -512, 0, 498] {
    for _ in 0..20 {
      a = at(rng.float() / 3.0, rng.float() / 3.0) * (-1.0).ldexp(exponent)
      b = at(rng.float(), rng.float()) * 1.0.ldexp(exponent)
      c = a + (b - a) * rng.float()
      expect turn(a, b, c) == exact_turn(a, b, c)
    }
  }
}

test "only a path that runs back over itself doubles back" {
  expect doubles_back(at(0.0, 0.0), at(4.0, 2.0), at(2.0, 1.0))
  expect doubles_back(at(0.0, 0.0), at(4.0, 0.0), at(-1.0, 0.0))
  expect not doubles_back(at(0.0, 0.0), at(4.0, 2.0), at(6.0, 3.0))
  expect not doubles_back(at(0.0, 0.0), at(4.0, 2.0), at(2.0, 1.1))
}

// Segments on a 3 by 3 grid can only meet at a fraction of their length whose denominator is at
// most 8, so trying each such fraction is a complete search.
fn share_a_point(a: Segment, b: Segment) -> Bool {
  for parts in 5..=8 {
    for i in 0..=parts {
      for j in 0..=parts {
        if a.from * F64(parts) + a.step() * F64(i) == b.from * F64(parts) + b.step() * F64(j) {
          return true
        }
      }
    }
  }

  false
}

test "segments on a small grid touch exactly when they share a point" {
  points = List.filled_by(9, i => at(F64(i % 3), F64(i / 3)))
  segments = points.flat_map(from => points.map(to => Segment { from, to }))
  for a in segments {
    for b in segments { expect a.touches(b) == share_a_point(a, b) }
  }
}
