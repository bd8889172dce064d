// Outlines for the tests to share.

import ./core/geometry { Point }

pub fn points(pairs: [(F64, F64)]) -> List<Point> { pairs.map(((x, y)) => Point { x, y }) }

pub fn rectangle() -> List<Point> { points([(0, 0), (10, 0), (10, 6), (0, 6)]) }
