// The options that most tests and scripts start from.

import squaring { Options }
import ../../core/compass { Compass }

pub const usual = Options { tolerance: 10.0, max_move: 0.3 }
pub const level = Options { ..usual, direction: 0.0 }
pub const wobbly = Options { ..usual, wobble: 0.2 }
pub const level_wobbly = Options { ..wobbly, direction: 0.0 }

// The compass that `level` gives, for the tests in core/.
pub const level_compass = Compass { direction: 0.0, tolerance: 10.0, has_diagonals: true }
