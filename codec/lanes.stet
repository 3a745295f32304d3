// The fast code works on rows of numbers, with one in each lane of a vector.

import ./fixed { Phase }

// This many 32-bit numbers fill one vector of AVX-512, or two of AVX2.
pub const row_size = 16

pub type Phases = [Phase; row_size]
