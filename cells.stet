// The terms in which every kind of surface describes itself.

// Cell numbers are stored in 32 bits.
pub const max_cells = 1 << 32

// Two cells that touch.
pub data Edge { a: Size, b: Size }

// Two cells that a substance can flow between. The conductance is the length of their common border
// divided by the distance between their centers. A link that cuts across slow cells carries a
// substance no faster than `most_rate`.
pub data Link { a: Size, b: Size, conductance: F64, most_rate: F64 }
