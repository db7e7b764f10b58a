// How many 32-bit numbers an AVX-512 vector holds. The hot loops work on this many pixels, points,
// rows or vertices at a time.
pub const lanes = 16
