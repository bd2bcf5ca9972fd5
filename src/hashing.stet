// What the hash tables and caches share.

// This is 2^64 over the golden ratio. Multiplying by it spreads numbers that are close together
// evenly over the product's high bits.
pub const factor: u64 = 0x9e37_79b9_7f4a_7c15

// The same, for a product of 32 bits.
pub const factor_32 = u32(factor >> 32)
