// Numbers that look random, and depend on nothing but a seed.

pub fn scramble(seed: u32) -> u32 {
  once = (seed ^ (seed >> 16)) *% 0x7feb352d
  twice = (once ^ (once >> 15)) *% 0x846ca68b
  twice ^ (twice >> 16)
}

// A scrambled seed holds three separate fractions, each at least 0 and less than 1.
pub fn fractions(seed: u32) -> (F64, F64, F64) {
  (F64(seed & 1023) / 1024.0, F64((seed >> 10) & 1023) / 1024.0, F64((seed >> 20) & 1023) / 1024.0)
}
