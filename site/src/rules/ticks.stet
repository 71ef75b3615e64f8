// The rules count time in whole ticks, so they give the same answers at any frame rate.
pub const ticks_per_second = 10
