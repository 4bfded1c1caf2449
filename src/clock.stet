// Simulated time. Every moment and every span is a count of microseconds, and the run starts at 0.

pub type Micros = Int

pub const millisecond = 1000
pub const second = 1000 * millisecond
pub const minute = 60 * second
pub const hour = 60 * minute
