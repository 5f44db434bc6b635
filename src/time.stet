// Time is counted in ticks, whose length is up to the user.

// This leaves room to add a few times together in 64 bits. In nanoseconds, it's 36 years.
pub const max_ticks = 1 << 60

// A moment, counted from the kernel's start, or an amount of time that may be zero.
pub type Ticks = Int where 0 <= it <= max_ticks

// An amount of time that can't be zero.
pub type Span = Int where 1 <= it <= max_ticks
