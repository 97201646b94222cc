// A glitch is a short run of wild readings, after which the angle is back on its course.

// From its first wild reading to its last.
pub const max_glitch = 100ms
