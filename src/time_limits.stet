// The lengths of time that the server's operator may set.

pub type Seconds = Int where 1 <= it <= 86_400, "must be from 1 to 86400"

// A player is warned when this much of their turn is left, unless that's all of it.
pub const warning_seconds = 30

pub data TimeLimits { turn: Seconds, idle: Seconds }
