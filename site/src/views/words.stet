// How times and distances are written.

// The time of day, for a second of the simulated hour.
pub fn clock(second: Int) -> Text { "{short_clock(second)}:{(second % 60).zero_pad(2)}" }

pub fn short_clock(second: Int) -> Text { "{17 + second / 3600}:{(second / 60 % 60).zero_pad(2)}" }

expect clock(0) == "17:00:00" and clock(754) == "17:12:34" and clock(3600) == "18:00:00"
