// The day's time, in minutes since dawn at five o'clock.

pub const morning_train = 240
pub const afternoon_train = 480
pub const dusk = 780

pub type Minute = Int where 0 <= it <= dusk
