// The day's time, in minutes since dawn at five o'clock.
import ./wording

pub const morning_train = 240
pub const afternoon_train = 480
pub const dusk = 780

pub type Minute = Int where 0 <= it <= dusk

// She counts time in naps, of half an hour each. This is the nearest whole number of them.
pub fn naps(minutes: Minute) -> Int { (minutes + 15) / 30 }

pub fn hour_in_words(minute: Minute) -> Text { wording.in_words((4 + minute / 60) % 12 + 1) }

pub fn in_naps(minutes: Minute) -> Text {
  count = naps(minutes)
  "{wording.in_words(count)} {if count == 1 { "nap" } else { "naps" }}"
}

pub fn staleness(minutes: Minute) -> Text {
  if naps(minutes) == 0 { "still warm" } else { "{in_naps(minutes)} old" }
}

test hour_in_words {
  morning_train   => "nine"
  420             => "twelve"
  afternoon_train => "one"
}

test staleness {
  14  => "still warm"
  15  => "one nap old"
  180 => "six naps old"
  780 => "twenty-six naps old"
}
