// How near or far off a week has to be, to be posted, paired or given a stand-in.
import ./weeks { Week }

// About three years. A week that's further off is most likely a mistyped date.
pub const weeks_ahead = 156

pub fn can_be_posted(week: Week, this_week: Week) -> Bool {
  0 <= Int(week) - Int(this_week) <= weeks_ahead
}

// How many weeks after its popular week a hard week may begin. It may be any time before.
pub const weeks_to_pay = 52

pub fn is_soon_enough(hard: Week, popular: Week) -> Bool {
  claim result == (Int(hard) <= Int(popular) + 52)

  Int(hard) - Int(popular) <= weeks_to_pay
}

pub const pairing_limit: Text =
  "A hard week has to begin at most {weeks_to_pay} weeks after its popular week."

// This week and the next two.
pub fn is_short_notice(week: Week, this_week: Week) -> Bool { 0 <= Int(week) - Int(this_week) <= 2 }
