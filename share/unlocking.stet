// Whether a week unlocks a popular one for a doctor, and why a hard week might not. The server and
// the page both ask here.
import time { Date }
import ./weeks { Kind, Week }

// Why a hard week unlocks nothing.
pub type Idle =
  | used_up(Week)  // It has already earned this doctor that popular week.
  | starts_late    // Their first day is after Thursday.

// The facts that decide what one week is worth to one doctor. Ask its methods, which allow for the
// mark, since a week stays used up while it's marked as something else.
pub data Worth {
  kind: Kind?,              // none if the week isn't posted
  first_day: Date? = none,  // if they're its stand-in
  used_for: Week? = none,   // the popular week for which they've used it up
}

// If both reasons apply, this gives the one that a new first day can't mend.
pub fn Worth.why_idle(self) -> Idle? {
  if @kind != some(:hard) { return none }
  if @used_for is some(popular) { return Idle.used_up(popular) }
  if is_long_enough(@first_day) { none } else { Idle.starts_late }
}

pub fn Worth.unlocks(self) -> Bool { @kind == some(:hard) and @why_idle() is none }

// What it would be worth with that first day.
pub fn Worth.starting(self, first_day: Date) -> Worth { Worth { ..self, first_day } }

pub fn Worth.depends_on_first_day(self) -> Bool { Worth { ..self, first_day: none }.unlocks() }

// A request to take a week repeats this, whatever the mark, and is refused if it's out of date.
pub fn Worth.is_used_up(self) -> Bool { @used_for is not none }

// Only a stand-in has a first day, and Thursday is day 4.
pub fn is_long_enough(first_day: Date?) -> Bool {
  day = first_day else return true
  day.weekday() <= 4
}

// As it's put to the week's own doctor.
pub fn Idle.explain(self, week: Week, has_ended: Bool = false) -> Text {
  reason: Text = match self {
    :used_up(popular) => "it has already earned you {popular.dates()}"
    :starts_late => "your first day {if has_ended { "was" } else { "is" }} after Thursday"
  }

  "{week.dates()} unlocks nothing, since {reason}."
}

// A doctor's own hard week that unlocks nothing.
pub data IdleWeek { key week: Week, why: Idle }
