// Small helpers for any test. Nothing here knows a rule, so the models can share them.
import random { Rng }
import time
import ./duty { ClockTime, Shift, Weekday }

pub fn one_of<T: Copy>(edit rng: Rng, choices: [T]) -> T { choices[rng.below(choices.size)] }

pub fn o_clock(hour: Int) -> ClockTime { time.TimeOfDay.of(hour, 0, 0) else panic("not an hour") }

// A shift on every day of the week, between these hours.
pub fn daily(from: Int, until: Int) -> Shift {
  Shift { days: copy Weekday.all, from: o_clock(from), until: o_clock(until) }
}
