// Weekly hours of duty or cover, which follow the clocks in an engineer's or a factory's time zone.
import time
import tzdata
import zone { LocalTime, Zone }
import ./spans { Span }

pub type Weekday = mon | tue | wed | thu | fri | sat | sun
pub type Weekdays = List<Weekday> where 1 <= it.size <= 7

pub type ClockTime = time.TimeOfDay where it.second == 0 and it.ms == 0, "must be a whole minute"

// A shift starts on each of `days`. Unless `until` is later than `from`, it ends on the next day.
pub data Shift { days: Weekdays, from: ClockTime, until: ClockTime }

pub fn moment_of(minute: Int) -> Moment { Moment.from_seconds(minute * 60) }

// This rounds up, so that nobody is counted on to have left before they were called.
pub fn minute_of(moment: Moment) -> Int { moment.micros().ceil_div(60_000_000) }

pub fn stored_zone(name: Str) -> Zone {
  tzdata.load(name) else panic("a zone's name is checked before it's stored")
}

// A time that the clocks repeat or skip is read as the later choice. Starts and ends are read
// alike, so shifts that meet on the clock still meet on those nights.
pub fn minute_at(clocks: Zone, date: time.Date, time_of_day: time.TimeOfDay) -> Int {
  match clocks.to_moment(LocalTime { date, time: time_of_day }) {
    :unique(moment) | :ambiguous(_, moment) | :skipped(_, moment) => minute_of(moment)
  }
}

pub fn days_after(date: time.Date, days: Int) -> time.Date {
  date.plus_days(days) else panic("dates are checked to be within a few centuries of today")
}

// Returns the parts of `horizon` that no shift covers.
pub fn time_off(shifts: [Shift], clocks: Zone, horizon: Span) -> List<Span> {
  eve = days_after(clocks.to_local(moment_of(horizon.from)).date, -1)
  var on = List<Span>()
  for date in eve.through(clocks.to_local(moment_of(horizon.until)).date) {
    for shift in shifts {
      if not shift.days.has(Weekday.all[date.weekday() - 1]) { continue }
      last_date = if shift.from < shift.until { date } else { days_after(date, 1) }
      from = minute_at(clocks, date, shift.from)
      on.push(Span { from, until: minute_at(clocks, last_date, shift.until) })
    }
  }

  spans.outside(horizon, on)
}
