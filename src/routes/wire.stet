// What several routes read from clients, or send to them.
import error
import json { Json }
import time { Timestamp }
import tzdata
import ../duty
import ../forecast { Exposure }
import ../itinerary { PackUp }
import ../spans { Span }

const year_2200 = 7_258_118_400

pub type WholeMinute = Timestamp
  where is_whole_minute(it), "must be a whole minute between the years 1970 and 2200"

fn is_whole_minute(timestamp: Timestamp) -> Bool {
  (seconds, nanoseconds) = timestamp.to_parts()
  0 <= seconds <= year_2200 and seconds % 60 == 0 and nanoseconds == 0
}

pub fn minute_of(sent: WholeMinute) -> Int { duty.minute_of(sent.moment()) }

pub fn time_of(minute: Int) -> Timestamp { Timestamp.of(duty.moment_of(minute)) }

pub fn span_of(from: WholeMinute, until: WholeMinute) -> Span {
  error.check(from < until, "until has to be later than from")
  Span { from: minute_of(from), until: minute_of(until) }
}

// An engineer's leave, or a factory's holidays.
pub data Absence { from: WholeMinute, until: WholeMinute }
pub type Absences = List<Absence> where it.size <= 200

pub fn spans_of(absences: Absences) -> List<Span> {
  absences.map(absence => span_of(absence.from, absence.until))
}

pub fn check_zone(name: Str) {
  _ = error.check_field("zone", tzdata.load(name), "must be a time zone, such as Europe/Berlin")
}

pub data Period is Json { from: Timestamp, until: Timestamp }

pub fn period_of(span: Span) -> Period {
  Period { from: time_of(span.from), until: time_of(span.until) }
}

pub data ExposureView is Json { factory: Text, model: Text, from: Timestamp, until: Timestamp }

pub fn exposure_views(exposures: [Exposure]) -> List<ExposureView> {
  exposures.map(exposure => {
    Exposure { factory, model, span } = exposure
    ExposureView { factory, model, from: time_of(span.from), until: time_of(span.until) }
  })
}

pub fn pack_up_of(can_abandon: Bool, minutes: PackUp?) -> PackUp? {
  error.check(
    can_abandon == (minutes is not none),
    "send pack_up_minutes if can_abandon is true, and not otherwise",
  )
  minutes
}

pub type PageSize = Int where 1 <= it <= 200
