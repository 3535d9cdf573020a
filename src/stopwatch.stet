// Counts minutes, apart from those in which it's paused. Only the difference between two of its
// readings means anything.
import ./spans { Span, are_in_order, includes }

// It shows `reading` from the start of `span` to its end.
data Pause { span: Span, reading: Int }

pub type Stopwatch { pauses: List<Pause> }
  claim are_consistent(@pauses)

spec fn are_consistent(pauses: [Pause]) -> Bool {
  every i, later in pauses {
    later.span.from < later.span.until
      and later.reading == later.span.from - if i == 0 { 0 } else { lag(pauses[i - 1]) }
      and every j in 0..i {
        pauses[j].span.until <= later.span.from
          and pauses[j].reading <= later.reading
          and lag(pauses[j]) <= later.span.from - later.reading
      }
  }
}

// How many minutes it has been paused for in all, once this pause is over.
spec fn lag(pause: Pause) -> Int { pause.span.until - pause.reading }

pub fn Stopwatch.new(paused: [Span]) -> Stopwatch {
  proved require are_in_order(paused)
  claim every minute: Int { result.is_paused(minute) == includes(paused, minute) }

  var pauses = List<Pause>(), behind = 0
  for span in paused {
    pauses.push(Pause { span, reading: span.from - behind })
    behind += span.until - span.from
  }

  Stopwatch { pauses }
}

pub spec fn Stopwatch.is_paused(self, minute: Int) -> Bool {
  any pause in @pauses { pause.span.from <= minute < pause.span.until }
}

// What it shows as this minute begins.
pub spec fn Stopwatch.shows(self, minute: Int) -> Int {
  begun = @pauses.partition_point(pause => pause.span.from <= minute)
  if begun == 0 { return minute }
  @pauses[begun - 1].reading + max(minute - @pauses[begun - 1].span.until, 0)
}

pub proof fn counts_each_minute(watch: Stopwatch, minute: Int) {
  claim watch.shows(minute + 1) == watch.shows(minute) + if watch.is_paused(minute) { 0 } else { 1 }
}

pub proof fn keeps_time(watch: Stopwatch, from: Int, until: Int) {
  require from <= until
  claim 0 <= watch.shows(until) - watch.shows(from) <= until - from
}

pub fn Stopwatch.reading_at(self, minute: Int) -> Int {
  claim result == @shows(minute)

  begun = @pauses.partition_point(pause => pause.span.from <= minute)
  latest = @pauses[..begun].last() else return minute
  latest.reading + max(minute - latest.span.until, 0)
}

// Returns the first minute at which it shows this.
pub fn Stopwatch.reaches(self, reading: Int) -> Int {
  claim every minute: Int { (@shows(minute) >= reading) == (minute >= result) }

  passed = @pauses.partition_point(pause => pause.reading < reading)
  latest = @pauses[..passed].last() else return reading
  latest.span.until + (reading - latest.reading)
}

// Returns the first minute of `span` in which it's paused, or else the end of `span`.
pub fn Stopwatch.runs_until(self, span: Span) -> Int {
  claim every minute: Int {
    if span.from <= minute <= result { @shows(minute) - @shows(span.from) == minute - span.from }
  }

  over = @pauses.partition_point(pause => pause.span.until <= span.from)
  next = @pauses.get(over) else return span.until
  min(max(next.span.from, span.from), span.until)
}
