// When a breakdown is due (rule 11 of NOTES.md). Everything that judges a promise asks this.
import ./spans { Span, includes, minutes_per_day }
import ./stopwatch { Stopwatch }

pub const longest_promise = 7 * minutes_per_day
pub type Promise = Int where 1 <= it <= longest_promise

// `minutes` are counted by `cover`, and `at_most` is in elapsed time. A factory's models share it.
pub data ContractClock { minutes: Promise, at_most: Promise, cover: Frozen<Stopwatch> }

pub fn round_the_clock(minutes: Promise) -> ContractClock {
  claim every breakdown: Int { result.deadline(breakdown) == breakdown + minutes }

  ContractClock { minutes, at_most: minutes, cover: Frozen.of(Stopwatch([])) }
}

// The rule, a minute at a time, for other claims to build on.
pub spec fn ContractClock.deadline(self, breakdown: Int) -> Int {
  claim breakdown + min(@minutes, @at_most) <= result <= breakdown + @at_most

  runs_out(@cover.value, breakdown, @minutes, @at_most)
}

spec fn runs_out(cover: Stopwatch, now: Int, of_cover: Int, in_all: Int) -> Int {
  claim now + max(min(of_cover, in_all), 0) <= result <= now + max(in_all, 0)
  decreases max(in_all, 0)

  if of_cover <= 0 or in_all <= 0 { return now }
  runs_out(cover, now + 1, if cover.is_paused(now) { of_cover } else { of_cover - 1 }, in_all - 1)
}

// Two readings say whether the time has run out, without counting the minutes between them.
proof fn readings_decide(cover: Stopwatch, now: Int, of_cover: Int, in_all: Int, arrives: Int) {
  require in_all >= 0 and of_cover >= 0
  claim (arrives <= runs_out(cover, now, of_cover, in_all))
    == (arrives <= now
      or (arrives <= now + in_all and cover.shows(arrives - 1) < cover.shows(now) + of_cover))
  decreases in_all

  // Each step of `runs_out` uses up just what the stopwatch counts in that minute.
  stopwatch.counts_each_minute(cover, now)
  if now < arrives { stopwatch.keeps_time(cover, now, arrives - 1) }
  if of_cover > 0 and in_all > 0 {
    left = if cover.is_paused(now) { of_cover } else { of_cover - 1 }
    readings_decide(cover, now + 1, left, in_all - 1, arrives)
  }
}

proof fn in_time_if(clock: ContractClock, breakdown: Int, arrives: Int) {
  claim (arrives <= clock.deadline(breakdown))
    == (arrives <= breakdown + clock.at_most
      and clock.cover.shows(arrives - 1) < clock.cover.shows(breakdown) + clock.minutes)

  readings_decide(clock.cover.value, breakdown, clock.minutes, clock.at_most, arrives)
}

pub proof fn later_is_due_no_sooner(clock: ContractClock, early: Int, later: Int) {
  require early <= later
  claim clock.deadline(early) <= clock.deadline(later)

  in_time_if(clock, early, clock.deadline(early))
  in_time_if(clock, later, clock.deadline(early))
  stopwatch.keeps_time(clock.cover.value, early, later)
}

pub fn ContractClock.due(self, breakdown: Int) -> Int {
  claim result == @deadline(breakdown) by {
    in_time_if(self, breakdown, result)
    in_time_if(self, breakdown, result + 1)
  }

  min(@cover.reaches(@cover.reading_at(breakdown) + @minutes), breakdown + @at_most)
}

// Returns the earliest breakdown for which this arrival is in time.
pub fn ContractClock.earliest_served(self, arrives: Int) -> Int {
  claim every breakdown: Int { (arrives <= @deadline(breakdown)) == (breakdown >= result) } by {
    in_time_if(self, breakdown, arrives)
  }

  max(@cover.reaches(@cover.reading_at(arrives - 1) - @minutes + 1), arrives - @at_most)
}

// Returns the breakdowns in `span` that can wait for `delay` minutes of elapsed time.
pub fn ContractClock.can_wait(self, span: Span, delay: Int) -> List<Span> {
  claim every minute: Int {
    includes(result, minute) == (span.has(minute) and minute + delay <= @deadline(minute))
  }

  var found = List<Span>(), from = span.from
  while from < span.until {
    invariant from >= span.from and every minute: Int {
      includes(found, minute)
        == (span.has(minute) and minute < from and minute + delay <= @deadline(minute))
    }

    (can, until) = @stretch(Span { ..span, from }, delay)
    if can { found.push(Span { from, until }) }
    from = until
  }

  found
}

// Returns whether the first breakdown in `span` can wait for `delay`, and a minute up to which the
// others are the same. It's far enough on that each pause takes only a few calls to get past.
fn ContractClock.stretch(self, span: Span, delay: Int) -> (Bool, Int) {
  require not span.is_empty()
  claim span.from < result.1 <= span.until
  claim every minute: Int {
    if span.from <= minute < result.1 { (minute + delay <= @deadline(minute)) == result.0 }
  } by {
    in_time_if(self, minute, minute + delay)
    stopwatch.keeps_time(@cover.value, span.from, minute)
    stopwatch.keeps_time(@cover.value, span.from + delay - 1, minute + delay - 1)
  }

  arrives = span.from + delay
  served = @earliest_served(arrives)
  if span.from >= served {
    // No later breakdown is due sooner, and none has less time to wait while the clock runs.
    return (true, min(max(@due(span.from) - delay, @cover.runs_until(span)) + 1, span.until))
  }

  // No later one is reached sooner, and none gains until a pause begins before its arrival.
  pause = @cover.runs_until(Span { from: arrives - 1, until: span.until + delay })
  (false, min(max(served, pause + 2 - delay), span.until))
}
