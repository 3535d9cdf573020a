// Stretches of time. A time is a count of whole minutes since 1970, in UTC.

pub const minutes_per_day = 24 * 60

// The minutes from `from` up to, but not including, `until`.
pub data Span { from: Int, until: Int }

pub fn Span.has(self, minute: Int) -> Bool { @from <= minute < @until }

pub fn Span.is_empty(self) -> Bool { @until <= @from }

pub fn Span.within(self, other: Span) -> Span {
  Span { from: max(@from, other.from), until: min(@until, other.until) }
}

pub fn Span.overlaps(self, other: Span) -> Bool { not @within(other).is_empty() }

pub spec fn includes(spans: [Span], minute: Int) -> Bool {
  any span in spans { span.from <= minute < span.until }
}

// None is empty, and each is over by the time that the next begins.
pub spec fn are_in_order(spans: [Span]) -> Bool {
  every i, later in spans {
    later.from < later.until and every j in 0..i { spans[j].until <= later.from }
  }
}

// Returns the shortest span that holds them all.
pub fn extent(spans: [Span]) -> Span? {
  claim every minute: Int {
    if includes(spans, minute) { result is some(whole) and whole.has(minute) }
  }

  var whole = try spans.first()
  for span in spans {
    whole = Span { from: min(whole.from, span.from), until: max(whole.until, span.until) }
  }

  whole
}

// Takes the minutes of `hole` out of `spans`, which stay in order.
pub fn cut(edit spans: List<Span>, hole: Span) {
  claim every minute: Int {
    includes(spans, minute) == (includes(old spans, minute) and not hole.has(minute))
  }

  claim if are_in_order(old spans) { are_in_order(spans) }

  if spans.any(span => span.overlaps(hole)) { spans = without(spans, hole) }
}

fn without(spans: [Span], hole: Span) -> List<Span> {
  require not hole.is_empty()
  claim every minute: Int {
    includes(result, minute) == (includes(spans, minute) and not hole.has(minute))
  }

  claim if are_in_order(spans) { are_in_order(result) }

  var left = List<Span>()
  for at, span in spans {
    invariant if are_in_order(spans) {
      are_in_order(left) and every kept in left { at > 0 and kept.until <= spans[at - 1].until }
    }

    earlier = Span { ..span, until: min(span.until, hole.from) }
    later = Span { ..span, from: max(span.from, hole.until) }
    if not earlier.is_empty() { left.push(earlier) }
    if not later.is_empty() { left.push(later) }
  }

  left
}

pub fn cut_all(edit spans: List<Span>, holes: [Span]) {
  claim every minute: Int {
    includes(spans, minute) == (includes(old spans, minute) and not includes(holes, minute))
  }

  claim if are_in_order(old spans) { are_in_order(spans) }

  for hole in holes { cut(edit spans, hole) }
}

// Returns the minutes of `whole` that are in none of `holes`. It takes one pass, where `cut_all`
// takes one for each hole.
pub fn outside(whole: Span, holes: [Span]) -> List<Span> {
  claim every minute: Int {
    includes(result, minute) == (whole.has(minute) and not includes(holes, minute))
  }

  claim are_in_order(result)

  sorted = holes.filter(hole => hole.overlaps(whole)).sorted_by(hole => hole.from)
  var left = List<Span>(), from = whole.from
  for at, hole in sorted {
    invariant from >= whole.from
      and are_in_order(left)
      and every kept in left { kept.until <= from }
    invariant every minute: Int {
      if minute < from {
        includes(left, minute) == (whole.has(minute) and not includes(sorted, minute))
      } else {
        not includes(sorted[..at], minute)
      }
    }

    if from < hole.from { left.push(Span { from, until: hole.from }) }
    from = max(from, hole.until)
  }

  if from < whole.until { left.push(Span { ..whole, from }) }
  left
}

// Returns the same minutes, in order, with spans that overlap or meet joined up.
pub fn merged(spans: [Span]) -> List<Span> {
  all_time = Span { from: Int.min_value(), until: Int.max_value() }
  outside(all_time, outside(all_time, spans))
}
