// Whether one engineer can reach one factory in time, for a breakdown at any minute. It works on
// whole spans, so a month costs little more than an hour.
import ./contract_clock { ContractClock }
import ./spans { Span, are_in_order, cut, cut_all, includes }

// The engineer can be sent at any minute of `span`, and is at the factory `delay` minutes later.
pub data Chance { span: Span, delay: Int }

// A breakdown can wait for a chance to begin, but can't use one that has passed.
pub spec fn is_open(chance: Chance, breakdown: Int) -> Bool { breakdown < chance.span.until }

pub spec fn arrival(chance: Chance, breakdown: Int) -> Int {
  max(breakdown, chance.span.from) + chance.delay
}

pub spec fn arrives_by(chances: [Chance], breakdown: Int, deadline: Int) -> Bool {
  any chance in chances {
    is_open(chance, breakdown) and arrival(chance, breakdown) <= deadline
  }
}

// Whether `chances` bring help at least as soon as `former` would have.
pub spec fn is_as_soon(chances: [Chance], former: [Chance], breakdown: Int) -> Bool {
  every was in former {
    if is_open(was, breakdown) { arrives_by(chances, breakdown, arrival(was, breakdown)) }
  }
}

// They stop what they're doing at `leaves`.
pub data Trip { leaves: Int, arrives: Int }

pub fn quickest(chances: [Chance], breakdown: Int) -> Trip? {
  // A real breakdown gets just the response that was counted on.
  claim every deadline: Int {
    arrives_by(chances, breakdown, deadline) == (result is some(trip) and trip.arrives <= deadline)
  }

  var best: Trip? = none
  for chance in chances {
    if breakdown >= chance.span.until { continue }
    leaves = max(breakdown, chance.span.from)
    arrives = leaves + chance.delay
    if best is some(trip) and trip.arrives <= arrives { continue }
    best = Trip { leaves, arrives }
  }

  best
}

// Removes the breakdowns for which this engineer would keep the promise.
pub fn cut_in_reach(edit breakdowns: List<Span>, chances: [Chance], clock: ContractClock) {
  claim every minute: Int {
    includes(breakdowns, minute)
      == (includes(old breakdowns, minute)
        and not arrives_by(chances, minute, clock.deadline(minute)))
  }

  claim if are_in_order(old breakdowns) { are_in_order(breakdowns) }

  for chance in chances { cut_served(edit breakdowns, chance, clock) }
}

fn cut_served(edit breakdowns: List<Span>, chance: Chance, clock: ContractClock) {
  claim every minute: Int {
    includes(breakdowns, minute)
      == (includes(old breakdowns, minute)
        and not (is_open(chance, minute) and arrival(chance, minute) <= clock.deadline(minute)))
  }

  claim if are_in_order(old breakdowns) { are_in_order(breakdowns) }

  Chance { span, delay } = chance
  if delay > clock.at_most { return }
  served = Span { ..span, from: clock.earliest_served(span.from + delay) }
  if delay <= clock.minutes { return cut(edit breakdowns, served) }

  // A longer trip is in time only for the breakdowns whose clock will stop for long enough.
  var in_time = List<Span>()
  for at, gap in breakdowns {
    invariant every minute: Int {
      includes(in_time, minute)
        == (includes(breakdowns[..at], minute)
          and served.has(minute)
          and minute + delay <= clock.deadline(minute))
    }

    if gap.overlaps(served) { in_time.append(clock.can_wait(gap.within(served), delay)) }
  }

  cut_all(edit breakdowns, in_time)
}

// Removes the breakdowns for which this engineer is at least as soon as `former` would have been.
pub fn cut_as_soon(edit breakdowns: List<Span>, chances: [Chance], former: [Chance]) {
  claim every minute: Int {
    includes(breakdowns, minute)
      == (includes(old breakdowns, minute) and not is_as_soon(chances, former, minute))
  }

  claim if are_in_order(old breakdowns) { are_in_order(breakdowns) }

  var as_soon = copy breakdowns
  for at, was in former {
    invariant every minute: Int {
      includes(as_soon, minute)
        == (includes(breakdowns, minute) and is_as_soon(chances, former[..at], minute))
    }

    // One span is much quicker to cut up than many short ones.
    extent = spans.extent(as_soon) else break
    cut_all(edit as_soon, slower_than(extent, chances, was))
  }

  cut_all(edit breakdowns, as_soon)
}

// Returns the breakdowns in `span` for which `was` beats every one of `chances`.
fn slower_than(span: Span, chances: [Chance], was: Chance) -> List<Span> {
  claim every minute: Int {
    includes(result, minute)
      == (span.has(minute)
        and is_open(was, minute)
        and not arrives_by(chances, minute, arrival(was, minute)))
  }

  var slower: List<Span> = [Span { ..span, until: min(span.until, was.span.until) }]
  for chance in chances {
    if slower.is_empty() { break }
    cut(edit slower, chance.as_soon_as(was))
  }

  slower
}

// Returns the breakdowns for which this chance is open, and arrives no later than `other`.
fn Chance.as_soon_as(self, other: Chance) -> Span {
  claim every minute: Int {
    if minute >= Int.min_value() {
      result.has(minute)
        == (is_open(self, minute) and arrival(self, minute) <= arrival(other, minute))
    }
  }

  lead = other.delay - @delay
  catches_up = @span.from - lead
  Span {
    from: if catches_up <= other.span.from { Int.min_value() } else { catches_up },
    // A longer trip only wins by setting off before the other can.
    until: if lead >= 0 { @span.until } else { min(@span.until, other.span.from + lead + 1) },
  }
}
