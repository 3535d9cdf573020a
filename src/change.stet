// Which factories a change to one engineer's work would leave exposed. Bookings, postponements and
// callouts are all judged here.
part proofs/change

import ./contract_clock { longest_promise }
import ./diary { Agenda, Diary }
import ./forecast { Exposure, Forecast, Need }
import ./reach { Chance, arrival, arrives_by, is_as_soon, is_open }
import ./spans { Span, are_in_order, includes }
import ./travel { Travel }
import ./itinerary { Site }

// `moved` covers every minute at which the engineer would be somewhere else, or doing other work.
pub type Change { pub readonly before: Diary, pub readonly after: Diary, pub readonly moved: Span? }
  claim @before.agenda.on_duty == @after.agenda.on_duty
  claim @before.agenda.models == @after.agenda.models
  claim every minute: Int {
    @before.route.whereabouts_at(minute) == @after.route.whereabouts_at(minute)
      or (@moved is some(span) and span.has(minute))
  }

pub fn Change.new(ahead: Forecast, before: Diary, take agenda: Agenda) -> Change {
  require agenda.on_duty == before.agenda.on_duty and agenda.models == before.agenda.models
  claim identical(result.before, before) and identical(result.after.agenda, old agenda)

  after = Diary(ahead.travel, agenda, ahead.now)
  moved = before.route.difference(after.route)
  Change { before, after, moved }
}

// Whether `other` would keep the promise for a breakdown at this minute, or else be no later than
// the engineer would have been before the change, whenever they had set off.
pub spec fn Change.is_made_up_by(
  self,
  other: Diary,
  travel: Travel,
  need: Need,
  breakdown: Int,
) -> Bool {
  other.can_reach(travel, need.site, breakdown, need.clock.deadline(breakdown))
    or every leaves: Int {
      if leaves >= breakdown and @before.delay_at(travel, need.site, leaves) is some(delay) {
        other.can_reach(travel, need.site, breakdown, leaves + delay)
      }
    }
}

// Neither the engineer nor any trained colleague makes up for the change.
pub spec fn Change.harms(self, ahead: Forecast, need: Need, breakdown: Int) -> Bool {
  @before.knows(need.model)
    and not @is_made_up_by(@after, ahead.travel, need, breakdown)
    and every other in ahead.diaries {
      if other.agenda.engineer != @before.agenda.engineer and other.knows(need.model) {
        not @is_made_up_by(other, ahead.travel, need, breakdown)
      }
    }
}

// Harm is traced back for a week before the engineer's plans change, and not into the past.
pub spec fn Change.exposes(self, ahead: Forecast, need: Need, breakdown: Int) -> Bool {
  @harms(ahead, need, breakdown)
    and breakdown >= ahead.now
    and @moved is some(span)
    and breakdown >= span.from - 7 * 24 * 60
}

// What the engineer used to offer one factory. Chances to make up for it are sought in `window`.
pub data Loss { need: Need, at_risk: Span, former: List<Chance>, window: Span }

fn Loss.chances_of(self, diary: Diary, ahead: Forecast) -> List<Chance> {
  diary.chances(ahead.travel, @need.site, @window)
}

// Someone makes up for it by keeping the promise, or by being no later than the engineer was.
spec fn Loss.remains(self, chances: [Chance], breakdown: Int) -> Bool {
  not arrives_by(chances, breakdown, @need.clock.deadline(breakdown))
    and not is_as_soon(chances, @former, breakdown)
}

fn Loss.cut_made_up(self, edit breakdowns: List<Span>, chances: [Chance]) {
  claim every minute: Int {
    includes(breakdowns, minute) == (includes(old breakdowns, minute) and @remains(chances, minute))
  }

  claim if are_in_order(old breakdowns) { are_in_order(breakdowns) }

  reach.cut_in_reach(edit breakdowns, chances, @need.clock)
  reach.cut_as_soon(edit breakdowns, chances, @former)
}

// `listed` has every factory, model and minute that's exposed, and no others.
pub spec fn Change.exposes_just(self, ahead: Forecast, listed: [Exposure]) -> Bool {
  (every need in ahead.needs {
    every minute: Int {
      if @exposes(ahead, need, minute) {
        any gap in listed { gap.is_of(need) and gap.span.has(minute) }
      }
    }
  })
    and every gap in listed {
      not gap.span.is_empty() and any need in ahead.needs {
        gap.is_of(need) and every minute: Int {
          if gap.span.has(minute) { @exposes(ahead, need, minute) }
        }
      }
    }
}

pub spec fn Change.exposes_nobody(self, ahead: Forecast) -> Bool {
  every need in ahead.needs {
    every minute: Int { not @exposes(ahead, need, minute) }
  }
}

// Whenever the engineer could have kept a promise, they or a trained colleague still can.
pub spec fn Change.keeps_promise(self, ahead: Forecast, need: Need, breakdown: Int) -> Bool {
  due = need.clock.deadline(breakdown)
  if @before.knows(need.model) and @before.can_reach(ahead.travel, need.site, breakdown, due) {
    (@after.knows(need.model) and @after.can_reach(ahead.travel, need.site, breakdown, due))
      or any other in ahead.diaries {
        other.agenda.engineer != @before.agenda.engineer
          and other.knows(need.model)
          and other.can_reach(ahead.travel, need.site, breakdown, due)
      }
  } else {
    true
  }
}

// Neither "no later than before" nor the limit on tracing back can hide a broken promise.
pub proof fn broken_promise_is_exposed(
  change: Change,
  ahead: Forecast,
  need: Need,
  breakdown: Int,
) {
  about change.keeps_promise(ahead, need, breakdown)
  claim if breakdown >= ahead.now {
    change.keeps_promise(ahead, need, breakdown) or change.exposes(ahead, need, breakdown)
  }
}

pub fn Change.exposures(self, ahead: Forecast) -> List<Exposure> {
  claim @exposes_just(ahead, result)
  claim result.is_empty() == @exposes_nobody(ahead)

  ahead.needs.flat_map(need => need.exposures(@harm_to(ahead, need)))
}

// Returns the breakdowns for which nobody would be in reach, and help would come later than before.
pub fn Change.harm_to(self, ahead: Forecast, need: Need) -> List<Span> {
  claim every minute: Int { includes(result, minute) == @exposes(ahead, need, minute) }
  claim are_in_order(result)
  claim if result.first() is some(span) { @exposes(ahead, need, span.from) }

  @harm_before(ahead, need, Int.max_value())
}

// Returns the first span of `harm_to`. The cost of a list grows with the square of its length, so
// this looks at the next few hours first.
pub fn Change.first_harm(self, ahead: Forecast, need: Need) -> Span? {
  claim every minute: Int {
    if @exposes(ahead, need, minute) { result is some(span) and span.from <= minute }
  }

  claim if result is some(span) {
    not span.is_empty() and every minute: Int {
      if span.has(minute) { @exposes(ahead, need, minute) }
    }
  }

  for hours in [2, 24] {
    until = max(ahead.now, @moved?.from else ahead.now) + 60 * hours
    if @harm_before(ahead, need, until).first() is some(span) and span.until < until { return span }
  }

  @harm_to(ahead, need).first()
}

fn Change.harm_before(self, ahead: Forecast, need: Need, until: Int) -> List<Span> {
  claim every minute: Int {
    includes(result, minute) == (minute < until and @exposes(ahead, need, minute))
  }

  claim are_in_order(result)

  moved = @moved else return []
  if not @before.knows(need.model) { return [] }

  // Once the engineer is back to their old plans, a breakdown finds them as it would have.
  prove every minute: Int {
    if @harms(ahead, need, minute) { minute < moved.until }
  }

  // This is the last breakdown that's due before the engineer's plans change.
  last_due = need.clock.earliest_served(moved.from + 1) - 1
  prove every minute: Int {
    if @harms(ahead, need, minute) and minute < last_due { @harms(ahead, need, last_due) }
  } by {
    early_harm_lasts(self, ahead, need, minute, last_due)
  }

  // An earlier breakdown may be waiting for the engineer. If one whose promise had run out is
  // harmed, then so is the last of those, and only then is it worth looking back a week.
  since = max(ahead.now, last_due)
  harmed = @harm_within(ahead, need, Span { ..moved, from: since }, until)
  if since == ahead.now or (since < until and not harmed.any(span => span.has(since))) {
    return harmed
  }

  week = Span { ..moved, from: max(ahead.now, moved.from - longest_promise) }
  @harm_within(ahead, need, week, until)
}

fn Change.harm_within(self, ahead: Forecast, need: Need, at_risk: Span, until: Int) -> List<Span> {
  proved require @before.knows(need.model) and @moved?.until == at_risk.until
  claim every minute: Int {
    includes(result, minute)
      == (minute < until and at_risk.has(minute) and @harms(ahead, need, minute))
  }

  claim are_in_order(result)

  if at_risk.is_empty() or until <= at_risk.from { return [] }
  former = @before.chances(ahead.travel, need.site, at_risk)

  slowest = former.max_by(chance => chance.delay) else return []

  // Anyone who leaves after this is too late both for the promise and to match `former`.
  window = Span { ..at_risk, until: max(need.window(at_risk).until, at_risk.until + slowest.delay) }
  @left_exposed(ahead, Loss { need, at_risk, former, window }, until)
}

fn Change.is_colleague(self, other: Diary, need: Need) -> Bool {
  other.agenda.engineer != @before.agenda.engineer and other.knows(need.model)
}

fn Change.left_exposed(self, ahead: Forecast, loss: Loss, until: Int) -> List<Span> {
  proved require @before.knows(loss.need.model) and loss.describes(self, ahead.travel)

  // A minute is listed exactly if neither the engineer nor a trained colleague makes up for it.
  claim every minute: Int {
    includes(result, minute)
      == (minute < until and loss.at_risk.has(minute) and @harms(ahead, loss.need, minute))
  }

  claim if loss.at_risk.from < min(loss.at_risk.until, until) { are_in_order(result) }

  var harmed: List<Span> = [Span { ..loss.at_risk, until: min(loss.at_risk.until, until) }]
  own = loss.chances_of(@after, ahead)
  loss.cut_made_up(edit harmed, own)
  prove every minute: Int {
    if loss.at_risk.has(minute) {
      loss.remains(own, minute) == not @is_made_up_by(@after, ahead.travel, loss.need, minute)
    }
  } by {
    remains_is_exact(self, ahead.travel, loss, @after, own, minute)
  }

  for at, other in ahead.diaries {
    invariant every minute: Int {
      includes(harmed, minute)
        == (minute < until
          and loss.at_risk.has(minute)
          and not @is_made_up_by(@after, ahead.travel, loss.need, minute)
          and every earlier in ahead.diaries[..at] {
            if earlier.agenda.engineer != @before.agenda.engineer
                and earlier.knows(loss.need.model) {
              not @is_made_up_by(earlier, ahead.travel, loss.need, minute)
            }
          })
    }

    if harmed.is_empty() { break }
    if @is_colleague(other, loss.need) {
      chances = loss.chances_of(other, ahead)
      prove every minute: Int {
        if includes(harmed, minute) {
          loss.remains(chances, minute)
            == not @is_made_up_by(other, ahead.travel, loss.need, minute)
        }
      } by {
        remains_is_exact(self, ahead.travel, loss, other, chances, minute)
      }

      loss.cut_made_up(edit harmed, chances)
    }
  }

  harmed
}
