// Why the few minutes and chances that `Change.harm_to` examines decide every minute.
part of change

// The engineer's whereabouts are as before from the end of `at_risk`, and nobody who leaves after
// `window` is in time to matter.
spec fn Loss.describes(self, change: Change, travel: Travel) -> Bool {
  change.moved?.until == @at_risk.until
    and change.before.has_chances(travel, @need.site, @at_risk, @former)
    and @window.from == @at_risk.from
    and @window.until >= @at_risk.until + @need.promise
    and every was in @former { @window.until >= @at_risk.until + was.delay }
}

proof fn same_unless_moved(change: Change, travel: Travel, to: Site) {
  claim every minute: Int {
    change.before.delay_at(travel, to, minute) == change.after.delay_at(travel, to, minute)
      or (change.moved is some(span) and span.has(minute))
  }
}

// They lose something only if they would have set off while their plans differ.
proof fn harm_needs_a_move(change: Change, ahead: Forecast, need: Need, breakdown: Int) {
  require change.harms(ahead, need, breakdown)
  claim any leaves: Int {
    leaves >= breakdown
      and change.before.delay_at(ahead.travel, need.site, leaves) is not none
      and change.moved is some(span)
      and span.has(leaves)
  }

  same_unless_moved(change, ahead.travel, need.site)
}

// A breakdown that waits past its promise for the engineer's plans to change is no worse off than a
// later one that does.
proof fn early_harm_lasts(change: Change, ahead: Forecast, need: Need, early: Int, later: Int) {
  require change.moved is some(span) and early < later and later + need.promise <= span.from
  require change.harms(ahead, need, early)
  claim change.harms(ahead, need, later)

  made_up_earlier(change, change.after, ahead.travel, need, early, later)
  prove every other in ahead.diaries {
    if change.is_made_up_by(other, ahead.travel, need, later) {
      change.is_made_up_by(other, ahead.travel, need, early)
    }
  } by {
    made_up_earlier(change, other, ahead.travel, need, early, later)
  }
}

proof fn made_up_earlier(
  change: Change,
  other: Diary,
  travel: Travel,
  need: Need,
  early: Int,
  later: Int,
) {
  require change.moved is some(span) and early < later and later + need.promise <= span.from
  require not change.is_made_up_by(change.after, travel, need, early)
  claim if change.is_made_up_by(other, travel, need, later) {
    change.is_made_up_by(other, travel, need, early)
  }

  same_unless_moved(change, travel, need.site)
  prove every lost: Int {
    if lost >= early
        and change.before.delay_at(travel, need.site, lost) is some(delay)
        and not change.after.can_reach(travel, need.site, early, lost + delay)
        and change.is_made_up_by(other, travel, need, later) {
      change.is_made_up_by(other, travel, need, early)
    }
  } by {
    spec due = lost + (change.before.delay_at(travel, need.site, lost) else 0)
    prove lost >= later + need.promise
    prove other.can_reach(travel, need.site, early, due)
    prove every leaves: Int {
      if leaves >= early and change.before.delay_at(travel, need.site, leaves) is some(needed) {
        other.can_reach(travel, need.site, early, leaves + needed)
          or other.can_reach(travel, need.site, later, later + need.promise)
      }
    }
  }
}

proof fn remains_is_exact(
  change: Change,
  travel: Travel,
  loss: Loss,
  other: Diary,
  chances: [Chance],
  breakdown: Int,
) {
  require loss.describes(change, travel), loss.at_risk.has(breakdown)
  require other.has_chances(travel, loss.need.site, loss.window, chances)
  claim if change.is_made_up_by(other, travel, loss.need, breakdown) {
    not loss.remains(chances, breakdown)
  }

  claim if not loss.remains(chances, breakdown) {
    change.is_made_up_by(other, travel, loss.need, breakdown)
      or change.is_made_up_by(change.after, travel, loss.need, breakdown)
  }

  spec site = loss.need.site
  same_unless_moved(change, travel, site)
  diary.chances_decide(
    other,
    travel,
    site,
    loss.window,
    chances,
    breakdown,
    breakdown + loss.need.promise,
  )
  prove every was in loss.former {
    if is_open(was, breakdown) {
      change.before.delay_at(travel, site, max(breakdown, was.span.from)) == was.delay
        and arrives_by(chances, breakdown, arrival(was, breakdown))
          == other.can_reach(travel, site, breakdown, arrival(was, breakdown))
    }
  } by {
    diary.chance_is_real(change.before, travel, site, was, breakdown)
    diary.chances_decide(
      other,
      travel,
      site,
      loss.window,
      chances,
      breakdown,
      arrival(was, breakdown),
    )
  }

  prove every leaves: Int {
    if is_as_soon(chances, loss.former, breakdown)
        and breakdown <= leaves < loss.at_risk.until
        and change.before.delay_at(travel, site, leaves) is some(delay) {
      other.can_reach(travel, site, breakdown, leaves + delay)
    }
  }
}

proof fn listed_if_exposed(change: Change, ahead: Forecast, listed: [Exposure]) {
  require change.exposes_just(ahead, listed)
  claim listed.is_empty() == change.exposes_nobody(ahead)

  if listed.first() is some(gap) {
    prove gap.span.has(gap.span.from)
    prove any need in ahead.needs { change.exposes(ahead, need, gap.span.from) }
  }
}
