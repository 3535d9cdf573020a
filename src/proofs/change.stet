// Why the few minutes and chances that `Change.harm_to` examines decide every minute.
part of change

// The engineer's whereabouts are as before from the end of `at_risk`, and nobody who leaves after
// `window` is in time to matter.
spec fn Loss.describes(self, change: Change, travel: Travel) -> Bool {
  change.moved?.until == @at_risk.until
    and change.before.has_chances(travel, @need.site, @at_risk, @former)
    and @window.from == @at_risk.from
    and @window.until > @need.clock.deadline(@at_risk.until - 1)
    and every was in @former { @window.until >= @at_risk.until + was.delay }
}

// A breakdown that waits past its promise for the engineer's plans to change is no worse off than a
// later one that does.
proof fn early_harm_lasts(change: Change, ahead: Forecast, need: Need, early: Int, later: Int) {
  require change.moved is some(span) and early < later and need.clock.deadline(later) <= span.from
  require change.harms(ahead, need, early)
  claim change.harms(ahead, need, later)

  prove every other in ahead.diaries {
    if change.is_made_up_by(other, ahead.travel, need, later) {
      change.is_made_up_by(other, ahead.travel, need, early)
    }
  }
}

proof fn remains_is_exact(
  change: Change,
  travel: Travel,
  loss: Loss,
  other: Diary,
  chances: [Chance],
  breakdown: Int,
) {
  require loss.describes(change, travel), loss.at_risk.has(breakdown)
  require other.has_chances(travel, loss.need.site, loss.window, chances)
  claim if change.is_made_up_by(other, travel, loss.need, breakdown) {
    not loss.remains(chances, breakdown)
  }

  claim if not loss.remains(chances, breakdown) {
    change.is_made_up_by(other, travel, loss.need, breakdown)
      or change.is_made_up_by(change.after, travel, loss.need, breakdown)
  }

  spec site = loss.need.site
  contract_clock.later_is_due_no_sooner(loss.need.clock, breakdown, loss.at_risk.until - 1)
  diary.chances_decide(
    other,
    travel,
    site,
    loss.window,
    chances,
    breakdown,
    loss.need.clock.deadline(breakdown),
  )
  prove every was in loss.former {
    if is_open(was, breakdown) {
      change.before.delay_at(travel, site, max(breakdown, was.span.from)) == was.delay
        and arrives_by(chances, breakdown, arrival(was, breakdown))
          == other.can_reach(travel, site, breakdown, arrival(was, breakdown))
    }
  } by {
    diary.chances_decide(
      other,
      travel,
      site,
      loss.window,
      chances,
      breakdown,
      arrival(was, breakdown),
    )
  }
}
