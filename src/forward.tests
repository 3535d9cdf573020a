// Random weeks in which repairs end early (rule 10 of NOTES.md).
import ./callouts
import ./loading
import ./weeks { Week, as_a_new_report }

// After each breakdown, some open repair is closed or cut short.
fn play_early_ends(seed: Int) {
  var week = Week(seed)
  for step in 0..8 {
    week.wait(long_odds: 1)
    week.break_down(step, shortest: 2, longest: 901)
    week.pause()
    next = end_one_early(edit week) else continue
    soonest = as_a_new_report(week.state, next, week.now) else continue
    expect callouts.arrivals_of(week.state, "ada", week.now).get(next) is some(minute)
      and minute <= soonest
  }
}

// Returns the emergency behind the one that has ended early.
fn end_one_early(edit week: Week) -> Text? {
  diary = copy loading.forecast_of(week.state, "ada", week.now).diary
  if diary.agenda.callouts.is_empty() { return none }
  at = week.rng.below(diary.agenda.callouts.size)
  (early, arrives) = (diary.agenda.callouts[at], diary.route.repairs[at].way.arrives)
  shorter = 1 + week.rng.below(early.repair)
  if early.closed is not none { return none }
  if shorter < early.repair and arrives + shorter > week.now and week.rng.below(2) == 0 {
    callouts.revise(edit week.state, early.emergency, shorter, week.now)
  } else {
    week.close(early.emergency)
  }

  diary.agenda.callouts.get(at + 1)?.emergency
}

test "when a repair ends early, the next breakdown waits no longer than a new report would" (
  seed: u32,
) {
  set_time_limit(5m)
  for week in 0..5 { play_early_ends(5 * Int(seed) + week) }
}
