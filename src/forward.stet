// Bringing waiting callouts forward, when a repair ahead of them ends early or an engineer's hours
// change.
import ./diary { Diary }
import ./dispatch
import ./forecast { Forecast }
import ./itinerary { Stop }
import ./meantime
import ./queue
import ./waiting { expected }

// Takes an engineer's diary from before and after an emergency is closed or given a new estimate. A
// callout that's brought forward ends early in its turn.
pub fn bring_forward(ahead: Forecast, before: Diary, after: Diary) -> Diary {
  var diary = copy after
  for was_at in 1..before.agenda.callouts.size {
    (previous, callout) = (before.route.repairs[was_at - 1], before.agenda.callouts[was_at])
    still = diary.route.repairs.first_where(repair => repair.emergency == previous.emergency)
    if still is some(repair) and repair.ends >= previous.ends { continue }

    at = diary.agenda.callouts.find_where(one => one.emergency == callout.emergency) else continue
    diary = sooner(ahead, diary, at, expected(before, was_at)) else continue
  }

  diary
}

// Takes an engineer's diary from before and after their duty hours or leave change.
pub fn fit_to_hours(ahead: Forecast, before: Diary, after: Diary) -> Diary {
  var diary = Diary(ahead.travel, waiting.keep_answers(before, after, ahead.now), ahead.now)
  for at in 0..before.agenda.callouts.size {
    if not may_gain(diary, at, ahead.now) { continue }
    (site, way) = (diary.agenda.callouts[at].site, diary.route.repairs[at].way)
    meanwhile = meantime.before_callout(ahead, diary, at)
    if meantime.has_had_to_leave(ahead, meanwhile, site, way) { continue }
    forgone = forgone_visits(ahead, diary, at, meanwhile)
    diary = sooner(ahead, diary, at, expected(before, at), forgone) else continue
  }

  diary
}

// The visits that they pass over `meanwhile`, if they'd be somewhere else by now but for that.
fn forgone_visits(ahead: Forecast, diary: Diary, at: Size, meanwhile: Diary) -> List<Stop> {
  if not meantime.has_gone_another_way(ahead, diary, at, meanwhile) { return [] }
  diary.agenda.stops.filter(stop => not meanwhile.agenda.stops.has(stop))
}

// The diary in which this callout is brought forward, if it gains by that and no other loses.
fn sooner(ahead: Forecast, diary: Diary, at: Size, was: Int, forgone: [Stop] = []) -> Diary? {
  if not may_gain(diary, at, ahead.now) { return none }
  trial = try sent_again(ahead, diary, at, forgone)
  if gains(diary, trial, at, was) and delays_nobody(diary, trial) { trial } else { none }
}

fn delays_nobody(was: Diary, diary: Diary) -> Bool {
  every at in 0..was.agenda.callouts.size { expected(diary, at) <= expected(was, at) }
}

// Nothing is sooner than following a repair, unless a visit comes into it, or an older version
// saved the start of a shift as its `counts_from`.
fn may_gain(diary: Diary, at: Size, now: Int) -> Bool {
  (callout, way) = (diary.agenda.callouts[at], diary.route.repairs[at].way)
  if callout.closed is not none or way.leaves < now or expected(diary, at) <= now { return false }
  previous = diary.route.repairs[..at].last() else return true
  not queue.follows_repair(diary.agenda.callouts, at)
    or callout.plan.counts_from > now
    or diary.agenda.stops.any(
      stop => stop.span.until > previous.ends and stop.span.from < way.arrives
    )
}

// One that the early end has itself made sooner than it `was` gains by coming to follow the repair,
// unless that's closed and so can't move again.
fn gains(diary: Diary, trial: Diary, at: Size, was: Int) -> Bool {
  (arrives, follows) = (expected(trial, at), trial.agenda.callouts[at].plan.follows)
  is_open = trial.agenda.callouts.any(one => one.emergency == follows and one.closed is none)
  arrives < expected(diary, at)
    or (arrives < was and is_open and follows != diary.agenda.callouts[at].plan.follows)
}

// The diary in which this callout has the trip that a new report would get, in the same turn. That
// trip doesn't begin at any of the `forgone` visits.
fn sent_again(ahead: Forecast, diary: Diary, at: Size, forgone: [Stop]) -> Diary? {
  callouts = diary.agenda.callouts
  callout = callouts[at]

  var without = meantime.without_callout(diary, at)
  without.stops.retain(stop => not forgone.has(stop))
  if meantime.packed_for(diary, at) is some(stop) { without.update_stop(stop) }

  sending = try dispatch.send_again(ahead, Diary(ahead.travel, without, ahead.now), callout)
  var agenda = copy sending.change.after.agenda
  agenda.stops.extend(forgone)
  agenda.callouts[at].plan.turn = callout.plan.turn
  agenda.callouts[at].is_named = callout.is_named
  agenda.callouts[at].plan.agreed = callout.plan.agreed

  // A repair beside a visit that they've only taken up mustn't hold them to it, since a callout
  // behind may count on their leaving it.
  is_beside = agenda.stops.any(
    stop => stop.visit == sending.callout.plan.during and stop.site == callout.site
  )
  if is_beside and diary.route.at(ahead.now).visit is none {
    agenda.callouts[at].plan.during = callout.plan.during
  }

  // One that's sooner than it was told, by going straight on from an overrun, has to stay so.
  for later in at + 1..callouts.size {
    var behind = copy callouts[later]
    if expected(diary, later) < behind.plan.trip.arrives {
      behind.plan.follows = callouts[later - 1].emergency
    }

    agenda.callouts.push(behind)
  }

  Diary(ahead.travel, agenda, ahead.now)
}
