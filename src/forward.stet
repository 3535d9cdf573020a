// Bringing waiting callouts forward, when a repair ahead of them ends early.
import ./diary { Agenda, Diary }
import ./dispatch
import ./forecast { Forecast }
import ./waiting { expected }

// Takes an engineer's diary from before and after an emergency is closed or given a new estimate. A
// callout that's brought forward ends early in its turn.
pub fn bring_forward(ahead: Forecast, before: Diary, after: Diary) -> Diary {
  var diary = copy after
  for was_at in 1..before.agenda.callouts.size {
    (previous, callout) = (before.route.repairs[was_at - 1], before.agenda.callouts[was_at])
    still = diary.route.repairs.first_where(repair => repair.emergency == previous.emergency)
    if still is some(repair) and repair.ends >= previous.ends { continue }

    at = diary.agenda.callouts.find_where(one => one.emergency == callout.emergency) else continue
    if not may_gain(diary, at, ahead.now) { continue }
    trial = sent_again(ahead, diary, at) else continue
    if gains(diary, trial, at, expected(before, was_at)) and delays_nobody(diary, trial) {
      diary = trial
    }
  }

  diary
}

fn delays_nobody(was: Diary, diary: Diary) -> Bool {
  every at in 0..was.agenda.callouts.size { expected(diary, at) <= expected(was, at) }
}

// Nothing is sooner than going straight on, unless a visit comes into it or it waits for a shift.
fn may_gain(diary: Diary, at: Size, now: Int) -> Bool {
  (callout, way) = (diary.agenda.callouts[at], diary.route.repairs[at].way)
  if callout.closed is not none or way.leaves < now or expected(diary, at) <= now { return false }
  previous = diary.route.repairs[..at].last() else return true
  callout.follows != previous.emergency
    or callout.counts_from > now
    or diary.agenda.stops.any(
      stop => stop.span.until > previous.ends and stop.span.from < way.arrives
    )
}

// One that the early end has itself made sooner than it `was` gains by coming to follow the repair,
// unless that's closed and so can't move again.
fn gains(diary: Diary, trial: Diary, at: Size, was: Int) -> Bool {
  (arrives, follows) = (expected(trial, at), trial.agenda.callouts[at].follows)
  is_open = trial.agenda.callouts.any(one => one.emergency == follows and one.closed is none)
  arrives < expected(diary, at)
    or (arrives < was and is_open and follows != diary.agenda.callouts[at].follows)
}

// The diary in which this callout has the trip that a new report would get, in the same turn.
fn sent_again(ahead: Forecast, diary: Diary, at: Size) -> Diary? {
  (queue, repairs) = (diary.agenda.callouts, diary.route.repairs)
  callout = queue[at]

  // A visit that they were to break off for it still has to be packed up.
  var front = Agenda { ..diary.agenda, callouts: copy queue[..at] }
  for edit stop in front.stops {
    if callout.breaks_off and callout.during == stop.visit {
      stop.span.until = repairs[at].way.sets_off
    }
  }

  sending = try dispatch.send_again(ahead, Diary(ahead.travel, front, ahead.now), callout)
  var agenda = copy sending.change.after.agenda
  agenda.callouts[at].turn = callout.turn
  agenda.callouts[at].is_named = callout.is_named
  agenda.callouts[at].agreed = callout.agreed

  // A repair beside a visit that they've only taken up mustn't hold them to it, since a callout
  // behind may count on their leaving it.
  is_beside =
    agenda.stops.any(stop => stop.visit == sending.callout.during and stop.site == callout.site)
  if is_beside and diary.route.at(ahead.now).visit is none {
    agenda.callouts[at].during = callout.during
  }

  // One that's sooner than it was told, by going straight on from an overrun, has to stay so.
  for later in at + 1..queue.size {
    var behind = copy queue[later]
    if expected(diary, later) < behind.trip.arrives { behind.follows = queue[later - 1].emergency }
    agenda.callouts.push(behind)
  }

  Diary(ahead.travel, agenda, ahead.now)
}
