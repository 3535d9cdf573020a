// When a callout's engineer will arrive by present plans, and what could keep them from it. Each
// function takes the callout's position in the diary's queue.
import ./diary { Agenda, Diary }
import ./queue { Callout }
import ./spans { Span, includes }

// A second breakdown in a factory is answered once they're on duty there, or when its own repair
// begins if that's sooner.
pub fn expected(diary: Diary, at: Size) -> Int {
  spec callout = diary.agenda.callouts[at]
  spec wait = wait_in_factory(diary, at)

  // It's never shown as answered while they're there off duty for some other repair.
  claim result == wait.until
    or (wait.has(result)
      and result >= callout.plan.counts_from
      and (includes(diary.agenda.on_duty, result)
        or callout.is_named
        or callout.plan.agreed == result))

  claim every minute: Int {
    if wait.has(minute) and callout.plan.counts_from <= minute < result {
      not includes(diary.agenda.on_duty, minute)
    }
  }

  answered(diary.agenda.callouts[at], wait_in_factory(diary, at), diary.agenda.on_duty)
}

fn answered(callout: Callout, wait: Span, on_duty: [Span]) -> Int {
  there = max(wait.from, callout.plan.counts_from)
  if callout.is_named { return min(there, wait.until) }

  var first = wait.until
  if callout.plan.agreed is some(minute) and there <= minute < first { first = minute }
  for shift in on_duty {
    if shift.overlaps(Span { from: there, until: first }) { first = max(there, shift.from) }
  }

  first
}

// From when they get to its factory until they begin on it.
fn wait_in_factory(diary: Diary, at: Size) -> Span {
  repairs = diary.route.repairs
  Span { from: repairs[first_in_factory(diary, at)].way.arrives, until: repairs[at].way.arrives }
}

// Takes their diary from before and after their hours change, and returns the agenda in which that
// makes no callout later, and alters no answer in the past.
pub fn keep_answers(before: Diary, after: Diary, now: Int) -> Agenda {
  var agenda = copy after.agenda
  for at, edit callout in agenda.callouts {
    if callout.closed is not none { continue }
    was = expected(before, at)
    (callout.plan.counts_from, callout.plan.agreed) = (min(was, now), none)
    if answered(callout, wait_in_factory(after, at), after.agenda.on_duty) > was {
      callout.plan.agreed = was
    }
  }

  agenda
}

// The callout that brings them to this one's factory.
fn first_in_factory(diary: Diary, at: Size) -> Size {
  (queue, repairs) = (diary.agenda.callouts, diary.route.repairs)
  var first = at
  while first > 0
      and queue[first - 1].site == queue[at].site
      and repairs[first - 1].can_go_on() == repairs[first].way.arrives {
    first -= 1
  }

  first
}

fn follows_a_repair(diary: Diary, at: Size) -> Bool {
  (callout, way) = (diary.agenda.callouts[at], diary.route.repairs[at].way)
  previous = diary.route.repairs[..at].last() else return false
  callout.plan.follows == previous.emergency
    or previous.can_go_on() >= min(callout.plan.trip.leaves, way.leaves)
}

// When they pack up or leave for its factory. If they're called as a visit ends, the way begins
// only after that, but they're already packing up.
fn start_for(diary: Diary, at: Size) -> Int {
  first = first_in_factory(diary, at)
  (trip, way) = (diary.agenda.callouts[first].plan.trip, diary.route.repairs[first].way)
  if follows_a_repair(diary, first) { way.leaves } else { min(trip.leaves, way.leaves) }
}

pub type Risk = on_leave | off_duty | late

pub fn risk_to(diary: Diary, at: Size, promised_by: Int?, now: Int) -> Risk? {
  // One that's going to miss its promise always has a reason, and none has once they've arrived.
  claim if promised_by is some(due) and expected(diary, at) > max(due, now) { result is not none }
  claim if result is some(:late) { promised_by is some(due) and expected(diary, at) > due }
  claim if expected(diary, at) <= now { result is none }

  (arrives, starts) = (expected(diary, at), start_for(diary, at))
  if arrives <= now { return none }
  if starts > now {
    if is_on_leave(diary, starts) { return :on_leave }
    if not (diary.agenda.is_on_duty(starts) or follows_a_repair(diary, at)) { return :off_duty }
  }

  deadline = try promised_by
  if arrives > deadline { return :late }

  // A second breakdown may be in time only by hours that they no longer work.
  var unagreed = copy diary.agenda.callouts[at]
  unagreed.plan.agreed = none
  if answered(unagreed, wait_in_factory(diary, at), diary.agenda.on_duty) <= deadline {
    return none
  }

  if is_on_leave(diary, arrives) { :on_leave } else { :off_duty }
}

fn is_on_leave(diary: Diary, minute: Int) -> Bool {
  diary.agenda.leave.any(away => away.has(minute))
}
