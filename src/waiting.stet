// When a callout's engineer will arrive by present plans, and what could keep them from it. Each
// function takes the callout's position in the diary's queue.
import ./diary { Agenda, Diary }
import ./queue { Callout }
import ./spans { Span, includes }

// A second breakdown in a factory is answered once they're on duty there, or when its own repair
// begins if that's sooner.
pub fn expected(diary: Diary, at: Size) -> Int {
  spec callout = diary.agenda.callouts[at]
  spec wait = wait_in_factory(diary, at)

  // It's never shown as answered while they're there off duty for some other repair.
  claim result == wait.until
    or (wait.has(result)
      and result >= callout.plan.counts_from
      and (includes(diary.agenda.on_duty, result)
        or callout.is_named
        or callout.plan.agreed == result))

  claim every minute: Int {
    if wait.has(minute) and callout.plan.counts_from <= minute < result {
      not includes(diary.agenda.on_duty, minute)
    }
  }

  answered(diary.agenda.callouts[at], wait_in_factory(diary, at), diary.agenda.on_duty)
}

fn answered(callout: Callout, wait: Span, on_duty: [Span]) -> Int {
  there = max(wait.from, callout.plan.counts_from)
  if callout.is_named { return min(there, wait.until) }

  var first = wait.until
  if callout.plan.agreed is some(minute) and there <= minute < first { first = minute }
  for shift in on_duty {
    if shift.overlaps(Span { from: there, until: first }) { first = max(there, shift.from) }
  }

  first
}

// From when they get to its factory until they begin on it.
fn wait_in_factory(diary: Diary, at: Size) -> Span {
  repairs = diary.route.repairs
  first = queue.first_in_factory(diary.agenda.callouts, repairs, at)
  Span { from: repairs[first].way.arrives, until: repairs[at].way.arrives }
}

// Takes their diary from before and after their hours change, and returns the agenda in which that
// makes no callout later, and alters no answer in the past.
pub fn keep_answers(before: Diary, after: Diary, now: Int) -> Agenda {
  var agenda = copy after.agenda
  for at, edit callout in agenda.callouts {
    if callout.closed is not none { continue }
    was = expected(before, at)
    (callout.plan.counts_from, callout.plan.agreed) = (min(was, now), none)
    if answered(callout, wait_in_factory(after, at), after.agenda.on_duty) > was {
      callout.plan.agreed = was
    }
  }

  agenda
}

// When they pack up or leave for its factory. If they're called as a visit ends, the way begins
// only after that, but they're already packing up.
fn start_for(diary: Diary, at: Size) -> Int {
  (callouts, repairs) = (diary.agenda.callouts, diary.route.repairs)
  first = queue.first_in_factory(callouts, repairs, at)
  leaves = repairs[first].way.leaves
  if queue.goes_straight_on(callouts, repairs, first) { return leaves }
  min(callouts[first].plan.trip.leaves, leaves)
}

pub type Risk = on_leave | off_duty | late

pub fn risk_to(diary: Diary, at: Size, promised_by: Int?, now: Int) -> Risk? {
  // One that's going to miss its promise always has a reason, and none has once they've arrived.
  claim if promised_by is some(due) and expected(diary, at) > max(due, now) { result is not none }
  claim if result is some(:late) { promised_by is some(due) and expected(diary, at) > due }
  claim if expected(diary, at) <= now { result is none }

  (arrives, starts) = (expected(diary, at), start_for(diary, at))
  if arrives <= now { return none }
  if starts > now {
    if is_on_leave(diary, starts) { return :on_leave }
    goes_straight_on = queue.goes_straight_on(diary.agenda.callouts, diary.route.repairs, at)
    if not (diary.agenda.is_on_duty(starts) or goes_straight_on) { return :off_duty }
  }

  deadline = try promised_by
  if arrives > deadline { return :late }

  // A second breakdown may be in time only by hours that they no longer work.
  var unagreed = copy diary.agenda.callouts[at]
  unagreed.plan.agreed = none
  if answered(unagreed, wait_in_factory(diary, at), diary.agenda.on_duty) <= deadline {
    return none
  }

  if is_on_leave(diary, arrives) { :on_leave } else { :off_duty }
}

fn is_on_leave(diary: Diary, minute: Int) -> Bool {
  diary.agenda.leave.any(away => away.has(minute))
}
