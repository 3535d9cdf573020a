// When a callout's engineer will arrive by present plans, and what could keep them from it. Each
// function takes the callout's position in the diary's queue.
import ./diary { Diary }

// A second breakdown in a factory is answered once they're there, though its repair begins later.
pub fn expected(diary: Diary, at: Size) -> Int {
  repairs = diary.route.repairs
  in_factory = repairs[first_in_factory(diary, at)].way.arrives
  min(max(in_factory, diary.agenda.callouts[at].counts_from), repairs[at].way.arrives)
}

// The callout that brings them to this one's factory.
fn first_in_factory(diary: Diary, at: Size) -> Size {
  (queue, repairs) = (diary.agenda.callouts, diary.route.repairs)
  var first = at
  while first > 0
      and queue[first - 1].site == queue[at].site
      and repairs[first - 1].can_go_on() == repairs[first].way.arrives {
    first -= 1
  }

  first
}

fn follows_a_repair(diary: Diary, at: Size) -> Bool {
  (callout, way) = (diary.agenda.callouts[at], diary.route.repairs[at].way)
  previous = diary.route.repairs[..at].last() else return false
  callout.follows == previous.emergency
    or previous.can_go_on() >= min(callout.trip.leaves, way.leaves)
}

// When they pack up or leave for its factory. If they're called as a visit ends, the way begins
// only after that, but they're already packing up.
fn start_for(diary: Diary, at: Size) -> Int {
  first = first_in_factory(diary, at)
  (trip, way) = (diary.agenda.callouts[first].trip, diary.route.repairs[first].way)
  if follows_a_repair(diary, first) { way.leaves } else { min(trip.leaves, way.leaves) }
}

pub type Risk = on_leave | off_duty | late

pub fn risk_to(diary: Diary, at: Size, promised_by: Int?, now: Int) -> Risk? {
  // One that's going to miss its promise always has a reason, and none has once they've arrived.
  claim if promised_by is some(due) and expected(diary, at) > max(due, now) { result is not none }
  claim if result is some(:late) { promised_by is some(due) and expected(diary, at) > due }
  claim if expected(diary, at) <= now { result is none }

  (arrives, starts) = (expected(diary, at), start_for(diary, at))
  if arrives <= now { return none }
  if starts > now {
    if diary.agenda.leave.any(away => away.has(starts)) { return :on_leave }
    if not (diary.agenda.is_on_duty(starts) or follows_a_repair(diary, at)) { return :off_duty }
  }

  if promised_by is some(due) and arrives > due { :late } else { none }
}
