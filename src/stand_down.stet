// Letting an engineer go when their emergency is closed. src/moving_up.stet then sees to the
// callout behind it.
import ./diary { Agenda, Diary }
import ./diversion
import ./forecast { Forecast }
import ./itinerary { Stop }
import ./meantime
import ./queue { Callout, Plan }
import ./reach { Trip }

// How far they had got with the callout when it was closed.
pub type Release =
  | called_off(packed: Stop?)  // They never set off, but still pack up a visit that was broken off.
  | sets_off(Callout)          // They count as leaving for it now, by this plan.
  | on_the_way
  | on_site

// Takes the position of the closed callout in their queue.
pub fn release(ahead: Forecast, diary: Diary, at: Size) -> Release {
  way = diary.route.repairs[at].way
  if ahead.now > way.sets_off {
    return if ahead.now < way.arrives { :on_the_way } else { :on_site }
  }

  if from_where_they_wait(ahead, diary, at) is some(callout) { return :sets_off(callout) }
  :called_off(meantime.packed_for(diary, at))
}

// Their agenda once they're released, without the callouts behind the closed one.
pub fn agenda_after(release: Release, diary: Diary, at: Size, now: Int) -> Agenda {
  var without = meantime.without_callout(diary, at)
  match release {
    :called_off(packed) => if packed is some(stop) { without.update_stop(stop) }
    :sets_off(callout) => without.callouts.push(Callout { ..callout, closed: now })
    :on_the_way | :on_site =>
      without.callouts.push(Callout { ..diary.agenda.callouts[at], closed: now })
  }

  without
}

// Someone who has passed over a visit to wait for a callout, or has had to start out for where its
// trip begins, isn't where their diary would have them without it. So it stays in the diary, as a
// trip that begins now from where they really are.
fn from_where_they_wait(ahead: Forecast, diary: Diary, at: Size) -> Callout? {
  (now, closed, way) = (ahead.now, diary.agenda.callouts[at], diary.route.repairs[at].way)
  meanwhile = meantime.before_callout(ahead, diary, at)
  if meantime.has_had_to_leave(ahead, meanwhile, closed.site, way) {
    trip = Trip { leaves: now, arrives: way.arrives }
    plan = Plan { ..closed.plan, trip, sent: now, origin: none, follows: none }
    return Callout { ..closed, plan }
  }

  if not meantime.has_gone_another_way(ahead, diary, at, meanwhile) { return none }
  var plan = try diversion.plan_for(ahead, meanwhile, closed, now)
  if plan.trip.leaves != now { (plan.trip.leaves, plan.origin) = (now, none) }
  Callout { ..closed, plan }
}
