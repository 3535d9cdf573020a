// The callout behind one that's closed may take its place, if the engineer hadn't got there. Each
// function takes the closed one's position in the diary's queue.
import ./diary { Diary }
import ./diversion
import ./forecast { Forecast }
import ./queue { Callout, Plan }
import ./reach { Trip }
import ./stand_down { Release }

// Returns the next callout with its new plan, or none if it keeps the one that it has.
pub fn next_callout(ahead: Forecast, diary: Diary, at: Size, release: Release) -> Callout? {
  if release is :on_site { return none }
  callouts = diary.agenda.callouts
  var next = copy try callouts.get(at + 1)

  // It finds them on the visit that the closed one did, and they pack that up for it instead.
  next.plan.during = callouts[at].plan.during else next.plan.during
  if release is :called_off(some(packed)) and packed.site != next.site {
    next.plan.breaks_off = true
  }

  without = Diary(ahead.travel, stand_down.agenda_after(release, diary, at, ahead.now), ahead.now)
  follows = queue.follows_repair(callouts, at + 1)
  diverted = diversion.plan_for(ahead, without, next, diary.route.repairs[at].way.leaves)
  if diverted is some(plan)
      and plan.trip.arrives <= latest_arrival(diary, at)
      and (follows or may_leave_sooner(diary, at, without, plan.trip, ahead.now)) {
    return Callout { ..next, plan }
  }

  if not (follows and release is :called_off(_)) { return none }
  Callout { ..next, plan: through_closed_factory(diary, at, next.plan, ahead.now) }
}

// Moving up mustn't make the next callout later. If it's a second breakdown in the same factory, it
// was promised the arrival of the first.
fn latest_arrival(diary: Diary, at: Size) -> Int {
  (callouts, repairs) = (diary.agenda.callouts, diary.route.repairs)
  is_second = queue.follows_repair(callouts, at + 1) and callouts[at + 1].site == callouts[at].site
  repairs[if is_second { at } else { at + 1 }].way.arrives
}

// One with a trip of its own moves up only if they're spared a trip. If it was left for later, as
// for their next shift, it doesn't take them while they're off duty.
fn may_leave_sooner(diary: Diary, at: Size, without: Diary, trip: Trip, now: Int) -> Bool {
  (closed, next) = (diary.route.repairs[at], diary.route.repairs[at + 1])
  is_spared = closed.way.leaves < closed.way.arrives or without.route.is_driving(now)
  was_left_for_later = next.way.leaves > closed.ends
  is_spared and (not was_left_for_later or diary.agenda.is_on_duty(max(now, trip.leaves)))
}

// The quickest way to the next callout may still be through the closed one's factory, as when a
// travel time is missing. They drive both trips without stopping.
fn through_closed_factory(diary: Diary, at: Size, plan: Plan, now: Int) -> Plan {
  closed = diary.agenda.callouts[at]
  (first, second) = (diary.route.repairs[at].way, diary.route.repairs[at + 1].way)
  trip = Trip { leaves: first.leaves, arrives: first.arrives + second.arrives - second.leaves }
  via = closed.plan.via + [closed.site.place]
  Plan { ..plan, trip, sent: now, origin: first.origin, via, follows: none }
}
