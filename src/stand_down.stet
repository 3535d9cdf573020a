// Letting an engineer go when their emergency is closed.
import ./diary { Agenda, Diary }
import ./forecast { Forecast }
import ./itinerary { Stint, Stop }
import ./queue { Callout, Plan, Way }
import ./meantime
import ./reach { Trip }
import ./response
import ./roster { Id }

// `packed` is a visit that they were to abandon for it, with its time on site as that now stands.
// `moved_up` is the next callout, if that takes this one's place. `set_off` is this callout, if
// they count as leaving for it now.
pub data Release {
  is_called_off: Bool,
  packed: Stop? = none,
  set_off: Callout? = none,
  moved_up: Callout? = none,
}

pub fn release(ahead: Forecast, diary: Diary, emergency: Str) -> Release {
  at = diary.agenda.callouts.find_where(callout => callout.emergency == emergency)
    else panic("an open emergency is in its engineer's diary")
  (closed, repair) = (diary.agenda.callouts[at], diary.route.repairs[at])
  way = repair.way
  var released = Release { is_called_off: ahead.now <= way.sets_off }

  // What they'd do if nothing were waiting behind it.
  var front = Agenda { ..diary.agenda, callouts: copy diary.agenda.callouts[..at] }
  if released.is_called_off and from_where_they_wait(ahead, diary, front, at) is some(callout) {
    released = Release { is_called_off: false, set_off: callout }
    front.callouts.push(Callout { ..callout, closed: ahead.now })
  } else if released.is_called_off {
    for edit stop in front.stops {
      if not (closed.plan.breaks_off and closed.plan.during == stop.visit) { continue }
      stop.span.until = way.sets_off
      released.packed = stop
    }
  } else if ahead.now < way.arrives {
    front.callouts.push(Callout { ..closed, closed: ahead.now })
  } else {
    return released
  }

  var next = copy diary.agenda.callouts.get(at + 1) else return released
  next.plan.during = closed.plan.during else next.plan.during
  if released.packed is some(stop) and stop.site != next.site { next.plan.breaks_off = true }
  freed = Diary(ahead.travel, front, ahead.now)
  moved = move_up(ahead, freed, next, way.leaves)

  follows = queue.follows_repair(diary.agenda.callouts, at + 1)

  // A second breakdown in the same factory was promised the arrival of the first.
  was = diary.route.repairs[at + 1].way
  due = if follows and next.site == closed.site { way.arrives } else { was.arrives }

  // One that wasn't to come straight after, as when it's left for their next shift, moves up only
  // if they're spared a trip, and doesn't take them while they're off duty.
  if moved is some(callout) and callout.plan.trip.arrives <= due {
    is_spared = way.leaves < way.arrives or is_driving(freed, ahead.now)
    is_due =
      was.leaves <= repair.ends or diary.agenda.is_on_duty(max(ahead.now, callout.plan.trip.leaves))
    if follows or (is_spared and is_due) { released.moved_up = callout }
  } else if follows and released.is_called_off {
    // The quickest way to it is still through this factory, as when a travel time is missing.
    trip = Trip { leaves: way.leaves, arrives: way.arrives + was.arrives - was.leaves }
    via = closed.plan.via + [closed.site.place]
    plan = Plan { ..next.plan, trip, sent: ahead.now, origin: way.origin, via, follows: none }
    released.moved_up = Callout { ..next, plan }
  }

  released
}

// Someone who has passed over a visit to wait for a callout, or has had to start out for where its
// trip begins, isn't where their diary would have them without it. So it stays in the diary, as a
// trip that begins now from where they really are.
fn from_where_they_wait(ahead: Forecast, diary: Diary, front: Agenda, at: Size) -> Callout? {
  (now, closed, way) = (ahead.now, diary.agenda.callouts[at], diary.route.repairs[at].way)
  waiting = meantime.before_callout(ahead, diary, at)
  if meantime.has_had_to_leave(ahead, waiting, closed.site, way) {
    trip = Trip { leaves: now, arrives: way.arrives }
    plan = Plan { ..closed.plan, trip, sent: now, origin: none, follows: none }
    return Callout { ..closed, plan }
  }

  supposed = Diary(ahead.travel, front, now).route.at(now)
  if waiting.route.at(now).whereabouts == supposed.whereabouts { return none }

  var moved = try move_up(ahead, waiting, closed, now)
  if moved.plan.trip.leaves != now { (moved.plan.trip.leaves, moved.plan.origin) = (now, none) }
  moved
}

fn is_driving(diary: Diary, minute: Int) -> Bool {
  diary.route.at(minute).whereabouts is :road(_, _, _)
}

// Sends them to `next` in place of a callout that they were to stop work for at `leaves`. Returns
// none if they have a trip to finish first, on a road that isn't known.
fn move_up(ahead: Forecast, front: Diary, next: Callout, leaves: Int) -> Callout? {
  now = ahead.now
  can_turn_now = is_driving(front, now) and front.agenda.is_on_duty(now)
  minute = if can_turn_now { now } else { max(now, leaves) }
  stint = front.route.at(minute)
  way = if stint.whereabouts is :road(_, to, _) {
    off_the_road(ahead, front, next, stint, to, minute)
  } else {
    place = try stint.whereabouts.place()
    underway = front.agenda.stops.first_where(stop => {
      stop.visit == next.plan.during and (next.plan.breaks_off or stint.visit == stop.visit)
    })

    driving = itinerary.journey(ahead.travel, front.agenda.base, place, next.site.place)
    if underway is none and begun_by(front, minute) is some(stop) and stop.site != next.site {
      stop.way_out(minute, driving)
    } else {
      // Packing up that has begun doesn't begin again.
      next.way_from(place, if next.plan.breaks_off { leaves } else { minute }, underway, driving)
    }
  }

  trip = Trip { leaves: way.leaves, arrives: way.arrives }
  follows = queue.repair_to_follow(front.route.repairs, trip)
  via = stint.whereabouts.way_out_to(ahead.travel, next.site.place)
  Callout { ..next, plan: Plan { ..next.plan, trip, sent: now, origin: way.origin, via, follows } }
}

// The visit that they're working on at this minute, if they were already at the one before.
fn begun_by(diary: Diary, minute: Int) -> Stop? {
  stint = diary.route.at(minute)
  if stint.whereabouts is not :working(_, _) or stint.span.from == minute { return none }
  diary.agenda.stops.first_where(stop => stop.visit == stint.visit)
}

// They turn off at `minute`, unless it's sooner to finish the trip to `end` and go on from there.
pub fn off_the_road(
  ahead: Forecast,
  front: Diary,
  next: Callout,
  road: Stint,
  end: Id,
  minute: Int,
) -> Way {
  driving = itinerary.journey(ahead.travel, front.agenda.base, end, next.site.place)
  onward = next.way_from(end, road.span.until, none, driving)
  worst = response.delay(ahead.travel, road.whereabouts, next.site) else return onward
  turned = next.way_from(none, minute, none, worst)
  if onward.arrives < turned.arrives { onward } else { turned }
}
