// Letting an engineer go when their emergency is closed.
import ./diary { Agenda, Diary }
import ./forecast { Forecast }
import ./itinerary { Callout, Stint, Stop, Way }
import ./reach { Trip }
import ./response
import ./roster { Id }

// `packed` is a visit that they were to abandon for it, with its time on site as that now stands.
// `moved_up` is the next callout, if that takes this one's place.
pub data Release { is_called_off: Bool, packed: Stop? = none, moved_up: Callout? = none }

pub fn release(ahead: Forecast, diary: Diary, emergency: Str) -> Release {
  at = diary.agenda.callouts.find_where(callout => callout.emergency == emergency)
    else panic("an open emergency is in its engineer's diary")
  (closed, repair) = (diary.agenda.callouts[at], diary.route.repairs[at])
  way = repair.way
  var released = Release { is_called_off: ahead.now <= way.sets_off }

  // What they'd do if nothing were waiting behind it.
  var front = Agenda { ..diary.agenda, callouts: copy diary.agenda.callouts[..at] }
  if released.is_called_off {
    for edit stop in front.stops {
      if not (closed.breaks_off and closed.during == stop.visit) { continue }
      stop.span.until = way.sets_off
      released.packed = stop
    }
  } else if ahead.now < way.arrives {
    front.callouts.push(Callout { ..closed, closed: ahead.now })
  } else {
    return released
  }

  var next = copy diary.agenda.callouts.get(at + 1) else return released
  next.during = closed.during else next.during
  if released.packed is some(stop) and stop.site != next.site { next.breaks_off = true }
  freed = Diary(ahead.travel, front, ahead.now)
  moved = move_up(ahead, freed, next, way.leaves) else return released

  // One that wasn't to come straight after, as when it's left for their next shift, moves up only
  // if they're spared a trip, and doesn't take them while they're off duty.
  was = diary.route.repairs[at + 1].way
  is_spared = way.leaves < way.arrives or is_driving(freed, ahead.now)
  is_due = was.leaves <= repair.ends or diary.agenda.is_on_duty(max(ahead.now, moved.trip.leaves))
  is_next = next.follows == emergency or (is_spared and is_due)
  if is_next and moved.trip.arrives <= was.arrives { released.moved_up = moved }
  released
}

fn is_driving(diary: Diary, minute: Int) -> Bool {
  diary.route.at(minute).whereabouts is :road(_, _, _)
}

// Sends them to `next` in place of a callout that they were to stop work for at `leaves`. Returns
// none if they have a trip to finish first, on a road that isn't known.
fn move_up(ahead: Forecast, front: Diary, next: Callout, leaves: Int) -> Callout? {
  now = ahead.now
  can_turn_now = is_driving(front, now) and front.agenda.is_on_duty(now)
  minute = if can_turn_now { now } else { max(now, leaves) }
  stint = front.route.at(minute)
  way = if stint.whereabouts is :road(_, to, _) {
    off_the_road(ahead, front, next, stint, to, minute)
  } else {
    place = try stint.whereabouts.place()
    underway = front.agenda.stops.first_where(stop => {
      stop.visit == next.during and (next.breaks_off or stint.visit == stop.visit)
    })

    // Packing up that has begun doesn't begin again.
    free_at = if next.breaks_off { leaves } else { minute }
    driving = itinerary.journey(ahead.travel, front.agenda.base, place, next.site.place)
    next.way_from(place, free_at, underway, driving)
  }

  trip = Trip { leaves: way.leaves, arrives: way.arrives }
  follows = itinerary.followed_by(front.route.repairs, trip)
  Callout { ..next, trip, sent: now, origin: way.origin, follows }
}

// They turn off at `minute`, unless it's sooner to finish the trip to `end` and go on from there.
fn off_the_road(
  ahead: Forecast,
  front: Diary,
  next: Callout,
  road: Stint,
  end: Id,
  minute: Int,
) -> Way {
  driving = itinerary.journey(ahead.travel, front.agenda.base, end, next.site.place)
  onward = next.way_from(end, road.span.until, none, driving)
  worst = response.delay(ahead.travel, road.whereabouts, next.site) else return onward
  turned = next.way_from(none, minute, none, worst)
  if onward.arrives < turned.arrives { onward } else { turned }
}
