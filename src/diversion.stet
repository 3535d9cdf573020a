// Planning a trip to a callout from wherever an engineer's diary has them, even on the road.
import ./diary { Diary }
import ./forecast { Forecast }
import ./itinerary { Stint, Stop }
import ./queue { Callout, Plan, Way }
import ./reach { Trip }
import ./response
import ./roster { Id }
import ./travel { Travel }

// Takes their diary `without` the callout, and the minute `leaves` when they were to stop work for
// another. Returns none if they have a trip to finish first, on a road that isn't known.
pub fn plan_for(ahead: Forecast, without: Diary, callout: Callout, leaves: Int) -> Plan? {
  now = ahead.now
  can_turn_now = without.route.is_driving(now) and without.agenda.is_on_duty(now)
  minute = if can_turn_now { now } else { max(now, leaves) }
  stint = without.route.at(minute)
  way = if stint.whereabouts is :road(_, _, _) {
    off_the_road(ahead.travel, without.agenda.base, stint, minute, callout.site.place)
  } else {
    try from_a_place(ahead, without, callout, minute, leaves)
  }

  trip = Trip { leaves: way.leaves, arrives: way.arrives }
  follows = queue.repair_to_follow(without.route.repairs, trip)
  via = stint.whereabouts.way_out_to(ahead.travel, callout.site.place)
  Plan { ..callout.plan, trip, sent: now, origin: way.origin, via, follows }
}

fn from_a_place(
  ahead: Forecast,
  without: Diary,
  callout: Callout,
  minute: Int,
  leaves: Int,
) -> Way? {
  (stint, plan) = (without.route.at(minute), callout.plan)
  place = try stint.whereabouts.place()
  underway = without.agenda.stops.first_where(stop => {
    stop.visit == plan.during and (plan.breaks_off or stint.visit == stop.visit)
  })

  driving = itinerary.journey(ahead.travel, without.agenda.base, place, callout.site.place)
  if underway is none and begun_by(without, minute) is some(stop) and stop.site != callout.site {
    return stop.way_out(minute, driving)
  }

  // Packing up that has begun doesn't begin again.
  callout.way_from(place, if plan.breaks_off { leaves } else { minute }, underway, driving)
}

// The visit that they're working on at this minute, if they were already at the one before.
fn begun_by(diary: Diary, minute: Int) -> Stop? {
  stint = diary.route.at(minute)
  if stint.whereabouts is not :working(_, _) or stint.span.from == minute { return none }
  diary.agenda.stops.first_where(stop => stop.visit == stint.visit)
}

// The way to the place `to`, for someone on this `road`. They turn off at `minute`, unless it's
// sooner to finish the drive and go on from its end.
pub fn off_the_road(travel: Travel, base: Id, road: Stint, minute: Int, to: Id) -> Way {
  :road(start, end, length) = road.whereabouts else panic("they aren't on a road")
  driven = road.span.until
  arrives = driven + itinerary.journey(travel, base, end, to)
  worst = response.from_road(length, travel.between(start, to), travel.between(end, to))
  if worst is some(delay) and minute + delay <= arrives {
    return Way { origin: none, leaves: minute, sets_off: minute, arrives: minute + delay }
  }

  Way { origin: end, leaves: driven, sets_off: driven, arrives }
}
