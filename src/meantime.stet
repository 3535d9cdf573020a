// Where an engineer goes while a callout is waiting for them. Their itinerary shows only that
// they're committed. There are two ways to take a callout out of their diary, and each has one
// name:
//
// - `without` is the diary as if that callout, and those behind it, had never been made.
// - `meanwhile` is what they really do until they stop for it. It's `without`, less the visits that
//   they pass over so as to be in time.
import ./diary { Agenda, Diary }
import ./forecast { Forecast }
import ./itinerary { Site, Stint, Stop, Whereabouts }
import ./queue { Callout, Way }
import ./response
import ./roster { Id }
import ./spans { Span }
import ./travel { Travel }

pub fn without_callout(diary: Diary, at: Size) -> Agenda {
  Agenda { ..diary.agenda, callouts: copy diary.agenda.callouts[..at] }
}

pub fn before_callout(ahead: Forecast, diary: Diary, at: Size) -> Diary {
  (callout, way) = (diary.agenda.callouts[at], diary.route.repairs[at].way)
  var agenda = without_callout(diary, at)
  agenda.stops.retain(stop => not is_passed_over(diary, stop, callout, way))
  Diary(ahead.travel, agenda, ahead.now)
}

// Whether they'd be somewhere else by now, but for the visits that they pass over `meanwhile`.
pub fn has_gone_another_way(ahead: Forecast, diary: Diary, at: Size, meanwhile: Diary) -> Bool {
  without = Diary(ahead.travel, without_callout(diary, at), ahead.now)
  without.route.at(ahead.now).whereabouts != meanwhile.route.at(ahead.now).whereabouts
}

// A visit that they're to break off for this callout has to be packed up even without it. Returns
// that visit, ending when they were to set off.
pub fn packed_for(diary: Diary, at: Size) -> Stop? {
  plan = diary.agenda.callouts[at].plan
  if not plan.breaks_off { return none }
  stop = try diary.agenda.stops.first_where(stop => stop.visit == plan.during)
  Stop { ..stop, span: Span { ..stop.span, until: diary.route.repairs[at].way.sets_off } }
}

// What they're really doing now, even if there's a callout that they have yet to stop for.
pub fn doing_now(ahead: Forecast, diary: Diary) -> Stint {
  for at, callout in diary.agenda.callouts {
    if callout.closed is none and diary.route.repairs[at].way.leaves >= ahead.now {
      return before_callout(ahead, diary, at).route.at(ahead.now)
    }
  }

  diary.route.at(ahead.now)
}

// Whether they can no longer go on this way from anywhere in `meanwhile`, and so must have started
// out. That happens if the way was to begin at a visit that has since been postponed.
pub fn has_had_to_leave(ahead: Forecast, meanwhile: Diary, to: Site, way: Way) -> Bool {
  is_next = meanwhile.agenda.callouts.all(earlier => earlier.closed is not none)
  is_next and ahead.now <= way.leaves and not meanwhile.route.stints.any(stint => {
    minute = max(ahead.now, stint.span.from)
    minute < stint.span.until
      and may_go_on(ahead.travel, meanwhile.agenda.base, stint.whereabouts, minute, to, way)
  })
}

fn may_go_on(
  travel: Travel,
  base: Str,
  from: Whereabouts,
  minute: Int,
  to: Site,
  way: Way,
) -> Bool {
  if way.origin is some(origin) {
    place = from.place() else return false
    return minute + itinerary.journey(travel, base, place, origin) <= way.leaves
  }

  // With a travel time missing, the way may lead through some other factory.
  ends: List<Id> = if from is :road(start, end, _) {
    [start, end]
  } else {
    [from.place() else return false]
  }

  ends.any(place => travel.between(place, to.place) is none)
    or (response.delay(travel, from, to) is some(delay) and minute + delay <= way.arrives)
}

// A visit that's put off until after the callout, unless their way to the callout begins at it. One
// with no time on site was stopped when they were already on the way.
fn is_passed_over(diary: Diary, stop: Stop, callout: Callout, way: Way) -> Bool {
  is_origin = stop.span.until > way.leaves and (way.origin is none or way.origin == stop.site.place)
  stop.span.until > callout.plan.sent
    and not stop.span.is_empty()
    and diary.route.is_late_for(stop.visit, way.leaves)
    and not is_origin
}
