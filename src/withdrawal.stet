// Taking a visit out of an engineer's diary.
import ./change { Change }
import ./diary { Agenda, Diary }
import ./forecast { Forecast }
import ./itinerary { Itinerary, Stop }
import ./meantime
import ./spans { Span }

pub type Hindrance = already_over | cannot_abandon

// `left` is the time on site that stays in the diary, since nobody gets home in an instant.
pub data Withdrawal { left: Span?, change: Change }

pub fn withdraw(ahead: Forecast, diary: Diary, visit: Str) -> Withdrawal {
  var stops = copy diary.agenda.stops
  at = stops.find_where(stop => stop.visit == visit) else panic("the visit is in this diary")
  left = what_is_left(ahead, diary, stops[at])
  if left is some(span) { stops[at].span = span } else { _ = stops.remove(at) }
  Withdrawal { left, change: Change(ahead, diary, Agenda { ..diary.agenda, stops }) }
}

fn what_is_left(ahead: Forecast, diary: Diary, stop: Stop) -> Span? {
  now = ahead.now
  if now >= stop.span.until { fail Hindrance.already_over }
  if at_work_until(diary.route, stop, now) is some(until) {
    pack_up = stop.pack_up else fail Hindrance.cannot_abandon
    return Span { ..stop.span, until: min(until, now + pack_up) }
  }

  // They haven't begun, but they finish the drive if they're on the way. Any time that they had to
  // spare may have been spent at either end, so all of the drive may be left.
  going = meantime.doing_now(ahead, diary)
  if going.visit != stop.visit { return none }
  arrives = if going.whereabouts is :road(_, _, minutes) {
    min(now + minutes, going.span.until)
  } else {
    now
  }

  Span { from: arrives, until: arrives }
}

// When they're to leave a visit, if they've begun it.
fn at_work_until(route: Itinerary, stop: Stop, now: Int) -> Int? {
  stint = route.at(now)
  if stint.visit == stop.visit and stint.whereabouts is :working(_, _) | :committed {
    return stop.span.until
  }

  span = try route.taken_up.get(stop.visit)
  if span.has(now) { span.until } else { none }
}
