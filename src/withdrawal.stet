// Taking a visit out of an engineer's diary.
import ./change { Change }
import ./diary { Agenda, Diary }
import ./forecast { Forecast }
import ./itinerary { Stop }
import ./spans { Span }

pub type Hindrance = already_over | cannot_abandon

// `left` is the time on site that stays in the diary, since nobody gets home in an instant.
pub data Withdrawal { left: Span?, change: Change }

pub fn withdraw(ahead: Forecast, diary: Diary, visit: Str) -> Withdrawal {
  var stops = copy diary.agenda.stops
  at = stops.find_where(stop => stop.visit == visit) else panic("the visit is in this diary")
  left = what_is_left(diary, stops[at], ahead.now)
  if left is some(span) { stops[at].span = span } else { _ = stops.remove(at) }
  Withdrawal { left, change: Change(ahead, diary, Agenda { ..diary.agenda, stops }) }
}

fn what_is_left(diary: Diary, stop: Stop, now: Int) -> Span? {
  if now >= stop.span.until { fail Hindrance.already_over }
  stint = diary.route.at(now)
  if stint.visit != stop.visit { return none }

  match stint.whereabouts {
    :road(_, _, _) => Span { from: stint.span.until, until: stint.span.until }
    :free(_) => Span { from: now, until: now }
    :working(_, _) | :committed => {
      pack_up = stop.pack_up else fail Hindrance.cannot_abandon
      Span { ..stop.span, until: min(stop.span.until, now + pack_up) }
    }
  }
}
