// Visits that callouts kept their engineer from altogether.
import ./diary { Agenda }
import ./forecast { Forecast, SoloForecast }
import ./itinerary { Itinerary, Stop }
import ./loading
import ./spans { Span, minutes_per_day }
import ./state { State }

const listed_for = 7 * minutes_per_day

// Returns the engineer's missed visits that are still booked, and ended within a week.
pub fn visits_of(state: State, engineer: Str, now: Int) -> List<Text> {
  ended = state.stops(engineer, Span { from: now - listed_for, until: now })
    .filter(stop => stop.span.until <= now)
  if ended.is_empty() { return [] }

  SoloForecast { ahead, diary } = loading.forecast_of(state, engineer, now)
  missed = ended.filter(stop => {
    visit = state.visits.get(stop.visit) else panic("visits are never removed")
    visit.status is :booked
      and (visit.was_missed
        or (misses(diary.route, stop) and callouts_kept_from(state, ahead, diary.agenda, stop)))
  })

  missed.map(stop => stop.visit)
}

// Call this before a callout is dropped or planned again, since the diary may then no longer show
// what it kept them from.
pub fn note(edit state: State, engineer: Str, now: Int) {
  claim state.keeps_visits_of(old state)

  for id in visits_of(state, engineer, now) {
    _ = state.visits.update(id, visit => { visit.was_missed = true })
  }
}

fn misses(route: Itinerary, stop: Stop) -> Bool {
  not route.taken_up.has(stop.visit)
    and route.late.any(late => late.visit == stop.visit and late.arrives >= stop.span.until)
}

// An itinerary is no record of the past, so this leaves out the callouts that came after the visit.
fn callouts_kept_from(state: State, ahead: Forecast, agenda: Agenda, stop: Stop) -> Bool {
  Agenda { base, stops, callouts, .. } = agenda
  if callouts.any(callout => callout.plan.during == stop.visit) { return false }
  last = callouts.find_last_where(callout => callout.plan.sent < stop.span.until) else return false
  misses(itinerary.plan(ahead.travel, base, stops, callouts[..=last], ahead.now), stop)
    and not misses(itinerary.plan(ahead.travel, base, stops.map(one => on_time(state, one))), stop)
}

// Only a repair keeps an engineer at a visit past its end, by putting off the packing up.
fn on_time(state: State, stop: Stop) -> Stop {
  visit = state.visits.get(stop.visit) else panic("visits are never removed")
  Stop { ..stop, span: Span { ..stop.span, until: min(stop.span.until, visit.planned.until) } }
}
