// Making forecasts and diaries from the stored rows.
import ./contract_clock { longest_promise }
import ./diary { Agenda, Diary }
import ./forecast { Forecast, Need, SoloForecast }
import ./itinerary { Site }
import ./roster { Engineer }
import ./spans { Span }
import ./state { State }
import ./travel { Travel, longest_leg }
import ./visit { Visit, longest_visit }

// Work changes an engineer's whereabouts for up to two legs on either side, and a promise carries
// the effect further. Whereabouts out there hang on work up to two more legs away.
const forecast_margin = longest_promise + 4 * longest_leg

// The time that has to be loaded to answer for `span`.
fn horizon_of(span: Span) -> Span {
  Span { from: span.from - forecast_margin, until: span.until + forecast_margin }
}

// A callout may abandon a visit, which changes the diary for as long as that would have lasted.
pub fn span_from(now: Int) -> Span { Span { from: now, until: now + longest_visit } }

// This is after any work that can be booked, and leaves room to add a margin.
const far_future = Int.max_value() / 2

// Returns a forecast that can answer for breakdowns in `span`, and for changes to work in it.
pub fn forecast_for(state: State, now: Int, span: Span) -> Forecast {
  claim result.now == now and result.needs == needs_in(state, span)

  horizon = horizon_of(span)
  travel = state.travel()
  diaries = state.engineers.all().map(row => {
    Diary(travel, agenda_of(state, row.key(), row.value(), horizon, now, hours: horizon), now)
  })

  Forecast { now, travel, needs: needs_in(state, span), diaries }
}

pub fn forecast_from(state: State, now: Int) -> Forecast {
  forecast_for(state, now, span_from(now))
}

// Returns one engineer's forecast from now, which is much quicker to make than everyone's.
pub fn forecast_of(state: State, engineer: Str, now: Int) -> SoloForecast {
  row = state.engineers.get(engineer) else panic("engineers are never removed")
  horizon = horizon_of(span_from(now))
  agenda = agenda_of(state, engineer, row, horizon, now, hours: horizon)
  var names = Set<Text>()
  names.add(agenda.base)
  for stop in agenda.stops { names.add(stop.site.place) }
  for callout in agenda.callouts {
    names.add(callout.site.place)
    if callout.plan.origin is some(origin) { names.add(origin) }
    for place in callout.plan.via { names.add(place) }
  }

  travel = Travel { places: Map.of_pairs(state.places.get_all(names.keys())) }
  var diary = Diary(travel, agenda, now)

  // When a callout is answered hangs on their hours then, however long ago or far ahead that is.
  trips = diary.route.repairs.map(repair => Span { from: repair.way.leaves, until: repair.ends })
  if spans.extent(trips + [horizon]) is some(whole) and whole != horizon {
    diary = Diary(travel, Agenda { ..agenda, on_duty: row.on_duty(whole) }, now)
  }

  SoloForecast { ahead: Forecast { now, travel, needs: [], diaries: [] }, diary }
}

// Returns a diary with all the work that the engineer has to come, so that whether they're late for
// a visit can't depend on which dates are asked about. It says when they're on duty in `hours`.
pub fn whole_diary(state: State, engineer: Str, travel: Travel, now: Int, hours: Span) -> Diary {
  row = state.engineers.get(engineer) else panic("engineers are never removed")
  horizon = horizon_of(Span { from: now, until: far_future })
  Diary(travel, agenda_of(state, engineer, row, horizon, now, hours), now)
}

// It has the engineer's work in `horizon`, and says when they're on duty in `hours`.
fn agenda_of(
  state: State,
  id: Str,
  engineer: Engineer,
  horizon: Span,
  now: Int,
  hours: Span,
) -> Agenda {
  // A queue can run on for weeks, and its times hang on all the work from before it began.
  open = state.open_callouts(id)
  first_sent = open.map(callout => callout.plan.sent).min()
  since = min(horizon.from, min(now, first_sent else now) - forecast_margin)
  stops = state.stops(id, if open.is_empty() { horizon } else { Span { ..horizon, from: since } })
  var callouts = state.closed_callouts(id, since)
  callouts.append(open)
  callouts.sort_by(callout => callout.plan.turn)
  Agenda {
    engineer: id,
    base: engineer.base,
    models: Set.of(engineer.models),
    zone: engineer.zone,
    on_duty: engineer.on_duty(hours),
    leave: engineer.leave,
    stops,
    callouts,
  }
}

// What a forecast for `span` has to cover.
pub fn needs_in(state: State, span: Span) -> List<Need> {
  // No contract is left out, and none is made up.
  claim every id: Text {
    if state.factories.row(id) is some(factory) and factory.response_minutes is not none {
      every model in factory.models {
        any need in result {
          need.site.factory == id
            and need.site.place == factory.place
            and need.model == model
            and factory.clock(horizon_of(span)) == need.clock
        }
      }
    }
  }

  claim every need in result {
    state.factories.row(need.site.factory) is some(factory)
      and factory.place == need.site.place
      and factory.models.has(need.model)
      and factory.clock(horizon_of(span)) == need.clock
  }

  var needs = List<Need>()
  for row in state.factories.all() {
    factory = row.value()
    clock = factory.clock(horizon_of(span)) else continue
    site = Site { factory: row.key(), place: factory.place }
    for model in factory.models { needs.push(Need { site, model, clock }) }
  }

  needs
}

pub fn booked_visits(state: State, ahead: Forecast) -> List<(Text, Visit)> {
  ids = ahead.diaries.flat_map(diary => diary.agenda.stops.map(stop => stop.visit))
  state.visits.get_all(ids).filter(((_, visit)) => visit.status is :booked)
}
