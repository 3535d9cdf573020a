// Who can reach each factory, and when nobody can.
import error
import json { Json }
import time { Timestamp }
import server/http { Request, SignedIn }
import server/verbs { Verbs }
import ../callouts { CalloutAtRisk }
import ../duty
import ../forecast { Forecast, Need }
import ../loading
import ../schedule { VisitAtRisk }
import ../spans { Span, minutes_per_day }
import ../state { database }
import ./wire { ExposureView, Period, WholeMinute }

pub fn add_routes(edit router: http.Router<Text>) {
  router.read("GET /coverage", show_gaps)
  router.read("GET /factories/:id/reach", show_reach)
}

data Wanted is http.Query { from: WholeMinute?, until: WholeMinute? }

// The service doesn't know where anyone really was, so it leaves out the past.
fn Wanted.span(self, now: Int) -> Span {
  from = max(@from.map(wire.minute_of) else now, now)
  until = @until.map(wire.minute_of) else (from + 7 * minutes_per_day)
  error.check(from < until, "until has to be in the future, and later than from")
  error.check(until - from <= 31 * minutes_per_day, "ask for at most 31 days at a time")
  Span { from, until }
}

data Coverage is Json {
  period: Period,
  exposed: List<ExposureView>,
  visits_at_risk: List<VisitAtRisk>,
  callouts_at_risk: List<CalloutAtRisk>,
}

fn show_gaps(_: SignedIn<Text>, request: Request, wanted: Wanted) -> Coverage {
  now = duty.minute_of(Clock.now())
  span = wanted.span(now)
  database.read(request, state => {
    ahead = loading.forecast_for(state, now, span)
    Coverage {
      period: wire.period_of(span),
      exposed: wire.exposure_views(ahead.gaps(span)),
      visits_at_risk: schedule.at_risk(state, ahead, span),
      callouts_at_risk: callouts.at_risk(state, now),
    }
  })
}

// `response_minutes` is for a breakdown at the start of the period.
data Responder { engineer: Text, response_minutes: Int?, in_reach: List<Period> }
Responder is Json { writes_null = true }

data ModelReach { model: Text, engineers: List<Responder> }

// `promised_by` is for a breakdown at the start of the period too, and is the same for each model.
data Reach { period: Period, promised_by: Timestamp?, models: List<ModelReach> }
Reach is Json { writes_null = true }

fn show_reach(_: SignedIn<Text>, request: Request, id: Str, wanted: Wanted) -> Reach {
  now = duty.minute_of(Clock.now())
  span = wanted.span(now)
  database.read(request, state => {
    _ = error.found(state.factories.get(id))
    ahead = loading.forecast_for(state, now, span)
    needs = ahead.needs.filter(need => need.site.factory == id)
    Reach {
      period: wire.period_of(span),
      promised_by: needs.first().map(need => wire.time_of(need.clock.due(span.from))),
      models: needs.map(need => reach_of(ahead, need, span)),
    }
  })
}

fn reach_of(ahead: Forecast, need: Need, span: Span) -> ModelReach {
  var engineers = List<Responder>()
  for diary in ahead.diaries {
    if not diary.knows(need.model) { continue }
    quickest = ahead.quickest_trip(diary, need.site, span.from)
    engineers.push(Responder {
      engineer: diary.agenda.engineer,
      response_minutes: quickest.map(trip => trip.arrives - span.from),
      in_reach: ahead.in_reach(diary, need, span).map(wire.period_of),
    })
  }

  ModelReach { model: need.model, engineers }
}
