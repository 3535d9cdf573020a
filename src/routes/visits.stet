// Booking, extending, postponing and canceling installations and routine visits.
import error
import json { Json }
import time { Timestamp }
import server/http { Request, Response, SignedIn }
import server/verbs { Verbs }
import ../booking { Refusal }
import ../duty
import ../itinerary { PackUp }
import ../roster { Id }
import ../schedule
import ../state { State, database }
import ../visit { Kind, Status, Visit, VisitSpan }
import ./wire { ExposureView, Period, WholeMinute }

pub fn add_routes(edit router: http.Router<Text>) {
  router.read("GET /visits", list)
  router.read("GET /visits/:id", show)
  router.write("POST /visits", book)
  router.write("POST /visits/:id/extend", extend)
  router.write("POST /visits/:id/postpone", postpone)
  router.write("POST /visits/:id/cancel", cancel)
  router.write("POST /visits/:id/rebook", rebook)
}

pub data VisitView is Json {
  id: Text,
  status: Status,
  kind: Kind,
  factory: Text,
  model: Text,
  engineer: Text,
  from: Timestamp,
  until: Timestamp,
  can_abandon: Bool,
  pack_up_minutes: PackUp?,
}

fn view(id: Str, visit: Visit) -> VisitView {
  Visit { status, kind, factory, model, engineer, pack_up, .. } = visit
  Period { from, until } = wire.period_of(visit.planned)
  can_abandon = pack_up is not none
  VisitView {
    id,
    status,
    kind,
    factory,
    model,
    engineer,
    from,
    until,
    can_abandon,
    pack_up_minutes: pack_up,
  }
}

data Wanted is http.Query {
  from: WholeMinute?,
  engineer: Text?,
  status: Status?,
  cursor: Text = "",
  limit: wire.PageSize = 50,
}

fn Wanted.matches(self, visit: Visit) -> Bool {
  (@engineer is none or @engineer == visit.engineer)
    and (@status is none or @status == visit.status)
}

data Visits is Json { visits: List<VisitView>, next: Text? }

fn list(_: SignedIn<Text>, request: Request, wanted: Wanted) -> Visits {
  database.read(request, state => {
    rows = state.visits.all_by(it => it.start).from(wanted.from.map(wire.minute_of) else 0)
    page = rows.page(wanted.cursor, wanted.limit, (id, visit) => {
      if wanted.matches(visit) { some(view(id, visit)) } else { none }
    })

    Visits { visits: page.items, next: page.next }
  })
}

fn show(_: SignedIn<Text>, id: Str) -> VisitView { find(database.state(), id) }

pub fn find(state: State, id: Str) -> VisitView { view(id, error.found(state.visits.get(id))) }

data NewVisit is Json {
  kind: Kind = :routine,
  factory: Id,
  model: Id,
  engineer: Id,
  from: WholeMinute,
  until: WholeMinute,
  can_abandon: Bool = false,
  pack_up_minutes: PackUp?,
}

fn book(caller: SignedIn<Text>, request: Request, new: NewVisit) -> Response {
  NewVisit { kind, factory, model, engineer, .. } = new
  planned = visit_span(new.from, new.until)
  pack_up = wire.pack_up_of(new.can_abandon, new.pack_up_minutes)
  visit = Visit {
    factory,
    model,
    kind,
    engineer,
    planned,
    pack_up,
    status: :booked,
    on_site: planned,
  }

  database.write(request, caller, (state, tx) => {
    id = tx.new_id()
    schedule.book(edit state, id, visit, duty.minute_of(tx.now)) catch Refusal(refusal) {
      return refused(refusal)
    }

    http.json_of(201, view(id, visit))
  })
}

data NewDate is Json { engineer: Id, from: WholeMinute, until: WholeMinute }

fn rebook(caller: SignedIn<Text>, request: Request, id: Str, new: NewDate) -> Response {
  planned = visit_span(new.from, new.until)
  database.write(request, caller, (state, tx) => {
    (new_id, now) = (tx.new_id(), duty.minute_of(tx.now))
    schedule.rebook(edit state, id, new_id, new.engineer, planned, now) catch Refusal(refusal) {
      return refused(refusal)
    }

    http.json_of(201, find(state, new_id))
  })
}

data NewEnd is Json { until: WholeMinute }

fn extend(caller: SignedIn<Text>, request: Request, id: Str, new: NewEnd) -> Response {
  until = wire.minute_of(new.until)
  database.write(request, caller, (state, tx) => {
    schedule.extend(edit state, id, until, duty.minute_of(tx.now)) catch Refusal(refusal) {
      return refused(refusal)
    }

    http.json_of(200, find(state, id))
  })
}

data Withdrawn is Json { visit: VisitView, exposed: List<ExposureView> }

fn postpone(caller: SignedIn<Text>, request: Request, id: Str) -> Response {
  database.write(request, caller, (state, tx) => {
    exposed = wire.exposure_views(schedule.postpone(edit state, id, duty.minute_of(tx.now)))
    http.json_of(200, Withdrawn { visit: find(state, id), exposed })
  })
}

fn cancel(caller: SignedIn<Text>, request: Request, id: Str) -> Response {
  database.write(request, caller, (state, tx) => {
    exposed = wire.exposure_views(schedule.cancel(edit state, id, duty.minute_of(tx.now)))
    http.json_of(200, Withdrawn { visit: find(state, id), exposed })
  })
}

fn visit_span(from: WholeMinute, until: WholeMinute) -> VisitSpan {
  error.check_field(
    "until",
    VisitSpan.of(wire.span_of(from, until)),
    "must be within 30 days of from",
  )
}

// This is the form of every other error, with the exposures added.
data Refused is Json { error: Text, message: Text, exposed: List<ExposureView>? }

fn refused(refusal: Refusal) -> Response {
  body = match refusal {
    :impossible(obstacle) => Refused {
      error: obstacle.name,
      message: obstacle.message,
      exposed: none,
    }
    :would_expose(exposed) => Refused {
      error: "would_expose",
      message: "The visit would leave a factory without a qualified engineer in reach.",
      exposed: wire.exposure_views(exposed),
    }
  }

  http.json(409, json.encode(body))
}
