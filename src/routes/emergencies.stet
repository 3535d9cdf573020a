// Reporting breakdowns, and following them until they're closed.
import error
import json { Json }
import time { Timestamp }
import server/http { Request, Response, SignedIn }
import server/verbs { Verbs }
import ../callouts
import ../duty
import ../emergency { Emergency, RepairMinutes, Unanswered }
import ../roster { Id }
import ../state { State, database }
import ./wire { ExposureView }

pub fn add_routes(edit router: http.Router<Text>) {
  router.read("GET /emergencies", list)
  router.read("GET /emergencies/:id", show)
  router.write("POST /emergencies/:id/estimate", revise)

  // A record can list a great many exposures. Estimates add to it, so they keep the usual limit on
  // memory, which leaves room to close any emergency.
  router.with(http.Options { memory: 1 << 30 }, group => {
    group.write("POST /emergencies", report)
    group.write("POST /emergencies/:id/dispatch", retry)
    group.write("POST /emergencies/:id/close", close)
  })
}

data RevisionView { at: Timestamp, repair_minutes: Int, exposed: List<ExposureView> }

data EmergencyView {
  id: Text,
  factory: Text,
  model: Text,
  reported: Timestamp,
  promised_by: Timestamp?,
  engineer: Text? = none,
  arrives: Timestamp? = none,
  expected: Timestamp? = none,
  in_time: Bool = false,
  unanswered: Unanswered? = none,
  abandoned_visit: Text? = none,
  repair_minutes: Int,
  exposed: List<ExposureView>,
  exposed_is_partial: Bool,
  revisions: List<RevisionView>,
  closed: Timestamp?,
}

EmergencyView is Json { writes_null = true }

// When each engineer is expected at their open callouts. It's worked out once for a page of them.
type Arrivals { now: Int, by_engineer: Map<Text, Map<Text, Int>> = Map() }

fn Arrivals.expected(edit self, state: State, engineer: Str, emergency: Str) -> Int {
  now = @now
  @by_engineer
      .get_or_insert_by(engineer, () => callouts.arrivals_of(state, engineer, now))
      .get(emergency)
    else panic("an open emergency is in its engineer's diary")
}

fn view(state: State, id: Str, emergency: Emergency, edit arrivals: Arrivals) -> EmergencyView {
  var shown = EmergencyView {
    id,
    factory: emergency.factory,
    model: emergency.model,
    reported: wire.time_of(emergency.reported),
    promised_by: emergency.promised_by.map(wire.time_of),
    repair_minutes: emergency.repair,
    exposed: wire.exposure_views(emergency.exposed),
    exposed_is_partial: emergency.exposed_is_partial,
    revisions: emergency.revisions.map(revision => RevisionView {
      at: wire.time_of(revision.at),
      repair_minutes: revision.repair,
      exposed: wire.exposure_views(revision.exposed),
    }),
    closed: emergency.closed.map(wire.time_of),
  }

  match emergency.answer {
    :nobody(why) => shown.unanswered = why
    :sent(assignment) => {
      shown.engineer = assignment.engineer
      shown.arrives = wire.time_of(assignment.trip.arrives)
      shown.in_time = assignment.is_in_time(emergency.promised_by)
      shown.abandoned_visit = assignment.abandoned
      if emergency.closed is none {
        shown.expected = wire.time_of(arrivals.expected(state, assignment.engineer, id))
      }
    }
  }

  shown
}

fn find(state: State, id: Str, now: Int) -> EmergencyView {
  var arrivals = Arrivals { now }
  view(state, id, error.found(state.emergencies.get(id)), edit arrivals)
}

fn show(_: SignedIn<Text>, request: Request, id: Str) -> EmergencyView {
  now = duty.minute_of(Clock.now())
  database.read(request, state => find(state, id, now))
}

data Wanted is http.Query { open: Bool = false, cursor: Text = "", limit: wire.PageSize = 50 }
data Emergencies is Json { emergencies: List<EmergencyView>, next: Text? }

fn list(_: SignedIn<Text>, request: Request, wanted: Wanted) -> Emergencies {
  now = duty.minute_of(Clock.now())
  database.read(request, state => {
    var arrivals = Arrivals { now }
    page = state.emergencies.all().reversed().page(wanted.cursor, wanted.limit, (id, emergency) => {
      if wanted.open and emergency.closed is not none { return none }
      some(view(state, id, emergency, edit arrivals))
    })

    Emergencies { emergencies: page.items, next: page.next }
  })
}

data Report is Json { factory: Id, model: Id, engineer: Text?, repair_minutes: RepairMinutes = 240 }

fn report(caller: SignedIn<Text>, request: Request, new: Report) -> Response {
  database.write(request, caller, (state, tx) => {
    tx.allow_when_full()
    (id, now) = (tx.new_id(), duty.minute_of(tx.now))
    emergency = Emergency {
      factory: new.factory,
      model: new.model,
      reported: now,
      repair: new.repair_minutes,
    }

    callouts.record(edit state, id, emergency, new.engineer, now)
    http.json_of(201, find(state, id, now))
  })
}

data Choice is Json { engineer: Text? }

fn retry(caller: SignedIn<Text>, request: Request, id: Str, choice: Choice) -> Response {
  database.write(request, caller, (state, tx) => {
    now = duty.minute_of(tx.now)
    callouts.retry(edit state, id, choice.engineer, now)
    http.json_of(200, find(state, id, now))
  })
}

data Estimate is Json { repair_minutes: RepairMinutes }

fn revise(caller: SignedIn<Text>, request: Request, id: Str, estimate: Estimate) -> Response {
  database.write(request, caller, (state, tx) => {
    now = duty.minute_of(tx.now)
    callouts.revise(edit state, id, estimate.repair_minutes, now)
    http.json_of(200, find(state, id, now))
  })
}

fn close(caller: SignedIn<Text>, request: Request, id: Str) -> Response {
  database.write(request, caller, (state, tx) => {
    now = duty.minute_of(tx.now)
    callouts.close(edit state, id, now)
    http.json_of(200, find(state, id, now))
  })
}
