// What coordinators do to the stored visits, and which of those are at risk. Callouts change visits
// too, in `callouts.abandon` and `missed.note`.
import error
import ./booking
import ./extension
import ./forecast { Exposure, Forecast }
import ./itinerary { Stop }
import ./loading
import ./missed
import ./spans { Span }
import ./state { State }
import ./visit { Kind, Status, Visit, VisitSpan }
import ./withdrawal

// A routine visit needs a laser that's already there, but an installation may bring a new model.
pub fn check_laser(state: State, factory_id: Str, model: Str, kind: Kind) {
  factory = error.check_field("factory", state.factories.get(factory_id), "isn't known")
  error.check(
    kind is :installation or factory.models.any(installed => installed == model),
    "The factory has no laser of this model.",
  )
}

pub fn check_engineer(state: State, id: Str) {
  _ = error.check_field("engineer", state.engineers.get(id), "isn't known")
}

// By the forecast from the stored rows, the engineer can do the visit, and every promise that they
// could keep without it can still be kept, at every minute from now on.
spec fn may_book(state: State, id: Str, visit: Visit, now: Int) -> Bool {
  (ahead, stop) = (loading.forecast_for(state, now, visit.planned), state.planned_stop(id, visit))
  diary = ahead.diary_of(visit.engineer)
  booking.can_do(ahead, diary.agenda, visit.model, stop)
    and booking.fit_in(ahead, diary, visit.model, stop) returns booked
    and every need in ahead.needs {
      every minute: Int {
        if minute >= now { booked.keeps_promise(ahead, need, minute) }
      }
    }
}

// Saves the visit, or fails with a `booking.Refusal`.
pub fn book(edit state: State, id: Str, visit: Visit, now: Int) {
  claim if succeeds { may_book(old state, id, visit, now) } else { identical(state, old state) }
  claim state.keeps_visits_of(old state)
  claim if succeeds {
    state.visits.row(id) == visit and state.visits.differs_only_at((old state).visits, id)
  }

  check_laser(state, visit.factory, visit.model, visit.kind)
  check_engineer(state, visit.engineer)

  ahead = loading.forecast_for(state, now, visit.planned)
  stop = state.planned_stop(id, visit)
  if booking.refusal(ahead, ahead.diary_of(visit.engineer), visit.model, stop) is some(refusal) {
    fail refusal
  }

  state.visits.insert(id, visit)
}

// Books the same work again, under `new_id`.
pub fn rebook(
  edit state: State,
  id: Str,
  new_id: Str,
  engineer: Str,
  planned: VisitSpan,
  now: Int,
) {
  claim if fails { identical(state, old state) }
  claim state.keeps_visits_of(old state)
  claim if succeeds {
    (old state).visits.row(id) is some(earlier)
      and earlier.status is :postponed | :abandoned
      and state.visits.row(id)?.status == :rebooked
      and state.visits.row(new_id) is some(visit)
      and visit.engineer == engineer
      and visit.planned == planned
      and visit.status == :booked
      and visit.factory == earlier.factory
      and visit.model == earlier.model
      and visit.kind == earlier.kind
      and visit.pack_up == earlier.pack_up
      and may_book(old state, new_id, visit, now)
  }

  earlier = error.found(state.visits.get(id))
  if not earlier.status.needs_date() { fail wrong_status(earlier.status) }
  book(
    edit state,
    new_id,
    Visit { ..earlier, engineer, planned, status: :booked, on_site: planned, was_missed: false },
    now,
  )
  state.visits.put(id, Visit { ..earlier, status: :rebooked })
}

// As `may_book`, for the time from a visit's present end to `until`.
spec fn may_extend(state: State, id: Str, visit: Visit, until: Int, now: Int) -> Bool {
  ahead = loading.forecast_for(state, now, Span { ..visit.planned, until })
  diary = ahead.diary_of(visit.engineer)
  added = Stop { ..state.planned_stop(id, visit), span: Span { from: visit.planned.until, until } }
  extension.can_stay(ahead, diary.agenda, visit.model, added)
    and extension.fit_in(ahead, diary, visit.model, added) returns longer
    and every need in ahead.needs {
      every minute: Int {
        if minute >= now { longer.keeps_promise(ahead, need, minute) }
      }
    }
}

// Gives a booked visit a later end, or fails with a `booking.Refusal`.
pub fn extend(edit state: State, id: Str, until: Int, now: Int) {
  claim if fails { identical(state, old state) }
  claim if succeeds {
    (old state).visits.row(id) is some(was)
      and was.status is :booked
      and now < was.planned.until < until <= was.planned.from + 30 * 24 * 60
      and state.visits.row(id) is some(saved)
      and saved.planned == Span { ..was.planned, until }
      and saved == Visit { ..was, planned: saved.planned, on_site: saved.planned }
      and state.visits.differs_only_at((old state).visits, id)
      and may_extend(old state, id, was, until, now)
  }

  visit = error.found(state.visits.get(id))
  if visit.status != :booked { fail wrong_status(visit.status) }
  if now >= visit.planned.until { fail already_over() }
  error.check(until > visit.planned.until, "until has to be later than the visit's present end")
  planned = error.check_field(
    "until",
    VisitSpan.of(Span { ..visit.planned, until }),
    "must be within 30 days of the visit's start",
  )

  ahead = loading.forecast_for(state, now, planned)
  diary = ahead.diary_of(visit.engineer)
  added = Stop { ..state.planned_stop(id, visit), span: Span { from: visit.planned.until, until } }
  if extension.refusal(ahead, diary, visit.model, added) is some(refusal) { fail refusal }
  state.visits.put(id, Visit { ..visit, planned, on_site: planned })
}

// Returns the factories that were only in reach from the visit. They don't stop it, since a
// customer who calls a visit off can't be refused.
pub fn postpone(edit state: State, id: Str, now: Int) -> List<Exposure> {
  claim state.keeps_visits_of(old state)

  visit = error.found(state.visits.get(id))
  if visit.status != :booked { fail wrong_status(visit.status) }

  // A missed visit stays in the diary, so that the engineer's whereabouts are as they were.
  if missed.visits_of(state, visit.engineer, now).has(id) {
    state.visits.put(id, Visit { ..visit, status: :postponed })
    return []
  }

  ahead = loading.forecast_for(state, now, visit.planned)
  withdrawn = withdrawal.withdraw(ahead, ahead.diary_of(visit.engineer), id) catch hindrance {
    fail match hindrance {
      :already_over => already_over()
      :cannot_abandon =>
        error.conflict("The visit has begun, and can't be abandoned.", code: "cannot_abandon")
    }
  }

  has_begun = withdrawn.left is some(span) and not span.is_empty()
  status: Status = if has_begun { :abandoned } else { :postponed }
  state.visits.put(id, Visit { ..visit, status, on_site: withdrawn.left })
  withdrawn.change.exposures(ahead)
}

pub fn cancel(edit state: State, id: Str, now: Int) -> List<Exposure> {
  claim state.keeps_visits_of(old state)

  needs_date = error.found(state.visits.get(id)).status.needs_date()
  exposed = if needs_date { List<Exposure>() } else { postpone(edit state, id, now) }
  _ = state.visits.update(id, visit => { visit.status = :canceled })
  exposed
}

fn already_over() -> error.Error { error.conflict("The visit is over.", code: "already_over") }

fn wrong_status(status: Status) -> error.Error {
  error.conflict("The visit is {status}.", code: "wrong_status")
}

// `reason` is "missed", or the name of an Obstacle.
pub data VisitAtRisk { visit: Text, reason: Text }

// The booked visits in `span` that something has come in the way of, and then every missed one.
pub fn at_risk(state: State, ahead: Forecast, span: Span) -> List<VisitAtRisk> {
  var found = List<VisitAtRisk>()
  in_period =
    loading.booked_visits(state, ahead).filter(((_, visit)) => visit.planned.overlaps(span))
  for engineer, visits in in_period.group_by(((_, visit)) => visit.engineer) {
    // A visit is judged as a whole, though it may reach far outside the period.
    hours = spans.extent(visits.map(((_, visit)) => visit.planned)) else panic("no group is empty")
    diary = loading.whole_diary(state, engineer, ahead.travel, ahead.now, hours)
    for (id, visit) in visits {
      stop = state.planned_stop(id, visit)
      reason = booking.later_obstacle(ahead, diary, visit.model, stop) else continue
      found.push(VisitAtRisk { visit: id, reason: reason.name })
    }
  }

  for engineer in state.engineers.all().keys() {
    for visit in missed.visits_of(state, engineer, ahead.now) {
      found.push(VisitAtRisk { visit, reason: "missed" })
    }
  }

  found
}
