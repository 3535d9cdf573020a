// Every change to the stored emergencies and their plans, and the warnings and advice that follow
// from them.
import error
import ./change { Change }
import ./contract_clock { ContractClock }
import ./diary { Agenda, Diary }
import ./dispatch { Breakdown, Sending }
import ./emergency { Assignment, Emergency, RepairMinutes, Revision, Unanswered }
import ./forecast { Forecast, Need, SoloForecast }
import ./forward
import ./itinerary { Stop }
import ./queue { Callout }
import ./listing { Listing, most_exposures }
import ./loading { forecast_from, forecast_of, needs_in, span_from }
import ./missed
import ./moving_up
import ./relief { Advice }
import ./stand_down
import ./state { State }
import ./waiting { Risk }

// Sends an engineer if it can, and saves the emergency either way.
pub fn record(edit state: State, id: Str, take emergency: Emergency, named: Text?, now: Int) {
  require not state.emergencies.has(id)
  claim state.keeps_visits_of(old state)
  claim state.emergencies.row(id) is some(saved)
    and is_recorded(old state, id, old emergency, named, now, saved)

  answer(edit state, id, emergency, named, now)
}

// `saved` is the emergency that was `reported`, with the engineer who was sent, their arrival, and
// what sending them exposes, in a list that's short enough to save. If nobody could be sent, it has
// the reason.
spec fn is_recorded(
  before: State,
  id: Str,
  reported: Emergency,
  named: Text?,
  now: Int,
  saved: Emergency,
) -> Bool {
  ahead = forecast_from(before, now)
  Emergency { factory, model, repair, .. } = reported
  saved.factory == factory
    and saved.model == model
    and saved.reported == reported.reported
    and saved.repair == repair
    and is_promised_as_covered(needs_in(before, span_from(saved.reported)), saved)
    and match saved.answer {
      :nobody(_) => choose(before, ahead, id, reported, named) fails _
        and saved.exposed == reported.exposed
        and saved.exposed_is_partial == reported.exposed_is_partial
      :sent(assignment) => choose(before, ahead, id, reported, named) returns sending
        and assignment.engineer == sending.engineer
        and assignment.trip == sending.callout.plan.trip
        and assignment.plan == sending.callout.plan
        and Listing { exposed: saved.exposed, is_partial: saved.exposed_is_partial }.is_of(
          sending.change,
          ahead,
          500_000,
        )
    }
}

// It has a deadline exactly if coverage counts its factory and model, and that's the same deadline.
spec fn is_promised_as_covered(needs: [Need], saved: Emergency) -> Bool {
  (every need in needs {
    if need.site.factory == saved.factory and need.model == saved.model {
      saved.promised_by == need.clock.deadline(saved.reported)
    }
  })
    and (saved.promised_by is none or any need in needs {
      need.site.factory == saved.factory and need.model == saved.model
    })
}

// Two long records may not fit in one change, so none writes another emergency's row.
spec fn saves_only(before: State, after: State, id: Str) -> Bool {
  after.emergencies.differs_only_at(before.emergencies, id)
}

fn answer(edit state: State, id: Str, take emergency: Emergency, named: Text?, now: Int) {
  claim saves_only(old state, state, id)
  claim state.emergencies.row(id) is some(saved)
    and is_recorded(old state, id, old emergency, named, now, saved)

  ahead = forecast_from(state, now)

  // A second try may come so long after the report that this forecast doesn't reach back to it.
  promised_by = due_by(needs_in(state, span_from(emergency.reported)), emergency)
  sending = choose(state, ahead, id, emergency, named) catch why {
    state.emergencies.put(id, Emergency { ..emergency, promised_by, answer: :nobody(why) })
    return
  }

  if sending.abandoned is some(stop) { abandon(edit state, stop) }
  for callout in sending.replanned { save_plan(edit state, callout) }
  emergency.promised_by = promised_by
  Listing { exposed, is_partial } = Listing(sending.change, ahead, most_exposures)
  emergency.exposed = exposed
  emergency.exposed_is_partial = is_partial
  emergency.answer = :sent(Assignment {
    engineer: sending.engineer,
    is_named: named is not none,
    trip: sending.callout.plan.trip,
    abandoned: sending.abandoned?.visit,
    plan: sending.callout.plan,
  })

  state.emergencies.put(id, emergency)
}

fn due_by(needs: [Need], emergency: Emergency) -> Int? {
  need = try needs.first_where(one => {
    one.site.factory == emergency.factory and one.model == emergency.model
  })

  need.clock.due(emergency.reported)
}

fn abandon(edit state: State, stop: Stop) {
  _ = state.visits.update(stop.visit, visit => {
    if visit.status is :booked { visit.status = :abandoned }
    visit.on_site = stop.span
  })
}

// What was recorded when the engineer was sent stays as it is.
fn save_plan(edit state: State, callout: Callout) {
  state.new_plans.put(callout.emergency, callout.plan)
}

fn choose(state: State, ahead: Forecast, id: Str, emergency: Emergency, named: Text?) -> Sending {
  claim if succeeds {
    any diary in ahead.diaries {
      result.takes(diary, Breakdown {
        emergency: id,
        site: state.site(emergency.factory),
        repair: emergency.repair,
      })
    }
  }

  // Unless a coordinator names someone, a factory that was covered gets its engineer in time.
  claim every clock: ContractClock {
    if named is none
        and state.factories.row(emergency.factory) is not none
        and ahead.covers(
          Need { site: state.site(emergency.factory), model: emergency.model, clock },
          ahead.now,
        ) {
      succeeds and result.callout.plan.trip.arrives <= clock.deadline(ahead.now)
    }
  }

  Emergency { factory, model, repair, .. } = emergency
  if not state.factories.has(factory) { fail Unanswered.unknown_factory }
  breakdown = Breakdown { emergency: id, site: state.site(factory), repair }
  sending = match named {
    none => dispatch.send_soonest(ahead, breakdown, model)
    some(engineer) if not state.engineers.has(engineer) => fail Unanswered.unknown_engineer
    some(engineer) => dispatch.send_named(ahead, ahead.diary_of(engineer), breakdown)
  }

  sending else fail Unanswered.nobody_can_go
}

fn open_emergency(state: State, id: Str) -> Emergency {
  emergency = error.found(state.emergencies.get(id))
  if emergency.closed is not none {
    fail error.conflict("The emergency is closed.", code: "closed")
  }

  emergency
}

// Tries again to send someone to an emergency that has nobody.
pub fn retry(edit state: State, id: Str, named: Text?, now: Int) {
  claim state.keeps_visits_of(old state)
  claim if succeeds {
    (old state).emergencies.row(id) is some(reported)
      and state.emergencies.row(id) is some(saved)
      and is_recorded(old state, id, reported, named, now, saved)
  }

  emergency = open_emergency(state, id)
  if emergency.answer is :sent(_) {
    fail error.conflict("An engineer has already been sent.", code: "already_sent")
  }

  answer(edit state, id, emergency, named, now)
}

pub fn revise(edit state: State, id: Str, repair: RepairMinutes, now: Int) {
  claim saves_only(old state, state, id)
  claim state.keeps_visits_of(old state)
  claim if succeeds {
    ahead = forecast_from(old state, now)
    (old state).emergencies.row(id) is some(was)
      and state.emergencies.row(id) is some(saved)
      and saved.repair == repair
      and saved.revisions.last() is some(revision)
      and saved.revisions == was.revisions + [revision]
      and if was.answer is :sent(assignment) {
        reestimated(ahead, assignment.engineer, id, repair).exposes_just(ahead, revision.exposed)
      } else {
        revision.exposed.is_empty()
      }
  }

  var emergency = open_emergency(state, id), revision = Revision { at: now, repair, exposed: [] }
  if emergency.answer is :sent(assignment) {
    ahead = forecast_from(state, now)
    change = reestimated(ahead, assignment.engineer, id, repair)
    revision.exposed = change.exposures(ahead)
    missed.note(edit state, assignment.engineer, now)
    save_changes(edit state, change.before.agenda, change.after.agenda)
  }

  emergency.repair = repair
  emergency.revisions.push(revision)
  state.emergencies.put(id, emergency)
}

fn reestimated(ahead: Forecast, engineer: Str, id: Str, repair: RepairMinutes) -> Change {
  diary = ahead.diary_of(engineer)
  var agenda = copy diary.agenda
  for edit callout in agenda.callouts {
    if callout.emergency == id { callout.repair = repair }
  }

  revised = forward.bring_forward(ahead, diary, Diary(ahead.travel, agenda, ahead.now))
  Change(ahead, diary, revised.agenda)
}

// Saves the callouts that have been planned again, and any visit that's broken off for one.
pub fn save_changes(edit state: State, was: Agenda, agenda: Agenda) {
  claim state.keeps_visits_of(old state)

  for stop in agenda.stops {
    if not was.stops.has(stop) { abandon(edit state, stop) }
  }

  for at, callout in agenda.callouts {
    if callout != was.callouts[at] { save_plan(edit state, callout) }
  }
}

pub fn close(edit state: State, id: Str, now: Int) {
  claim saves_only(old state, state, id)
  claim state.keeps_visits_of(old state)

  :sent(assignment) = open_emergency(state, id).answer
    else return mark_closed(edit state, id, now, is_called_off: false)

  missed.note(edit state, assignment.engineer, now)
  SoloForecast { ahead, diary: before } = forecast_of(state, assignment.engineer, now)
  at = before.agenda.callouts.find_where(callout => callout.emergency == id)
    else panic("an open emergency is in its engineer's diary")

  release = stand_down.release(ahead, before, at)
  if release is :called_off(some(packed)) { abandon(edit state, packed) }
  if release is :sets_off(callout) { save_plan(edit state, callout) }
  if moving_up.next_callout(ahead, before, at, release) is some(next) {
    save_plan(edit state, next)
  }

  mark_closed(edit state, id, now, is_called_off: release is :called_off(_))

  after = forecast_of(state, assignment.engineer, now)
  sooner = forward.bring_forward(after.ahead, before, after.diary)
  save_changes(edit state, after.diary.agenda, sooner.agenda)
}

fn mark_closed(edit state: State, id: Str, now: Int, is_called_off: Bool) {
  _ = state.emergencies.update(id, emergency => {
    emergency.closed = now
    emergency.was_called_off = is_called_off
  })
}

// When the engineer will arrive at each of their open callouts by present plans, or did arrive.
pub fn arrivals_of(state: State, engineer: Str, now: Int) -> Map<Text, Int> {
  diary = forecast_of(state, engineer, now).diary
  var found = Map<Text, Int>()
  for at, callout in diary.agenda.callouts {
    if callout.closed is none { found[callout.emergency] = waiting.expected(diary, at) }
  }

  found
}

pub data CalloutAtRisk { emergency: Text, reason: Risk }

// The oldest report is first.
pub fn at_risk(state: State, now: Int) -> List<CalloutAtRisk> {
  var found = List<(Int, CalloutAtRisk)>()
  for engineer in state.called_out() {
    diary = forecast_of(state, engineer, now).diary
    for at, Callout { emergency, closed, .. } in diary.agenda.callouts {
      if closed is not none { continue }
      terms = state.emergencies.read(emergency, saved => (saved.reported, saved.promised_by))
      (reported, promised_by) = terms else panic("emergencies are never removed")
      reason = waiting.risk_to(diary, at, promised_by, now) else continue
      found.push((reported, CalloutAtRisk { emergency, reason }))
    }
  }

  found.sort_by(((reported, entry)) => (reported, entry.emergency[..]))
  found.map(((_, entry)) => entry)
}

// Which visits to postpone, for all the open callouts of the engineer who was sent to this one.
pub fn advice_for(state: State, id: Str, now: Int) -> Advice {
  emergency = error.found(state.emergencies.get(id))
  :sent(assignment) = emergency.answer else return Advice {}
  if emergency.closed is not none { return Advice {} }

  var ahead = forecast_from(state, now)
  booked =
    Map.of(loading.booked_visits(state, ahead), ((visit_id, visit)) => (visit_id, visit.kind))
  open = ahead.diary_of(assignment.engineer).agenda.callouts.filter(one => one.closed is none)
  listed = state.emergencies.get_all(open.map(callout => callout.emergency))
    .flat_map(((_, saved)) => saved.all_exposed())

  // allow(lost-edit): advice is a dry run, and a coordinator decides what to postpone.
  relief.advise(edit ahead, assignment.engineer, booked, listed)
}
