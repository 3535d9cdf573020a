// Changes to the company, and what they do to the plans for open callouts.
import ./callouts
import ./diary { Agenda }
import ./forward
import ./loading { forecast_of }
import ./missed
import ./retiming
import ./roster { Engineer, Factory }
import ./state { State }
import ./travel { Travel }

pub fn save_travel(edit state: State, travel: Travel, now: Int) {
  claim state.keeps_visits_of(old state)

  before = copy state
  state.save_travel(travel)
  for engineer in state.called_out() { retime(before, edit state, engineer, now) }
}

pub fn save_factory(edit state: State, id: Str, factory: Factory, now: Int) {
  claim state.keeps_visits_of(old state)

  before = copy state
  state.factories.put(id, factory)
  if before.factories.get(id) is some(was) and was.place != factory.place {
    for engineer in state.called_out() { retime(before, edit state, engineer, now) }
  }
}

// A new base comes first, so that new hours are judged by the trips from there.
pub fn save_engineer(edit state: State, id: Str, engineer: Engineer, now: Int) {
  claim state.keeps_visits_of(old state)

  was = state.engineers.get(id) else engineer
  if was.base != engineer.base {
    unmoved = copy state
    state.engineers.put(id, Engineer { ..was, base: engineer.base })
    retime(unmoved, edit state, id, now)
  }

  before = copy state
  state.engineers.put(id, engineer)
  if (was.zone, was.shifts, was.leave) != (engineer.zone, engineer.shifts, engineer.leave) {
    fit_to_hours(before, edit state, id, now)
  }
}

fn retime(before: State, edit state: State, engineer: Str, now: Int) {
  claim state.keeps_visits_of(old state)

  (was, changed) = (forecast_of(before, engineer, now), forecast_of(state, engineer, now))
  save(edit state, changed.diary.agenda, retiming.retime(was, changed), now)
}

fn fit_to_hours(before: State, edit state: State, engineer: Str, now: Int) {
  claim state.keeps_visits_of(old state)

  (was, changed) = (forecast_of(before, engineer, now), forecast_of(state, engineer, now))
  fitted = forward.fit_to_hours(changed.ahead, was.diary, changed.diary)
  save(edit state, changed.diary.agenda, fitted.agenda, now)
}

fn save(edit state: State, was: Agenda, agenda: Agenda, now: Int) {
  claim state.keeps_visits_of(old state)

  if agenda == was { return }
  missed.note(edit state, agenda.engineer, now)
  callouts.save_changes(edit state, was, agenda)
}
