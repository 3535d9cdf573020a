// Changes to the company, and what they do to the plans for open callouts.
import ./callouts
import ./missed
import ./retiming
import ./roster { Engineer, Factory }
import ./state { State }
import ./travel { Travel }
import ./waiting

pub fn save_travel(edit state: State, travel: Travel, now: Int) {
  claim state.keeps_visits_of(old state)

  before = copy state
  state.save_travel(travel)
  for engineer in state.called_out() { retime(before, edit state, engineer, now) }
}

pub fn save_factory(edit state: State, id: Str, factory: Factory, now: Int) {
  claim state.keeps_visits_of(old state)

  before = copy state
  state.factories.put(id, factory)
  if before.factories.get(id) is some(was) and was.place != factory.place {
    for engineer in state.called_out() { retime(before, edit state, engineer, now) }
  }
}

// A new base comes first, so that new hours are judged by the trips from there.
pub fn save_engineer(edit state: State, id: Str, engineer: Engineer, now: Int) {
  claim state.keeps_visits_of(old state)

  was = state.engineers.get(id) else engineer
  if was.base != engineer.base {
    unmoved = copy state
    state.engineers.put(id, Engineer { ..was, base: engineer.base })
    retime(unmoved, edit state, id, now)
  }

  before = copy state
  state.engineers.put(id, engineer)
  if (was.zone, was.shifts, was.leave) != (engineer.zone, engineer.shifts, engineer.leave) {
    fit_to_hours(before, edit state, id, now)
  }
}

fn retime(before: State, edit state: State, engineer: Str, now: Int) {
  claim state.keeps_visits_of(old state)

  ahead = state.forecast_of(engineer, now)
  was = ahead.diary_of(engineer).agenda
  agenda = retiming.retime(before.forecast_of(engineer, now), ahead, engineer)
  if agenda != was { missed.note(edit state, engineer, now) }
  callouts.save_changes(edit state, was, agenda)
}

fn fit_to_hours(before: State, edit state: State, engineer: Str, now: Int) {
  claim state.keeps_visits_of(old state)

  (former, ahead) = (before.forecast_of(engineer, now), state.forecast_of(engineer, now))
  after = ahead.diary_of(engineer)
  kept = waiting.keep_answers(former.diary_of(engineer), after, now)
  callouts.save_changes(edit state, after.agenda, kept)
}
