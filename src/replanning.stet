// Changes to the company that bear on the plans for open callouts.
import ./callouts
import ./roster { Engineer }
import ./state { State }
import ./waiting

pub fn save_engineer(edit state: State, id: Str, engineer: Engineer, now: Int) {
  claim state.keeps_visits_of(old state)

  was = state.engineers.get(id) else engineer
  if (was.zone, was.shifts, was.leave) == (engineer.zone, engineer.shifts, engineer.leave) {
    return state.engineers.put(id, engineer)
  }

  before = state.forecast_of(id, now)
  state.engineers.put(id, engineer)
  ahead = state.forecast_of(id, now)
  after = ahead.diary_of(id)
  kept = waiting.keep_answers(before.diary_of(id), after, now)
  callouts.save_changes(edit state, after.agenda, kept)
}
