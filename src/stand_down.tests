// Random weeks in which any one emergency is closed.
import ./callouts
import ./loading
import ./state { State }
import ./weeks { Week, play_overruns }

// When the service expects her at each callout. A run of repairs in one factory has one arrival.
fn arrivals(state: State, now: Int) -> Map<Text, Int> {
  diary = copy loading.forecast_from(state, now).diary_of("ada")
  (queue, repairs) = (diary.agenda.callouts, diary.route.repairs)
  var found = Map<Text, Int>(), arrives = 0
  for at, repair in repairs {
    is_there =
      at > 0 and queue[at - 1].site == queue[at].site and repairs[at - 1].ends == repair.way.arrives
    if not is_there { arrives = max(now, repair.way.arrives) }
    found[repair.emergency] = arrives
  }

  found
}

// Whichever emergency is closed, she's no later for another than it was told, or than she was going
// to be.
fn check_closing(edit week: Week) {
  Week { state, open, now, .. } = week
  expected = arrivals(state, now)
  for closed in open {
    var trial = copy state
    callouts.close(edit trial, closed, now)
    for id, arrives in arrivals(trial, now) {
      if id == closed or not open.has(id) { continue }
      expect state.emergencies.get(id)?.answer is some(:sent(assignment))
        and expected.get(id) is some(was)
        and arrives <= max(was, assignment.trip.arrives)
    }
  }
}

test "having less to do never makes her later than a factory was told" (seed: u32) {
  set_time_limit(5m)
  for week in 0..5 { play_overruns(5 * Int(seed) + week, check_closing) }
}

test "weeks in which closing one emergency once made her late for another" {
  play_overruns(each(18, 64, 90, 917, 3922, 4858), check_closing)
}
