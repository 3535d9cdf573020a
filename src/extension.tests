import ./callouts
import ./helpers { one_of }
import ./reach { Trip }
import ./schedule
import ./visit { Visit }
import ./weeks { Week, play_overruns, visits_to_extend }
import ./worlds { agenda, stop, world }

// She's on duty before it only if her hours were changed by a version that didn't bring it forward.
test "no time is added ahead of a callout that she's to leave her base for" {
  (place, arrives) = each(("bonn", 1600), ("graz", 1560))
  trip = Trip { leaves: 1500, arrives }
  callout = worlds.callout(place, trip, repair: 240, origin: "ulm")
  visit = stop("graz", 60, 300)
  ahead = world([], [Agenda { ..agenda("ada", "ulm", [visit]), callouts: [callout] }])
  added = Stop { ..visit, span: Span { from: 300, until: each(360, 1441, 1500, 2220) } }
  expect refusal(ahead, ahead.diary_of("ada"), "tx5", added) is some(:impossible(:busy))
}

// Her next visit gets more time if she can stay, whatever that exposes. Whichever emergency is then
// closed, she's no later for another than it was told, or than she'd have been without that time.
fn check_extending(edit week: Week) {
  (before, now) = (copy week.state, week.now)
  (id, visit) = visits_to_extend(before, now).first() else return
  until = visit.planned.until + 1 + week.rng.below(one_of(edit week.rng, [30, 300]))
  schedule.extend(edit week.state, id, until, now) catch booking.Refusal(refusal) {
    if refusal is :impossible(_) { return }
    planned = Span { ..visit.planned, until }
    week.state.visits.put(id, Visit { ..visit, planned, on_site: planned })
  }

  for closed in week.open {
    var without = copy before, trial = copy week.state
    callouts.close(edit without, closed, now)
    callouts.close(edit trial, closed, now)
    for other, arrives in callouts.arrivals_of(trial, "ada", now) {
      expect week.state.emergencies.get(other)?.answer is some(:sent(assignment))
        and callouts.arrivals_of(without, "ada", now).get(other) is some(was)
        and arrives <= max(was, assignment.trip.arrives)
    }
  }
}

test "more time for a visit never makes her later than a factory was told" (seed: u32) {
  set_time_limit(5m)
  for week in 0..5 { play_overruns(5 * Int(seed) + week, check_extending) }
}

test "a week in which more time for a visit once made her late for a callout" {
  play_overruns(694, check_extending)
}
