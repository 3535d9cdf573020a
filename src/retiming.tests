// Random weeks in which every road becomes slower or faster while callouts wait.
import error
import ./callouts
import ./loading
import ./meantime
import ./replanning
import ./schedule
import ./state { State }
import ./weeks { Week, as_a_new_report, places, visits_to_extend }

// Plays breakdowns, closings and postponements, and calls `check` after each.
fn play_queues(seed: Int, check: fn(Week)) {
  var week = Week(seed)
  for step in 0..10 {
    week.wait(long_odds: 2)
    if not week.may_close(most: 3) { week.break_down(step) }
    if week.rng.below(4) == 0 and visits_to_extend(week.state, week.now).first() is some((id, _)) {
      _ = schedule.postpone(edit week.state, id, week.now) catch error.Error { status: 409, .. } {
        []
      }
    }

    week.pause()
    check(week)
  }
}

// Every known travel time becomes this percentage of its distance.
fn with_roads(week: Week, percent: Int) -> State {
  Week { state, roads, now, .. } = week
  var changed = copy state, travel = state.travel()
  for a in places {
    for b in places {
      if a < b and roads.between(a, b) is some(minutes) {
        travel.set("{a}", "{b}", minutes * percent / 100)
      }
    }
  }

  replanning.save_travel(edit changed, travel, now)
  changed
}

// From where she is now, there's time on the slower roads to get to each callout in turn.
fn check_slower_roads(week: Week) {
  Week { state, now, .. } = week
  SoloForecast { ahead, diary: before } = loading.forecast_of(state, "ada", now)
  var place = meantime.doing_now(ahead, before).whereabouts.place()?.to_int() else return
  var free_at = now
  slowed = loading.forecast_of(with_roads(week, 800), "ada", now)
  for at, callout in before.agenda.callouts {
    if callout.closed is not none { continue }
    (was, repair) = (before.route.repairs[at].way, slowed.diary.route.repairs[at])
    meanwhile = meantime.before_callout(ahead, before, at)
    has_started = min(was.leaves, callout.plan.trip.leaves) <= now < was.arrives
    if has_started or meantime.has_had_to_leave(ahead, meanwhile, callout.site, was) { return }

    to = callout.site.place.to_int() else panic("not a place")
    if was.arrives > now {
      expect repair.way.arrives >= free_at + 8 * (to - place).abs()
    }

    (place, free_at) = (to, repair.ends)
  }
}

test "on slower roads, she's never expected sooner than she could drive" (seed: u32) {
  set_time_limit(5m)
  play_queues(seed, check_slower_roads)
}

test "a week in which slower roads once undid her drive to the visit that she was on" {
  play_queues(200, check_slower_roads)
}

test "a week in which the only known way was through a visit that had been postponed" {
  play_queues(2_379_265_650, check_slower_roads)
}

test "a week in which slower roads once kept her on the way to a callout that was long closed" {
  play_queues(121_288_084, check_slower_roads)
}

test "a week in which she was once to go on from a visit that slower roads kept her from" {
  play_queues(1_908_482_668, check_slower_roads)
}

// One further back may be later, if she no longer goes straight on to it before her shift. So may
// the next, if she has started for a callout, since the past is then worked out again.
fn check_faster_roads(week: Week) {
  Week { state, now, .. } = week
  same = loading.forecast_of(with_roads(week, 100), "ada", now)
  expect same.diary.agenda == loading.forecast_of(state, "ada", now).diary.agenda
  ways = same.diary.route.repairs.map(repair => repair.way)
  next = callouts.arrivals_of(state, "ada", now).values().first() else return
  if next <= now or ways.any(way => way.leaves <= now < way.arrives) { return }

  // A faster road may have her somewhere else when she's to start, as it would for a new report.
  faster = with_roads(week, 60)
  MapEntry { key: id, value: arrives } = callouts.arrivals_of(faster, "ada", now).entry_list()[0]
  expect arrives <= next or arrives == as_a_new_report(faster, id, now)
}

test "the same travel times move no callout, and shorter ones don't delay the next" (seed: u32) {
  set_time_limit(5m)
  play_queues(seed, check_faster_roads)
}

test "weeks in which a shorter travel time once delayed the next callout" {
  play_queues(each(1361, 3291, 3678, 6178, 2_451_026_674), check_faster_roads)
}
