// Random days on which every visit is called off (rule 13 of NOTES.md).
import error
import random
import ./companies { day, distance, monday, random_company, random_visit, try_to_fit }
import ./itinerary { Stint }
import ./loading { forecast_of }
import ./schedule
import ./visit { Visit }

// When she's home, if she only packs up or finishes this drive first.
fn home_by(stint: Stint, base: Str, now: Int) -> Int {
  (place, minutes) = match stint.whereabouts {
    :free(place) => (place, 0)
    :road(from, to, _) => (to, distance(from, to))
    :working(site, pack_up) => (site.place, pack_up else (stint.span.until - now))
    :committed => panic("she has no callouts")
  }

  min(now + minutes, stint.span.until) + distance(place, base)
}

test "once her visits are called off, in any order, she waits for none of them" (seed: u32) {
  set_time_limit(5m)
  var rng = random.new(seed), state = random_company(edit rng)
  for id in 0..20 {
    visit = Visit { ..random_visit(edit rng, monday), engineer: "a" }
    _ = try_to_fit(edit state, "{id}", visit, monday)
  }

  for _ in 0..10 {
    now = monday + rng.below(day)
    var freed = copy state, visits = state.visits.all().keys()
    rng.shuffle(edit visits)
    for visit in visits {
      _ = schedule.cancel(edit freed, visit, now) catch error.Error { status: 409, .. } { [] }
    }

    (before, after) = (forecast_of(state, "a", now), forecast_of(freed, "a", now))
    base = before.diary.agenda.base
    away = after.diary.route.stints.last_where(stint => stint.whereabouts != :free(base))
    expect max(now, away?.span.until else now) == home_by(before.diary.route.at(now), base, now)
  }
}
