// Whether a visit may be given more time. `added` is the visit with only that time as its span. The
// rest isn't judged again, since it's booked already and may be past.
import ./booking { Obstacle, Refusal }
import ./change { Change }
import ./diary { Agenda, Diary }
import ./forecast { Forecast }
import ./itinerary { Itinerary, Lateness, Stop }
import ./spans { Span, includes }

// Rule 3 of NOTES.md.
pub spec fn can_stay(ahead: Forecast, agenda: Agenda, model: Str, added: Stop) -> Bool {
  agenda.models.has(model)
    and includes(agenda.on_duty, added.span.until - 1)
    and (every away in agenda.leave { not away.overlaps(added.span) })
    and (every other in agenda.stops { not other.span.overlaps(added.span) })
    and (added.span.is_empty() or booking.leaves_time_to_travel(ahead, agenda, added))
}

// The visit has its new end, and the rest of their work is the same.
spec fn adds_time(change: Change, diary: Diary, added: Stop) -> Bool {
  (was, stops) = (diary.agenda.stops, change.after.agenda.stops)
  identical(change.before, diary)
    and change.after.agenda.callouts == diary.agenda.callouts
    and stops.size == was.size
    and any at, stop in was {
      stop.visit == added.visit
        and stops[at] == Stop { ..stop, span: Span { ..stop.span, until: added.span.until } }
        and every other in 0..was.size { other == at or stops[other] == was[other] }
    }
}

// Returns none if the visit may be extended.
pub fn refusal(ahead: Forecast, diary: Diary, model: Str, added: Stop) -> Refusal? {
  require ahead.now < added.span.from
  claim if result is none {
    fit_in(ahead, diary, model, added) returns longer and longer.exposes_nobody(ahead)
  }

  claim if result is none { can_stay(ahead, diary.agenda, model, added) }

  longer = fit_in(ahead, diary, model, added) catch obstacle { return :impossible(obstacle) }
  exposed = longer.exposures(ahead)
  if not exposed.is_empty() { return :would_expose(exposed) }
  if not diary.route.repairs.any(repair => repair.ends > added.span.from) { return none }

  // A callout hides what the added time would expose, but only until it's closed.
  hidden = without_callouts(ahead, diary, added).exposures(ahead)
  if hidden.is_empty() { none } else { :would_expose(hidden) }
}

fn without_callouts(ahead: Forecast, diary: Diary, added: Stop) -> Change {
  lengthened(ahead, Diary(ahead.travel, Agenda { ..diary.agenda, callouts: [] }, ahead.now), added)
}

// Adds the time to the engineer's diary, or fails with what would keep them from staying.
pub fn fit_in(ahead: Forecast, diary: Diary, model: Str, added: Stop) -> Change {
  require ahead.now < added.span.from
  claim if succeeds { can_stay(ahead, diary.agenda, model, added) }
  claim if succeeds { adds_time(result, diary, added) }

  // They're in that factory for every added minute, and each callout's times are as they were.
  claim if succeeds {
    every minute: Int {
      if added.span.has(minute) and result.after.route.whereabouts_at(minute) is some(whereabouts) {
        whereabouts is :working(site, _) and site == added.site
      }
    }
  }

  claim if succeeds { result.after.route.repairs == diary.route.repairs }

  agenda = diary.agenda
  if unsuited(ahead, diary, model, added) is some(obstacle) { fail obstacle }
  if agenda.stops.any(other => is_in_the_way(other, added)) { fail Obstacle.busy }
  if not booking.has_time_to_travel(ahead, agenda, added) { fail Obstacle.busy }
  if is_ahead_of_a_callout(diary, added) { fail Obstacle.busy }

  longer = lengthened(ahead, diary, added)
  (was, route) = (diary.route, longer.after.route)
  if not works_through(route, added) { fail Obstacle.busy }
  if late_for_others(route, added) != late_for_others(was, added) { fail Obstacle.busy }
  if route.repairs != was.repairs { fail Obstacle.busy }
  longer
}

// That includes a visit with no time on site, which was stopped when they were on the way to it.
fn is_in_the_way(other: Stop, added: Stop) -> Bool {
  other.span.from < added.span.until and added.span.from < other.span.until
}

// Whether they're to leave the factory for a callout once the visit is over. It counts even if a
// repair there holds them for all the added time, since that may end early.
fn is_ahead_of_a_callout(diary: Diary, added: Stop) -> Bool {
  any at, callout in diary.agenda.callouts {
    way = diary.route.repairs[at].way
    way.leaves >= added.span.from and (callout.site != added.site or way.origin != added.site.place)
  }
}

fn lengthened(ahead: Forecast, diary: Diary, added: Stop) -> Change {
  var stops = copy diary.agenda.stops
  stops[position_in(diary.agenda, added)].span.until = added.span.until
  Change(ahead, diary, Agenda { ..diary.agenda, stops })
}

fn position_in(agenda: Agenda, added: Stop) -> Size {
  agenda.stops.find_where(stop => stop.visit == added.visit) else panic("it's in this diary")
}

// What keeps an engineer from staying, apart from their other work.
fn unsuited(ahead: Forecast, diary: Diary, model: Str, added: Stop) -> Obstacle? {
  agenda = diary.agenda
  if not diary.knows(model) { return :untrained }

  has_started = agenda.stops[position_in(agenda, added)].span.from <= ahead.now
  if not has_started and ahead.travel.between(agenda.base, added.site.place) is none {
    return :no_travel_time
  }

  if agenda.leave.any(away => away.overlaps(added.span)) { return :on_leave }
  if not agenda.is_on_duty(added.span.until - 1) { return :off_duty }
  none
}

fn works_through(route: Itinerary, added: Stop) -> Bool {
  route.stints.all(stint => {
    not stint.span.overlaps(added.span)
      or (stint.whereabouts is :working(site, _) and site == added.site)
  })
}

fn late_for_others(route: Itinerary, added: Stop) -> List<Lateness> {
  route.late.filter(late => late.visit != added.visit)
}
