// Whether a visit may be booked.
import ./change { Change }
import ./diary { Agenda, Diary }
import ./forecast { Exposure, Forecast }
import ./itinerary { Stop, can_follow }
import ./meantime
import ./spans { includes }
import ./travel { Travel }

pub table Obstacle | message: Str {
  untrained        | "The engineer isn't trained on this model."
  no_travel_time   | "There is no travel time from the engineer's base to this factory."
  on_leave         | "The engineer is on leave during the visit."
  off_duty         | "The visit has to start and end within the engineer's duty hours."
  busy             | "The engineer has other work then, or couldn't travel between the two in time."
  too_soon         | "The engineer couldn't get there by the start."
}

pub type Refusal = impossible(Obstacle) | would_expose(List<Exposure>)

// There's time to go directly, or by way of the base, where a leg that isn't known takes two days.
spec fn has_time_between(travel: Travel, base: Str, first: Stop, next: Stop) -> Bool {
  (from, to, minutes) = (first.site.place, next.site.place, next.span.from - first.span.until)
  (travel.between(from, to) is some(direct) and direct <= minutes)
    or (travel.between(base, from) else 2880) + (travel.between(base, to) else 2880) <= minutes
}

// Each visit that isn't over, and would be the last before this one or the first after it.
pub spec fn leaves_time_to_travel(ahead: Forecast, agenda: Agenda, stop: Stop) -> Bool {
  every other in agenda.stops {
    is_last = ahead.now < other.span.until <= stop.span.from
      and not any later in agenda.stops { other.span.until < later.span.until <= stop.span.from }
    is_next = stop.span.until <= other.span.from
      and other.span.from <= other.span.until
      and not any sooner in agenda.stops { stop.span.until <= sooner.span.from < other.span.from }
    (not is_last or has_time_between(ahead.travel, agenda.base, other, stop))
      and (not is_next or has_time_between(ahead.travel, agenda.base, stop, other))
  }
}

// Rule 3 of NOTES.md.
pub spec fn can_do(ahead: Forecast, agenda: Agenda, model: Str, stop: Stop) -> Bool {
  agenda.models.has(model)
    and stop.span.from >= ahead.now
    and includes(agenda.on_duty, stop.span.from)
    and includes(agenda.on_duty, stop.span.until - 1)
    and (every away in agenda.leave { not away.overlaps(stop.span) })
    and ahead.travel.between(agenda.base, stop.site.place) is not none
    and (every other in agenda.stops { not other.span.overlaps(stop.span) })
    and (stop.span.is_empty() or leaves_time_to_travel(ahead, agenda, stop))
}

pub spec fn adds_visit(change: Change, diary: Diary, stop: Stop) -> Bool {
  identical(change.before, diary)
    and change.after.agenda.stops == diary.agenda.stops + [stop]
    and change.after.agenda.callouts == diary.agenda.callouts
}

// Returns none if the visit may be booked.
pub fn refusal(ahead: Forecast, diary: Diary, model: Str, stop: Stop) -> Refusal? {
  claim (result is none)
    == (fit_in(ahead, diary, model, stop) returns booked and booked.exposes_nobody(ahead))
  claim if result is some(:would_expose(exposed)) {
    fit_in(ahead, diary, model, stop) returns booked and booked.exposes_just(ahead, exposed)
  }

  claim if result is none { can_do(ahead, diary.agenda, model, stop) }

  booked = fit_in(ahead, diary, model, stop) catch obstacle { return :impossible(obstacle) }
  exposed = booked.exposures(ahead)
  if exposed.is_empty() { none } else { :would_expose(exposed) }
}

// Adds the visit to the engineer's diary, or fails with what would keep them from doing it.
pub fn fit_in(ahead: Forecast, diary: Diary, model: Str, stop: Stop) -> Change {
  claim if succeeds { can_do(ahead, diary.agenda, model, stop) }
  claim if succeeds { adds_visit(result, diary, stop) }

  // They aren't late for it, and it makes them no later for anything else.
  claim if succeeds { result.after.route.late == diary.route.late }

  agenda = diary.agenda
  if stop.span.from < ahead.now { fail Obstacle.too_soon }
  if unsuited(ahead, diary, model, stop) is some(obstacle) { fail obstacle }
  if agenda.stops.any(other => other.span.overlaps(stop.span)) { fail Obstacle.busy }
  if not has_time_to_travel(ahead, agenda, stop) { fail Obstacle.busy }

  // No visit is fitted in ahead of a callout.
  if diary.route.repairs.last() is some(last) and last.ends > stop.span.from { fail Obstacle.busy }

  booked = Change(ahead, diary, Agenda { ..agenda, stops: agenda.stops + [stop] })
  if booked.after.route.late != diary.route.late { fail Obstacle.busy }

  // The new itinerary mustn't need them to have set off already.
  (really, needed) = (meantime.doing_now(ahead, diary), meantime.doing_now(ahead, booked.after))
  if really.whereabouts != needed.whereabouts or really.span.from != needed.span.from {
    fail Obstacle.too_soon
  }

  booked
}

// A visit that a callout would make them miss counts too, since the callout may end early.
pub fn has_time_to_travel(ahead: Forecast, agenda: Agenda, stop: Stop) -> Bool {
  to_come = agenda.stops.filter(other => other.span.until > ahead.now)
  last_end = to_come.map(other => other.span.until).filter(end => end <= stop.span.from).max()
  next_start = to_come.map(other => other.span.from).filter(start => start >= stop.span.until).min()
  to_come.all(other => {
    (other.span.until != last_end or can_follow(ahead.travel, agenda.base, other, stop))
      and (other.span.from != next_start or can_follow(ahead.travel, agenda.base, stop, other))
  })
}

// What has come in the way of a visit since it was booked, such as a callout or sick leave.
pub fn later_obstacle(ahead: Forecast, diary: Diary, model: Str, stop: Stop) -> Obstacle? {
  if diary.route.is_late_for(stop.visit, ahead.now) { return :busy }
  unsuited(ahead, diary, model, stop)
}

// What keeps an engineer from a visit, apart from their other work.
fn unsuited(ahead: Forecast, diary: Diary, model: Str, stop: Stop) -> Obstacle? {
  agenda = diary.agenda
  if not diary.knows(model) { return :untrained }
  if ahead.travel.between(agenda.base, stop.site.place) is none { return :no_travel_time }
  if agenda.leave.any(away => away.overlaps(stop.span)) { return :on_leave }

  // A visit may last for days, and the engineer then stays near the factory overnight.
  if not (agenda.is_on_duty(stop.span.from) and agenda.is_on_duty(stop.span.until - 1)) {
    return :off_duty
  }

  none
}
