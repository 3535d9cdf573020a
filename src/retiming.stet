// Timing waiting callouts again when the map changes, by a new travel time, base or factory's
// place. A trip keeps the minute when it was to start, and any wait until they're free counts as
// part of it.
//
// Each callout that has a trip of its own still to come is taken in turn, so that it goes by the
// new times of those ahead of it:
//
// 1. Read from the old diary how they were to start for it (src/outset.stet).
// 2. Find where the trip begins on the old map, and where it begins on the new one (`starts`).
// 3. Find which places it passed through on the old map (`way_round`).
// 4. Time it on both maps (`arrival`), and take the new time if the change has touched it.
// 5. Put it in the diary, and see that it doesn't now begin in the past (`with_plan`).
import ./diary { Agenda, Diary }
import ./diversion
import ./forecast { Forecast, SoloForecast }
import ./itinerary { Stint, Stop }
import ./outset { Outset }
import ./queue { Callout, Plan }
import ./reach { Trip }
import ./roster { Id }

// One callout's trip, on the map from before the change or from after it. `ahead` has that map's
// travel times, and `diary` has its base and places. The `outset` is the same for both.
data TripOnMap { ahead: read Forecast, diary: read Diary, outset: read Outset }

fn TripOnMap.callout(self) -> read Callout { @diary.agenda.callouts[@outset.at] }

fn TripOnMap.journey(self, from: Id, to: Id) -> Int {
  itinerary.journey(@ahead.travel, @diary.agenda.base, from, to)
}

// Where a trip begins.
type Start = from(place: Id, packing: Int) | road(Stint)

fn Start.origin(self) -> Id? {
  if self is :from(place, _) { place } else { none }
}

// Takes the forecasts from before and after the change, which have the same work in the same order.
pub fn retime(was: SoloForecast, changed: SoloForecast) -> Agenda {
  ahead = changed.ahead
  var diary = copy changed.diary
  for at in 0..was.diary.agenda.callouts.size {
    if not has_own_trip_to_come(was.diary, at, ahead.now) { continue }
    outset = Outset(was.ahead, was.diary, at)
    before = TripOnMap { ahead: was.ahead, diary: was.diary, outset }
    plan = retimed(before, TripOnMap { ahead, diary, outset })
    diary = with_plan(ahead, diary, at, plan)
  }

  diary.agenda
}

// One that follows a repair is timed by the itinerary, and so moves by itself.
fn has_own_trip_to_come(diary: Diary, at: Size, now: Int) -> Bool {
  (callout, way) = (diary.agenda.callouts[at], diary.route.repairs[at].way)
  callout.closed is none
    and not queue.follows_repair(diary.agenda.callouts, at)
    and min(callout.plan.trip.leaves, way.leaves) > now
}

fn retimed(before: TripOnMap, after: TripOnMap) -> Plan {
  (start, new_start) = starts(before, after)
  via = before.way_round(start)
  (was, arrives) = (before.arrival(start, via), after.arrival(new_start, via))

  // A trip that the change doesn't touch stays as it is, even if it would now be planned otherwise.
  // Nor does a quicker way make it later.
  (plan, origin) = (after.callout().plan, new_start.origin())
  if origin == start.origin() and min(was, plan.trip.arrives) <= arrives <= was { return plan }
  Plan { ..plan, trip: Trip { ..plan.trip, arrives }, origin, via }
}

fn with_plan(ahead: Forecast, diary: Diary, at: Size, plan: Plan) -> Diary {
  var agenda = copy diary.agenda
  agenda.callouts[at].plan = plan
  planned = Diary(ahead.travel, agenda, ahead.now)
  if at == 0 or planned.route.repairs[at].way.leaves >= ahead.now { return planned }

  // The past is worked out again, but that mustn't have them set off from a repair that's over. A
  // repair doesn't move a trip that was `sent` once it had ended.
  agenda.callouts[at].plan.sent = planned.route.repairs[at - 1].ends
  Diary(ahead.travel, agenda, ahead.now)
}

// Where the trip begins, before the change and after it. They pass over a visit that it was to
// begin at, or on the road to, if they can no longer get there in time.
fn starts(before: TripOnMap, after: TripOnMap) -> (Start, Start) {
  Outset { leaves, packing, stint, .. } = before.outset
  if before.origin() is some(origin) {
    moved = new_place(before, after, origin)
    is_there = can_get_to(before, origin, after, moved, leaves)
    return (:from(origin, packing), if is_there { :from(moved, packing) } else { after.start() })
  }

  // It begins on a road, either home or to a visit.
  at = before.diary.agenda.stops.find_where(stop => stop.visit == stint.visit)
    else return (before.start(), after.start())
  (stop, moved) = (before.diary.agenda.stops[at], after.diary.agenda.stops[at])
  still_goes = can_get_to(before, stop.site.place, after, moved.site.place, stint.span.until)
  (before.start(stop), if still_goes { after.start(moved) } else { after.start() })
}

// The new place of the visit, the closed callout or the base that was to have them at `origin`.
fn new_place(before: TripOnMap, after: TripOnMap, origin: Id) -> Id {
  (was, agenda, outset) = (before.diary.agenda, after.diary.agenda, before.outset)
  for at, Stop { visit, site, span, .. } in was.stops {
    is_there = visit == outset.stint.visit or span.until == outset.leaves
    if is_there and site.place == origin { return agenda.stops[at].site.place }
  }

  for at, repair in before.diary.route.repairs[..outset.at] {
    is_there = was.callouts[at].closed is not none and repair.can_go_on() == outset.leaves
    if is_there and was.callouts[at].site.place == origin { return agenda.callouts[at].site.place }
  }

  if origin == was.base { agenda.base } else { origin }
}

// Whether they can still be at `place`, which is now `moved`, by `minute`. The itinerary sees to
// that after a repair that's open, since it may yet end at any time.
fn can_get_to(before: TripOnMap, place: Id, after: TripOnMap, moved: Id, minute: Int) -> Bool {
  before.outset.is_bound
    or after.comes_from_open_repair()
    or after.soonest_at(moved) <= max(minute, before.soonest_at(place))
}

// The place where the trip begins, or none for a road. One that was to begin on the road to a visit
// which has since been stopped may need them to stay where their last work was.
fn TripOnMap.origin(self) -> Id? {
  Plan { origin, trip, via, .. } = @callout().plan
  if origin is not none or @outset.stint.visit is not none { return origin }
  (place, _) = @last_work()
  has_to_stay = @arrival(:from(place, 0), via) <= trip.arrives < @arrival(@start(), via)
  if has_to_stay { place } else { none }
}

// Only the work that leads up to the trip, without any visit that it's too late to leave home for.
fn TripOnMap.leading_up(self) -> Agenda {
  agenda = @diary.agenda
  stops = agenda.stops.filter(stop => {
    soonest = @ahead.now + @journey(agenda.base, stop.site.place)
    is_too_late = @outset.position is :at_base and soonest > stop.span.until
    @outset.visits.has(stop.visit) and not is_too_late
  })

  Agenda { ..agenda, stops, callouts: copy agenda.callouts[..@outset.callouts] }
}

// Where they are when they're to start, if they go home after that work or on `to` a visit. If a
// repair holds them then, they go straight on, and the trip from their base is in case it ends
// early.
fn TripOnMap.start(self, to: Stop? = none) -> Start {
  var agenda = @leading_up()
  if to is some(stop) { agenda.stops.push(stop) }
  stint = Diary(@ahead.travel, agenda, @ahead.now).route.at(@outset.leaves)
  match stint.whereabouts {
    :road(_, _, _) => :road(stint)
    :free(place) => :from(place, 0)
    :working(site, _) if stint.visit is not none => :from(site.place, 0)
    :working(_, _) | :committed => :from(@diary.agenda.base, 0)
  }
}

// Where their last work before the trip is, and when they can leave it.
fn TripOnMap.last_work(self) -> (Id, Int) {
  Agenda { base, stops, callouts, .. } = @leading_up()
  (place, free_at) = itinerary.end_of_work(@ahead.travel, base, stops, callouts, @ahead.now)
  (place, if @outset.position is :on_the_move { free_at } else { max(free_at, @ahead.now) })
}

fn TripOnMap.soonest_at(self, to: Id) -> Int {
  (place, free_at) = @last_work()
  free_at + @journey(place, to)
}

fn TripOnMap.comes_from_open_repair(self) -> Bool {
  at = @outset.at
  at > 0
    and @diary.agenda.callouts[at - 1].closed is none
    and @diary.route.repairs[at - 1].ends >= @last_work().1
}

// The places that the trip passes through. If none was saved, that may be an end of the road that
// it begins on, or their base.
fn TripOnMap.way_round(self, start: Start) -> List<Id> {
  Plan { trip, via, .. } = @callout().plan
  if not via.is_empty() { return via }
  if start is :road(stint) {
    end = stint.whereabouts.way_out_to(@ahead.travel, @callout().site.place)
    if not end.is_empty() { return end }
  }

  if trip.arrives < @arrival(start, []) { [@diary.agenda.base] } else { [] }
}

// When they get to the callout, directly or through the places in `via`.
fn TripOnMap.arrival(self, start: Start, via: [Id]) -> Int {
  to = @callout().site.place
  direct = @first_leg(start, to)
  var place = via.first() else return direct
  var minute = @first_leg(start, place)
  for next in via[1..] + [to] {
    minute += @journey(place, next)
    place = next
  }

  min(direct, minute)
}

fn TripOnMap.first_leg(self, start: Start, to: Id) -> Int {
  (travel, leaves) = (@ahead.travel, @outset.leaves)
  match start {
    :from(place, packing) => leaves + packing + (travel.between(place, to) else @journey(place, to))
    :road(stint) => diversion.off_the_road(travel, @diary.agenda.base, stint, leaves, to).arrives
  }
}
