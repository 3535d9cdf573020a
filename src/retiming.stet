// Timing waiting callouts again, after a new travel time, base or factory's place. A trip keeps the
// minute when it was to start, and any wait until they're free counts as part of it.
import ./diary { Agenda, Diary }
import ./diversion
import ./forecast { Forecast }
import ./itinerary { Site, Stint, Stop }
import ./queue { Callout, Plan }
import ./meantime
import ./reach { Trip }
import ./roster { Id }

// Takes the forecasts from before and after the change, which have the same work in the same order.
pub fn retime(was: Forecast, ahead: Forecast, engineer: Str) -> Agenda {
  before = was.diary_of(engineer)
  var diary = copy ahead.diary_of(engineer)
  for at in 0..before.agenda.callouts.size {
    if not has_own_trip_to_come(before, at, ahead.now) { continue }
    outset = Outset(was, before, at)
    var agenda = copy diary.agenda
    agenda.callouts[at].plan =
      retimed(World { ahead: was, diary: before, outset }, World { ahead, diary, outset })
    diary = Diary(ahead.travel, agenda, ahead.now)

    // The past is worked out again, but that mustn't have them set off from a repair that's over.
    if at > 0 and diary.route.repairs[at].way.leaves < ahead.now {
      agenda.callouts[at].plan.sent = diary.route.repairs[at - 1].ends
      diary = Diary(ahead.travel, agenda, ahead.now)
    }
  }

  diary.agenda
}

// One that follows a repair is timed by the itinerary, and so moves by itself.
fn has_own_trip_to_come(diary: Diary, at: Size, now: Int) -> Bool {
  (callout, way) = (diary.agenda.callouts[at], diary.route.repairs[at].way)
  callout.closed is none
    and not queue.follows_repair(diary.agenda.callouts, at)
    and min(callout.plan.trip.leaves, way.leaves) > now
}

// How they were to start for the callout at position `at`, before the change.
data Outset {
  at: Size,
  leaves: Int,
  packing: Int,
  stint: Stint,        // what they were to be doing then
  since: Int,          // If they're at a known place now, how they got there no longer matters.
  visits: List<Text>,  // those that they were to finish between `since` and the trip
  has_repairs: Bool,   // whether there's a repair in that time
  is_home: Bool,       // whether they're at their base now
  is_bound: Bool,      // whether they're where the trip begins, or have left for there
}

fn Outset.new(ahead: Forecast, diary: Diary, at: Size) -> Outset {
  (callout, repairs) = (diary.agenda.callouts[at], diary.route.repairs)
  (meanwhile, doing) = (meantime.before_callout(ahead, diary, at), meantime.doing_now(ahead, diary))
  leaves = callout.plan.trip.leaves
  stint = meanwhile.route.at(leaves)
  has_left = meantime.has_had_to_leave(ahead, meanwhile, callout.site, repairs[at].way)
  since = if doing.whereabouts.place() is none or has_left { 0 } else { ahead.now }
  finished = meanwhile.agenda.stops.filter(stop => since <= stop.span.until <= leaves)
  Outset {
    at,
    leaves,
    packing: packing_for(ahead, diary.agenda, callout, stint) else 0,
    stint,
    since,
    visits: finished.map(stop => stop.visit),
    has_repairs: repairs[..at].any(repair => repair.can_go_on() >= since),
    is_home: doing.whereabouts == :free(diary.agenda.base) and not has_left,
    is_bound: has_left or (doing.visit is not none and doing.visit == stint.visit),
  }
}

// A trip that left no time to pack up is from a visit that they weren't to have begun.
fn packing_for(ahead: Forecast, agenda: Agenda, callout: Callout, stint: Stint) -> Int? {
  site = callout.site
  Plan { trip, origin, via, .. } = callout.plan
  stop = try agenda.stops.first_where(stop => stop.visit == stint.visit and stop.site != site)
  if origin != stop.site.place { return none }
  to = via.first() else site.place
  driving = itinerary.journey(ahead.travel, agenda.base, stop.site.place, to)
  packing = try stop.pack_up
  if trip.leaves + packing + driving <= trip.arrives { packing } else { none }
}

// The callout's diary on one side of the change.
data World { ahead: read Forecast, diary: read Diary, outset: read Outset }

type Start = from(place: Id, packing: Int) | road(Stint, end: Id)

fn Start.origin(self) -> Id? {
  if self is :from(place, _) { place } else { none }
}

// A trip that the change doesn't touch stays as it is, even if it would now be planned otherwise.
// Nor does a quicker way make it later.
fn retimed(before: World, after: World) -> Plan {
  (start, new_start) = starts(before, after)
  via = before.way_round(start)
  (plan, origin, arrives) =
    (after.callout().plan, new_start.origin(), after.arrival(new_start, via))
  was = before.arrival(start, via)
  if origin == start.origin() and min(was, plan.trip.arrives) <= arrives <= was { return plan }
  Plan { ..plan, trip: Trip { ..plan.trip, arrives }, origin, via }
}

// Where the trip begins, before the change and after it. They pass over a visit that it was to
// begin at, or on the road to, if they can no longer get there in time.
fn starts(before: World, after: World) -> (Start, Start) {
  Outset { leaves, packing, stint, .. } = before.outset
  if before.origin() is some(origin) {
    moved = new_place(before, after, origin)
    is_there = can_get_to(before, origin, after, moved, leaves)
    return (:from(origin, packing), if is_there { :from(moved, packing) } else { after.start() })
  }

  at = before.diary.agenda.stops.find_where(stop => stop.visit == stint.visit)
    else return (before.start(), after.start())
  (stop, moved) = (before.diary.agenda.stops[at], after.diary.agenda.stops[at])
  still_goes = can_get_to(before, stop.site.place, after, moved.site.place, stint.span.until)
  (before.start(stop), if still_goes { after.start(moved) } else { after.start() })
}

// The new place of the visit, the closed callout or the base that was to have them at `origin`.
fn new_place(before: World, after: World, origin: Id) -> Id {
  (was, agenda, outset) = (before.diary.agenda, after.diary.agenda, before.outset)
  for at, Stop { visit, site, span, .. } in was.stops {
    is_there = visit == outset.stint.visit or span.until == outset.leaves
    if is_there and site.place == origin { return agenda.stops[at].site.place }
  }

  for at, repair in before.diary.route.repairs[..outset.at] {
    is_there = was.callouts[at].closed is not none and repair.can_go_on() == outset.leaves
    if is_there and was.callouts[at].site.place == origin { return agenda.callouts[at].site.place }
  }

  if origin == was.base { agenda.base } else { origin }
}

// Whether they can still be at `place`, which is now `moved`, by `minute`. The itinerary sees to
// that after a repair that's open, since it may yet end at any time.
fn can_get_to(before: World, place: Id, after: World, moved: Id, minute: Int) -> Bool {
  before.outset.is_bound
    or after.comes_from_open_repair()
    or after.soonest_at(moved) <= max(minute, before.soonest_at(place))
}

fn World.callout(self) -> read Callout { @diary.agenda.callouts[@outset.at] }

fn World.journey(self, from: Id, to: Id) -> Int {
  itinerary.journey(@ahead.travel, @diary.agenda.base, from, to)
}

// A trip that was to begin on the road to a visit which has since been stopped may need them to
// stay where their last work was.
fn World.origin(self) -> Id? {
  Plan { origin, trip, via, .. } = @callout().plan
  if origin is not none or @outset.stint.visit is not none { return origin }
  (place, _) = @last_work()
  has_to_stay = @arrival(:from(place, 0), via) <= trip.arrives < @arrival(@start(), via)
  if has_to_stay { place } else { none }
}

// The places that the trip passes through. If none was saved, that may be an end of the road that
// it begins on, or their base.
fn World.way_round(self, start: Start) -> List<Id> {
  Plan { trip, via, .. } = @callout().plan
  if not via.is_empty() { return via }
  if start is :road(stint, _) {
    end = stint.whereabouts.way_out_to(@ahead.travel, @callout().site.place)
    if not end.is_empty() { return end }
  }

  if trip.arrives < @arrival(start, []) { [@diary.agenda.base] } else { [] }
}

// Only the work that leads up to the trip, without any visit that it's too late to leave home for.
fn World.leading_up(self) -> Agenda {
  agenda = @diary.agenda
  stops = agenda.stops.filter(stop => {
    soonest = @ahead.now + @journey(agenda.base, stop.site.place)
    @outset.visits.has(stop.visit) and not (@outset.is_home and soonest > stop.span.until)
  })

  callouts = copy agenda.callouts[..if @outset.has_repairs { @outset.at } else { 0 }]
  Agenda { ..agenda, stops, callouts }
}

// Where they are when they're to start, if they go home after that work or on `to` a visit. If a
// repair holds them then, they go straight on, and the trip from their base is in case it ends
// early.
fn World.start(self, to: Stop? = none) -> Start {
  var agenda = @leading_up()
  if to is some(stop) { agenda.stops.push(stop) }
  stint = Diary(@ahead.travel, agenda, @ahead.now).route.at(@outset.leaves)
  match stint.whereabouts {
    :road(_, end, _) => :road(stint, end)
    :free(place) => :from(place, 0)
    :working(site, _) if stint.visit is not none => :from(site.place, 0)
    :working(_, _) | :committed => :from(@diary.agenda.base, 0)
  }
}

// Where their last work before the trip is, and when they can leave it.
fn World.last_work(self) -> (Id, Int) {
  Agenda { base, stops, callouts, .. } = @leading_up()
  (place, free_at) = itinerary.end_of_work(@ahead.travel, base, stops, callouts, @ahead.now)
  (place, max(free_at, @outset.since))
}

fn World.soonest_at(self, to: Id) -> Int {
  (place, free_at) = @last_work()
  free_at + @journey(place, to)
}

fn World.comes_from_open_repair(self) -> Bool {
  at = @outset.at
  at > 0
    and @diary.agenda.callouts[at - 1].closed is none
    and @diary.route.repairs[at - 1].ends >= @last_work().1
}

// When they get to the callout, directly or through the places in `via`.
fn World.arrival(self, start: Start, via: [Id]) -> Int {
  to = @callout().site.place
  direct = @first_leg(start, to)
  var place = via.first() else return direct
  var minute = @first_leg(start, place)
  for next in via[1..] + [to] {
    minute += @journey(place, next)
    place = next
  }

  min(direct, minute)
}

fn World.first_leg(self, start: Start, to: Id) -> Int {
  (callout, leaves) = (@callout(), @outset.leaves)
  match start {
    :from(place, packing) =>
      leaves + packing + (@ahead.travel.between(place, to) else @journey(place, to))
    :road(stint, end) => {
      there = Callout { ..callout, site: Site { ..callout.site, place: to } }
      diversion.off_the_road(@ahead, @diary, there, stint, end, leaves).arrives
    }
  }
}
