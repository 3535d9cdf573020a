// Where an engineer will be at each minute, given their work.
import ./queue { Callout, Plan, Repair, Way }
import ./roster { Id }
import ./spans { Span, minutes_per_day }
import ./travel { Travel, longest_leg }

pub data Site { factory: Id, place: Id }

pub type PackUp = Int where 0 <= it <= minutes_per_day

// Time on site for a visit. One that can't be abandoned has no `pack_up`.
pub data Stop { visit: Text, site: Site, span: Span, pack_up: PackUp? }

// The way from a visit that they began only after they were sent. They pack up at `minute`, unless
// it can't be abandoned or it's as quick to finish.
pub fn Stop.way_out(self, minute: Int, driving: Int) -> Way {
  claim result.arrives == result.sets_off + driving and result.leaves >= minute
  claim result.leaves >= @span.until
    or (@pack_up is some(packing) and result.sets_off == result.leaves + packing)

  var leaves = max(minute, @span.until), sets_off = leaves
  if @pack_up is some(packing) and minute + packing < @span.until {
    (leaves, sets_off) = (minute, minute + packing)
  }

  Way { origin: @site.place, leaves, sets_off, arrives: sets_off + driving }
}

// Someone who is `committed` has stopped work to get to a breakdown, and can't be sent to another
// first. Nor can someone who is `working` with no `pack_up`, unless it's in the same factory.
pub type Whereabouts =
  | free(place: Id)
  | road(from: Id, to: Id, minutes: Size)
  | working(site: Site, pack_up: PackUp?)
  | committed

pub fn Whereabouts.place(self) -> Id? {
  match self {
    :free(place) => place
    :working(site, _) => site.place
    :road(_, _, _) | :committed => none
  }
}

// The end of their road that they'd go by to reach `place`, if it has a travel time.
pub fn Whereabouts.way_out_to(self, travel: Travel, place: Str) -> List<Id> {
  :road(from, to, _) = self else return []
  known = [from, to].filter(end => end != place and travel.between(end, place) is not none)
  [known.min_by(end => travel.between(end, place) else panic("it's known")) else return []]
}

// `visit` is the one that they're at, or on the way to.
pub data Stint { span: Span, whereabouts: Whereabouts, visit: Text? }

// A visit whose engineer can't be there before `arrives`, which is after it starts.
pub data Lateness { visit: Text, arrives: Int }

// `taken_up` has the visits that they go on to after a repair while another callout waits, each
// from then until they've left it.
pub data Itinerary {
  stints: List<Stint> = [],
  late: List<Lateness> = [],
  repairs: List<Repair> = [],
  taken_up: Map<Text, Span> = Map(),
}

pub spec fn are_in_order(stints: [Stint]) -> Bool {
  (every stint in stints { stint.span.from < stint.span.until }) and every i, later in stints {
    every j in 0..i { stints[j].span.until <= later.span.from }
  }
}

// The stints follow one another from minute 0 to `end`, with no gap or overlap.
spec fn run_until(stints: [Stint], end: Int) -> Bool {
  are_in_order(stints)
    and end == start_of(stints, stints.size)
    and every i, stint in stints { stint.span.from == start_of(stints, i) }
}

spec fn start_of(stints: [Stint], position: Int) -> Int {
  if 0 < position <= stints.size { stints[position - 1].span.until } else { 0 }
}

pub spec fn Itinerary.covers_all_time(self) -> Bool { run_until(@stints, Int.max_value()) }

pub spec fn Itinerary.whereabouts_at(self, minute: Int) -> Whereabouts? {
  @stints.first_where(stint => stint.span.has(minute))?.whereabouts
}

pub fn Itinerary.at(self, minute: Int) -> Stint {
  @stints.first_where(stint => stint.span.has(minute)) else panic("the stints cover all time")
}

pub fn Itinerary.is_driving(self, minute: Int) -> Bool { @at(minute).whereabouts is :road(_, _, _) }

// A visit no longer counts as late once its engineer has got there.
pub fn Itinerary.is_late_for(self, visit: Str, now: Int) -> Bool {
  @late.any(late => late.visit == visit and late.arrives > now)
}

// Returns the span from the first to the last minute at which the two have different whereabouts.
pub fn Itinerary.difference(self, other: Itinerary) -> Span? {
  proved require @covers_all_time() and other.covers_all_time()
  claim every minute: Int {
    @whereabouts_at(minute) == other.whereabouts_at(minute)
      or (result is some(span) and span.has(minute))
  }

  var found: Span? = none, mine = 0, theirs = 0
  while mine < @stints.size and theirs < other.stints.size {
    invariant if mine < @stints.size { start_of(other.stints, theirs) < @stints[mine].span.until }
    invariant if theirs < other.stints.size {
      start_of(@stints, mine) < other.stints[theirs].span.until
    }

    invariant if found is some(span) {
      span.from <= span.until <= max(start_of(@stints, mine), start_of(other.stints, theirs))
    }

    invariant every minute: Int {
      if minute < max(start_of(@stints, mine), start_of(other.stints, theirs)) {
        @whereabouts_at(minute) == other.whereabouts_at(minute)
          or (found is some(span) and span.has(minute))
      }
    }

    (a, b) = (@stints[mine].span, other.stints[theirs].span)

    if @stints[mine].whereabouts != other.stints[theirs].whereabouts {
      both = a.within(b)
      found = Span { from: found?.from else both.from, until: both.until }
    }

    if a.until <= b.until { mine += 1 }
    if b.until <= a.until { theirs += 1 }
  }

  found
}

// How long a journey holds an engineer up, directly or by way of their base.
pub fn journey(travel: Travel, base: Str, from: Str, to: Str) -> Int {
  by_base = base_leg(travel, base, from) + base_leg(travel, base, to)
  if travel.between(from, to) is some(direct) { min(direct, by_base) } else { by_base }
}

pub fn can_follow(travel: Travel, base: Str, first: Stop, next: Stop) -> Bool {
  first.span.until + journey(travel, base, first.site.place, next.site.place) <= next.span.from
}

pub fn has_time_at_base(travel: Travel, base: Str, first: Stop, next: Stop) -> Bool {
  home_at = first.span.until + base_leg(travel, base, first.site.place)
  home_at <= next.span.from - base_leg(travel, base, next.site.place)
}

// A base may have moved since the work was booked. Until the new time is given, assume the worst.
pub fn base_leg(travel: Travel, base: Str, place: Str) -> Int {
  travel.between(base, place) else longest_leg
}

// Callouts are in their turns, and come before any visit that they weren't to wait for. They were
// all made by `now`, so the result is right from then on, but it's no record of the past.
pub fn plan(
  travel: Travel,
  base: Id,
  stops: [Stop],
  callouts: [Callout] = [],
  now: Int = 0,
) -> Itinerary {
  claim result.covers_all_time()

  var walk = through_work(travel, base, stops, callouts, now)
  walk.go_home(travel, until: Int.max_value())
  walk.itinerary
}

// Where the last of this work is, and when they can leave it.
pub fn end_of_work(
  travel: Travel,
  base: Id,
  stops: [Stop],
  callouts: [Callout],
  now: Int,
) -> (Id, Int) {
  walk = through_work(travel, base, stops, callouts, now)
  (walk.place, walk.free_at)
}

fn through_work(travel: Travel, base: Id, stops: [Stop], callouts: [Callout], now: Int) -> Walk {
  var walk = Walk { base, place: base }
  in_order = stops.sorted_by(stop => (stop.span.from, stop.span.until))
  walk.answer(travel, in_order, callouts, now)
  for stop in in_order {
    if not walk.finished.has(stop.visit) { walk.attend(travel, walk.left_of(stop)) }
  }

  walk
}

// An itinerary that has been written up to the minute `written`. The engineer's latest work was at
// `place`, and they can leave at `free_at`.
type Walk {
  base: Id,
  place: Id,
  free_at: Int = 0,
  written: Int = 0,
  released: Int = 0,            // when their latest callout lets them go
  underway: Stop? = none,       // the visit that a callout found them at, up to when they set off
  called_to: Site? = none,      // where their latest work is, if it's a callout
  resumed: Stop? = none,        // a visit there that they took up while a callout was waiting
  finished: Set<Text> = Set(),  // the visits that are over before they leave for a callout
  itinerary: Itinerary = Itinerary {},
}
  claim run_until(@itinerary.stints, @written)

fn Walk.spend(edit self, until: Int, take whereabouts: Whereabouts, take visit: Text? = none) {
  if until <= @written { return }
  @itinerary.stints.push(Stint { span: Span { from: @written, until }, whereabouts, visit })
  @written = until
}

fn Walk.left_of(self, stop: Stop) -> Stop {
  if @underway is some(cut) and cut.visit == stop.visit { cut } else { stop }
}

// A repair that's still open when it was expected to end is taken to need this much longer.
const overrun_minutes = 60

// Callouts are answered in turn, so one that runs over or ends early moves the next.
fn Walk.answer(edit self, travel: Travel, stops: [Stop], callouts: [Callout], now: Int) {
  for at, callout in callouts {
    Callout { emergency, site, repair, closed, .. } = callout
    if callout.plan.during is some(visit) { @note_underway(stops, visit) }

    way = @way_to(travel, stops, callout, queue.follows_repair(callouts, at))

    // They may still be driving to one that's closed.
    @spend(min(@free_at, way.leaves), :committed)
    for stop in @visits_before(travel, stops, way, site) { @finish_visit(travel, stop) }
    @work_on(travel, stops, way, site)
    if edit @underway is some(stop) and stop.site != site {
      stop.span.until = min(stop.span.until, way.sets_off)
    }

    if @resumed?.site != site { @leave_resumed(way.leaves) }
    @called_to = site
    @place = site.place
    @free_at = match closed {
      some(minute) => max(minute, way.arrives)
      none if way.arrives + repair > now => way.arrives + repair
      none => now + overrun_minutes
    }

    // Closing it frees them on the way, but only if it's known which road they're on.
    @released = if closed is some(minute) and way.origin is not none { minute } else { @free_at }
    ends = max(@released, way.sets_off)

    @spend_on_callout(min(way.arrives, ends), :committed)
    @spend_on_callout(ends, :working(site, none))
    @itinerary.repairs.push(Repair { emergency, way, ends })
  }

  // If the last was closed before they got there, they finish the trip, but can be sent elsewhere.
  way = @itinerary.repairs.last()?.way else return
  if way.origin is some(origin) and way.sets_off < way.arrives {
    @spend(way.arrives, :road(origin, @place, way.arrives - way.sets_off))
  }
}

// A callout that was put ahead of an older one may have found them at a later visit.
fn Walk.note_underway(edit self, stops: [Stop], visit: Str) {
  found = stops.first_where(stop => stop.visit == visit)
  if @underway is some(latest) and found is some(stop) and stop.span.from <= latest.span.from {
    return
  }

  @underway = found
}

// Returns the visits that they could finish, and still go on this way to a callout.
fn Walk.visits_before(self, travel: Travel, stops: [Stop], way: Way, to: Site) -> List<Stop> {
  var visits = List<Stop>()
  for booked in reverse stops {
    if booked.span.until <= @free_at { continue }
    stop = @left_of(booked)
    (place, until) = (stop.site.place, stop.span.until)
    if until > way.leaves { continue }
    if (visits.last() is some(next) and can_follow(travel, @base, stop, next))
        or @can_take(travel, stops, way, to, place, until) {
      visits.push(stop)
    }
  }

  visits.reversed()
}

// Whether someone who is free to leave `place` at `minute` has time to go on this way.
fn Walk.can_take(
  self,
  travel: Travel,
  stops: [Stop],
  way: Way,
  to: Site,
  place: Str,
  minute: Int,
) -> Bool {
  if way.origin is some(origin) {
    return minute + journey(travel, @base, place, origin) <= way.leaves
  }

  // The way begins on a road, which may be one to a visit.
  minute + journey(travel, @base, place, to.place) <= way.arrives or stops.any(stop => {
    via = stop.site.place
    minute + journey(travel, @base, place, via) + journey(travel, @base, via, to.place)
      <= way.arrives
  })
}

fn Walk.finish_visit(edit self, travel: Travel, stop: Stop) {
  arrives = @arrival_for(travel, stop)
  if arrives >= stop.span.until { return }
  @note_arrival(stop, arrives)
  if @underway?.visit != stop.visit { @spend(arrives, :committed) }
  @spend(stop.span.until, :working(stop.site, none), stop.visit)
  @finished.add(stop.visit)
  @leave(stop)
}

// Until they stop for the next callout, they carry on with a visit in the factory where they are.
// They can't be sent anywhere else from it, since that callout comes first.
fn Walk.work_on(edit self, travel: Travel, stops: [Stop], way: Way, to: Site) {
  until = way.leaves
  if @underway is some(stop) {
    @spend(min(until, stop.span.until), :working(stop.site, none), stop.visit)
  }

  for stop in stops {
    if not @is_resumed(stop) or @underway?.visit == stop.visit { continue }
    if min(until, stop.span.until) <= @free_at { continue }

    // They don't take up a visit that they couldn't get away from in time.
    out = stop.way_out(until, journey(travel, @base, @place, to.place))
    if stop.site != to and out.arrives > way.arrives { continue }
    @resumed = stop
    _ = @itinerary.taken_up.get_or_insert(stop.visit, Span { ..stop.span, from: @free_at })
    @spend(min(until, stop.span.until), :working(stop.site, none))
  }
}

// They stop work at `minute`, and then pack up or finish.
fn Walk.leave_resumed(edit self, minute: Int) {
  stop = @resumed.take() else return
  edit span = @itinerary.taken_up.get(stop.visit) else panic("it's noted when it's resumed")
  span.until = min(span.until, stop.way_out(minute, 0).sets_off)
}

// After a callout within the same factory, they go straight back to the visit, and are never free.
fn Walk.is_resumed(self, stop: Stop) -> Bool {
  @called_to == stop.site and stop.span.from < @free_at
}

// They go as was expected, unless the callout `follows` the last repair, or that has kept them too
// long.
fn Walk.way_to(self, travel: Travel, stops: [Stop], callout: Callout, follows: Bool) -> Way {
  site = callout.site
  Plan { trip, origin, .. } = callout.plan
  expected = Way { ..callout.way_from(origin, trip.leaves, @underway, 0), arrives: trip.arrives }
  previous = @itinerary.repairs.last() else return expected
  driving = journey(travel, @base, @place, site.place)
  straight = match @resumed {
    some(stop)
      if stop.site != site and stop.span.until > @free_at and @underway?.visit != stop.visit =>
        stop.way_out(@free_at, driving)
    _ => callout.way_from(@place, @free_at, @underway, driving)
  }

  if follows or callout.is_overrun(@called_to, @released) { return straight }
  if previous.ends <= callout.plan.sent { return expected }

  // They were to go somewhere else first, such as home for the night.
  has_time = @can_take(travel, stops, expected, site, @place, @free_at)
    or @visits_before(travel, stops, expected, site)
      .any(stop => @arrival_for(travel, stop) < stop.span.until)

  if has_time {
    expected
  } else {
    Way { ..straight, arrives: max(straight.arrives, trip.arrives) }
  }
}

fn Walk.spend_on_callout(edit self, until: Int, whereabouts: Whereabouts) {
  if @underway is some(stop) { @spend(min(until, stop.span.until), whereabouts, stop.visit) }
  @spend(until, whereabouts)
}

// An engineer is still free at the very minute when they leave, and already at the one when they
// arrive, since nothing is unpacked. That's the reason for each `+ 1` here and below.
fn Walk.go_home(edit self, travel: Travel, until: Int) {
  minutes = base_leg(travel, @base, @place)
  @spend(@free_at + 1, :free(@place))
  @spend(@free_at + minutes, :road(@place, @base, minutes))
  @spend(until, :free(@base))
  @place = @base
}

// If they're late, they attend what's left of the visit.
fn Walk.attend(edit self, travel: Travel, stop: Stop) {
  Stop { visit, site, span, pack_up } = stop
  arrives = @arrival_for(travel, stop)
  @note_arrival(stop, arrives)
  if arrives > span.from and arrives >= span.until { return }

  if not @is_resumed(stop) { @go_to(travel, stop, arrives) }
  @spend(span.until, :working(site, pack_up), visit)
  @leave(stop)
}

fn Walk.arrival_for(self, travel: Travel, stop: Stop) -> Int {
  max(stop.span.from, @free_at + journey(travel, @base, @place, stop.site.place))
}

fn Walk.note_arrival(edit self, stop: Stop, arrives: Int) {
  if arrives > stop.span.from and @underway?.visit != stop.visit {
    @itinerary.late.push(Lateness { visit: stop.visit, arrives })
  }
}

fn Walk.leave(edit self, stop: Stop) {
  @place = stop.site.place
  @free_at = stop.span.until
  @called_to = none
}

// They go home first if there's time, and otherwise straight on.
fn Walk.go_to(edit self, travel: Travel, stop: Stop, arrives: Int) {
  place = stop.site.place
  leaves_base = arrives - base_leg(travel, @base, place)
  if @free_at + base_leg(travel, @base, @place) <= leaves_base {
    @go_home(travel, until: leaves_base + 1)
  }

  @spend(@free_at + 1, :free(@place))
  @spend(arrives, :road(@place, place, journey(travel, @base, @place, place)), stop.visit)
  @spend(arrives + 1, :free(place), stop.visit)
}
