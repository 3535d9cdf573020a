// Where an engineer will be at each minute, given their work.
import ./reach { Trip }
import ./roster { Id }
import ./spans { Span, minutes_per_day }
import ./travel { Travel, longest_leg }

pub data Site { factory: Id, place: Id }

pub type PackUp = Int where 0 <= it <= minutes_per_day

// Time on site for a visit. One that can't be abandoned has no `pack_up`.
pub data Stop { visit: Text, site: Site, span: Span, pack_up: PackUp? }

// A breakdown that an engineer has been sent to.
pub data Callout {
  emergency: Text,
  site: Site,
  trip: Trip,
  repair: Int,
  closed: Int? = none,
  turn: Int = 0,          // rises along their queue
  during: Text? = none,   // a visit that they were working on when called, and didn't abandon
  follows: Text? = none,  // an emergency that they'll come straight from
}

// A callout's times as they now stand, which may differ from those that were expected.
pub data Repair { emergency: Text, leaves: Int, ends: Int }

// Someone who is `committed` has a breakdown to get to, and can't be sent to another first.
pub type Whereabouts =
  | free(place: Id)
  | road(from: Id, to: Id, minutes: Int)
  | working(site: Site, pack_up: PackUp?)
  | committed

// `visit` is the one that they're at, or on the way to.
pub data Stint { span: Span, whereabouts: Whereabouts, visit: Text? }

// A visit whose engineer can't be there before `arrives`, which is after it starts.
pub data Lateness { visit: Text, arrives: Int }

// The stints follow one another, with no gap or overlap.
pub data Itinerary {
  stints: List<Stint> = [],
  late: List<Lateness> = [],
  repairs: List<Repair> = [],
}

pub fn Itinerary.at(self, minute: Int) -> Stint {
  @stints.first_where(stint => stint.span.has(minute)) else panic("the stints cover all time")
}

// A visit no longer counts as late once its engineer has got there.
pub fn Itinerary.is_late_for(self, visit: Str, now: Int) -> Bool {
  @late.any(late => late.visit == visit and late.arrives > now)
}

// Returns the span from the first to the last minute at which the two have different whereabouts.
pub fn Itinerary.difference(self, other: Itinerary) -> Span? {
  var found: Span? = none, mine = 0, theirs = 0
  while mine < @stints.size and theirs < other.stints.size {
    (a, b) = (@stints[mine].span, other.stints[theirs].span)
    if @stints[mine].whereabouts != other.stints[theirs].whereabouts {
      both = a.within(b)
      found = Span { from: found?.from else both.from, until: both.until }
    }

    if a.until <= b.until { mine += 1 }
    if b.until <= a.until { theirs += 1 }
  }

  found
}

// How long a journey holds an engineer up, directly or by way of their base.
pub fn journey(travel: Travel, base: Str, from: Str, to: Str) -> Int {
  by_base = base_leg(travel, base, from) + base_leg(travel, base, to)
  if travel.between(from, to) is some(direct) { min(direct, by_base) } else { by_base }
}

pub fn has_time_at_base(travel: Travel, base: Str, first: Stop, next: Stop) -> Bool {
  home_at = first.span.until + base_leg(travel, base, first.site.place)
  home_at <= next.span.from - base_leg(travel, base, next.site.place)
}

// A base may have moved since the work was booked. Until the new time is given, assume the worst.
pub fn base_leg(travel: Travel, base: Str, place: Str) -> Int {
  travel.between(base, place) else longest_leg
}

// Callouts are in their turns, and come before any visit. They were all made by `now`, so the
// result is right from then on, but it's no record of the past.
pub fn plan(
  travel: Travel,
  base: Id,
  stops: [Stop],
  callouts: [Callout] = [],
  now: Int = 0,
) -> Itinerary {
  var walk = Walk { base, place: base }
  walk.underway = stops.first_where(stop => {
    stop.span.until > now and callouts.any(callout => callout.during == stop.visit)
  })

  walk.answer(travel, callouts, now)
  for stop in stops.sorted_by(stop => (stop.span.from, stop.span.until)) {
    walk.attend(travel, stop)
  }

  walk.go_home(travel, until: Int.max_value())
  walk.itinerary
}

// An itinerary that has been written up to the minute `written`. The engineer's latest work was at
// `place`, and they can leave at `free_at`.
type Walk {
  base: Id,
  place: Id,
  free_at: Int = 0,
  written: Int = 0,
  underway: Stop? = none,   // the visit that a callout found them at
  called_to: Site? = none,  // where their latest work is, if it's a callout
  itinerary: Itinerary = Itinerary {},
}

fn Walk.spend(edit self, until: Int, take whereabouts: Whereabouts, take visit: Text? = none) {
  if until <= @written { return }
  @itinerary.stints.push(Stint { span: Span { from: @written, until }, whereabouts, visit })
  @written = until
}

// A repair that's still open when it was expected to end is taken to need this much longer.
const overrun_minutes = 60

// Callouts are answered in turn, so one that runs over or ends early moves the next.
fn Walk.answer(edit self, travel: Travel, callouts: [Callout], now: Int) {
  var on_site_from = 0
  for callout in callouts {
    Callout { emergency, site, repair, closed, .. } = callout
    is_queued = @itinerary.repairs.last() is some(previous)
      and (previous.ends > callout.trip.leaves or callout.follows == previous.emergency)
    trip = if is_queued {
      Trip { leaves: @free_at, arrives: @free_at + journey(travel, @base, @place, site.place) }
    } else {
      callout.trip
    }

    if not (is_queued and @called_to == site) { on_site_from = trip.arrives }
    @called_to = site
    @place = site.place
    @free_at = match closed {
      some(minute) => max(minute, trip.arrives)
      none if trip.arrives + repair > now => trip.arrives + repair
      none => now + overrun_minutes
    }

    @itinerary.repairs.push(Repair { emergency, leaves: trip.leaves, ends: @free_at })
  }

  last = @called_to else return
  @spend_on_callout(on_site_from, :committed)
  @spend_on_callout(@free_at, :working(last, none))
}

fn Walk.spend_on_callout(edit self, until: Int, whereabouts: Whereabouts) {
  if @underway is some(stop) { @spend(min(until, stop.span.until), whereabouts, stop.visit) }
  @spend(until, whereabouts)
}

// An engineer is still free at the very minute when they leave, and already at the one when they
// arrive, since nothing is unpacked. That's the reason for each `+ 1` here and below.
fn Walk.go_home(edit self, travel: Travel, until: Int) {
  minutes = base_leg(travel, @base, @place)
  @spend(@free_at + 1, :free(@place))
  @spend(@free_at + minutes, :road(@place, @base, minutes))
  @spend(until, :free(@base))
  @place = @base
}

// If they're late, they attend what's left of the visit.
fn Walk.attend(edit self, travel: Travel, stop: Stop) {
  Stop { visit, site, span, pack_up } = stop
  arrives = max(span.from, @free_at + journey(travel, @base, @place, site.place))
  if arrives > span.from {
    if @underway?.visit != visit { @itinerary.late.push(Lateness { visit, arrives }) }
    if arrives >= span.until { return }
  }

  // After a callout within the same factory, they go straight back to the visit, and are never
  // free.
  is_resumed = @called_to == site and span.from < @free_at
  if not is_resumed { @go_to(travel, stop, arrives) }
  @spend(span.until, :working(site, pack_up), visit)
  @place = site.place
  @free_at = span.until
  @called_to = none
}

// They go home first if there's time, and otherwise straight on.
fn Walk.go_to(edit self, travel: Travel, stop: Stop, arrives: Int) {
  place = stop.site.place
  leaves_base = arrives - base_leg(travel, @base, place)
  if @free_at + base_leg(travel, @base, @place) <= leaves_base {
    @go_home(travel, until: leaves_base + 1)
  }

  @spend(@free_at + 1, :free(@place))
  @spend(arrives, :road(@place, place, journey(travel, @base, @place, place)), stop.visit)
  @spend(arrives + 1, :free(place), stop.visit)
}
