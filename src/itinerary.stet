// Where an engineer will be at each minute, given their work.
import ./roster { Id }
import ./spans { Span, minutes_per_day }
import ./travel { Travel, longest_leg }

pub data Site { factory: Id, place: Id }

pub type PackUp = Int where 0 <= it <= minutes_per_day

// Time on site for a visit. One that can't be abandoned has no `pack_up`.
pub data Stop { visit: Text, site: Site, span: Span, pack_up: PackUp? }

pub type Whereabouts =
  | free(place: Id)
  | road(from: Id, to: Id, minutes: Int)
  | working(site: Site, pack_up: PackUp?)

// `visit` is the one that they're at, or on the way to.
pub data Stint { span: Span, whereabouts: Whereabouts, visit: Text? }

// A visit whose engineer can't be there before `arrives`, which is after it starts.
pub data Lateness { visit: Text, arrives: Int }

// The stints follow one another, with no gap or overlap.
pub data Itinerary { stints: List<Stint> = [], late: List<Lateness> = [] }

pub fn Itinerary.at(self, minute: Int) -> Stint {
  @stints.first_where(stint => stint.span.has(minute)) else panic("the stints cover all time")
}

// Returns the span from the first to the last minute at which the two have different whereabouts.
pub fn Itinerary.difference(self, other: Itinerary) -> Span? {
  var found: Span? = none, mine = 0, theirs = 0
  while mine < @stints.size and theirs < other.stints.size {
    (a, b) = (@stints[mine].span, other.stints[theirs].span)
    if @stints[mine].whereabouts != other.stints[theirs].whereabouts {
      both = a.within(b)
      found = Span { from: found?.from else both.from, until: both.until }
    }

    if a.until <= b.until { mine += 1 }
    if b.until <= a.until { theirs += 1 }
  }

  found
}

// How long a journey holds an engineer up, directly or by way of their base.
pub fn journey(travel: Travel, base: Str, from: Str, to: Str) -> Int {
  by_base = base_leg(travel, base, from) + base_leg(travel, base, to)
  if travel.between(from, to) is some(direct) { min(direct, by_base) } else { by_base }
}

// A base may have moved since the work was booked. Until the new time is given, assume the worst.
fn base_leg(travel: Travel, base: Str, place: Str) -> Int {
  travel.between(base, place) else longest_leg
}

pub fn plan(travel: Travel, base: Id, stops: [Stop]) -> Itinerary {
  var walk = Walk { base, place: base }
  for stop in stops.sorted_by(stop => (stop.span.from, stop.span.until)) {
    walk.attend(travel, stop)
  }

  walk.go_home(travel, until: Int.max_value())
  walk.itinerary
}

// An itinerary that has been written up to the minute `written`. The engineer's latest work was at
// `place`, and they can leave at `free_at`.
type Walk {
  base: Id,
  place: Id,
  free_at: Int = 0,
  written: Int = 0,
  itinerary: Itinerary = Itinerary {},
}

fn Walk.spend(edit self, until: Int, take whereabouts: Whereabouts, take visit: Text? = none) {
  if until <= @written { return }
  @itinerary.stints.push(Stint { span: Span { from: @written, until }, whereabouts, visit })
  @written = until
}

// An engineer is still free at the very minute when they leave, and already at the one when they
// arrive, since nothing is unpacked. That's the reason for each `+ 1` here and below.
fn Walk.go_home(edit self, travel: Travel, until: Int) {
  minutes = base_leg(travel, @base, @place)
  @spend(@free_at + 1, :free(@place))
  @spend(@free_at + minutes, :road(@place, @base, minutes))
  @spend(until, :free(@base))
  @place = @base
}

// They go home between visits if there's time, and otherwise straight on. If they're late, they
// attend what's left of the visit.
fn Walk.attend(edit self, travel: Travel, stop: Stop) {
  Stop { visit, site, span, pack_up } = stop
  var minutes = journey(travel, @base, @place, site.place)
  arrives = max(span.from, @free_at + minutes)
  if arrives > span.from {
    @itinerary.late.push(Lateness { visit, arrives })
    if arrives >= span.until { return }
  }

  from_base = base_leg(travel, @base, site.place)
  if @free_at + base_leg(travel, @base, @place) + from_base <= arrives {
    @go_home(travel, until: arrives - from_base + 1)
    minutes = from_base
  }

  @spend(@free_at + 1, :free(@place))
  @spend(arrives, :road(@place, site.place, minutes), visit)
  @spend(arrives + 1, :free(site.place), visit)
  @spend(span.until, :working(site, pack_up), visit)
  @place = site.place
  @free_at = span.until
}
