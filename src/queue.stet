// An engineer's queue of callouts, and how each stands to the one before it. `callouts` are in
// their turns, `repairs` has their present times in the same order, and `at` is a position in both.
//
// - A callout *follows* the repair before it if its plan says so. They then leave for it whenever
//   that repair ends, early or late. Any other callout has a trip of its own, with its own start.
// - One with its own trip is *overrun* while that repair is expected to last past that start. They
//   go on from the repair then too, but not if it ends early after all.
// - They *go straight on* to a callout in either case, or if they happen to be free just in time.
import ./itinerary { Site, Stop }
import ./reach { Trip }
import ./roster { Id }

// How an engineer is to get to a callout. It's the part that changes with the queue, and it's
// stored just as it is here.
pub data Plan {
  trip: Trip,  // as it was expected at the minute `sent`
  sent: Int,
  turn: Int,            // rises along their queue
  origin: Id?,          // where the trip begins, unless that's on a road
  during: Text?,        // a visit that they were working on when called
  breaks_off: Bool,     // whether they abandon that visit for this callout
  follows: Text?,       // an emergency that they'll come straight from
  counts_from: Int,     // the first minute at which being in the factory can answer it
  agreed: Int? = none,  // a minute that counts as on duty for it, whatever their hours are now
  via: List<Id> = [],   // places that the trip passes through
}

// A breakdown that an engineer has been sent to.
pub data Callout {
  emergency: Text,
  site: Site,
  repair: Int,
  plan: Plan,
  closed: Int? = none,
  is_named: Bool = false,  // whether a coordinator chose them, so that their hours don't count
}

// An engineer stops work at `leaves`, and has packed up by `sets_off`.
pub data Way { origin: Id?, leaves: Int, sets_off: Int, arrives: Int }

// A callout's times as they now stand, which may differ from those that were expected. It holds the
// engineer until `ends`, which is before they arrive if it's closed while they're on a known road.
pub data Repair { emergency: Text, way: Way, ends: Int }

// When they can leave its factory, which is after `ends` if they have the trip to finish.
pub fn Repair.can_go_on(self) -> Int { max(@ends, @way.arrives) }

// The way from `place`, for an engineer whom only the visit that's underway keeps after `free_at`.
pub fn Callout.way_from(self, place: Id?, free_at: Int, underway: Stop?, driving: Int) -> Way {
  var leaves = free_at, packing = 0
  if underway is some(stop) and stop.site != @site {
    if @plan.breaks_off {
      packing = stop.pack_up else panic("only a visit that can be abandoned is broken off")
    } else {
      leaves = max(free_at, stop.span.until)
    }
  }

  Way { origin: place, leaves, sets_off: leaves + packing, arrives: leaves + packing + driving }
}

pub fn follows_repair(callouts: [Callout], at: Size) -> Bool {
  at > 0 and callouts[at].plan.follows == callouts[at - 1].emergency
}

// What a new callout behind `repairs` is to follow: the last, if this trip comes straight from it.
pub fn repair_to_follow(repairs: [Repair], trip: Trip) -> Text? {
  last = try repairs.last()
  if last.ends >= max(last.way.arrives, trip.leaves) { last.emergency } else { none }
}

// Takes where the repair before it is, and when that ends. They needn't leave a factory to come
// back to it, so there it's enough that the repair lasts until they were to leave.
pub fn Callout.is_overrun(self, previous: Site?, ends: Int) -> Bool {
  ends > @plan.trip.leaves or (ends == @plan.trip.leaves and previous == @site)
}

// Has each open callout that's overrun follow the repair before it, and returns those that change.
// A new callout behind counts on their going straight on, even if that repair now ends early.
pub fn follow_overruns(edit callouts: List<Callout>, repairs: [Repair]) -> List<Callout> {
  var changed = List<Callout>()
  for at in 1..callouts.size {
    if callouts[at].closed is not none or follows_repair(callouts, at) { continue }
    if callouts[at].is_overrun(callouts[at - 1].site, repairs[at - 1].ends) {
      callouts[at].plan.follows = callouts[at - 1].emergency
      changed.push(callouts[at])
    }
  }

  changed
}

pub fn goes_straight_on(callouts: [Callout], repairs: [Repair], at: Size) -> Bool {
  previous = repairs[..at].last() else return false
  follows_repair(callouts, at)
    or previous.can_go_on() >= min(callouts[at].plan.trip.leaves, repairs[at].way.leaves)
}

// The position of the callout that brings them to this one's factory.
pub fn first_in_factory(callouts: [Callout], repairs: [Repair], at: Size) -> Size {
  var first = at
  while first > 0
      and callouts[first - 1].site == callouts[at].site
      and repairs[first - 1].can_go_on() == repairs[first].way.arrives {
    first -= 1
  }

  first
}

// Where a new callout goes. A trip that begins before the end of the queue is to a factory where
// they're working. That breakdown is repaired after any others there, but before they leave.
pub fn position_for(callouts: [Callout], repairs: [Repair], site: Site, trip: Trip) -> Size {
  var at = repairs.count(repair => repair.way.leaves <= trip.leaves)
  while callouts.get(at)?.site == site and repairs[..at].last()?.ends == repairs[at].way.arrives {
    at += 1
  }

  at
}
