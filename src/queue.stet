// An engineer's queue of callouts.
import ./itinerary { Site, Stop, Way }
import ./reach { Trip }
import ./roster { Id }

// How an engineer is to get to a callout. It's the part that changes with the queue, and it's
// stored just as it is here.
pub data Plan {
  trip: Trip,  // as it was expected at the minute `sent`
  sent: Int,
  turn: Int,            // rises along their queue
  origin: Id?,          // where the trip begins, unless that's on a road
  during: Text?,        // a visit that they were working on when called
  breaks_off: Bool,     // whether they abandon that visit for this callout
  follows: Text?,       // an emergency that they'll come straight from
  counts_from: Int,     // the first minute at which being in the factory can answer it
  agreed: Int? = none,  // a minute that counts as on duty for it, whatever their hours are now
  via: List<Id> = [],   // places that the trip passes through
}

// A breakdown that an engineer has been sent to.
pub data Callout {
  emergency: Text,
  site: Site,
  repair: Int,
  plan: Plan,
  closed: Int? = none,
  is_named: Bool = false,  // whether a coordinator chose them, so that their hours don't count
}

// Whether the repair before it, at `previous`, lasts so long that they go straight on. They needn't
// leave a factory to come back to it, so there it's enough that it lasts until they were to leave.
pub fn Callout.is_overrun(self, previous: Site?, ends: Int) -> Bool {
  ends > @plan.trip.leaves or (ends == @plan.trip.leaves and previous == @site)
}

// The way from `place`, for an engineer whom only the visit that's underway keeps after `free_at`.
pub fn Callout.way_from(self, place: Id?, free_at: Int, underway: Stop?, driving: Int) -> Way {
  var leaves = free_at, packing = 0
  if underway is some(stop) and stop.site != @site {
    if @plan.breaks_off {
      packing = stop.pack_up else panic("only a visit that can be abandoned is broken off")
    } else {
      leaves = max(free_at, stop.span.until)
    }
  }

  Way { origin: place, leaves, sets_off: leaves + packing, arrives: leaves + packing + driving }
}
