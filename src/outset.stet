// How an engineer was to start for a waiting callout. src/retiming.stet reads this from their diary
// before the map changes, and keeps to as much of it as it can afterwards.
import ./diary { Agenda, Diary }
import ./forecast { Forecast }
import ./itinerary { Stint }
import ./meantime
import ./queue { Callout, Plan }

// What's known of where they are as the map changes. At a known place, how they got there no longer
// matters, so only the work to come leads up to the trip.
pub type Position =
  | at_base      // They haven't left, so a longer drive to a visit can only begin from now.
  | at_a_place   // They can't leave it before now.
  | on_the_move  // All their earlier work counts, since it's what says which road they're on.

// Whether work that ends at this minute leads up to the trip.
fn Position.counts(self, ends: Int, now: Int) -> Bool { self is :on_the_move or ends >= now }

pub data Outset {
  at: Size,      // the callout's position in the queue
  leaves: Int,   // when they were to stop for it
  stint: Stint,  // what they were to be doing then
  packing: Int,  // how long they were to pack up for
  position: Position,

  // The work that leads up to the trip, and so decides where it begins: these visits, and this many
  // callouts from the front of the queue.
  visits: List<Text>,
  callouts: Size,

  // They're where the trip begins, or have left for there. So it still begins there, however long
  // the way there has become.
  is_bound: Bool,
}

pub fn Outset.new(ahead: Forecast, diary: Diary, at: Size) -> Outset {
  (callout, repairs, now) = (diary.agenda.callouts[at], diary.route.repairs, ahead.now)
  (meanwhile, doing) = (meantime.before_callout(ahead, diary, at), meantime.doing_now(ahead, diary))
  leaves = callout.plan.trip.leaves
  stint = meanwhile.route.at(leaves)
  has_left = meantime.has_had_to_leave(ahead, meanwhile, callout.site, repairs[at].way)
  position: Position = if has_left or doing.whereabouts.place() is none {
    :on_the_move
  } else if doing.whereabouts == :free(diary.agenda.base) {
    :at_base
  } else {
    :at_a_place
  }

  finished = meanwhile.agenda.stops.filter(stop => {
    position.counts(stop.span.until, now) and stop.span.until <= leaves
  })

  // A repair's times hang on those before it, so if one counts, they all do.
  has_repairs = repairs[..at].any(repair => position.counts(repair.can_go_on(), now))
  Outset {
    at,
    leaves,
    stint,
    packing: packing_for(ahead, diary.agenda, callout, stint) else 0,
    position,
    visits: finished.map(stop => stop.visit),
    callouts: if has_repairs { at } else { 0 },
    is_bound: has_left or (doing.visit is not none and doing.visit == stint.visit),
  }
}

// A trip that left no time to pack up is from a visit that they weren't to have begun.
fn packing_for(ahead: Forecast, agenda: Agenda, callout: Callout, stint: Stint) -> Int? {
  site = callout.site
  Plan { trip, origin, via, .. } = callout.plan
  stop = try agenda.stops.first_where(stop => stop.visit == stint.visit and stop.site != site)
  if origin != stop.site.place { return none }
  to = via.first() else site.place
  driving = itinerary.journey(ahead.travel, agenda.base, stop.site.place, to)
  packing = try stop.pack_up
  if trip.leaves + packing + driving <= trip.arrives { packing } else { none }
}
