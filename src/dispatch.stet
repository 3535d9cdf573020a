// Sending an engineer to a breakdown. No promise to another factory holds them back.
import ./change { Change }
import ./contract_clock { ContractClock, Promise }
import ./diary { Agenda, Diary }
import ./forecast { Forecast, Need }
import ./itinerary { Site, Stop }
import ./queue { Callout, Plan }
import ./reach { Trip }
import ./roster { Id }
import ./spans { Span }

// `abandoned` is the visit that they break off, cut short to when they'll have packed up.
// `replanned` has the other callouts whose turns have changed, or that now follow another.
pub data Sending {
  engineer: Text,
  callout: Callout,
  abandoned: Stop?,
  replanned: List<Callout>,
  change: Change,
}

pub data Breakdown { emergency: Text, site: Site, repair: Int }

// The change is to this engineer's diary, and gives them a callout to the breakdown.
pub spec fn Sending.takes(self, diary: Diary, breakdown: Breakdown) -> Bool {
  identical(@change.before, diary)
    and @engineer == diary.agenda.engineer
    and @change.after.agenda.callouts.has(@callout)
    and @callout.emergency == breakdown.emergency
    and @callout.site == breakdown.site
    and @callout.repair == breakdown.repair
}

// Sends the trained engineer who would arrive first, however late that is. A tie goes to one who
// needn't abandon a visit.
pub fn send_soonest(ahead: Forecast, breakdown: Breakdown, model: Id) -> Sending? {
  claim if result is some(sending) {
    any diary in ahead.diaries {
      sending.takes(diary, breakdown)
        and diary.knows(model)
        and diary.can_reach(
          ahead.travel, breakdown.site, ahead.now, sending.callout.plan.trip.arrives,
        )
    }
  }

  // A real breakdown gets the response that coverage counted on.
  claim every clock: ContractClock {
    if ahead.covers(Need { site: breakdown.site, model, clock }, ahead.now) {
      result is some(sending) and sending.callout.plan.trip.arrives <= clock.deadline(ahead.now)
    }
  }

  var able = List<(Size, Trip)>()
  for at, diary in ahead.diaries {
    invariant every (position, trip) in able {
      position < ahead.diaries.size
        and ahead.diaries[position].knows(model)
        and ahead.diaries[position].can_reach(ahead.travel, breakdown.site, ahead.now, trip.arrives)
    }

    invariant every promise: Promise {
      every earlier in ahead.diaries[..at] {
        if earlier.knows(model)
            and earlier.can_reach(ahead.travel, breakdown.site, ahead.now, ahead.now + promise) {
          any (_, trip) in able { trip.arrives <= ahead.now + promise }
        }
      }
    }

    if not diary.knows(model) { continue }
    able.push((at, ahead.quickest_trip(diary, breakdown.site, ahead.now) else continue))
  }

  (chosen, quickest) = try able.min_by(((at, trip)) => {
    (trip.arrives, broken_off(ahead.diaries[at], breakdown.site, trip, ahead.now) is not none)
  })

  send(ahead, ahead.diaries[chosen], breakdown, quickest)
}

// A coordinator who names an engineer has arranged it with them, so training, duty hours and leave
// don't count.
pub fn send_named(ahead: Forecast, diary: Diary, breakdown: Breakdown) -> Sending? {
  claim if result is some(sending) { sending.takes(diary, breakdown) }

  on_duty: List<Span> = [Span { from: ahead.now, until: Int.max_value() }]
  willing = Diary(ahead.travel, Agenda { ..diary.agenda, on_duty }, ahead.now)
  send(ahead, diary, breakdown, try ahead.quickest_trip(willing, breakdown.site, ahead.now))
}

// Sends them to a callout as if it had just been reported, but behind all of those in this diary.
pub fn send_again(ahead: Forecast, diary: Diary, callout: Callout) -> Sending? {
  Callout { emergency, site, repair, .. } = callout
  var trip = try ahead.quickest_trip(diary, site, ahead.now)
  repairs = diary.route.repairs
  if repairs.last() is some(last)
      and queue.position_for(diary.agenda.callouts, repairs, site, trip) < repairs.size {
    trip = try ahead.quickest_trip(diary, site, last.way.leaves)
  }

  send(ahead, diary, Breakdown { emergency, site, repair }, trip)
}

fn send(ahead: Forecast, diary: Diary, breakdown: Breakdown, trip: Trip) -> Sending {
  claim result.takes(diary, breakdown) and result.callout.plan.trip == trip

  Breakdown { emergency, site, repair } = breakdown
  var agenda = copy diary.agenda
  at = queue.position_for(diary.agenda.callouts, diary.route.repairs, site, trip)
  var behind = agenda.callouts.split_off(at)
  var replanned = queue.follow_overruns(edit agenda.callouts, diary.route.repairs)
  var turn = max(ahead.now, (agenda.callouts.last()?.plan.turn else 0) + 1)
  outset = diary.route.at(trip.leaves).whereabouts
  current = diary.route.at(ahead.now)
  abandoned = broken_off(diary, site, trip, ahead.now)
  plan = Plan {
    trip,
    sent: ahead.now,
    turn,
    origin: outset.place(),
    via: outset.way_out_to(ahead.travel, site.place),
    during: if current.whereabouts is :working(_, _) { current.visit } else { none },
    breaks_off: abandoned is not none,
    follows: queue.repair_to_follow(diary.route.repairs[..at], trip),
    counts_from: ahead.now,
    agreed: trip.leaves,  // They're on duty then, or have been named.
  }

  callout = Callout { emergency, site, repair, plan }
  if not behind.is_empty() and queue.follows_repair(diary.agenda.callouts, at) {
    behind[0].plan.follows = emergency
  }

  for edit later in behind {
    turn += 1
    later.plan.turn = turn
  }

  if abandoned is some(shortened) {
    agenda.stops.retain(stop => stop.visit != shortened.visit)
    agenda.stops.push(shortened)
  }

  agenda.callouts.push(callout)
  agenda.callouts.extend(behind)
  replanned.append(behind)
  change = Change(ahead, diary, agenda)
  Sending { engineer: agenda.engineer, callout, abandoned, replanned, change }
}

// A visit that hasn't begun stays booked, for a coordinator to postpone.
fn broken_off(diary: Diary, to: Site, trip: Trip, now: Int) -> Stop? {
  visit = try diary.route.at(trip.leaves).visit
  current = diary.route.at(now)
  if current.visit != visit or current.whereabouts is not :working(_, _) { return none }

  stop = diary.agenda.stops.first_where(stop => stop.visit == visit) else panic("it's in the diary")
  if stop.site == to { return none }
  pack_up = stop.pack_up else panic("no trip begins at a visit that can't be abandoned")

  // Packing up is the last part of any visit, so this late in one, it's as good as finished.
  packed = trip.leaves + pack_up
  if packed >= stop.span.until { return none }
  Stop { ..stop, span: Span { ..stop.span, until: packed } }
}
