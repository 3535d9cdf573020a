// Random companies of three engineers and four factories, and random visits for them.
import random { Rng }
import ./booking
import ./helpers { daily, one_of }
import ./itinerary { PackUp }
import ./loading { forecast_from }
import ./roster { Engineer, Factory, Id }
import ./spans { Span }
import ./state { State }
import ./travel { Travel }
import ./visit { Visit }

pub const day = 1440
pub const monday = 30_064_320  // 2027-03-01
pub const names: List<Id> = ["a", "b", "c", "d"]
const models: List<Id> = ["tx5", "uv9"]

// The places lie along one road, so many minutes from its start.
const milestones = Map.of_pairs([("a", 0), ("b", 45), ("c", 130), ("d", 301)])

pub fn milestone(place: Str) -> Int { milestones.get(place) else panic("no place") }

pub fn distance(from: Str, to: Str) -> Int { (milestone(from) - milestone(to)).abs() }

pub fn random_company(edit rng: Rng) -> State {
  var state = State {}, travel = Travel.new()
  for from in names {
    for to in names {
      if from < to { travel.set(from, to, distance(from, to)) }
    }
  }

  state.save_travel(travel)
  for id in names {
    place = one_of(edit rng, names)
    response_minutes = one_of(edit rng, [100, 240, 240, day])
    state.factories.put(id, Factory {
      place,
      models: copy models[..=rng.below(2)],
      response_minutes,
    })
  }

  for id in names[..3] {
    (from, until) = one_of(edit rng, [(0, 0), (0, 0), (6, 20), (18, 10)])
    state.engineers.put(id, Engineer {
      base: one_of(edit rng, names),
      models: copy models[..=rng.below(2)],
      zone: "UTC",
      shifts: [daily(from, until)],
      leave: [Span { from: monday + day, until: monday + day + 1 + rng.below(600) }],
    })
  }

  state
}

pub fn random_visit(edit rng: Rng, now: Int) -> Visit {
  from = now + rng.below(day)
  planned = Span { from, until: from + 1 + rng.below(one_of(edit rng, [200, 500, 1500])) }
  Visit {
    factory: one_of(edit rng, names),
    model: "tx5",
    kind: :routine,
    engineer: one_of(edit rng, names[..3]),
    planned,
    pack_up: PackUp.of(rng.below(200) - 100),
    status: :booked,
    on_site: planned,
  }
}

// Books the visit if its engineer could do it, whatever it exposes.
pub fn try_to_fit(edit state: State, id: Str, visit: Visit, now: Int) -> Bool {
  (ahead, stop) = (forecast_from(state, now), state.planned_stop(id, visit))
  _ = booking.fit_in(ahead, ahead.diary_of(visit.engineer), "tx5", stop) catch _ { return false }
  state.visits.insert(id, visit)
  true
}
