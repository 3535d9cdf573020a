// Random weeks for one engineer, Ada, with shifts that end, clocks that change, later visits and
// travel times that are missing. The kept seeds depend on the order in which numbers are drawn.
import error
import random { Rng }
import ./acting { Ada, Clocks, Hours, Plant, Roads, Stay, Terms, day, friday }
import ./callouts
import ./contract_clock { Promise }
import ./duty { Shift, Weekday }
import ./emergency { Emergency }
import ./helpers { o_clock, one_of }
import ./loading
import ./roster { Cover, Engineer, Factory }
import ./spans { Span }
import ./state { State }
import ./travel { Travel }
import ./visit { Visit }

pub const places: List<Int> = [0, 20, 55, 170]

pub table promise_to(plant: Plant) -> Promise {
  :press => 60
  :kiln  => 1440
  _      => 240
}

pub fn random_hours(edit rng: Rng) -> Hours {
  (from, until) = one_of(edit rng, [(8, 17), (8, 17), (6, 5), (20, 6), (0, 0)])
  Hours { clocks: one_of(edit rng, Clocks.all), from, until, rests: rng.below(4) == 0 }
}

// Most plants get hours of cover, which are often her own.
pub fn add_terms(edit ada: Ada, edit rng: Rng) {
  for plant in Plant.all {
    if rng.below(5) == 0 { continue }
    hours = if rng.below(2) == 0 { ada.hours } else { random_hours(edit rng) }
    closes = friday + rng.below(5 * day)
    reopens = closes + 1 + rng.below(one_of(edit rng, [100, day, 10 * day]))
    at_most = one_of(edit rng, [7 * day, 7 * day, day, promise_to(plant) + rng.below(day)])
    ada.terms.push(Terms { plant, hours, closes, reopens, at_most })
  }
}

pub fn random_ada(edit rng: Rng) -> Ada {
  hours = random_hours(edit rng)
  var roads = Roads { base: one_of(edit rng, places), unknown: [] }
  for a in places {
    for b in places {
      odds = if a == roads.base or b == roads.base { 15 } else { 3 }
      if a < b and rng.below(odds) == 0 { roads.unknown.push((a, b)) }
    }
  }

  now = friday + rng.below(2 * day)
  Ada { hours, roads, now, place: roads.base, visits: random_visits(edit rng, hours, roads, now) }
}

// Visits that she could have been booked for, some of them back to back.
fn random_visits(edit rng: Rng, hours: Hours, roads: Roads, now: Int) -> List<Stay> {
  var visits = List<Stay>(), free_at = now, place = roads.base
  for _ in 0..one_of(edit rng, [0, 3, 10, 10]) {
    plant = one_of(edit rng, Plant.all)
    var from =
      free_at + roads.journey(place, plant.place) + one_of(edit rng, [0, 30, rng.below(700)])
    while not hours.has(from) { from += 1 }
    until = from + 1 + rng.below(one_of(edit rng, [200, 500, 2 * day]))
    if roads.between(roads.base, plant.place) is none or not hours.has(until - 1) { continue }
    pack_up = one_of(edit rng, [none, none, some(0), some(30), some(90)])
    visits.push(Stay { plant, from, until, pack_up })
    (free_at, place) = (until, plant.place)
  }

  visits
}

fn shift_of(hours: Hours) -> Shift {
  days = Weekday.all.filter(weekday => not (hours.rests and weekday is :sat))
  Shift { days, from: o_clock(hours.from), until: o_clock(hours.until) }
}

fn cover_of(terms: Terms) -> Cover {
  Cover {
    zone: terms.hours.clocks.zone,
    hours: [shift_of(terms.hours)],
    holidays: [Span { from: terms.closes, until: terms.reopens }],
    at_most: terms.at_most,
  }
}

pub fn engineer_of(ada: Ada) -> Engineer {
  Engineer {
    base: "{ada.roads.base}",
    models: ["tx5"],
    zone: ada.hours.clocks.zone,
    shifts: [shift_of(ada.hours)],
    leave: [],
  }
}

pub fn company_of(ada: Ada) -> State {
  var state = State {}, travel = Travel.new()
  for a in places {
    for b in places {
      if a < b and ada.roads.between(a, b) is some(minutes) { travel.set("{a}", "{b}", minutes) }
    }
  }

  state.save_travel(travel)
  for plant in Plant.all {
    state.factories.put(plant.name, Factory {
      place: "{plant.place}",
      models: ["tx5"],
      response_minutes: promise_to(plant),
      cover: ada.terms.first_where(terms => terms.plant == plant).map(cover_of),
    })
  }

  state.engineers.put("ada", engineer_of(ada))
  for at, stay in ada.visits { state.visits.insert("{at}", visit_of(stay)) }
  state
}

pub fn visit_of(stay: Stay) -> Visit {
  planned = Span { from: stay.from, until: stay.until }
  Visit {
    factory: stay.plant.name,
    model: "tx5",
    kind: :routine,
    engineer: "ada",
    planned,
    pack_up: stay.pack_up,
    status: :booked,
    on_site: planned,
  }
}

pub fn visits_to_extend(state: State, now: Int) -> List<(Text, Visit)> {
  state.visits.all()
    .to_list()
    .filter(((_, visit)) => visit.status is :booked and now < visit.planned.until)
    .sorted_by(((_, visit)) => visit.planned.from)
}

// A week that's played on the service alone, with no model. `open` has its open emergencies.
pub data Week { rng: Rng, roads: Roads, state: State, now: Int, open: List<Text> = [] }

pub fn Week.new(seed: Int, has_every_road: Bool = false) -> Week {
  var rng = random.new(seed), ada = random_ada(edit rng)
  if has_every_road { ada.roads.unknown = [] }
  Week { rng, roads: ada.roads, state: company_of(ada), now: ada.now }
}

// Lets time pass. There are three chances of a short wait, and `long_odds` of most of a day.
pub fn Week.wait(edit self, long_odds: Int) {
  var minutes: List<Int> = [0, 20, @rng.below(200)]
  for _ in 0..long_odds { minutes.push(@rng.below(700)) }
  @now += one_of(edit @rng, minutes)
}

pub fn Week.pause(edit self) { @now += one_of(edit @rng, [0, @rng.below(200)]) }

// Reports a breakdown at any plant, whose repair takes from `shortest` to `longest` minutes.
pub fn Week.break_down(edit self, step: Int, shortest: Int = 1, longest: Int = 600) {
  (id, factory) = (step.zero_pad(2), one_of(edit @rng, Plant.all).name)
  repair = shortest + @rng.below(longest - shortest + 1)
  emergency = Emergency { factory, model: "tx5", reported: @now, repair }
  callouts.record(edit @state, id, emergency, none, @now)
  @open.push(id)
}

pub fn Week.close(edit self, id: Str) {
  callouts.close(edit @state, id, @now)
  @open.retain(other => other != id)
}

// Closes any one emergency, and is sure to once `most` are open. Returns whether it did.
pub fn Week.may_close(edit self, most: Int) -> Bool {
  if @rng.below(most) >= @open.size { return false }
  @close(one_of(edit @rng, @open))
  true
}

// Repairs are left open, so that they overrun. Every travel time is known, since otherwise the only
// known way to one factory may be through another that's closed.
pub fn play_overruns(seed: Int, check: fn(edit Week) fails error.Error) {
  var week = Week(seed, has_every_road: true)
  for step in 0..10 {
    week.wait(long_odds: 2)
    _ = week.may_close(most: 6)
    week.break_down(step)
    check(edit week)
  }
}

// When she'd be expected if this callout and those behind it were closed, and it were reported
// again. It's none if that would put it ahead of another callout.
pub fn as_a_new_report(state: State, id: Str, now: Int) -> Int? {
  var trial = copy state
  queue = copy loading.forecast_of(state, "ada", now).diary.agenda.callouts
  at = queue.find_where(callout => callout.emergency == id) else panic("it isn't in the queue")
  for callout in reverse queue[at..] { callouts.close(edit trial, callout.emergency, now) }

  (factory, repair) = (queue[at].site.factory, queue[at].repair)
  emergency = Emergency { factory, model: "tx5", reported: now, repair }
  callouts.record(edit trial, "new", emergency, none, now)
  last = try loading.forecast_of(trial, "ada", now).diary.agenda.callouts.last()
  if last.emergency == "new" { callouts.arrivals_of(trial, "ada", now).get("new") } else { none }
}
