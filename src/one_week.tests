// Plays random weeks of breakdowns, and random bookings, against the model in src/acting.tests.
// They have shifts that end, clocks that change, later visits and travel times that are missing.
import error
import random { Rng }
import time
import ./acting { Ada, Clocks, Hours, Outlook, Plant, Roads, Stay, Terms, day, friday }
import ./booking
import ./callouts { CalloutAtRisk }
import ./contract_clock { Promise }
import ./dates { Offer, Wish }
import ./duty { Shift, Weekday }
import ./emergency { Emergency }
import ./forecast { Exposure, SoloForecast }
import ./helpers { o_clock, one_of }
import ./loading
import ./meantime
import ./replanning
import ./roster { Cover, Engineer, Factory }
import ./schedule
import ./spans { Span }
import ./state { State }
import ./travel { Travel }
import ./visit { Visit }

const places: List<Int> = [0, 20, 55, 170]

table promise_to(plant: Plant) -> Promise {
  :press => 60
  :kiln  => 1440
  _      => 240
}

// When a breakdown is due, for each minute from `from` to `until`.
fn deadlines(ada: Ada, plant: Plant, from: Int, until: Int) -> List<Int> {
  terms = ada.terms.first_where(one => one.plant == plant)
    else return List.filled_by(until - from, later => from + later + promise_to(plant))

  var counted = Deque<Int>(), found = List<Int>()
  for minute in from..until + terms.at_most {
    if terms.counts(minute) { counted.push_back(minute) }
  }

  for minute in from..until {
    limit = minute + terms.at_most
    found.push(min(counted.get(promise_to(plant) - 1).map(last => last + 1) else limit, limit))
    if counted.first() == minute { _ = counted.pop_front() }
  }

  found
}

fn random_hours(edit rng: Rng) -> Hours {
  (from, until) = one_of(edit rng, [(8, 17), (8, 17), (6, 5), (20, 6), (0, 0)])
  Hours { clocks: one_of(edit rng, Clocks.all), from, until, rests: rng.below(4) == 0 }
}

// Most plants get hours of cover, which are often her own.
fn add_terms(edit ada: Ada, edit rng: Rng) {
  for plant in Plant.all {
    if rng.below(5) == 0 { continue }
    hours = if rng.below(2) == 0 { ada.hours } else { random_hours(edit rng) }
    closes = friday + rng.below(5 * day)
    reopens = closes + 1 + rng.below(one_of(edit rng, [100, day, 10 * day]))
    at_most = one_of(edit rng, [7 * day, 7 * day, day, promise_to(plant) + rng.below(day)])
    ada.terms.push(Terms { plant, hours, closes, reopens, at_most })
  }
}

fn random_ada(edit rng: Rng) -> Ada {
  hours = random_hours(edit rng)
  var roads = Roads { base: one_of(edit rng, places), unknown: [] }
  for a in places {
    for b in places {
      odds = if a == roads.base or b == roads.base { 15 } else { 3 }
      if a < b and rng.below(odds) == 0 { roads.unknown.push((a, b)) }
    }
  }

  now = friday + rng.below(2 * day)
  Ada { hours, roads, now, place: roads.base, visits: random_visits(edit rng, hours, roads, now) }
}

// Visits that she could have been booked for, some of them back to back.
fn random_visits(edit rng: Rng, hours: Hours, roads: Roads, now: Int) -> List<Stay> {
  var visits = List<Stay>(), free_at = now, place = roads.base
  for _ in 0..one_of(edit rng, [0, 3, 10, 10]) {
    plant = one_of(edit rng, Plant.all)
    var from =
      free_at + roads.journey(place, plant.place) + one_of(edit rng, [0, 30, rng.below(700)])
    while not hours.has(from) { from += 1 }
    until = from + 1 + rng.below(one_of(edit rng, [200, 500, 2 * day]))
    if roads.between(roads.base, plant.place) is none or not hours.has(until - 1) { continue }
    pack_up = one_of(edit rng, [none, none, some(0), some(30), some(90)])
    visits.push(Stay { plant, from, until, pack_up })
    (free_at, place) = (until, plant.place)
  }

  visits
}

fn shift_of(hours: Hours) -> Shift {
  days = Weekday.all.filter(weekday => not (hours.rests and weekday is :sat))
  Shift { days, from: o_clock(hours.from), until: o_clock(hours.until) }
}

fn cover_of(terms: Terms) -> Cover {
  Cover {
    zone: terms.hours.clocks.zone,
    hours: [shift_of(terms.hours)],
    holidays: [Span { from: terms.closes, until: terms.reopens }],
    at_most: terms.at_most,
  }
}

fn engineer_of(ada: Ada) -> Engineer {
  Engineer {
    base: "{ada.roads.base}",
    models: ["tx5"],
    zone: ada.hours.clocks.zone,
    shifts: [shift_of(ada.hours)],
    leave: [],
  }
}

fn company_of(ada: Ada) -> State {
  var state = State {}, travel = Travel.new()
  for a in places {
    for b in places {
      if a < b and ada.roads.between(a, b) is some(minutes) { travel.set("{a}", "{b}", minutes) }
    }
  }

  state.save_travel(travel)
  for plant in Plant.all {
    state.factories.put(plant.name, Factory {
      place: "{plant.place}",
      models: ["tx5"],
      response_minutes: promise_to(plant),
      cover: ada.terms.first_where(terms => terms.plant == plant).map(cover_of),
    })
  }

  state.engineers.put("ada", engineer_of(ada))
  for at, stay in ada.visits { state.visits.insert("{at}", visit_of(stay)) }
  state
}

fn visit_of(stay: Stay) -> Visit {
  planned = Span { from: stay.from, until: stay.until }
  Visit {
    factory: stay.plant.name,
    model: "tx5",
    kind: :routine,
    engineer: "ada",
    planned,
    pack_up: stay.pack_up,
    status: :booked,
    on_site: planned,
  }
}

// The minutes from now to `until` at which a breakdown wouldn't be answered as promised, and would
// wait longer than it did `before`, if that's given.
fn gaps_in(outlook: Outlook, before: Outlook?, until: Int) -> List<Exposure> {
  var found = List<Exposure>()
  for plant in Plant.all.sorted_by(plant => plant.name) {
    formerly = before.map(earlier => earlier.arrivals(plant, until)) else []
    due = deadlines(outlook.ada, plant, outlook.ada.now, until)
    var runs = List<Span>()
    for later, arrives in outlook.arrivals(plant, until) {
      minute = outlook.ada.now + later
      if arrives <= max(due[later], formerly.get(later) else 0) { continue }
      if runs.last()?.until != minute { runs.push(Span { from: minute, until: minute }) }
      runs[runs.size - 1].until += 1
    }

    found.append(runs.map(span => Exposure { factory: plant.name, model: "tx5", span }))
  }

  found
}

// An exposure is traced back at most a week before her plans change.
fn check_exposed(exposed: [Exposure], before: Outlook, after: Outlook) {
  traced = Span { from: after.parts_from(before) - 7 * day, until: Int.max_value() }
  gaps = gaps_in(after, before, max(before.end(), after.end()))
    .map(gap => Exposure { ..gap, span: gap.span.within(traced) })
  expect exposed == gaps.filter(gap => not gap.span.is_empty())
}

fn check_coverage(state: State, ada: Ada) {
  (ahead, outlook) = (loading.forecast_from(state, ada.now), ada.outlook())
  until = outlook.end() + day
  expect ahead.gaps(Span { from: ada.now, until }) == gaps_in(outlook, none, until)
}

fn check_expected(state: State, ada: Ada) {
  (outlook, found) = (ada.outlook(), callouts.arrivals_of(state, "ada", ada.now))
  var at_risk = List<CalloutAtRisk>()
  for at in ada.open_jobs() {
    (job, arrives) = (ada.queue[at], outlook.expected(at))
    expect found.get(job.id).map(minute => max(minute, ada.now)) == arrives
    reported = state.emergencies.get(job.id)?.reported else panic("it was lost")
    due = deadlines(ada, job.plant, reported, reported + 1)[0]
    if outlook.starts_off_duty(at) {
      at_risk.push(CalloutAtRisk { emergency: job.id, reason: :off_duty })
    } else if arrives > max(ada.now, due) {
      at_risk.push(CalloutAtRisk { emergency: job.id, reason: :late })
    }
  }

  expect callouts.at_risk(state, ada.now) == at_risk.sorted_by(entry => entry.emergency)
}

// A visit that she has begun can be stopped only by packing up, and any other can always be.
fn check_stopping(state: State, ada: Ada) {
  for (id, visit) in state.visits.all().to_list() {
    if visit.status != :booked or not visit.planned.has(ada.now) { continue }
    var trial = copy state
    _ = schedule.postpone(edit trial, id, ada.now) catch error.Error { status: 409, .. } { [] }
    stopped = trial.visits.get(id) else panic("it was lost")
    if ada.visit?.from != visit.planned.from {
      expect stopped.status != :booked
    } else if not ada.has_unpacked() {
      continue  // She gets there at this very minute.
    } else if visit.pack_up is some(packing) {
      expect stopped.status is :abandoned
      expect stopped.on_site?.until == min(visit.planned.until, ada.packs_up_at() + packing)
    } else {
      expect stopped == visit
    }
  }
}

// A visit that has ended can be postponed exactly if she never worked on it, and that was within a
// week. Doing so changes nothing about where she is.
fn check_missed(state: State, ada: Ada) {
  for (id, visit) in state.visits.all().to_list() {
    if visit.status != :booked or ada.now < visit.planned.until { continue }
    var trial = copy state
    _ = schedule.postpone(edit trial, id, ada.now) catch error.Error { status: 409, .. } { [] }
    is_missed = not ada.attended.has(visit.planned.from) and ada.now < visit.planned.until + 7 * day
    expect trial.visits.get(id)?.status == if is_missed { :postponed } else { :booked }
    expect loading.forecast_of(trial, "ada", ada.now).diary.route
      == loading.forecast_of(state, "ada", ada.now).diary.route
  }
}

fn break_down(edit state: State, edit ada: Ada, id: Str, plant: Plant, repair: Int) {
  emergency = Emergency { factory: plant.name, model: "tx5", reported: ada.now, repair }
  callouts.record(edit state, id, emergency, none, ada.now)
  saved = state.emergencies.get(id) else panic("it wasn't recorded")
  expect saved.promised_by == deadlines(ada, plant, ada.now, ada.now + 1)[0]
  before = ada.outlook()
  arrives = ada.report(id, plant, repair)
  expect arrives
    == if saved.answer is :sent(assignment) { some(assignment.trip.arrives) } else { none }
  check_exposed(saved.exposed, before, ada.outlook())
}

fn revise(edit state: State, edit ada: Ada, at: Int, repair: Int) {
  (before, id) = (ada.outlook(), ada.queue[at].id)
  callouts.revise(edit state, id, repair, ada.now)
  ada.estimate(at, repair)
  revision = state.emergencies.get(id)?.revisions.last() else panic("it wasn't recorded")
  check_exposed(revision.exposed, before, ada.outlook())
}

fn take_step(edit state: State, edit ada: Ada, edit rng: Rng, id: Str) {
  (open, repair) = (ada.open_jobs(), 1 + rng.below(one_of(edit rng, [30, 300, 900])))
  if rng.below(5) >= open.size {
    return break_down(edit state, edit ada, id, one_of(edit rng, Plant.all), repair)
  }

  at = open[rng.below(one_of(edit rng, [1, open.size]))]
  if rng.below(4) == 0 { return revise(edit state, edit ada, at, repair) }
  callouts.close(edit state, ada.queue[at].id, ada.now)
  ada.close(at)
}

// Rules 2, 3 and 8. Returns her week with more time for this visit, or none if she couldn't stay.
fn stay_on(before: Outlook, stay: Stay, until: Int) -> Outlook? {
  var ada = copy before.ada
  if not ada.hours.has(until - 1) { return none }
  if before.is_called_away(stay.plant, stay.until) { return none }
  if ada.visits.first_where(later => later.from >= stay.until) is some(next)
      and until + ada.roads.journey(stay.plant.place, next.plant.place) > next.from {
    return none
  }

  ada.extend(stay.from, until)
  after = ada.outlook()
  if after.turns == before.turns and after.is_at_work(stay.plant, stay.until, until) {
    after
  } else {
    none
  }
}

fn visits_to_extend(state: State, now: Int) -> List<(Text, Visit)> {
  state.visits.all()
    .to_list()
    .filter(((_, visit)) => visit.status is :booked and now < visit.planned.until)
    .sorted_by(((_, visit)) => visit.planned.from)
}

// One of her next two visits gets more time if she can stay, whatever that exposes.
fn extend(edit state: State, edit ada: Ada, edit rng: Rng) {
  booked = visits_to_extend(state, ada.now)
  if booked.is_empty() { return }
  (id, visit) = one_of(edit rng, booked.first_items(2))
  Span { from, until: was } = visit.planned
  plant = Plant.from_name(visit.factory) else panic("not a plant")
  stay = Stay { plant, from, until: was, pack_up: visit.pack_up }
  until = was + 1 + rng.below(one_of(edit rng, [30, 300, day]))

  var trial = copy state, exposed = List<Exposure>()
  before = ada.outlook()
  stayed = stay_on(before, stay, until)
  _ = schedule.extend(edit trial, id, until, ada.now) catch booking.Refusal(refusal) {
    expect (refusal is :impossible(_)) == (stayed is none)
    :would_expose(listed) = refusal else return
    exposed = listed
  }

  after = stayed else panic("she couldn't have stayed")

  // A refusal may be for what an open callout hides, which this model doesn't work out.
  is_hidden = not ada.queue.is_empty() and gaps_in(after, before, after.end()).is_empty()
  if not is_hidden { check_exposed(exposed, before, after) }
  state.visits.put(id, visit_of(Stay { ..stay, until }))
  ada = after.ada
}

fn play(seed: Int, has_cover: Bool = false, extends: Bool = false) {
  var rng = random.new(seed), ada = random_ada(edit rng)
  if has_cover { add_terms(edit ada, edit rng) }
  var state = company_of(ada)
  ada.arrive()
  for step in 0..16 {
    for _ in 0..one_of(edit rng, [0, 1, 20, rng.below(200), rng.below(700)]) { ada.tick() }
    if extends { extend(edit state, edit ada, edit rng) }
    if not extends or rng.below(2) == 0 {
      take_step(edit state, edit ada, edit rng, step.zero_pad(2))
    }

    check_coverage(state, ada)
    check_expected(state, ada)
    check_stopping(state, ada)
    check_missed(state, ada)
  }
}

test "arrivals, exposures and coverage are as acting out her week gives" (seed: u32) {
  set_time_limit(5m)
  play(seed)
}

test "with hours of cover, deadlines and all that follows from them are as the model gives" (
  seed: u32,
) {
  set_time_limit(5m)
  play(seed, has_cover: true)
}

test "a visit is extended exactly if the model can stay, and the rest of her week goes by that" (
  seed: u32,
) {
  set_time_limit(5m)
  play(seed, has_cover: seed % 2 == 0, extends: true)
}

// The press breaks down again and again, and its repairs are often given a night's more time.
fn play_repeats(seed: Int) {
  var rng = random.new(seed), ada = random_ada(edit rng)
  ada.visits = []
  var state = company_of(ada)
  for step in 0..16 {
    for _ in 0..one_of(edit rng, [0, 30, rng.below(400)]) { ada.tick() }
    (id, open, kind) = (step.zero_pad(2), ada.open_jobs(), rng.below(3))
    if kind == 0 and open.size < 4 {
      break_down(edit state, edit ada, id, :press, 1 + rng.below(300))
    } else if kind == 1 and not open.is_empty() {
      revise(edit state, edit ada, one_of(edit rng, open), 1 + rng.below(day))
    } else {
      take_step(edit state, edit ada, edit rng, id)
    }

    check_expected(state, ada)
  }
}

test "a second breakdown is answered by her shift or its own repair, whatever comes first" (
  seed: u32,
) {
  set_time_limit(5m)
  play_repeats(seed)
}

fn change_hours(edit state: State, edit ada: Ada, hours: Hours) {
  if hours == ada.hours { return }
  before = callouts.arrivals_of(state, "ada", ada.now)
  ada.change_hours(hours)
  replanning.save_engineer(edit state, "ada", engineer_of(ada), ada.now)
  for id, arrives in callouts.arrivals_of(state, "ada", ada.now) {
    expect before.get(id) is some(was) and min(was, ada.now) <= arrives <= was
  }
}

fn play_new_hours(seed: Int) {
  var rng = random.new(seed), ada = random_ada(edit rng), state = company_of(ada)
  ada.arrive()
  for step in 0..16 {
    for _ in 0..one_of(edit rng, [0, 20, rng.below(200), rng.below(700)]) { ada.tick() }
    if rng.below(3) == 0 {
      change_hours(edit state, edit ada, random_hours(edit rng))
    } else {
      take_step(edit state, edit ada, edit rng, step.zero_pad(2))
    }

    (outlook, found) = (ada.outlook(), callouts.arrivals_of(state, "ada", ada.now))
    for at in ada.open_jobs() {
      expect found.get(ada.queue[at].id).map(minute => max(minute, ada.now)) == outlook.expected(at)
    }

    check_coverage(state, ada)
  }
}

test "new hours bring callouts forward as the model does, and make none later" (seed: u32) {
  set_time_limit(5m)
  play_new_hours(seed)
}

test "weeks in which the model was once at fault about new hours" {
  play_new_hours(each(75, 623, 810, 1187))
}

test "a week in which a missed visit was once put down to the one before it" {
  play(3388, extends: true)
}

test "weeks in which the service once had her where she couldn't be" {
  play(each(443, 582, 2483, 2917, 3305))
}

test "weeks in which the model was once at fault" { play(each(314, 2702, 7976, 19_090, 24_815)) }

test "weeks in which a visit that she had begun was once stopped on the spot" {
  play(each(184, 307, 1486, 8501))
}

// Rules 1 and 3, for an engineer who is at her base.
fn may_book(ada: Ada, stay: Stay) -> Bool {
  if ada.roads.between(ada.roads.base, stay.plant.place) is none { return false }
  if not (ada.hours.has(stay.from) and ada.hours.has(stay.until - 1)) { return false }
  visits = (ada.visits + [stay]).sorted_by(visit => visit.from)
  var place = ada.place, free_at = ada.now
  for visit in visits {
    if free_at + ada.roads.journey(place, visit.plant.place) > visit.from { return false }
    (place, free_at) = (visit.plant.place, visit.until)
  }

  var without = copy ada, booked = Ada { ..copy ada, visits }
  without.arrive()
  booked.arrive()
  (before, after) = (without.outlook(), booked.outlook())
  gaps_in(after, before, max(before.end(), after.end())).is_empty()
}

fn is_booked(state: State, stay: Stay, now: Int) -> Bool {
  var trial = copy state
  schedule.book(edit trial, "new", visit_of(stay), now) catch booking.Refusal(_) { return false }
  true
}

fn check_dates(seed: Int, has_cover: Bool) {
  var rng = random.new(seed), ada = random_ada(edit rng)
  if has_cover { add_terms(edit ada, edit rng) }
  (state, plant) = (company_of(ada), one_of(edit rng, Plant.all))
  (minutes, pack_up) = (1 + rng.below(400), one_of(edit rng, [none, some(0), some(30)]))
  hour = one_of(edit rng, [5, 7, 12, 19])

  // The first start that works on each of four dates.
  week = List.filled_by(4, days => duty.days_after(time.date(duty.moment_of(friday)), days))
  var expected = List<Offer>()
  for days, date in week {
    first = ada.hours.clocks.minute_at(days, hour)
    for from in first..=first + 3 * 60 by 30 {
      stay = Stay { plant, from, until: from + minutes, pack_up }
      works = may_book(ada, stay)
      expect is_booked(state, stay, ada.now) == works
      if works {
        expected.push(Offer { date, engineer: "ada", span: Span { from, until: stay.until } })
        break
      }
    }
  }

  wish = Wish {
    site: state.site(plant.name),
    model: "tx5",
    minutes,
    pack_up,
    engineer: none,
    earliest: o_clock(hour),
    latest: o_clock(hour + 3),
  }

  limit = 1 + rng.below(4)
  expect dates.find(loading.forecast_from(state, ada.now), wish, week, limit)
    == expected.first_items(limit)
}

test "a visit is booked, and its date is offered, exactly if the model could keep every promise" (
  seed: u32,
) {
  set_time_limit(5m)
  check_dates(seed, has_cover: false)
}

test "with hours of cover, bookings and offers are as the model gives" (seed: u32) {
  set_time_limit(5m)
  check_dates(seed, has_cover: true)
}

// When the service expects her at each callout. A run of repairs in one factory has one arrival.
fn arrivals(state: State, now: Int) -> Map<Text, Int> {
  diary = copy loading.forecast_from(state, now).diary_of("ada")
  (queue, repairs) = (diary.agenda.callouts, diary.route.repairs)
  var found = Map<Text, Int>(), arrives = 0
  for at, repair in repairs {
    is_there =
      at > 0 and queue[at - 1].site == queue[at].site and repairs[at - 1].ends == repair.way.arrives
    if not is_there { arrives = max(now, repair.way.arrives) }
    found[repair.emergency] = arrives
  }

  found
}

// Whichever emergency is closed, she's no later for another than it was told, or than she was going
// to be.
fn check_closing(state: State, open: [Text], now: Int) {
  expected = arrivals(state, now)
  for closed in open {
    var trial = copy state
    callouts.close(edit trial, closed, now)
    for id, arrives in arrivals(trial, now) {
      if id == closed or not open.has(id) { continue }
      expect state.emergencies.get(id)?.answer is some(:sent(assignment))
        and expected.get(id) is some(was)
        and arrives <= max(was, assignment.trip.arrives)
    }
  }
}

// Her next visit gets more time if she can stay, whatever that exposes. Whichever emergency is then
// closed, she's no later for another than it was told, or than she'd have been without that time.
fn check_extending(edit state: State, edit rng: Rng, open: [Text], now: Int) {
  (id, visit) = visits_to_extend(state, now).first() else return
  (before, until) = (copy state, visit.planned.until + 1 + rng.below(one_of(edit rng, [30, 300])))
  schedule.extend(edit state, id, until, now) catch booking.Refusal(refusal) {
    if refusal is :impossible(_) { return }
    planned = Span { ..visit.planned, until }
    state.visits.put(id, Visit { ..visit, planned, on_site: planned })
  }

  for closed in open {
    var without = copy before, trial = copy state
    callouts.close(edit without, closed, now)
    callouts.close(edit trial, closed, now)
    for other, arrives in callouts.arrivals_of(trial, "ada", now) {
      expect state.emergencies.get(other)?.answer is some(:sent(assignment))
        and callouts.arrivals_of(without, "ada", now).get(other) is some(was)
        and arrives <= max(was, assignment.trip.arrives)
    }
  }
}

// Repairs are left open, so that they overrun. Every travel time is known, since otherwise the only
// known way to one factory may be through another that's closed.
fn play_overruns(seed: Int, extends: Bool = false) {
  var rng = random.new(seed), ada = random_ada(edit rng), open = List<Text>()
  ada.roads.unknown = []
  var state = company_of(ada), now = ada.now
  for step in 0..10 {
    now += one_of(edit rng, [0, 20, rng.below(200), rng.below(700), rng.below(700)])
    if rng.below(6) < open.size {
      callouts.close(edit state, open.remove(rng.below(open.size)), now)
    }

    (id, factory) = (step.zero_pad(2), one_of(edit rng, Plant.all).name)
    emergency = Emergency { factory, model: "tx5", reported: now, repair: 1 + rng.below(600) }
    callouts.record(edit state, id, emergency, none, now)
    open.push(id)
    if extends {
      check_extending(edit state, edit rng, open, now)
    } else {
      check_closing(state, open, now)
    }
  }
}

test "having less to do never makes her later than a factory was told" (seed: u32) {
  set_time_limit(5m)
  for week in 0..5 { play_overruns(5 * Int(seed) + week) }
}

test "more time for a visit never makes her later than a factory was told" (seed: u32) {
  set_time_limit(5m)
  for week in 0..5 { play_overruns(5 * Int(seed) + week, extends: true) }
}

test "a week in which more time for a visit once made her late for a callout" {
  play_overruns(694, extends: true)
}

test "weeks in which closing one emergency once made her late for another" {
  play_overruns(each(18, 64, 90, 917, 3922, 4858))
}

test "a week in which she once left a visit that couldn't be abandoned" { play(6625) }

// When she'd be expected if this callout and those behind it were closed, and it were reported
// again. It's none if that would put it ahead of another callout.
fn as_a_new_report(state: State, id: Str, now: Int) -> Int? {
  var trial = copy state
  queue = copy loading.forecast_of(state, "ada", now).diary.agenda.callouts
  at = queue.find_where(callout => callout.emergency == id) else panic("it isn't in the queue")
  for callout in reverse queue[at..] { callouts.close(edit trial, callout.emergency, now) }

  (factory, repair) = (queue[at].site.factory, queue[at].repair)
  emergency = Emergency { factory, model: "tx5", reported: now, repair }
  callouts.record(edit trial, "new", emergency, none, now)
  last = try loading.forecast_of(trial, "ada", now).diary.agenda.callouts.last()
  if last.emergency == "new" { callouts.arrivals_of(trial, "ada", now).get("new") } else { none }
}

// After each breakdown, some open repair is closed or cut short.
fn play_early_ends(seed: Int) {
  var rng = random.new(seed), ada = random_ada(edit rng), state = company_of(ada), now = ada.now
  for step in 0..8 {
    now += one_of(edit rng, [0, 20, rng.below(200), rng.below(700)])
    (id, factory) = (step.zero_pad(2), one_of(edit rng, Plant.all).name)
    emergency = Emergency { factory, model: "tx5", reported: now, repair: 2 + rng.below(900) }
    callouts.record(edit state, id, emergency, none, now)

    now += one_of(edit rng, [0, rng.below(200)])
    diary = copy loading.forecast_of(state, "ada", now).diary
    if diary.agenda.callouts.is_empty() { continue }
    at = rng.below(diary.agenda.callouts.size)
    (early, arrives) = (diary.agenda.callouts[at], diary.route.repairs[at].way.arrives)
    shorter = 1 + rng.below(early.repair)
    if early.closed is not none { continue }
    if shorter < early.repair and arrives + shorter > now and rng.below(2) == 0 {
      callouts.revise(edit state, early.emergency, shorter, now)
    } else {
      callouts.close(edit state, early.emergency, now)
    }

    next = diary.agenda.callouts.get(at + 1)?.emergency else continue
    soonest = as_a_new_report(state, next, now) else continue
    expect callouts.arrivals_of(state, "ada", now).get(next) is some(minute) and minute <= soonest
  }
}

test "when a repair ends early, the next breakdown waits no longer than a new report would" (
  seed: u32,
) {
  set_time_limit(5m)
  for week in 0..5 { play_early_ends(5 * Int(seed) + week) }
}

test "weeks in which a callout is brought forward beside a visit that another will leave" {
  play(each(4078, 14_480))
}

test "a week in which packing up after an overrun was once counted as work" { play(2_417_026_347) }

// Plays breakdowns, closings and postponements, and calls `check` with the time after each.
fn play_queues(seed: Int, check: fn(State, Ada, Int)) {
  var rng = random.new(seed), ada = random_ada(edit rng), open = List<Text>()
  var state = company_of(ada), now = ada.now
  for step in 0..10 {
    now += one_of(edit rng, [0, 20, rng.below(200), rng.below(700), rng.below(700)])
    if rng.below(3) < open.size {
      callouts.close(edit state, open.remove(rng.below(open.size)), now)
    } else {
      (id, factory) = (step.zero_pad(2), one_of(edit rng, Plant.all).name)
      emergency = Emergency { factory, model: "tx5", reported: now, repair: 1 + rng.below(600) }
      callouts.record(edit state, id, emergency, none, now)
      open.push(id)
    }

    if rng.below(4) == 0 and visits_to_extend(state, now).first() is some((id, _)) {
      _ = schedule.postpone(edit state, id, now) catch error.Error { status: 409, .. } { [] }
    }

    now += one_of(edit rng, [0, rng.below(200)])
    check(state, ada, now)
  }
}

// Every known travel time becomes this percentage of its distance.
fn with_roads(state: State, roads: Roads, percent: Int, now: Int) -> State {
  var changed = copy state, travel = state.travel()
  for a in places {
    for b in places {
      if a < b and roads.between(a, b) is some(minutes) {
        travel.set("{a}", "{b}", minutes * percent / 100)
      }
    }
  }

  replanning.save_travel(edit changed, travel, now)
  changed
}

// From where she is now, there's time on the slower roads to get to each callout in turn.
fn check_slower_roads(state: State, ada: Ada, now: Int) {
  SoloForecast { ahead, diary: before } = loading.forecast_of(state, "ada", now)
  var place = meantime.doing_now(ahead, before).whereabouts.place()?.to_int() else return
  var free_at = now
  slowed = loading.forecast_of(with_roads(state, ada.roads, 800, now), "ada", now)
  for at, callout in before.agenda.callouts {
    if callout.closed is not none { continue }
    (was, repair) = (before.route.repairs[at].way, slowed.diary.route.repairs[at])
    meanwhile = meantime.before_callout(ahead, before, at)
    has_started = min(was.leaves, callout.plan.trip.leaves) <= now < was.arrives
    if has_started or meantime.has_had_to_leave(ahead, meanwhile, callout.site, was) { return }

    to = callout.site.place.to_int() else panic("not a place")
    if was.arrives > now {
      expect repair.way.arrives >= free_at + 8 * (to - place).abs()
    }

    (place, free_at) = (to, repair.ends)
  }
}

test "on slower roads, she's never expected sooner than she could drive" (seed: u32) {
  set_time_limit(5m)
  play_queues(seed, check_slower_roads)
}

test "a week in which slower roads once undid her drive to the visit that she was on" {
  play_queues(200, check_slower_roads)
}

test "a week in which the only known way was through a visit that had been postponed" {
  play_queues(2_379_265_650, check_slower_roads)
}

test "a week in which slower roads once kept her on the way to a callout that was long closed" {
  play_queues(121_288_084, check_slower_roads)
}

test "a week in which she was once to go on from a visit that slower roads kept her from" {
  play_queues(1_908_482_668, check_slower_roads)
}

// One further back may be later, if she no longer goes straight on to it before her shift. So may
// the next, if she has started for a callout, since the past is then worked out again.
fn check_faster_roads(state: State, ada: Ada, now: Int) {
  same = loading.forecast_of(with_roads(state, ada.roads, 100, now), "ada", now)
  expect same.diary.agenda == loading.forecast_of(state, "ada", now).diary.agenda
  ways = same.diary.route.repairs.map(repair => repair.way)
  next = callouts.arrivals_of(state, "ada", now).values().first() else return
  if next <= now or ways.any(way => way.leaves <= now < way.arrives) { return }

  // A faster road may have her somewhere else when she's to start, as it would for a new report.
  faster = with_roads(state, ada.roads, 60, now)
  MapEntry { key: id, value: arrives } = callouts.arrivals_of(faster, "ada", now).entry_list()[0]
  expect arrives <= next or arrives == as_a_new_report(faster, id, now)
}

test "the same travel times move no callout, and shorter ones don't delay the next" (seed: u32) {
  set_time_limit(5m)
  play_queues(seed, check_faster_roads)
}

test "weeks in which a shorter travel time once delayed the next callout" {
  play_queues(each(1361, 3291, 3678, 6178, 2_451_026_674), check_faster_roads)
}
