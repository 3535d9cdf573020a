// Plays random weeks of breakdowns, and random bookings, against the model in src/acting.tests.
// They have shifts that end, clocks that change, later visits and travel times that are missing.
import error
import random { Rng }
import time
import ./acting { Ada, Hours, Outlook, Plant, Stay, day, friday }
import ./booking
import ./callouts { CalloutAtRisk }
import ./dates { Offer, Wish }
import ./duty
import ./emergency { Emergency }
import ./forecast { Exposure }
import ./helpers { o_clock, one_of }
import ./loading
import ./replanning
import ./schedule
import ./spans { Span }
import ./state { State }
import ./weeks {
  add_terms, company_of, engineer_of, promise_to, random_ada, random_hours, visit_of,
  visits_to_extend,
}

// When a breakdown is due, for each minute from `from` to `until`.
fn deadlines(ada: Ada, plant: Plant, from: Int, until: Int) -> List<Int> {
  terms = ada.terms.first_where(one => one.plant == plant)
    else return List.filled_by(until - from, later => from + later + promise_to(plant))

  var counted = Deque<Int>(), found = List<Int>()
  for minute in from..until + terms.at_most {
    if terms.counts(minute) { counted.push_back(minute) }
  }

  for minute in from..until {
    limit = minute + terms.at_most
    found.push(min(counted.get(promise_to(plant) - 1).map(last => last + 1) else limit, limit))
    if counted.first() == minute { _ = counted.pop_front() }
  }

  found
}

// The minutes from now to `until` at which a breakdown wouldn't be answered as promised, and would
// wait longer than it did `before`, if that's given.
fn gaps_in(outlook: Outlook, before: Outlook?, until: Int) -> List<Exposure> {
  var found = List<Exposure>()
  for plant in Plant.all.sorted_by(plant => plant.name) {
    formerly = before.map(earlier => earlier.arrivals(plant, until)) else []
    due = deadlines(outlook.ada, plant, outlook.ada.now, until)
    var runs = List<Span>()
    for later, arrives in outlook.arrivals(plant, until) {
      minute = outlook.ada.now + later
      if arrives <= max(due[later], formerly.get(later) else 0) { continue }
      if runs.last()?.until != minute { runs.push(Span { from: minute, until: minute }) }
      runs[runs.size - 1].until += 1
    }

    found.append(runs.map(span => Exposure { factory: plant.name, model: "tx5", span }))
  }

  found
}

// An exposure is traced back at most a week before her plans change.
fn check_exposed(exposed: [Exposure], before: Outlook, after: Outlook) {
  traced = Span { from: after.parts_from(before) - 7 * day, until: Int.max_value() }
  gaps = gaps_in(after, before, max(before.end(), after.end()))
    .map(gap => Exposure { ..gap, span: gap.span.within(traced) })
  expect exposed == gaps.filter(gap => not gap.span.is_empty())
}

fn check_coverage(state: State, ada: Ada) {
  (ahead, outlook) = (loading.forecast_from(state, ada.now), ada.outlook())
  until = outlook.end() + day
  expect ahead.gaps(Span { from: ada.now, until }) == gaps_in(outlook, none, until)
}

fn check_expected(state: State, ada: Ada) {
  (outlook, found) = (ada.outlook(), callouts.arrivals_of(state, "ada", ada.now))
  var at_risk = List<CalloutAtRisk>()
  for at in ada.open_jobs() {
    (job, arrives) = (ada.queue[at], outlook.expected(at))
    expect found.get(job.id).map(minute => max(minute, ada.now)) == arrives
    reported = state.emergencies.get(job.id)?.reported else panic("it was lost")
    due = deadlines(ada, job.plant, reported, reported + 1)[0]
    if outlook.starts_off_duty(at) {
      at_risk.push(CalloutAtRisk { emergency: job.id, reason: :off_duty })
    } else if arrives > max(ada.now, due) {
      at_risk.push(CalloutAtRisk { emergency: job.id, reason: :late })
    }
  }

  expect callouts.at_risk(state, ada.now) == at_risk.sorted_by(entry => entry.emergency)
}

// A visit that she has begun can be stopped only by packing up, and any other can always be.
fn check_stopping(state: State, ada: Ada) {
  for (id, visit) in state.visits.all().to_list() {
    if visit.status != :booked or not visit.planned.has(ada.now) { continue }
    var trial = copy state
    _ = schedule.postpone(edit trial, id, ada.now) catch error.Error { status: 409, .. } { [] }
    stopped = trial.visits.get(id) else panic("it was lost")
    if ada.visit?.from != visit.planned.from {
      expect stopped.status != :booked
    } else if not ada.has_unpacked() {
      continue  // She gets there at this very minute.
    } else if visit.pack_up is some(packing) {
      expect stopped.status is :abandoned
      expect stopped.on_site?.until == min(visit.planned.until, ada.packs_up_at() + packing)
    } else {
      expect stopped == visit
    }
  }
}

// A visit that has ended can be postponed exactly if she never worked on it, and that was within a
// week. Doing so changes nothing about where she is.
fn check_missed(state: State, ada: Ada) {
  for (id, visit) in state.visits.all().to_list() {
    if visit.status != :booked or ada.now < visit.planned.until { continue }
    var trial = copy state
    _ = schedule.postpone(edit trial, id, ada.now) catch error.Error { status: 409, .. } { [] }
    is_missed = not ada.attended.has(visit.planned.from) and ada.now < visit.planned.until + 7 * day
    expect trial.visits.get(id)?.status == if is_missed { :postponed } else { :booked }
    expect loading.forecast_of(trial, "ada", ada.now).diary.route
      == loading.forecast_of(state, "ada", ada.now).diary.route
  }
}

fn break_down(edit state: State, edit ada: Ada, id: Str, plant: Plant, repair: Int) {
  emergency = Emergency { factory: plant.name, model: "tx5", reported: ada.now, repair }
  callouts.record(edit state, id, emergency, none, ada.now)
  saved = state.emergencies.get(id) else panic("it wasn't recorded")
  expect saved.promised_by == deadlines(ada, plant, ada.now, ada.now + 1)[0]
  before = ada.outlook()
  arrives = ada.report(id, plant, repair)
  expect arrives
    == if saved.answer is :sent(assignment) { some(assignment.trip.arrives) } else { none }
  check_exposed(saved.exposed, before, ada.outlook())
}

fn revise(edit state: State, edit ada: Ada, at: Int, repair: Int) {
  (before, id) = (ada.outlook(), ada.queue[at].id)
  callouts.revise(edit state, id, repair, ada.now)
  ada.estimate(at, repair)
  revision = state.emergencies.get(id)?.revisions.last() else panic("it wasn't recorded")
  check_exposed(revision.exposed, before, ada.outlook())
}

fn take_step(edit state: State, edit ada: Ada, edit rng: Rng, id: Str) {
  (open, repair) = (ada.open_jobs(), 1 + rng.below(one_of(edit rng, [30, 300, 900])))
  if rng.below(5) >= open.size {
    return break_down(edit state, edit ada, id, one_of(edit rng, Plant.all), repair)
  }

  at = open[rng.below(one_of(edit rng, [1, open.size]))]
  if rng.below(4) == 0 { return revise(edit state, edit ada, at, repair) }
  callouts.close(edit state, ada.queue[at].id, ada.now)
  ada.close(at)
}

// Rules 2, 3 and 8. Returns her week with more time for this visit, or none if she couldn't stay.
fn stay_on(before: Outlook, stay: Stay, until: Int) -> Outlook? {
  var ada = copy before.ada
  if not ada.hours.has(until - 1) { return none }
  if before.is_called_away(stay.plant, stay.until) { return none }
  if ada.visits.first_where(later => later.from >= stay.until) is some(next)
      and until + ada.roads.journey(stay.plant.place, next.plant.place) > next.from {
    return none
  }

  ada.extend(stay.from, until)
  after = ada.outlook()
  if after.turns == before.turns and after.is_at_work(stay.plant, stay.until, until) {
    after
  } else {
    none
  }
}

// One of her next two visits gets more time if she can stay, whatever that exposes.
fn extend(edit state: State, edit ada: Ada, edit rng: Rng) {
  booked = visits_to_extend(state, ada.now)
  if booked.is_empty() { return }
  (id, visit) = one_of(edit rng, booked.first_items(2))
  Span { from, until: was } = visit.planned
  plant = Plant.from_name(visit.factory) else panic("not a plant")
  stay = Stay { plant, from, until: was, pack_up: visit.pack_up }
  until = was + 1 + rng.below(one_of(edit rng, [30, 300, day]))

  var trial = copy state, exposed = List<Exposure>()
  before = ada.outlook()
  stayed = stay_on(before, stay, until)
  _ = schedule.extend(edit trial, id, until, ada.now) catch booking.Refusal(refusal) {
    expect (refusal is :impossible(_)) == (stayed is none)
    :would_expose(listed) = refusal else return
    exposed = listed
  }

  after = stayed else panic("she couldn't have stayed")

  // A refusal may be for what an open callout hides, which this model doesn't work out.
  is_hidden = not ada.queue.is_empty() and gaps_in(after, before, after.end()).is_empty()
  if not is_hidden { check_exposed(exposed, before, after) }
  state.visits.put(id, visit_of(Stay { ..stay, until }))
  ada = after.ada
}

fn play(seed: Int, has_cover: Bool = false, extends: Bool = false) {
  var rng = random.new(seed), ada = random_ada(edit rng)
  if has_cover { add_terms(edit ada, edit rng) }
  var state = company_of(ada)
  ada.arrive()
  for step in 0..16 {
    for _ in 0..one_of(edit rng, [0, 1, 20, rng.below(200), rng.below(700)]) { ada.tick() }
    if extends { extend(edit state, edit ada, edit rng) }
    if not extends or rng.below(2) == 0 {
      take_step(edit state, edit ada, edit rng, step.zero_pad(2))
    }

    check_coverage(state, ada)
    check_expected(state, ada)
    check_stopping(state, ada)
    check_missed(state, ada)
  }
}

test "arrivals, exposures and coverage are as acting out her week gives" (seed: u32) {
  set_time_limit(5m)
  play(seed)
}

test "with hours of cover, deadlines and all that follows from them are as the model gives" (
  seed: u32,
) {
  set_time_limit(5m)
  play(seed, has_cover: true)
}

test "a visit is extended exactly if the model can stay, and the rest of her week goes by that" (
  seed: u32,
) {
  set_time_limit(5m)
  play(seed, has_cover: seed % 2 == 0, extends: true)
}

// The press breaks down again and again, and its repairs are often given a night's more time.
fn play_repeats(seed: Int) {
  var rng = random.new(seed), ada = random_ada(edit rng)
  ada.visits = []
  var state = company_of(ada)
  for step in 0..16 {
    for _ in 0..one_of(edit rng, [0, 30, rng.below(400)]) { ada.tick() }
    (id, open, kind) = (step.zero_pad(2), ada.open_jobs(), rng.below(3))
    if kind == 0 and open.size < 4 {
      break_down(edit state, edit ada, id, :press, 1 + rng.below(300))
    } else if kind == 1 and not open.is_empty() {
      revise(edit state, edit ada, one_of(edit rng, open), 1 + rng.below(day))
    } else {
      take_step(edit state, edit ada, edit rng, id)
    }

    check_expected(state, ada)
  }
}

test "a second breakdown is answered by her shift or its own repair, whatever comes first" (
  seed: u32,
) {
  set_time_limit(5m)
  play_repeats(seed)
}

fn change_hours(edit state: State, edit ada: Ada, hours: Hours) {
  if hours == ada.hours { return }
  before = callouts.arrivals_of(state, "ada", ada.now)
  ada.change_hours(hours)
  replanning.save_engineer(edit state, "ada", engineer_of(ada), ada.now)
  for id, arrives in callouts.arrivals_of(state, "ada", ada.now) {
    expect before.get(id) is some(was) and min(was, ada.now) <= arrives <= was
  }
}

fn play_new_hours(seed: Int) {
  var rng = random.new(seed), ada = random_ada(edit rng), state = company_of(ada)
  ada.arrive()
  for step in 0..16 {
    for _ in 0..one_of(edit rng, [0, 20, rng.below(200), rng.below(700)]) { ada.tick() }
    if rng.below(3) == 0 {
      change_hours(edit state, edit ada, random_hours(edit rng))
    } else {
      take_step(edit state, edit ada, edit rng, step.zero_pad(2))
    }

    (outlook, found) = (ada.outlook(), callouts.arrivals_of(state, "ada", ada.now))
    for at in ada.open_jobs() {
      expect found.get(ada.queue[at].id).map(minute => max(minute, ada.now)) == outlook.expected(at)
    }

    check_coverage(state, ada)
  }
}

test "new hours bring callouts forward as the model does, and make none later" (seed: u32) {
  set_time_limit(5m)
  play_new_hours(seed)
}

test "weeks in which the model was once at fault about new hours" {
  play_new_hours(each(75, 623, 810, 1187))
}

test "a week in which a missed visit was once put down to the one before it" {
  play(3388, extends: true)
}

test "weeks in which the service once had her where she couldn't be" {
  play(each(443, 582, 2483, 2917, 3305))
}

test "weeks in which the model was once at fault" { play(each(314, 2702, 7976, 19_090, 24_815)) }

test "weeks in which a visit that she had begun was once stopped on the spot" {
  play(each(184, 307, 1486, 8501))
}

test "a week in which she once left a visit that couldn't be abandoned" { play(6625) }

test "weeks in which a callout is brought forward beside a visit that another will leave" {
  play(each(4078, 14_480))
}

test "a week in which packing up after an overrun was once counted as work" { play(2_417_026_347) }

// Rules 1 and 3, for an engineer who is at her base.
fn may_book(ada: Ada, stay: Stay) -> Bool {
  if ada.roads.between(ada.roads.base, stay.plant.place) is none { return false }
  if not (ada.hours.has(stay.from) and ada.hours.has(stay.until - 1)) { return false }
  visits = (ada.visits + [stay]).sorted_by(visit => visit.from)
  var place = ada.place, free_at = ada.now
  for visit in visits {
    if free_at + ada.roads.journey(place, visit.plant.place) > visit.from { return false }
    (place, free_at) = (visit.plant.place, visit.until)
  }

  var without = copy ada, booked = Ada { ..copy ada, visits }
  without.arrive()
  booked.arrive()
  (before, after) = (without.outlook(), booked.outlook())
  gaps_in(after, before, max(before.end(), after.end())).is_empty()
}

fn is_booked(state: State, stay: Stay, now: Int) -> Bool {
  var trial = copy state
  schedule.book(edit trial, "new", visit_of(stay), now) catch booking.Refusal(_) { return false }
  true
}

fn check_dates(seed: Int, has_cover: Bool) {
  var rng = random.new(seed), ada = random_ada(edit rng)
  if has_cover { add_terms(edit ada, edit rng) }
  (state, plant) = (company_of(ada), one_of(edit rng, Plant.all))
  (minutes, pack_up) = (1 + rng.below(400), one_of(edit rng, [none, some(0), some(30)]))
  hour = one_of(edit rng, [5, 7, 12, 19])

  // The first start that works on each of four dates.
  week = List.filled_by(4, days => duty.days_after(time.date(duty.moment_of(friday)), days))
  var expected = List<Offer>()
  for days, date in week {
    first = ada.hours.clocks.minute_at(days, hour)
    for from in first..=first + 3 * 60 by 30 {
      stay = Stay { plant, from, until: from + minutes, pack_up }
      works = may_book(ada, stay)
      expect is_booked(state, stay, ada.now) == works
      if works {
        expected.push(Offer { date, engineer: "ada", span: Span { from, until: stay.until } })
        break
      }
    }
  }

  wish = Wish {
    site: state.site(plant.name),
    model: "tx5",
    minutes,
    pack_up,
    engineer: none,
    earliest: o_clock(hour),
    latest: o_clock(hour + 3),
  }

  limit = 1 + rng.below(4)
  expect dates.find(loading.forecast_from(state, ada.now), wish, week, limit)
    == expected.first_items(limit)
}

test "a visit is booked, and its date is offered, exactly if the model could keep every promise" (
  seed: u32,
) {
  set_time_limit(5m)
  check_dates(seed, has_cover: false)
}

test "with hours of cover, bookings and offers are as the model gives" (seed: u32) {
  set_time_limit(5m)
  check_dates(seed, has_cover: true)
}
