// Plays random weeks of bookings, callouts and postponements, and checks the rules in NOTES.md
// after each step. The model tries every minute. It takes each engineer's whereabouts from the
// service, but checks that those are physically possible, and works out the rest by itself.
import random { Rng }
import time
import server/saved_state
import ./booking
import ./companies {
  day, distance, milestone, monday, names, random_company, random_visit, try_to_fit,
}
import ./dates { Wish }
import ./duty { Shift }
import ./extension
import ./forecast { Exposure }
import ./helpers { daily, o_clock, one_of }
import ./itinerary { Itinerary, Stint, Stop, Whereabouts }
import ./replanning
import ./roster { Cover, Engineer, Factory, Id }
import ./schedule
import ./spans { Span }
import ./visit { Visit }

// Gives most factories one or two shifts of cover, which may overlap, and a holiday.
fn add_cover(edit state: State, edit rng: Rng) {
  for (id, factory) in state.factories.all().to_list() {
    if rng.below(5) == 0 { continue }
    hours = List.filled_by(1 + rng.below(2), _ => {
      (from, until) = one_of(edit rng, [(8, 17), (8, 12), (13, 17), (22, 6), (6, 20)])
      daily(from, until)
    })

    closes = monday + rng.below(3 * day)
    holiday = Span { from: closes, until: closes + 1 + rng.below(2 * day) }
    at_most = one_of(edit rng, [day, 7 * day])
    cover = Cover { zone: "UTC", hours, holidays: [holiday], at_most }
    state.factories.put(id, Factory { ..factory, cover })
  }
}

fn is_in(shifts: [Shift], except: [Span], minute: Int) -> Bool {
  hour = minute % day / 60
  in_shift = shifts.any(shift => {
    (from, until) = (shift.from.hour, shift.until.hour)
    if from < until { from <= hour < until } else { hour >= from or hour < until }
  })

  in_shift and not except.any(away => away.from <= minute < away.until)
}

fn is_on_duty(engineer: Engineer, minute: Int) -> Bool {
  is_in(engineer.shifts, engineer.leave, minute)
}

// Whether the promised minutes of cover, or the limit, ran out before this arrival.
fn is_late(factory: Factory, breakdown: Int, arrives: Int) -> Bool {
  promise = factory.response_minutes else panic("all have contracts")
  cover = factory.cover else return arrives > breakdown + promise
  if arrives > breakdown + cover.at_most { return true }
  var counted = 0
  for minute in breakdown..arrives {
    if counted == promise { return true }
    if is_in(cover.hours, cover.holidays, minute) { counted += 1 }
  }

  false
}

fn minutes_to(whereabouts: Whereabouts, factory: Str, place: Str) -> Int? {
  match whereabouts {
    :free(at) => distance(at, place)
    :road(from, to, _) => (distance(from, to) + distance(from, place) + distance(to, place) + 1) / 2
    :working(site, _) if site.factory == factory => 0
    :working(site, pack_up) => (try pack_up) + distance(site.place, place)
    :committed => none
  }
}

const checked_minutes = 3 * day

// For each factory and model, when help would arrive after a breakdown at each minute from now on.
fn arrivals(state: State, now: Int) -> Map<(Text, Text), List<Int>> {
  ahead = forecast_from(state, now)
  end = now + checked_minutes + 3 * day
  var all = Map<(Text, Text), List<Int>>()
  for (id, factory) in state.factories.all().to_list() {
    for model in factory.models {
      var best = List.filled(end - now, Int.max_value())
      for (name, engineer) in state.engineers.all().to_list() {
        if not engineer.models.has(model) { continue }
        for stint in ahead.diary_of(name).route.stints {
          delay = minutes_to(stint.whereabouts, id, factory.place) else continue
          for minute in max(now, stint.span.from)..min(end, stint.span.until) {
            if is_on_duty(engineer, minute) {
              best[minute - now] = min(best[minute - now], minute + delay)
            }
          }
        }
      }

      for i in reverse 1..best.size { best[i - 1] = min(best[i - 1], best[i]) }
      all[(id, model)] = best
    }
  }

  all
}

// Every minute at which a promise can't be kept, and the wait is longer than it was.
fn harm(before: State, after: State, now: Int) -> List<Exposure> {
  earlier = arrivals(before, now)
  var found = List<Exposure>()
  for (factory, model), arrival in arrivals(after, now) {
    was = earlier.get((factory, model)) else panic("the factories don't change")
    contract = after.factories.get(factory) else panic("the factories don't change")
    var runs = List<Span>()
    for minute in now..now + checked_minutes {
      arrives = arrival[minute - now]
      if arrives <= was[minute - now] or not is_late(contract, minute, arrives) { continue }
      if runs.last()?.until != minute { runs.push(Span { from: minute, until: minute }) }
      runs[runs.size - 1].until += 1
    }

    found.append(runs.map(span => Exposure { factory, model, span }))
  }

  found
}

fn checked_part(exposures: [Exposure], now: Int) -> List<Exposure> {
  end = now + checked_minutes
  exposures
    .filter(gap => gap.span.from < end)
    .map(gap => Exposure { ..gap, span: Span { ..gap.span, until: min(gap.span.until, end) } })
}

fn ends(stint: Stint) -> (Text, Text)? {
  match stint.whereabouts {
    :free(place) => (place, place)
    :road(from, to, _) => (from, to)
    :working(site, _) => (site.place, site.place)
    :committed => none
  }
}

// Someone whose emergency was closed while they were driving to it was already on this road.
fn set_off(route: Itinerary, road: Stint) -> Int {
  closed = route.repairs.first_where(repair => {
    road.span == Span { from: repair.ends, until: repair.way.arrives }
  })

  closed?.way.sets_off else (road.span.from - 1)
}

// Nobody gets anywhere faster than the road allows, and everyone is at each visit that they're
// booked for, unless it's flagged.
fn check_whereabouts(state: State, now: Int) {
  ahead = forecast_from(state, now)
  for diary in ahead.diaries {
    stints = diary.route.stints.filter(stint => stint.span.until > now)
    for i in 1..stints.size {
      (from, _) = ends(stints[i - 1]) else continue
      (next, _) = ends(stints[i]) else continue
      is_road = stints[i - 1].whereabouts is :road(_, _, _)
      driven = stints[i].span.from - set_off(diary.route, stints[i - 1])
      expect distance(from, next) <= if is_road { driven } else { 0 }
    }
  }

  for (id, visit) in state.visits.all().to_list() {
    route = ahead.diary_of(visit.engineer).route
    if visit.status != :booked or route.is_late_for(id, now) { continue }
    for minute in max(now, visit.planned.from + 1)..visit.planned.until by 7 {
      expect match route.at(minute).whereabouts {
        :working(site, pack_up) =>
          site.factory == visit.factory and (pack_up == visit.pack_up or pack_up is none)
        :free(_) => route.late.any(late => late.visit == id and late.arrives == minute)
        :road(_, _, _) | :committed => false
      }
    }
  }
}

fn try_booking(edit state: State, id: Str, visit: Visit, now: Int) {
  before = copy state
  schedule.book(edit state, id, visit, now) catch booking.Refusal(refusal) {
    :would_expose(exposed) = refusal else return
    state.visits.insert(id, visit)
    expect not exposed.is_empty() and checked_part(exposed, now) == harm(before, state, now)
    state.visits.remove(id)
    return
  }

  expect harm(before, state, now).is_empty()
}

// A visit that could be extended, with its id and a new end.
fn random_extension(state: State, edit rng: Rng, now: Int) -> (Text, Visit, Int)? {
  booked = state.visits.all()
    .to_list()
    .filter(((_, visit)) => visit.status is :booked and now < visit.planned.until)
  if booked.is_empty() { return none }
  (id, visit) = one_of(edit rng, booked)
  (id, visit, visit.planned.until + 1 + rng.below(one_of(edit rng, [30, 200, 1000])))
}

fn with_end(visit: Visit, until: Int) -> Visit {
  planned = Span { ..visit.planned, until }
  Visit { ..visit, planned, on_site: planned }
}

fn try_extension(edit state: State, edit rng: Rng, now: Int) {
  (id, visit, until) = random_extension(state, edit rng, now) else return
  var longer = copy state
  longer.visits.put(id, with_end(visit, until))
  before = copy state
  schedule.extend(edit state, id, until, now) catch booking.Refusal(refusal) {
    :would_expose(exposed) = refusal else return
    harmed = harm(before, longer, now)
    is_hidden = harmed.is_empty() and state.called_out().has(visit.engineer)
    expect is_hidden or checked_part(exposed, now) == harmed
    return
  }

  expect state.visits.get(id) == longer.visits.get(id) and harm(before, state, now).is_empty()
}

// Tries to book the visit today at every half hour, with each engineer from the nearest on.
fn first_bookable(state: State, visit: Visit, now: Int) -> (Text, Int)? {
  (place, midnight) = (state.site(visit.factory).place, now - now % day)
  engineers = state.engineers.all().to_list()
  for (engineer, _) in engineers.sorted_by(((_, row)) => distance(row.base, place)) {
    for from in midnight..=midnight + 23 * 60 by 30 {
      planned = Span { from, until: from + visit.planned.until - visit.planned.from }
      var trial = copy state
      schedule.book(
        edit trial,
        "trial",
        Visit { ..visit, engineer, planned, on_site: planned },
        now,
      ) catch booking.Refusal(_) {
        continue
      }

      return (engineer, from)
    }
  }

  none
}

fn book_an_offer(edit state: State, id: Str, visit: Visit, now: Int) {
  wish = Wish {
    site: state.site(visit.factory),
    model: visit.model,
    minutes: visit.planned.until - visit.planned.from,
    pack_up: visit.pack_up,
    engineer: none,
    earliest: o_clock(0),
    latest: o_clock(23),
  }

  offers = dates.find(forecast_from(state, now), wish, [time.date(duty.moment_of(now))], 1)
  expect offers.first().map(offer => (offer.engineer, offer.span.from))
    == first_bookable(state, visit, now)
  for offer in offers {
    before = copy state
    offered = Visit { ..visit, engineer: offer.engineer, planned: offer.span, on_site: offer.span }
    schedule.book(edit state, id, offered, now)
    expect harm(before, state, now).is_empty()
  }
}

fn break_down(edit state: State, id: Str, factory: Id, repair: RepairMinutes, now: Int) {
  before = copy state
  record(edit state, id, Emergency { factory, model: "tx5", reported: now, repair }, none, now)
  saved = state.emergencies.get(id) else panic("it wasn't recorded")
  expect checked_part(saved.exposed, now) == harm(before, state, now)
  counted_on = arrivals(before, now).get((factory, "tx5")).map(arrival => arrival[0])
  expect saved.answer is :sent(assignment) and assignment.trip.arrives == counted_on
}

fn follow_advice(edit state: State, emergency: Str, now: Int) {
  for suggestion in advice_for(state, emergency, now).suggestions {
    before = copy state
    for visit in suggestion.visits { _ = schedule.postpone(edit state, visit, now) }
    if suggestion.reason is :engineer_called_out { continue }

    expect harm(before, state, now).is_empty() and not suggestion.restores.is_empty()
    undone = harm(state, before, now)
    for restored in checked_part(suggestion.restores, now) {
      expect undone.any(
        gap => gap.factory == restored.factory
          and gap.model == restored.model
          and gap.span.within(restored.span) == restored.span
      )
    }
  }
}

fn open_emergencies(state: State) -> List<(Text, Emergency)> {
  state.emergencies.all().to_list().filter(((_, emergency)) => emergency.closed is none)
}

fn take_step(edit state: State, edit rng: Rng, id: Str, now: Int) {
  open = open_emergencies(state)
  match rng.below(10) {
    0..=2 => try_booking(edit state, id, random_visit(edit rng, now), now)
    3 | 4 => book_an_offer(edit state, id, random_visit(edit rng, now), now)
    5 if open.size < 3 =>
      break_down(edit state, id, one_of(edit rng, names), 1 + rng.below(600), now)
    6 => for (emergency, _) in open { follow_advice(edit state, emergency, now) }
    7 if not open.is_empty() => {
      (before, revised) = (copy state, one_of(edit rng, open).0)
      revise(edit state, revised, 1 + rng.below(600), now)
      saved = state.emergencies.get(revised) else panic("it was lost")
      expect saved.revisions.last() is some(last)
        and checked_part(last.exposed, now) == harm(before, state, now)
    }
    8 if state.visits.size() > 0 => {
      before = copy state
      visit = one_of(edit rng, state.visits.all().keys())
      exposed = schedule.cancel(edit state, visit, now) catch error.Error { status: 409, .. } {
        return
      }

      expect checked_part(exposed, now) == harm(before, state, now)
    }
    else => if not open.is_empty() { close(edit state, one_of(edit rng, open).0, now) }
  }
}

fn play(seed: Int, has_cover: Bool = false) {
  var rng = random.new(seed), state = random_company(edit rng), now = monday
  if has_cover { add_cover(edit state, edit rng) }
  for step in 0..30 {
    now += one_of(edit rng, [0, 1, 30, 45, rng.below(400)])
    if rng.below(4) == 0 { try_extension(edit state, edit rng, now) }
    take_step(edit state, edit rng, step.zero_pad(2), now)
    check_whereabouts(state, now)
  }
}

test "every answer agrees with a model that tries each minute" (seed: u32) {
  set_time_limit(5m)
  play(seed)
}

test "with hours of cover, every answer agrees with that model too" (seed: u32) {
  set_time_limit(5m)
  play(seed, has_cover: true)
}

// They're at work for the whole of each repair, and between two there's time for the drive,
// whatever the duty hours.
fn check_queues(state: State, now: Int) {
  for diary in forecast_from(state, now).diaries {
    (queue, repairs) = (diary.agenda.callouts, diary.route.repairs)
    for i, callout in queue {
      if callout.closed is not none { continue }
      for minute in max(now, repairs[i].ends - callout.repair)..repairs[i].ends {
        expect diary.route.at(minute).whereabouts == :working(callout.site, none)
      }

      if i > 0 and repairs[i - 1].ends > now {
        drive = distance(queue[i - 1].site.place, callout.site.place)
        expect repairs[i - 1].ends + drive + callout.repair <= repairs[i].ends
      }
    }
  }
}

// Extends a visit if its engineer could stay, whatever that exposes. No callout may notice, and the
// store has to accept it.
fn try_to_stay(edit state: State, edit rng: Rng, now: Int) {
  (id, visit, until) = random_extension(state, edit rng, now) else return
  (before, ahead) = (copy state, forecast_from(state, now))
  added = Stop { ..state.planned_stop(id, visit), span: Span { from: visit.planned.until, until } }
  _ = extension.fit_in(ahead, ahead.diary_of(visit.engineer), "tx5", added) catch _ { return }
  state.visits.put(id, with_end(visit, until))
  expect arrivals_of(state, visit.engineer, now) == arrivals_of(before, visit.engineer, now)

  var tx = saved_state.fake_tx("ann", Moment.epoch())
  saved_state.run_rules(before, state, edit tx)
  expect tx.broken_rule is none
}

// Leaves out the slow model, so that there's time for many more callouts.
fn take_quick_step(edit state: State, edit rng: Rng, id: Str, now: Int) {
  open = open_emergencies(state)
  if rng.below(3) == 0 { try_to_stay(edit state, edit rng, now) }
  if rng.below(3) == 0 {
    _ = try_to_fit(edit state, id, random_visit(edit rng, now), now)
  } else if rng.below(8) >= open.size {
    factory = one_of(edit rng, names)
    emergency = Emergency { factory, model: "tx5", reported: now, repair: 1 + rng.below(600) }
    record(edit state, id, emergency, one_of(edit rng, [none, none, some("a")]), now)
  } else if rng.below(3) == 0 {
    revise(edit state, one_of(edit rng, open).0, 1 + rng.below(day), now)
  } else {
    close(edit state, one_of(edit rng, open).0, now)
  }
}

data Sighting { minute: Int, place: Text }

// Whatever has been reported or closed since, nobody is counted on to be anywhere sooner than they
// could drive from where they were last known to be.
fn check_sightings(state: State, edit seen: Map<Text, Sighting>, now: Int) {
  for diary in forecast_from(state, now).diaries {
    engineer = diary.agenda.engineer
    for stint in diary.route.stints.filter(stint => stint.span.until > now) {
      minute = max(now, stint.span.from)
      for place in names {
        delay = minutes_to(stint.whereabouts, "", place) else continue
        if seen.get(engineer) is some(last) {
          expect minute + delay >= last.minute + distance(last.place, place)
        }
      }
    }

    if diary.route.at(now).whereabouts.place() is some(place) {
      seen[engineer] = Sighting { minute: now, place }
    }
  }
}

test "in a week of many callouts, nobody's whereabouts are impossible" (seed: u32) {
  set_time_limit(5m)
  var rng = random.new(seed), state = random_company(edit rng), now = monday
  var seen = Map<Text, Sighting>()
  for step in 0..60 {
    now += one_of(edit rng, [0, 1, 30, 45, rng.below(400)])
    check_sightings(state, edit seen, now)
    take_quick_step(edit state, edit rng, step.zero_pad(2), now)
    check_whereabouts(state, now)
    check_queues(state, now)
    check_sightings(state, edit seen, now)
  }
}

// Once the advice has been followed, each minute that the emergency or its estimates listed is
// either covered again or said to be still exposed. That's so if it's asked for again, too.
fn check_advice(state: State, id: Str, emergency: Emergency, now: Int) {
  var followed = copy state
  advice = advice_for(state, id, now)
  for visit in advice.suggestions.flat_map(suggestion => suggestion.visits) {
    _ = schedule.postpone(edit followed, visit, now)
  }

  again = advice_for(followed, id, now)
  told_again = again.still_exposed + again.suggestions.flat_map(suggestion => suggestion.restores)
  gaps = forecast_from(followed, now).gaps(Span { from: now, until: now + 7 * day })
  for listed in emergency.exposed + emergency.revisions.flat_map(revision => revision.exposed) {
    for told in [advice.still_exposed, told_again] {
      var untold = spans_like(listed, gaps).map(span => span.within(listed.span))
      spans.cut_all(edit untold, spans_like(listed, told))
      expect untold.all(span => span.is_empty())
    }
  }
}

fn spans_like(one: Exposure, others: [Exposure]) -> List<Span> {
  others.filter(gap => gap.factory == one.factory and gap.model == one.model).map(gap => gap.span)
}

fn play_advice(seed: Int, has_cover: Bool) {
  var rng = random.new(seed), state = random_company(edit rng), now = monday
  if has_cover { add_cover(edit state, edit rng) }
  for step in 0..40 {
    now += one_of(edit rng, [0, 1, 30, 45, rng.below(400)])
    take_quick_step(edit state, edit rng, step.zero_pad(2), now)
    for (id, emergency) in open_emergencies(state) { check_advice(state, id, emergency, now) }
  }
}

test "the advice accounts for everything that an open emergency exposed" (seed: u32) {
  set_time_limit(5m)
  play_advice(seed, has_cover: false)
}

test "with hours of cover, the advice accounts for everything too" (seed: u32) {
  set_time_limit(5m)
  play_advice(seed, has_cover: true)
}

// The milestones between which the engineer has to be at `now`, if all that the service has said
// of them is true.
data Bounds { now: Int, low: Int, high: Int }

// Whatever they do next, they have to be able to get to each place where they're counted on to be.
fn Bounds.narrow(edit self, route: Itinerary, now: Int) {
  (@low, @high) = (@low - (now - @now), @high + (now - @now))
  @now = now
  for stint in route.stints.filter(stint => stint.span.until > now) {
    (from, to) = ends(stint) else continue
    time_left = max(stint.span.from - now, 0)
    @low = max(@low, min(milestone(from), milestone(to)) - time_left)
    @high = min(@high, max(milestone(from), milestone(to)) + time_left)
    expect @low <= @high
  }
}

// Gives the only engineer a visit soon, takes one away, or opens or closes an emergency.
fn change_plans(edit state: State, edit rng: Rng, id: Str, now: Int) {
  (open, visits) = (open_emergencies(state), state.visits.all().to_list())
  booked = visits.filter(((_, visit)) => visit.status is :booked and visit.planned.until > now)
  for _ in 0..if booked.is_empty() { 5 } else { rng.below(2) } {
    from = now + rng.below(350)
    planned = Span { from, until: from + 1 + rng.below(one_of(edit rng, [100, 1500])) }
    visit = Visit { ..random_visit(edit rng, now), engineer: "a", planned, on_site: planned }
    if try_to_fit(edit state, id, visit, now) { return }
  }

  if not booked.is_empty() and rng.below(3) == 0 {
    (visit, _) = one_of(edit rng, booked)
    _ = schedule.postpone(edit state, visit, now) catch error.Error { status: 409, .. } { return }
  } else if rng.below(one_of(edit rng, [1, 3])) >= open.size {
    factories = booked.map(((_, visit)) => visit.factory) + [one_of(edit rng, names)]
    (factory, repair) = (one_of(edit rng, factories), 1 + rng.below(400))
    emergency = Emergency { factory, model: "tx5", reported: now, repair }
    record(edit state, id, emergency, one_of(edit rng, [none, none, some("a")]), now)
  } else {
    close(edit state, one_of(edit rng, open).0, now)
  }
}

fn change_hours(edit state: State, edit rng: Rng, now: Int) {
  was = state.engineers.get("a") else panic("no engineer")
  (from, until) = one_of(edit rng, [(0, 0), (8, 17), (20, 6)])
  shift = daily(from, until)
  away = Span { from: now - 1, until: now + one_of(edit rng, [0, rng.below(day)]) }
  replanning.save_engineer(edit state, "a", Engineer { ..was, shifts: [shift], leave: [away] }, now)
}

fn play_changes(seed: Int, extends: Bool = false, changes_hours: Bool = false) {
  var rng = random.new(seed), state = random_company(edit rng), now = monday
  for other in names[1..3] { state.engineers.remove(other) }
  base = milestone(state.engineers.get("a")?.base else panic("no engineer"))
  var bounds = Bounds { now, low: base, high: base }
  for step in 0..40 {
    now += one_of(edit rng, [0, 10, 30, 60, rng.below(200)])
    bounds.narrow(forecast_from(state, now).diary_of("a").route, now)
    if extends {
      try_to_stay(edit state, edit rng, now)
      bounds.narrow(forecast_from(state, now).diary_of("a").route, now)
    }

    if changes_hours and rng.below(2) == 0 {
      change_hours(edit state, edit rng, now)
      bounds.narrow(forecast_from(state, now).diary_of("a").route, now)
    }

    change_plans(edit state, edit rng, step.zero_pad(2), now)
    bounds.narrow(forecast_from(state, now).diary_of("a").route, now)
  }
}

test "however plans change, there's always somewhere that the engineer could be" (seed: u32) {
  set_time_limit(5m)
  for story in 0..5 { play_changes(5 * Int(seed) + story) }
}

test "there's somewhere that the engineer could be when visits are extended, too" (seed: u32) {
  set_time_limit(5m)
  for story in 0..5 { play_changes(5 * Int(seed) + story, extends: true) }
}

test "there's somewhere that the engineer could be when their hours change, too" (seed: u32) {
  set_time_limit(5m)
  for story in 0..5 { play_changes(5 * Int(seed) + story, changes_hours: true) }
}

test "days on which an extension was once allowed that couldn't be saved or kept" {
  play_changes(each(517, 1864), extends: true)
}

test "days on which the service once had the engineer where they couldn't be" {
  play_changes(each(15, 36, 332, 456, 527, 584, 650, 1231, 3730, 4003, 16571))
}

// Each route loads a forecast for the dates that it's asked about, and they all have to agree.
fn check_forecasts_agree(state: State, now: Int, days_ahead: Int) {
  span = Span { from: now + days_ahead * day, until: now + (days_ahead + 1) * day }
  (whole, part) = (forecast_from(state, now), loading.forecast_for(state, now, span))
  for diary in whole.diaries {
    route = part.diary_of(diary.agenda.engineer).route
    for minute in span.from..span.until by 60 {
      expect route.at(minute).whereabouts == diary.route.at(minute).whereabouts
    }
  }
}

test "where an engineer will be doesn't depend on which dates are asked about" (seed: u32) {
  set_time_limit(5m)
  var rng = random.new(seed), state = random_company(edit rng), now = monday
  for step in 0..30 {
    now += one_of(edit rng, [0, 30, rng.below(400)])
    take_quick_step(edit state, edit rng, step.zero_pad(2), now)
    for (id, _) in open_emergencies(state) {
      if rng.below(4) == 0 { revise(edit state, id, 1 + rng.below(7 * day), now) }
    }

    check_forecasts_agree(state, now, 14 + rng.below(8))
  }
}
