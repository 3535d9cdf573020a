// Plays random days of breakdowns against a model of one engineer, who is always on duty. The model
// acts out the rules a minute at a time, and takes nothing from the service.
import random { Rng }
import ./callouts
import ./emergency { Emergency }
import ./forecast { Exposure }
import ./helpers { daily, one_of }
import ./itinerary { PackUp }
import ./loading
import ./roster { Engineer, Factory, Id }
import ./spans { Span }
import ./state { State }
import ./travel { Travel }
import ./visit { Visit }

const monday = 30_064_320  // 2027-03-01
const factories: List<Id> = ["press", "mill", "forge", "kiln"]

// The places lie along one road, and each is named for how many minutes it is from the start.
const places: List<Int> = [0, 20, 55, 90]

table place_of(factory: Str) -> Int {
  "press" or "kiln" => 0
  "mill"            => 55
  else              => 90
}

// The visit that she's on when the day begins.
data Stay { factory: Id, until: Int, pack_up: PackUp? }

// How she gets away from that visit for a job.
type Leaving = finishes | breaks_off | is_packing

data Job { id: Text, factory: Id, repair: Int, leaving: Leaving = :finishes, began: Int? = none }

// There's no `from` if she was on another road when she was sent, which is then `turned_from`.
data Drive { from: Int?, to: Int, sets_off: Int, arrives: Int }

data Ada {
  now: Int,
  base: Int,
  place: Int,
  visit: Stay,
  drive: Drive? = none,
  turned_from: Drive? = none,
  queue: List<Job> = [],
}

// Does whatever is due at this minute.
fn Ada.act(edit self) {
  if @drive is some(drive) {
    if @now < drive.arrives { return }
    @place = drive.to
    @drive = none
  }

  if @queue.first()?.leaving is some(:breaks_off) {
    @queue[0].leaving = :is_packing
    @visit.until = @packed_after(0)
  }

  if @now < @visit.until and @queue.first()?.factory != @visit.factory { return }

  next = @queue.first().map(job => place_of(job.factory)) else @base
  if next != @place {
    @drive = Drive { from: @place, to: next, sets_off: @now, arrives: @now + (next - @place).abs() }
  } else if not @queue.is_empty() and @queue[0].began is none {
    @queue[0].began = @now
  }
}

// The first job in her queue has changed, so she turns towards it if she's driving.
fn Ada.turn(edit self) {
  if @drive is some(drive) and drive.sets_off == @now {
    @drive = if drive.from is none { @turned_from } else { none }
  }

  if @drive is some(drive) and drive.from is some(from) and @queue.first() is some(job) {
    to = place_of(job.factory)
    worst = ((drive.to - from).abs() + (from - to).abs() + (drive.to - to).abs()).ceil_div(2)
    if @now + worst <= drive.arrives + (drive.to - to).abs() {
      @turned_from = drive
      @drive = Drive { from: none, to, sets_off: @now, arrives: @now + worst }
    }
  }

  @act()
}

fn Ada.first_job_at(self, factory: Str) -> Int {
  @queue.find_where(job => job.factory == factory) else panic("she has no work there")
}

// When she would have packed up, if she did so after the first `jobs` of her queue.
fn Ada.packed_after(self, jobs: Int) -> Int {
  shorter = Ada { ..copy self, queue: copy @queue[..jobs] }
  @now + shorter.outlook().size + (@visit.pack_up else panic("it can't be abandoned"))
}

fn Ada.report(edit self, take job: Job) {
  // She doesn't leave a factory where she's to work until this is repaired too.
  if @outlook().has(job.factory) {
    is_on_visit = @now < @visit.until and @working_at() == job.factory
    var at = if is_on_visit { 0 } else { @first_job_at(job.factory) }
    while @queue.get(at)?.factory == job.factory { at += 1 }
    @queue.insert(at, job)
    return @act()
  }

  is_first_away = job.factory != @visit.factory and @queue.all(it => it.factory == @visit.factory)
  if is_first_away and @visit.pack_up is not none and @packed_after(@queue.size) < @visit.until {
    job.leaving = :breaks_off
    @visit.until = @packed_after(@queue.size)
  }

  @queue.push(job)
  if @queue.size == 1 { @turn() }
}

fn Ada.close(edit self, at: Int) {
  job = @queue.remove(at)

  // The visit stays abandoned, and she packs up for the next job instead, unless that's beside it.
  if job.leaving is :breaks_off { @visit.until = @packed_after(at) }
  if job.leaving is :breaks_off or (job.leaving is :is_packing and @now <= @visit.until) {
    if @queue.get(at) is some(next) and next.factory != @visit.factory {
      @queue[at].leaving = job.leaving
    }
  }

  if at == 0 { @turn() }
}

// Once the job ahead of the one at `at` ends early, she may do better to pack up than to finish.
fn Ada.bring_forward(edit self, at: Int) {
  away = @queue.find_where(job => job.factory != @visit.factory) else return
  if away < at or @queue[away].leaving is not :finishes or @visit.pack_up is none { return }
  if @packed_after(away) >= @visit.until { return }
  @queue[away].leaving = :breaks_off
  @visit.until = @packed_after(away)
  @act()
}

fn Ada.tick(edit self) {
  @now += 1
  @act()
}

fn Ada.working_at(self) -> Id? {
  if @queue.first() is some(job) {
    if job.began is not none { return job.factory }
    if job.leaving is :is_packing { return none }
  }

  if @now < @visit.until { @visit.factory } else { none }
}

// Where she's expected to be working at each minute from now, until her queue is done.
fn Ada.outlook(self) -> List<Id?> {
  var ada = copy self, outlook = List<Id?>()
  while ada.queue.first() is some(job) {
    estimate = job.began.map(began => began + job.repair)
    ends = estimate.map(minute => if minute > @now { minute } else { @now + 60 })
    if ends == ada.now {
      ada.close(0)
    } else {
      outlook.push(ada.working_at())
      ada.tick()
    }
  }

  outlook
}

fn Ada.outlook_to(self, last: Int) -> List<Id?> {
  Ada { ..copy self, queue: copy @queue[..=last] }.outlook()
}

fn Ada.response_to(self, factory: Id) -> Int {
  var ada = copy self
  ada.report(Job { id: "", factory, repair: 1 })
  ada.outlook().find_where(working => working == factory) else panic("she never got there")
}

fn company_of(ada: Ada) -> State {
  var state = State {}, travel = Travel.new()
  for from in places {
    for to in places {
      if from < to { travel.set("{from}", "{to}", to - from) }
    }
  }

  state.save_travel(travel)
  for id in factories {
    state.factories.put(id, Factory {
      place: "{place_of(id)}",
      models: ["tx5"],
      response_minutes: 9,
    })
  }

  state.engineers.put("ada", Engineer {
    base: "{ada.base}",
    models: ["tx5"],
    zone: "UTC",
    shifts: [daily(0, 0)],
    leave: [],
  })

  planned = Span { from: monday - 600, until: ada.visit.until }
  state.visits.insert("visit", Visit {
    factory: ada.visit.factory,
    model: "tx5",
    kind: :routine,
    engineer: "ada",
    planned,
    pack_up: ada.visit.pack_up,
    status: :booked,
    on_site: planned,
  })

  state
}

fn break_down(edit state: State, edit ada: Ada, job: Job) {
  Job { id, factory, repair, .. } = job
  emergency = Emergency { factory, model: "tx5", reported: ada.now, repair }
  callouts.record(edit state, id, emergency, none, ada.now)
  saved = state.emergencies.get(id) else panic("it wasn't recorded")
  :sent(assignment) = saved.answer else panic("nobody was sent")
  expect assignment.trip.arrives == ada.now + ada.response_to(factory)
  ada.report(job)
  check_exposures(ada, saved.exposed)
}

// No factory is listed for a minute when she's working in it.
fn check_exposures(ada: Ada, exposed: [Exposure]) {
  for later, working in ada.outlook() {
    expect not exposed.any(gap => gap.factory == working and gap.span.has(ada.now + later))
  }
}

fn take_step(edit state: State, edit ada: Ada, edit rng: Rng, id: Str) {
  repair = 1 + rng.below(one_of(edit rng, [20, 150]))
  if rng.below(5) >= ada.queue.size {
    factory = one_of(edit rng, factories)
    return break_down(edit state, edit ada, Job { id, factory, repair })
  }

  at = rng.below(one_of(edit rng, [1, ada.queue.size]))
  if rng.below(4) == 0 {
    callouts.revise(edit state, ada.queue[at].id, repair, ada.now)
    revised = state.emergencies.get(ada.queue[at].id) else panic("it was lost")
    length = ada.outlook_to(at).size
    ada.queue[at].repair = repair
    if ada.outlook_to(at).size < length { ada.bring_forward(at + 1) }
    check_exposures(ada, revised.revisions[revised.revisions.size - 1].exposed)
  } else {
    callouts.close(edit state, ada.queue[at].id, ada.now)
    ada.close(at)
    ada.bring_forward(at)
  }
}

// When the service counts on her to get to a breakdown.
fn arrival_at(state: State, factory: Id, now: Int) -> Int? {
  ahead = loading.forecast_from(state, now)
  ahead.quickest_trip(ahead.diary_of("ada"), state.site(factory), now)?.arrives
}

fn play(seed: Int) {
  var rng = random.new(seed)
  visit = Stay {
    factory: one_of(edit rng, factories),
    until: monday + rng.below(500),
    pack_up: one_of(edit rng, [none, some(0), some(10), some(30)]),
  }

  base = one_of(edit rng, places)
  var ada = Ada { now: monday, base, place: place_of(visit.factory), visit }
  var state = company_of(ada)
  ada.act()
  for step in 0..16 {
    for _ in 0..one_of(edit rng, [0, 0, 1, 10, 20, rng.below(100)]) { ada.tick() }
    take_step(edit state, edit ada, edit rng, step.zero_pad(2))
    for factory in factories {
      expect arrival_at(state, factory, ada.now) == ada.now + ada.response_to(factory)
    }
  }
}

test "each factory gets the response that acting out her day gives" (seed: u32) {
  set_time_limit(5m)
  for day in 0..10 { play(10 * Int(seed) + day) }
}
