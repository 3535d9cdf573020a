// A model of one engineer with duty hours and visits, who acts out the rules in NOTES.md a minute
// at a time. It takes nothing from the service, and src/one_week.tests compares the two.
import ./itinerary { PackUp }

pub const day = 1440
pub const friday = 30_100_320  // 2027-03-26
const clocks_change = friday + 2 * day + 60

// Minutes ahead of UTC, before and after Europe's clocks change.
pub table Clocks | zone: Str       | winter: Int | summer: Int {
  berlin         | "Europe/Berlin" | 60          | 120
  kolkata        | "Asia/Kolkata"  | 330         | 330
  lima           | "America/Lima"  | -300        | -300
}

// The minute when these clocks show `hour`, so many days after the Friday. It mustn't be skipped.
pub fn Clocks.minute_at(self, days: Int, hour: Int) -> Int {
  shown = friday + days * day + 60 * hour
  if shown - @winter < clocks_change { shown - @winter } else { shown - @summer }
}

// She works from the hour `from` to the hour `until`, except on Saturdays if she `rests`.
pub data Hours { clocks: Clocks, from: Int, until: Int, rests: Bool }

pub fn Hours.has(self, minute: Int) -> Bool {
  offset = if minute < clocks_change { @clocks.winter } else { @clocks.summer }
  since_start = minute + offset - 60 * @from
  is_saturday = (since_start / day - friday / day) % 7 == 1
  since_start % day < 60 * ((@until - @from + 23) % 24 + 1) and not (@rests and is_saturday)
}

// The places lie along one road, and each is named for how many minutes it is from the start.
pub table Plant | place: Int {
  press         | 0
  kiln          | 0
  mill          | 55
  forge         | 170
}

// A contract's clock runs only in `hours`, and not in the minutes from `closes` until `reopens`.
pub data Terms { plant: Plant, hours: Hours, closes: Int, reopens: Int, at_most: Int }

pub fn Terms.counts(self, minute: Int) -> Bool {
  @hours.has(minute) and not (@closes <= minute < @reopens)
}

// Nobody has given a travel time for the pairs of places in `unknown`.
pub data Roads { base: Int, unknown: List<(Int, Int)> }

pub fn Roads.between(self, a: Int, b: Int) -> Int? {
  if @unknown.has((min(a, b), max(a, b))) { none } else { (a - b).abs() }
}

fn Roads.home_from(self, place: Int) -> Int { @between(@base, place) else (2 * day) }

pub fn Roads.journey(self, a: Int, b: Int) -> Int {
  @between(a, b) else (@home_from(a) + @home_from(b))
}

// She stops work at `leaves`, and has packed up by `sets_off`. There's no `from` if she was on
// another road when she was sent. It takes `minutes`, unless she has time to spare.
data Drive { from: Int?, to: Int, leaves: Int, sets_off: Int, arrives: Int, minutes: Int? = none }

fn drive_at(minute: Int, from: Int?, to: Int, arrives: Int) -> Drive {
  Drive { from, to, leaves: minute, sets_off: minute, arrives }
}

type Doing =
  | free(Int)
  | driving(from: Int, to: Int, minutes: Int)
  | working(Plant, pack_up: Int?)
  | called_out

// How long she'd take to get to a factory, if she could be sent there.
fn Roads.delay(self, doing: Doing, to: Plant) -> Int? {
  match doing {
    :free(place) => try @between(place, to.place)
    :driving(from, onward, minutes) => {
      (back, ahead) = (@between(from, to.place), @between(onward, to.place))
      by_one_end = minutes + min(try (back else ahead), try (ahead else back))
      if back is none or ahead is none { return by_one_end }
      min(by_one_end, (minutes + (try back) + (try ahead)).ceil_div(2))
    }
    :working(plant, _) if plant == to => 0
    :working(plant, pack_up) => (try pack_up) + (try @between(plant.place, to.place))
    :called_out => none
  }
}

// A visit. Once she's there, she has unpacked by `unpacked`. If she `was_called` during it, it was
// decided then whether she'd finish it.
pub data Stay {
  plant: Plant,
  from: Int,
  until: Int,
  pack_up: PackUp?,
  unpacked: Int = 0,
  was_called: Bool = false,
}

type Stage = waiting | on_the_way | repairing

// She was `told` how to get there at the minute `sent`, but if the job `follows`, she comes
// straight from the one before. `drive` is how she does go. She `packs` if she breaks off a visit
// for it.
pub data Job {
  id: Text,
  plant: Plant,
  repair: Int,
  sent: Int,
  told: Drive,
  drive: Drive,
  follows: Bool,
  packs: Int?,
  stage: Stage = :waiting,
  kept: Int? = none,               // when she was expected, before her hours became shorter
  is_seen: Bool = false,           // She has been on duty since she came to its factory.
  is_closed: Bool = false,         // She still has to drive there.
  has_cost_a_visit: Bool = false,  // She has gone another way than she would without it.
}

// Her latest job ended at `ended`, and she could leave its factory at `free_at`.
data LastJob { plant: Plant, ended: Int, free_at: Int }

// `place` is where she is, or last was, and she got there at `came`. She has begun `visit`, and
// `visits` are the others.
pub data Ada {
  hours: Hours,
  roads: Roads,
  terms: List<Terms> = [],  // The other plants' promises run round the clock.
  now: Int,
  place: Int,
  came: Int = 0,
  last_job: LastJob? = none,
  drive: Drive? = none,
  visit: Stay? = none,
  visits: List<Stay> = [],
  queue: List<Job> = [],
  done: List<Turn> = [],
  attended: Set<Int> = Set(),  // the visits that she has begun, by their starts
}

fn Ada.is_on_visit(self) -> Bool { @visit is some(visit) and @now < visit.until }

pub fn Ada.has_unpacked(self) -> Bool { @visit is some(visit) and visit.unpacked <= @now }

// When she'd begin to pack up if her visit were stopped now. She may have begun already.
pub fn Ada.packs_up_at(self) -> Int {
  if @queue.first() is some(job) and job.stage is :waiting {
    min(@now, job.drive.leaves)
  } else {
    @now
  }
}

fn Ada.doing(self) -> Doing {
  if @queue.first() is some(job) {
    if job.stage is :repairing { return :working(job.plant, none) }
    if @visit is some(visit) and @now < min(visit.until, job.drive.leaves) {
      return :working(visit.plant, none)
    }

    return :called_out
  }

  if @visit is some(visit) and visit.unpacked <= @now < visit.until {
    return :working(visit.plant, visit.pack_up)
  }

  Drive { from, to, sets_off, arrives, minutes, .. } = @drive else return :free(@place)
  :driving(from else panic("she finishes such a trip"), to, minutes else (arrives - sets_off))
}

// She's still in a place at the minute when she leaves it, so she sets off as that minute ends.
pub fn Ada.tick(edit self) {
  repairing = @queue.first_where(job => job.stage is :repairing)?.plant
  is_on_duty = @hours.has(@now)
  for edit job in @queue {
    job.is_seen = repairing == job.plant and (job.is_seen or is_on_duty or job.kept == @now)
  }

  if @queue.first() is some(job) and job.stage is :waiting and job.drive.sets_off <= @now {
    @drive = job.drive
    @leave_visit()
    @queue[0].stage = :on_the_way
  } else if @drive is none
      and @queue.first()?.stage is none | some(:waiting)
      and not @is_on_visit() {
    @drive = @usual_drive(@queue.first()?.drive)
    if @drive != @usual_drive(none) { @queue[0].has_cost_a_visit = true }
  }

  if @visit is some(visit) and @is_attending(visit) { @attended.add(visit.from) }
  @now += 1
  @arrive()
}

// She has unpacked for it, or has got there for its last minute, and isn't leaving or on a repair.
fn Ada.is_attending(self, visit: Stay) -> Bool {
  min(visit.unpacked, visit.until - 1) <= @now < visit.until
    and @queue.first()?.stage is none | some(:waiting)
}

fn Ada.leave_visit(edit self) {
  (job, visit) = (@queue[0], @visit else return)
  if visit.plant == job.plant { return }
  if @now < visit.until and job.packs is none {
    // Rule 2. She comes back for what's left, since it hadn't begun when she was sent.
    expect visit.pack_up is some(packing)
      and job.drive.leaves + packing + (@place - job.plant.place).abs() <= job.drive.arrives
    @visits.insert(0, visit)
  }

  @visit = none
}

// When she'd get to a visit, if any of it would be left.
fn Ada.arrival_for(self, visit: Stay, place: Int, minute: Int) -> Int? {
  arrives = max(visit.from, minute + @roads.journey(place, visit.plant.place))
  if arrives < visit.until { arrives } else { none }
}

// She goes home if there's time, and leaves just in time for each visit, but passes over one that
// would keep her from a drive that's `due`.
fn Ada.usual_drive(self, due: Drive?) -> Drive? {
  home = drive_at(@now, @place, @roads.base, @now + @roads.home_from(@place))
  for visit in @visits {
    arrives = @arrival_for(visit, @place, @now) else continue
    if due is some(drive) and not @has_time_for(visit, drive) and not is_origin(visit, drive) {
      continue
    }

    to = visit.plant.place
    if arrives == @now { return none }
    spare = arrives - home.arrives - @roads.home_from(to)
    if spare > 0 or (spare == 0 and @place != @roads.base) { break }
    return Drive { ..drive_at(@now, @place, to, arrives), minutes: @roads.journey(@place, to) }
  }

  if @place == @roads.base { none } else { home }
}

fn is_origin(visit: Stay, drive: Drive) -> Bool {
  visit.until > drive.leaves and (drive.from is none or drive.from == visit.plant.place)
}

pub fn Ada.arrive(edit self) {
  if @drive is some(drive) and drive.arrives <= @now {
    (@place, @came) = (drive.to, @now)
    @drive = none
    if @visit?.plant.place != @place { @visit = none }
  }

  if @queue.first() is some(job) and job.drive.arrives <= @now {
    (stage, place, is_closed) = (job.stage, job.plant.place, job.is_closed)
    if stage is :waiting { @leave_visit() }
    @place = place
    if is_closed { return @finish() }
    @queue[0].stage = :repairing
  }

  if @drive is none and not @is_on_visit() { @begin_visit() }
}

// With a job waiting, she begins only a visit that she can finish, or one where she has just made a
// repair, if she can still get away in time.
fn Ada.begin_visit(edit self) {
  at = @visits.find_where(visit => visit.from <= @now < visit.until) else return
  visit = @visits[at]
  if visit.plant.place != @place { return }
  is_resumed = @last_job is some(last) and last.plant == visit.plant and visit.from < last.free_at
  if @queue.first() is some(job) {
    if job.stage is not :waiting or job.drive.leaves <= @now { return }
    out = job.get_away(visit, @place, job.drive.leaves, @roads.journey(@place, job.plant.place))
    can_get_away = is_resumed and out.arrives <= job.drive.arrives
    if not (can_get_away or @has_time_for(visit, job.drive)) { return }
  }

  @visit = Stay { ..visit, unpacked: if is_resumed { @now } else { max(visit.from, @came) + 1 } }
  _ = @visits.remove(at)
}

// Whether she can finish a visit and still make this drive, perhaps after other visits.
fn Ada.has_time_for(self, visit: Stay, drive: Drive) -> Bool {
  (place, until) = (visit.plant.place, visit.until)
  until <= drive.leaves
    and (@can_make(drive, place, until) or @visits.any(next => {
      next.from >= until
        and @arrival_for(next, place, until) == next.from
        and @has_time_for(next, drive)
    }))
}

fn Ada.can_make(self, drive: Drive, place: Int, minute: Int) -> Bool {
  if drive.from is some(start) { return minute + @roads.journey(place, start) <= drive.leaves }
  ([drive.to] + @visits.map(visit => visit.plant.place)).any(via => {
    minute + @roads.journey(place, via) + @roads.journey(via, drive.to) <= drive.arrives
  })
}

// The first job no longer holds her, though she may have the drive to finish.
fn Ada.stand_down(edit self) {
  Job { plant, drive, .. } = @queue.remove(0)
  @done.push(Turn { drive, ends: @now })
  @last_job = LastJob { plant, ended: @now, free_at: max(@now, drive.arrives) }
  @take_up_next()
}

fn Ada.finish(edit self) {
  (@came, @drive) = (@now, none)
  @stand_down()
  @arrive()
}

// A drive for which she's free at `minute`, but for finishing a visit or packing up.
fn Job.get_away(self, begun: Stay?, from: Int?, minute: Int, driving: Int) -> Drive {
  var leaves = minute, packing = @packs else 0
  if @packs is none and begun is some(visit) and visit.plant != @plant {
    if not visit.was_called and visit.pack_up is some(minutes) and minute + minutes < visit.until {
      packing = minutes
    } else {
      leaves = max(minute, visit.until)
    }
  }

  sets_off = leaves + packing
  Drive { from, to: @plant.place, leaves, sets_off, arrives: sets_off + driving }
}

// Whether a repair still holds her when she was to leave for this job, or has her in its factory.
fn Job.is_reached_by(self, plant: Plant, ends: Int) -> Bool {
  if plant == @plant { ends >= @told.leaves } else { ends > @told.leaves }
}

// She keeps to what she was told if there's still time, and is never sooner unless the job follows.
fn Ada.take_up_next(edit self) {
  job = copy @queue.first() else return
  called_from = if @visit?.was_called == true { @visit } else { none }
  told = Drive {
    ..job.get_away(called_from, job.told.from, job.told.leaves, 0),
    arrives: job.told.arrives,
  }

  @queue[0].drive = told
  LastJob { plant, ended, free_at } = @last_job else return
  straight = job.get_away(@visit, plant.place, free_at, @roads.journey(plant.place, told.to))
  has_time = @can_make(told, plant.place, free_at) or @visits.any(visit => {
    @arrival_for(visit, plant.place, free_at) is not none and @has_time_for(visit, told)
  })

  if job.follows or job.is_reached_by(plant, ended) {
    @queue[0].drive = straight
  } else if ended > job.sent and not has_time {
    @queue[0].drive = Drive { ..straight, arrives: max(straight.arrives, told.arrives) }
  }
}

// A job as it's expected to go. It holds her until `ends`.
data Turn { drive: Drive, ends: Int }

// What she's expected to be doing at each minute from now. She's at her base after the last.
pub data Outlook { ada: Ada, minutes: List<Doing>, turns: List<Turn> }

pub fn Ada.outlook(self) -> Outlook {
  var ada = Ada { ..copy self, done: [] }, minutes = List<Doing>()
  while ada.has_work() or ada.doing() != :free(@roads.base) {
    if ada.queue.first() is some(job) and job.stage is :repairing {
      estimate = job.drive.arrives + job.repair
      if ada.now == if estimate > @now { estimate } else { @now + 60 } {
        ada.finish()
        continue
      }
    }

    minutes.push(ada.doing())
    ada.tick()
  }

  Outlook { ada: self, minutes, turns: ada.done }
}

fn Ada.has_work(self) -> Bool {
  not @queue.is_empty() or @is_on_visit() or @visits.any(visit => @now < visit.until)
}

fn Outlook.at(self, minute: Int) -> Doing {
  @minutes.get(minute - @ada.now) else :free(@ada.roads.base)
}

pub fn Outlook.end(self) -> Int { @ada.now + @minutes.size }

// When she'll begin on a job, or be on duty in its factory and stay until she does. That's now if
// it has happened.
pub fn Outlook.expected(self, at: Int) -> Int {
  (job, begins) = (@ada.queue[at], @turns[at].drive.arrives)
  var minute = begins
  while minute > @ada.now and @is_repairing(job.plant, minute - 1) { minute -= 1 }
  if minute == @ada.now and job.is_seen { return minute }
  while minute < begins and not @ada.hours.has(minute) and minute != job.kept { minute += 1 }
  max(minute, @ada.now)
}

// Whether she has yet to start for a job, and would do so off duty, and not from a repair.
pub fn Outlook.starts_off_duty(self, at: Int) -> Bool {
  job = @ada.queue[at]
  starts = min(job.told.leaves, @turns[at].drive.leaves)
  free_at = @turns[..at].last()?.ends else @ada.last_job?.free_at else 0
  starts > max(@ada.now, free_at) and not (job.follows or @ada.hours.has(starts))
}

fn Outlook.is_repairing(self, plant: Plant, minute: Int) -> Bool {
  @at(minute) == :working(plant, none)
    and @turns.any(turn => turn.drive.arrives <= minute < turn.ends)
}

// The first minute at which she'd be doing something else.
pub fn Outlook.parts_from(self, other: Outlook) -> Int {
  var minute = @ada.now
  while minute < max(@end(), other.end()) and @at(minute) == other.at(minute) { minute += 1 }
  minute
}

// When she'd get to a factory, if she were sent at this minute.
fn Outlook.arrival(self, to: Plant, minute: Int) -> Int? {
  if not @ada.hours.has(minute) { return none }
  minute + (try @ada.roads.delay(@at(minute), to))
}

// The soonest that she could be there, for a breakdown at each minute from now to `until`.
pub fn Outlook.arrivals(self, to: Plant, until: Int) -> List<Int> {
  var soonest = Int.max_value(), found = List<Int>()
  for minute in reverse @ada.now..max(until, @end()) + 3 * day {
    soonest = min(soonest, @arrival(to, minute) else soonest)
    if minute < until { found.push(soonest) }
  }

  found.reversed()
}

// The quickest drive that she can begin within a week.
fn Outlook.quickest(self, to: Plant, from: Int) -> Drive? {
  var best: Drive? = none
  for minute in from..=from + 7 * day {
    if best is some(drive) and drive.arrives <= minute { break }
    arrives = @arrival(to, minute) else continue
    if best is some(drive) and drive.arrives <= arrives { continue }
    best = drive_at(minute, @at(minute).place(), to.place, arrives)
  }

  best
}

fn Doing.place(self) -> Int? {
  match self {
    :free(place) => place
    :working(plant, _) => plant.place
    :driving(_, _, _) | :called_out => none
  }
}

// Returns when she's expected there, or none if she can't be sent.
pub fn Ada.report(edit self, id: Str, plant: Plant, repair: Int, from: Int = 0) -> Int? {
  outlook = @outlook()
  (told, turns) = (try outlook.quickest(plant, max(from, @now)), outlook.turns)

  // She doesn't leave a factory where she's working until this is repaired too.
  var at = turns.count(turn => turn.drive.leaves <= told.leaves)
  while @queue.get(at)?.plant == plant and turns[..at].last()?.ends == turns[at].drive.arrives {
    at += 1
  }

  if @visit is some(visit) and @doing() is :free(_) and @now < visit.until {
    @visits.insert(0, visit)
    @visit = none
  }

  if edit @visit is some(visit) and visit.until <= (turns.first()?.drive.leaves else visit.until) {
    visit.was_called = true
    @attended.add(visit.from)
  }

  // A job ahead that an overrun has her go straight on to is counted on to stay that way.
  for earlier in 1..at {
    if @queue[earlier].is_reached_by(@queue[earlier - 1].plant, turns[earlier - 1].ends) {
      @queue[earlier].follows = true
    }
  }

  follows = at > 0 and turns[at - 1].ends >= told.leaves
  packs = @break_off(plant, told.leaves)
  @queue.insert(at, Job { id, plant, repair, sent: @now, told, drive: told, follows, packs })
  if at == 0 { @take_up_next() }
  @arrive()
  told.arrives
}

// Cuts her visit short, unless she may as well finish it. Returns how long she'll be packing up.
fn Ada.break_off(edit self, to: Plant, leaves: Int) -> Int? {
  edit visit = @visit else return none
  packing = try visit.pack_up
  if not visit.was_called { return none }
  is_first_away = to != visit.plant and @queue.all(job => job.plant == visit.plant)
  if not is_first_away or leaves + packing >= visit.until { return none }
  visit.until = leaves + packing
  packing
}

// Gives the visit that starts at `from` a later end.
pub fn Ada.extend(edit self, from: Int, until: Int) {
  if edit @visit is some(visit) and visit.from == from { visit.until = until }
  for edit visit in @visits {
    if visit.from == from { visit.until = until }
  }
}

// Whether a job has her anywhere but this plant, at any time after `minute`.
pub fn Outlook.is_called_away(self, plant: Plant, minute: Int) -> Bool {
  any at, job in @ada.queue {
    Turn { drive, ends } = @turns[at]
    (job.plant != plant and minute < ends) or (drive.from != plant.place and minute < drive.arrives)
  }
}

pub fn Outlook.is_at_work(self, plant: Plant, from: Int, until: Int) -> Bool {
  every minute in from..until { @at(minute) is :working(there, _) and there == plant }
}

pub fn Ada.open_jobs(self) -> List<Int> {
  List.filled_by(@queue.size, at => at).filter(at => not @queue[at].is_closed)
}

pub fn Ada.close(edit self, at: Int) {
  before = @outlook()
  @let_go(at)
  @bring_forward(before)
}

pub fn Ada.estimate(edit self, at: Int, repair: Int) {
  before = @outlook()
  @queue[at].repair = repair
  @bring_forward(before)
}

// Each job behind one that now ends earlier gets her as soon as a new report would, if that's
// sooner. It's never at the cost of another.
fn Ada.bring_forward(edit self, before: Outlook) {
  for was_at in 1..before.ada.queue.size {
    (ahead, id) = (before.ada.queue[was_at - 1].id, before.ada.queue[was_at].id)
    at = @queue.find_where(job => job.id == id and not job.is_closed) else continue
    present = @outlook()
    if at > 0 and @queue[at - 1].id == ahead {
      if present.turns[at - 1].ends >= before.turns[was_at - 1].ends { continue }
    }

    @try_sooner(at, present, before.expected(was_at))
  }
}

// New hours make no job later, and each may get her sooner just as if a repair had ended early.
pub fn Ada.change_hours(edit self, hours: Hours) {
  before = @outlook()
  @hours = hours
  for at in @open_jobs() {
    was = before.expected(at)
    (@queue[at].is_seen, @queue[at].kept) = (was == @now, none)
    if @outlook().expected(at) > was { @queue[at].kept = was }
  }

  for at in @open_jobs() { @try_sooner(at, @outlook(), before.expected(at)) }
}

// She `was` expected at this job at that minute, before the change that may have freed her.
fn Ada.try_sooner(edit self, at: Int, present: Outlook, was: Int) {
  if present.expected(at) == @now or present.turns[at].drive.leaves < @now { return }
  again = present.reported_again(at) else return
  arrives = again.expected(at)
  comes_to_follow = again.ada.queue[at].follows and not @queue[at].follows
  is_sooner = arrives < present.expected(at) or (comes_to_follow and arrives < was)
  if is_sooner and @open_jobs().all(job => again.expected(job) <= present.expected(job)) {
    self = again.ada
  }
}

// It keeps its turn, and a job behind that's to be early by going straight on still does so.
fn Outlook.reported_again(self, at: Int) -> Outlook? {
  Job { id, plant, repair, kept, .. } = @ada.queue[at]
  var front = Ada { ..copy @ada, queue: copy @ada.queue[..=at] }
  front.call_off(at, @turns[at].drive)
  if at == 0 { front.arrive() }

  var ada = copy front
  _ = try ada.report(id, plant, repair)
  if ada.queue[at].id != id {
    ada = front
    _ = try ada.report(id, plant, repair, from: @turns[at - 1].drive.leaves)
  }

  ada.queue[at].kept = kept

  // A visit beside it that she wasn't going to finish is still one that she has only taken up.
  was_on_it = @ada.visit?.from == ada.visit?.from
  was_to_finish = was_on_it
    and @ada.visit is some(visit)
    and (visit.was_called or visit.until <= @turns[0].drive.leaves)
  if copy ada.visit is some(visit) and visit.plant == plant and not was_to_finish {
    ada.visit = Stay { ..visit, was_called: false }
    ada.attended = @ada.attended
    if visit.unpacked == @ada.now or not was_on_it {
      ada.visits.insert(0, ada.visit.take() else panic("it was just set"))
    }
  }

  for later in at + 1..@ada.queue.size {
    job = @ada.queue[later]
    ada.queue.push(Job { ..job, follows: job.follows or @expected(later) < job.told.arrives })
  }

  ada.outlook()
}

fn Ada.let_go(edit self, at: Int) {
  (job, turns) = (@queue[at], @outlook().turns)
  has_set_off = turns[at].drive.sets_off < @now
  if has_set_off and job.stage is :repairing { return @finish() }
  is_called_off = not has_set_off and not job.has_cost_a_visit
  if is_called_off {
    @call_off(at, turns[at].drive)
  } else {
    if not has_set_off { @set_off_now() }
    @queue[0].is_closed = true
    if @queue[0].drive.from is none { return }
    @stand_down()
  }

  if @queue.get(at) is some(next) {
    // One in the same factory was told when she'd get there, and not when she'd begin on it.
    due = turns[if next.follows and next.plant == job.plant { at } else { at + 1 }].drive.arrives
    @move_up(at, turns[at], turns[at + 1], due, is_called_off)
  }

  if at == 0 { @take_up_next() }
  @arrive()
}

// A visit stays abandoned, and she packs up for the next job instead.
fn Ada.call_off(edit self, at: Int, drive: Drive) {
  packing = @queue.remove(at).packs else return
  edit visit = @visit else return
  if drive.from == visit.plant.place { visit.until = drive.sets_off }
  if edit @queue.get(at) is some(next) and next.plant != visit.plant { next.packs = packing }
}

// She counts as on the way from where she has been waiting.
fn Ada.set_off_now(edit self) {
  (plant, front) = (@queue[0].plant, Ada { ..copy self, queue: [], visits: [] }.outlook())
  var drive = drive_at(@now, @place, plant.place, @now + @roads.journey(@place, plant.place))
  if front.off_the_road(plant, @now) is some(turned) {
    drive = drive_at(@now, none, plant.place, turned.arrives)
  }

  @queue[0].drive = drive
  @queue[0].stage = :on_the_way
  @drive = if drive.arrives > @now { drive } else { none }
}

// With only her first `count` jobs. If she has been waiting at a visit, she then counts as on it.
fn Ada.with_only(self, count: Int) -> Ada {
  ada = Ada { ..copy self, queue: copy @queue[..count] }
  var begun = copy ada
  begun.arrive()
  if begun.visit is some(visit) and visit.unpacked < @now { begun } else { ada }
}

// The job at `at` takes the turn of the one that was closed, if it would gain by that.
fn Ada.move_up(edit self, at: Int, closed: Turn, was: Turn, due: Int, is_called_off: Bool) {
  (next, front) = (@queue[at], @with_only(at).outlook())
  is_driving = front.at(@now) is :driving(_, _, _)
  minute = if is_driving and @hours.has(@now) { @now } else { max(@now, closed.drive.leaves) }
  if front.drive_to(next, minute, closed) is some(told) and told.arrives <= due {
    is_spared = is_driving or closed.drive.leaves < closed.drive.arrives
    is_due = was.drive.leaves <= closed.ends or @hours.has(max(@now, told.leaves))
    if not (next.follows or (is_spared and is_due)) { return }
    follows = front.turns.last() is some(turn) and turn.ends >= told.leaves
    @queue[at] = Job { ..next, sent: @now, told, follows }
  } else if next.follows and is_called_off {
    // She drives through the factory without stopping.
    arrives = closed.drive.arrives + was.drive.arrives - was.drive.leaves
    told = Drive { ..closed.drive, to: next.plant.place, arrives }
    @queue[at] = Job { ..next, sent: @now, told, follows: false }
  }
}

fn Outlook.drive_to(self, job: Job, minute: Int, in_place_of: Turn) -> Drive? {
  place = @at(minute).place() else return @off_the_road(job.plant, minute)
  has_begun = @at(minute - 1) is :working(_, _) and @turns.last()?.ends != minute
  later = @ada.visits.first_where(visit => has_begun and visit.from < minute < visit.until)
  free_at = if job.packs is none { minute } else { in_place_of.drive.leaves }
  job.get_away(later else @ada.visit, place, free_at, @ada.roads.journey(place, job.plant.place))
}

// She turns off or finishes the trip, whichever is sooner.
fn Outlook.off_the_road(self, plant: Plant, minute: Int) -> Drive? {
  (road, roads) = (@at(minute), @ada.roads)
  :driving(_, end, _) = road else return none
  var sets_off = minute
  while @at(sets_off) == road { sets_off += 1 }
  arrives = sets_off + roads.journey(end, plant.place)
  if roads.delay(road, plant) is some(delay) and minute + delay <= arrives {
    return drive_at(minute, none, plant.place, minute + delay)
  }

  drive_at(sets_off, end, plant.place, arrives)
}
