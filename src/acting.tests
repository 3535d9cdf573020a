// A model of one engineer with duty hours, who acts out the rules in NOTES.md a minute at a time.
// It takes nothing from the service, and src/one_week.tests compares the two.

pub const day = 1440
pub const friday = 30_100_320  // 2027-03-26
const clocks_change = friday + 2 * day + 60

// Minutes ahead of UTC, before and after Europe's clocks change.
pub table Clocks | zone: Str       | winter: Int | summer: Int {
  berlin         | "Europe/Berlin" | 60          | 120
  kolkata        | "Asia/Kolkata"  | 330         | 330
  lima           | "America/Lima"  | -300        | -300
}

// She works from the hour `from` to the hour `until`, except on Saturdays if she `rests`.
pub data Hours { clocks: Clocks, from: Int, until: Int, rests: Bool }

pub fn Hours.has(self, minute: Int) -> Bool {
  offset = if minute < clocks_change { @clocks.winter } else { @clocks.summer }
  since_start = minute + offset - 60 * @from
  is_saturday = (since_start / day - friday / day) % 7 == 1
  since_start % day < 60 * ((@until - @from + 23) % 24 + 1) and not (@rests and is_saturday)
}

// The places lie along one road, and each is named for how many minutes it is from the start.
pub table Plant | place: Int {
  press         | 0
  kiln          | 0
  mill          | 55
  forge         | 170
}

// Nobody has given a travel time for the pairs of places in `unknown`.
pub data Roads { base: Int, unknown: List<(Int, Int)> }

pub fn Roads.between(self, a: Int, b: Int) -> Int? {
  if @unknown.has((min(a, b), max(a, b))) { none } else { (a - b).abs() }
}

fn Roads.home_from(self, place: Int) -> Int { @between(@base, place) else (2 * day) }

fn Roads.journey(self, a: Int, b: Int) -> Int {
  @between(a, b) else (@home_from(a) + @home_from(b))
}

// There's no `from` if she was on another road when she was sent.
data Drive { from: Int?, to: Int, sets_off: Int, arrives: Int }

type Doing = free(Int) | driving(from: Int, to: Int, minutes: Int) | working(Plant) | called_out

// How long she'd take to get to a factory, if she could be sent there.
fn Roads.delay(self, doing: Doing, to: Plant) -> Int? {
  match doing {
    :free(place) => try @between(place, to.place)
    :driving(from, onward, minutes) => {
      (back, ahead) = (@between(from, to.place), @between(onward, to.place))
      by_one_end = minutes + min(try (back else ahead), try (ahead else back))
      if back is none or ahead is none { return by_one_end }
      min(by_one_end, (minutes + (try back) + (try ahead)).ceil_div(2))
    }
    :working(plant) => if plant == to { 0 } else { none }
    :called_out => none
  }
}

type Stage = waiting | on_the_way | repairing | closed_on_the_way

// `drive` is what she was told at the minute `sent`, but if the job `follows`, she comes straight
// from the one before.
pub data Job {
  id: Text,
  plant: Plant,
  repair: Int,
  sent: Int,
  drive: Drive,
  follows: Bool,
  stage: Stage = :waiting,
}

// Her latest job ended at `ended`, and she could leave its place at `free_at`.
pub data LastJob { place: Int, ended: Int = 0, free_at: Int = 0 }

// `place` is where she is, or last was.
pub data Ada {
  hours: Hours,
  roads: Roads,
  now: Int,
  place: Int,
  last_job: LastJob,
  drive: Drive? = none,
  queue: List<Job> = [],
}

fn Ada.doing(self) -> Doing {
  if @queue.first() is some(job) {
    return if job.stage is :repairing { :working(job.plant) } else { :called_out }
  }

  drive = @drive else return :free(@place)
  :driving(
    drive.from else panic("she finishes such a trip"),
    drive.to,
    drive.arrives - drive.sets_off,
  )
}

// She's still in a place at the minute when she leaves it, so she sets off as that minute ends.
pub fn Ada.tick(edit self) {
  if @queue.first() is some(job) and job.stage is :waiting and job.drive.sets_off <= @now {
    @drive = job.drive
    @queue[0].stage = :on_the_way
  } else if @drive is none
      and @queue.first()?.stage is none | some(:waiting)
      and @place != @roads.base {
    arrives = @now + @roads.home_from(@place)
    @drive = Drive { from: @place, to: @roads.base, sets_off: @now, arrives }
  }

  @now += 1
  @arrive()
}

fn Ada.arrive(edit self) {
  if @drive is some(drive) and drive.arrives <= @now {
    @place = drive.to
    @drive = none
  }

  job = @queue.first() else return
  if job.drive.arrives > @now { return }
  @place = job.plant.place
  @drive = none
  if job.stage is :closed_on_the_way { @finish() } else { @queue[0].stage = :repairing }
}

fn Ada.finish(edit self) {
  _ = @queue.remove(0)
  @last_job = LastJob { place: @place, ended: @now, free_at: @now }
  @take_up_next()
}

// She keeps to what she was told if there's still time, and is never sooner unless the job follows.
fn Ada.take_up_next(edit self) {
  edit job = @queue.first() else return
  (LastJob { place, ended, free_at }, told) = (@last_job, job.drive)
  arrives = free_at + @roads.journey(place, told.to)
  straight = Drive { from: place, to: told.to, sets_off: free_at, arrives }
  has_time = match told.from {
    some(start) => free_at + @roads.journey(place, start) <= told.sets_off
    none => arrives <= told.arrives
  }

  if job.follows or ended > told.sets_off {
    job.drive = straight
  } else if ended > job.sent and not has_time {
    job.drive = Drive { ..straight, arrives: max(arrives, told.arrives) }
  }

  @arrive()
}

// A job as it's expected to go. It holds her until `ends`.
data Turn { drive: Drive, ends: Int }

// What she's expected to be doing at each minute from now. She's at her base after the last.
pub data Outlook { ada: Ada, minutes: List<Doing> = [], turns: List<Turn> = [] }

pub fn Ada.outlook(self) -> Outlook {
  var ada = copy self, outlook = Outlook { ada: self }
  while not ada.queue.is_empty() or ada.doing() != :free(@roads.base) {
    if ada.queue.first() is some(job) and job.stage is :repairing {
      estimate = job.drive.arrives + job.repair
      if ada.now == if estimate > @now { estimate } else { @now + 60 } {
        outlook.turns.push(Turn { drive: job.drive, ends: ada.now })
        ada.finish()
        continue
      }
    } else if ada.queue.first() is some(job)
        and job.stage is :closed_on_the_way
        and ada.now + 1 == job.drive.arrives {
      outlook.turns.push(Turn { drive: job.drive, ends: job.drive.arrives })
    }

    outlook.minutes.push(ada.doing())
    ada.tick()
  }

  outlook
}

fn Outlook.at(self, minute: Int) -> Doing {
  @minutes.get(minute - @ada.now) else :free(@ada.roads.base)
}

pub fn Outlook.end(self) -> Int { @ada.now + @minutes.size }

// When she'd get to a factory, if she were sent at this minute.
fn Outlook.arrival(self, to: Plant, minute: Int) -> Int? {
  if not @ada.hours.has(minute) { return none }
  minute + (try @ada.roads.delay(@at(minute), to))
}

// The soonest that she could be there, for a breakdown at each minute from now to `until`.
pub fn Outlook.arrivals(self, to: Plant, until: Int) -> List<Int> {
  var soonest = Int.max_value(), found = List<Int>()
  for minute in reverse @ada.now..max(until, @end()) + 3 * day {
    soonest = min(soonest, @arrival(to, minute) else soonest)
    if minute < until { found.push(soonest) }
  }

  found.reversed()
}

// The quickest drive that she can begin within a week.
fn Outlook.quickest(self, to: Plant) -> Drive? {
  var best: Drive? = none
  for minute in @ada.now..=@ada.now + 7 * day {
    if best is some(drive) and drive.arrives <= minute { break }
    arrives = @arrival(to, minute) else continue
    if best is some(drive) and drive.arrives <= arrives { continue }
    best = Drive { from: @at(minute).place(), to: to.place, sets_off: minute, arrives }
  }

  best
}

fn Doing.place(self) -> Int? {
  match self {
    :free(place) => place
    :working(plant) => plant.place
    :driving(_, _, _) | :called_out => none
  }
}

// Returns when she's expected there, or none if she can't be sent.
pub fn Ada.report(edit self, id: Str, plant: Plant, repair: Int) -> Int? {
  outlook = @outlook()
  (drive, turns) = (try outlook.quickest(plant), outlook.turns)

  // She doesn't leave a factory where she's working until this is repaired too.
  var at = turns.count(turn => turn.drive.sets_off <= drive.sets_off)
  while @queue.get(at)?.plant == plant and turns[..at].last()?.ends == turns[at].drive.arrives {
    at += 1
  }

  follows = at > 0 and turns[at - 1].ends >= drive.sets_off
  @queue.insert(at, Job { id, plant, repair, sent: @now, drive, follows })
  @arrive()
  drive.arrives
}

pub fn Ada.open_jobs(self) -> List<Int> {
  List.filled_by(@queue.size, at => at).filter(at => @queue[at].stage is not :closed_on_the_way)
}

pub fn Ada.close(edit self, at: Int) {
  job = @queue[at]
  if job.stage is :repairing { return @finish() }
  if job.stage is :on_the_way and job.drive.from is none {
    @queue[at].stage = :closed_on_the_way
    return
  }

  turns = @outlook().turns
  _ = @queue.remove(at)
  if job.stage is :on_the_way {
    @last_job = LastJob { place: job.drive.to, ended: @now, free_at: job.drive.arrives }
  }

  if at < @queue.size and @move_up(at, turns[at], turns[at + 1]) { return @arrive() }
  if at == 0 { @take_up_next() }
}

// The job at `at` takes the turn of the one that was closed, if it would gain by that.
fn Ada.move_up(edit self, at: Int, closed: Turn, was: Turn) -> Bool {
  (next, front) = (@queue[at], Ada { ..copy self, queue: copy @queue[..at] }.outlook())
  is_driving = front.at(@now) is :driving(_, _, _)
  minute = if is_driving and @hours.has(@now) { @now } else { max(@now, closed.drive.sets_off) }
  @queue[at].follows = false
  drive = front.drive_to(next.plant, minute) else return false

  is_spared = is_driving or closed.drive.sets_off < closed.drive.arrives
  is_due = was.drive.sets_off <= closed.ends or @hours.has(drive.sets_off)
  if not (next.follows or (is_spared and is_due)) or drive.arrives > was.drive.arrives {
    return false
  }

  @queue[at].sent = @now
  @queue[at].drive = drive
  @queue[at].follows = front.turns.last() is some(turn) and turn.ends >= drive.sets_off
  true
}

// From a road, she turns off or finishes the trip, whichever is sooner.
fn Outlook.drive_to(self, plant: Plant, minute: Int) -> Drive? {
  (doing, roads, to) = (@at(minute), @ada.roads, plant.place)
  var sets_off = minute
  while doing is :driving(_, _, _) and @at(sets_off) == doing { sets_off += 1 }
  from = try @at(sets_off).place()
  arrives = sets_off + roads.journey(from, to)
  if doing is :driving(_, _, _)
      and roads.delay(doing, plant) is some(delay)
      and minute + delay <= arrives {
    return Drive { from: none, to, sets_off: minute, arrives: minute + delay }
  }

  Drive { from, to, sets_off, arrives }
}
