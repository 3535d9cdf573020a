// Which factories a change to one engineer's work would leave exposed. Bookings, postponements and
// callouts are all judged here.
import ./diary { Agenda, Diary }
import ./forecast { Exposure, Forecast, Need }
import ./reach { Chance, arrives_by, is_as_soon }
import ./roster { longest_promise }
import ./spans { Span, includes }

// `moved` covers every minute at which the engineer would be somewhere else, or doing other work.
pub type Change { pub readonly before: Diary, pub readonly after: Diary, moved: Span? }

pub fn Change.new(ahead: Forecast, before: Diary, take agenda: Agenda) -> Change {
  after = Diary(ahead.travel, agenda, ahead.now)
  moved = before.route.difference(after.route)
  Change { before, after, moved }
}

// An engineer makes up for the change if they keep the promise, or are no later than the changed
// engineer would have been.
spec fn makes_up(chances: [Chance], former: [Chance], promise: Int, breakdown: Int) -> Bool {
  arrives_by(chances, breakdown, breakdown + promise) or is_as_soon(chances, former, breakdown)
}

// The harm that must never happen: "no later than before" can't excuse a promise that's newly
// broken.
pub proof fn kept_promise_stays_kept(
  chances: [Chance],
  former: [Chance],
  promise: Int,
  breakdown: Int,
) {
  require arrives_by(former, breakdown, breakdown + promise)
  require makes_up(chances, former, promise, breakdown)
  claim arrives_by(chances, breakdown, breakdown + promise)
}

fn cut_made_up(edit breakdowns: List<Span>, chances: [Chance], former: [Chance], promise: Int) {
  claim every minute: Int {
    includes(breakdowns, minute)
      == (includes(old breakdowns, minute) and not makes_up(chances, former, promise, minute))
  }

  reach.cut_in_reach(edit breakdowns, chances, promise)
  reach.cut_as_soon(edit breakdowns, chances, former)
}

pub fn Change.exposures(self, ahead: Forecast) -> List<Exposure> {
  ahead.needs.flat_map(need => need.exposures(@harm_to(ahead, need)))
}

// Returns the breakdowns for which nobody would be in reach, and help would come later than before.
pub fn Change.harm_to(self, ahead: Forecast, need: Need) -> List<Span> {
  moved = @moved else return []
  if not @before.knows(need.model) { return [] }

  // An earlier breakdown may be waiting for the engineer. If one whose promise had run out is
  // harmed, then so is the last of those, and only then is it worth looking back a week.
  since = max(ahead.now, moved.from - need.promise)
  harmed = @harm_within(ahead, need, Span { ..moved, from: since })
  if since == ahead.now or not harmed.any(span => span.has(since)) { return harmed }
  @harm_within(ahead, need, Span { ..moved, from: max(ahead.now, moved.from - longest_promise) })
}

fn Change.harm_within(self, ahead: Forecast, need: Need, at_risk: Span) -> List<Span> {
  if at_risk.is_empty() { return [] }
  former = @before.chances(ahead.travel, need.site, at_risk)
  slowest = former.max_by(chance => chance.delay) else return []

  // Anyone who leaves after this is too late both for the promise and to match `former`.
  window = Span { ..at_risk, until: at_risk.until + max(need.promise, slowest.delay) }
  var harmed: List<Span> = [at_risk]
  cut_made_up(edit harmed, @after.chances(ahead.travel, need.site, window), former, need.promise)
  for other in ahead.diaries {
    if harmed.is_empty() { break }
    if other.agenda.engineer == @before.agenda.engineer or not other.knows(need.model) { continue }
    cut_made_up(edit harmed, other.chances(ahead.travel, need.site, window), former, need.promise)
  }

  harmed
}
