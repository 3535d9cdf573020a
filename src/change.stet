// Which factories a change to one engineer's work would leave exposed. Bookings, postponements and
// callouts are all judged here.
import ./diary { Agenda, Diary }
import ./forecast { Exposure, Forecast, Need }
import ./reach { Chance, arrives_by, is_as_soon }
import ./roster { longest_promise }
import ./spans { Span, includes }

// `moved` covers every minute at which the engineer would be somewhere else, or doing other work.
pub type Change { pub readonly before: Diary, pub readonly after: Diary, moved: Span? }

pub fn Change.new(ahead: Forecast, before: Diary, take agenda: Agenda) -> Change {
  after = Diary(ahead.travel, agenda, ahead.now)
  moved = before.route.difference(after.route)
  Change { before, after, moved }
}

// What the engineer used to offer one factory. Chances to make up for it are sought in `window`.
pub data Loss { need: Need, at_risk: Span, former: List<Chance>, window: Span }

fn Loss.chances_of(self, diary: Diary, ahead: Forecast) -> List<Chance> {
  diary.chances(ahead.travel, @need.site, @window)
}

// Someone makes up for it by keeping the promise, or by being no later than the engineer was.
spec fn Loss.remains(self, chances: [Chance], breakdown: Int) -> Bool {
  not arrives_by(chances, breakdown, breakdown + @need.promise)
    and not is_as_soon(chances, @former, breakdown)
}

// "No later than before" can never excuse breaking a promise that was being kept.
pub proof fn kept_promise_stays_kept(loss: Loss, chances: [Chance], breakdown: Int) {
  require arrives_by(loss.former, breakdown, breakdown + loss.need.promise)
  require not loss.remains(chances, breakdown)
  claim arrives_by(chances, breakdown, breakdown + loss.need.promise)
}

fn Loss.cut_made_up(self, edit breakdowns: List<Span>, chances: [Chance]) {
  claim every minute: Int {
    includes(breakdowns, minute) == (includes(old breakdowns, minute) and @remains(chances, minute))
  }

  reach.cut_in_reach(edit breakdowns, chances, @need.promise)
  reach.cut_as_soon(edit breakdowns, chances, @former)
}

pub fn Change.exposures(self, ahead: Forecast) -> List<Exposure> {
  // No promise is left out.
  claim result.is_empty() == every need in ahead.needs { @harm_to(ahead, need).is_empty() }

  ahead.needs.flat_map(need => need.exposures(@harm_to(ahead, need)))
}

// Returns the breakdowns for which nobody would be in reach, and help would come later than before.
pub fn Change.harm_to(self, ahead: Forecast, need: Need) -> List<Span> {
  moved = @moved else return []
  if not @before.knows(need.model) { return [] }

  // An earlier breakdown may be waiting for the engineer. If one whose promise had run out is
  // harmed, then so is the last of those, and only then is it worth looking back a week.
  since = max(ahead.now, moved.from - need.promise)
  harmed = @harm_within(ahead, need, Span { ..moved, from: since })
  if since == ahead.now or not harmed.any(span => span.has(since)) { return harmed }
  @harm_within(ahead, need, Span { ..moved, from: max(ahead.now, moved.from - longest_promise) })
}

fn Change.harm_within(self, ahead: Forecast, need: Need, at_risk: Span) -> List<Span> {
  if at_risk.is_empty() { return [] }
  former = @before.chances(ahead.travel, need.site, at_risk)
  slowest = former.max_by(chance => chance.delay) else return []

  // Anyone who leaves after this is too late both for the promise and to match `former`.
  window = Span { ..at_risk, until: at_risk.until + max(need.promise, slowest.delay) }
  @left_exposed(ahead, Loss { need, at_risk, former, window })
}

fn Change.is_colleague(self, other: Diary, need: Need) -> Bool {
  other.agenda.engineer != @before.agenda.engineer and other.knows(need.model)
}

fn Change.left_exposed(self, ahead: Forecast, loss: Loss) -> List<Span> {
  // A minute is listed exactly if neither the engineer nor a trained colleague makes up for it.
  claim every minute: Int {
    includes(result, minute)
      == (loss.at_risk.has(minute)
        and loss.remains(loss.chances_of(@after, ahead), minute)
        and every other in ahead.diaries {
          if other.agenda.engineer != @before.agenda.engineer and other.knows(loss.need.model) {
            loss.remains(loss.chances_of(other, ahead), minute)
          }
        })
  }

  var harmed: List<Span> = [loss.at_risk]
  loss.cut_made_up(edit harmed, loss.chances_of(@after, ahead))
  for other in ahead.diaries {
    if harmed.is_empty() { break }
    if @is_colleague(other, loss.need) {
      loss.cut_made_up(edit harmed, loss.chances_of(other, ahead))
    }
  }

  harmed
}
