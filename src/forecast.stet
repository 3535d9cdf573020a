// All the promises and all the engineers over a stretch of time, and who can reach whom in it.
import ./diary { Diary }
import ./itinerary { Site }
import ./reach { Chance, Trip }
import ./roster { Id, Promise, longest_promise }
import ./spans { Span, includes }
import ./travel { Travel }

// A factory needs an engineer in reach for each of its models.
pub data Need { site: Site, model: Id, promise: Promise }

// A breakdown of this model at any minute of `span` wouldn't be answered as promised.
pub data Exposure { factory: Id, model: Id, span: Span }

pub spec fn Exposure.is_of(self, need: Need) -> Bool {
  @factory == need.site.factory and @model == need.model
}

pub fn Need.exposure(self, span: Span) -> Exposure {
  Exposure { factory: @site.factory, model: @model, span }
}

pub fn Need.exposures(self, gaps: [Span]) -> List<Exposure> { gaps.map(span => @exposure(span)) }

// When an engineer could set off and still be in time for a breakdown in `span`.
pub fn Need.window(self, span: Span) -> Span { Span { ..span, until: span.until + @promise } }

// It says nothing about the minutes before `now`.
pub data Forecast { now: Int, travel: Travel, needs: List<Need>, diaries: List<Diary> }

// Whether some trained engineer could keep the promise, for a breakdown at this minute.
pub spec fn Forecast.covers(self, need: Need, breakdown: Int) -> Bool {
  any one in @diaries {
    one.knows(need.model) and one.can_reach(@travel, need.site, breakdown, breakdown + need.promise)
  }
}

fn Forecast.position_of(self, engineer: Str) -> Int {
  @diaries.find_where(diary => diary.agenda.engineer == engineer)
    else panic("engineers are never removed")
}

pub fn Forecast.diary_of(self, engineer: Str) -> read Diary { @diaries[@position_of(engineer)] }

pub fn Forecast.replace(edit self, take diary: Diary) {
  at = @position_of(diary.agenda.engineer)
  @diaries[at] = diary
}

// Returns every time in `span` at which a promise couldn't be kept, whatever the cause.
pub fn Forecast.gaps(self, span: Span) -> List<Exposure> {
  @needs.flat_map(need => need.exposures(@gaps_of(need, span)))
}

fn Forecast.gaps_of(self, need: Need, span: Span) -> List<Span> {
  claim every minute: Int {
    includes(result, minute) == (span.has(minute) and not @covers(need, minute))
  }

  var gaps: List<Span> = [span]
  for at, diary in @diaries {
    invariant every minute: Int {
      includes(gaps, minute)
        == (span.has(minute) and not any one in @diaries[..at] {
          one.knows(need.model) and one.can_reach(@travel, need.site, minute, minute + need.promise)
        })
    }

    if gaps.is_empty() { break }
    if not diary.knows(need.model) { continue }
    chances = @chances_for(diary, need, span)
    reach.cut_in_reach(edit gaps, chances, need.promise)
  }

  gaps
}

fn Forecast.chances_for(self, one: Diary, need: Need, span: Span) -> List<Chance> {
  claim every minute: Int {
    if span.has(minute) {
      reach.arrives_by(result, minute, minute + need.promise)
        == one.can_reach(@travel, need.site, minute, minute + need.promise)
    }
  } by {
    diary.chances_decide(
      one,
      @travel,
      need.site,
      need.window(span),
      result,
      minute,
      minute + need.promise,
    )
  }

  one.chances(@travel, need.site, need.window(span))
}

// Returns the parts of `span` in which this engineer could keep the promise.
pub fn Forecast.in_reach(self, diary: Diary, need: Need, span: Span) -> List<Span> {
  claim every minute: Int {
    includes(result, minute)
      == (span.has(minute)
        and diary.knows(need.model)
        and diary.can_reach(@travel, need.site, minute, minute + need.promise))
  }

  if not diary.knows(need.model) { return [] }
  var near: List<Span> = [span], far: List<Span> = [span]
  reach.cut_in_reach(edit far, @chances_for(diary, need, span), need.promise)
  spans.cut_all(edit near, far)
  near
}

// Returns this engineer's quickest way to a breakdown, or none if they can't leave within a week.
pub fn Forecast.quickest_trip(self, diary: Diary, to: Site, breakdown: Int) -> Trip? {
  week = Span { from: breakdown, until: breakdown + longest_promise + 1 }
  reach.quickest(diary.chances(@travel, to, week), breakdown)
}
