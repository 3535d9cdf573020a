// All the promises and all the engineers over a stretch of time, and who can reach whom in it.
import ./diary { Diary }
import ./itinerary { Site }
import ./reach { Trip }
import ./roster { Id, Promise, longest_promise }
import ./spans { Span }
import ./travel { Travel }

// A factory needs an engineer in reach for each of its models.
pub data Need { site: Site, model: Id, promise: Promise }

// A breakdown of this model at any minute of `span` wouldn't be answered as promised.
pub data Exposure { factory: Id, model: Id, span: Span }

pub fn Need.exposure(self, span: Span) -> Exposure {
  Exposure { factory: @site.factory, model: @model, span }
}

pub fn Need.exposures(self, gaps: [Span]) -> List<Exposure> { gaps.map(span => @exposure(span)) }

// When an engineer could set off and still be in time for a breakdown in `span`.
pub fn Need.window(self, span: Span) -> Span { Span { ..span, until: span.until + @promise } }

// It says nothing about the minutes before `now`.
pub data Forecast { now: Int, travel: Travel, needs: List<Need>, diaries: List<Diary> }

fn Forecast.position_of(self, engineer: Str) -> Int {
  @diaries.find_where(diary => diary.agenda.engineer == engineer)
    else panic("engineers are never removed")
}

pub fn Forecast.diary_of(self, engineer: Str) -> read Diary { @diaries[@position_of(engineer)] }

pub fn Forecast.replace(edit self, take diary: Diary) {
  at = @position_of(diary.agenda.engineer)
  @diaries[at] = diary
}

// Returns every time in `span` at which a promise couldn't be kept, whatever the cause.
pub fn Forecast.gaps(self, span: Span) -> List<Exposure> {
  @needs.flat_map(need => need.exposures(@gaps_of(need, span)))
}

fn Forecast.gaps_of(self, need: Need, span: Span) -> List<Span> {
  var gaps: List<Span> = [span]
  for diary in @diaries {
    if gaps.is_empty() { break }
    if not diary.knows(need.model) { continue }
    chances = diary.chances(@travel, need.site, need.window(span))
    reach.cut_in_reach(edit gaps, chances, need.promise)
  }

  gaps
}

// Returns the parts of `span` in which this engineer could keep the promise.
pub fn Forecast.in_reach(self, diary: Diary, need: Need, span: Span) -> List<Span> {
  if not diary.knows(need.model) { return [] }
  var near: List<Span> = [span], far: List<Span> = [span]
  reach.cut_in_reach(edit far, diary.chances(@travel, need.site, need.window(span)), need.promise)
  spans.cut_all(edit near, far)
  near
}

// Returns this engineer's quickest way to a breakdown, or none if they can't leave within a week.
pub fn Forecast.quickest_trip(self, diary: Diary, to: Site, breakdown: Int) -> Trip? {
  week = Span { from: breakdown, until: breakdown + longest_promise + 1 }
  reach.quickest(diary.chances(@travel, to, week), breakdown)
}
