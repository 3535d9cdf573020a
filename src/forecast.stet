// All the promises and all the engineers over a stretch of time, and who can reach whom in it.
import ./contract_clock { ContractClock, longest_promise }
import ./diary { Diary, chances_decide }
import ./itinerary { Site }
import ./reach { Chance, Trip }
import ./roster { Id }
import ./spans { Span, includes }
import ./travel { Travel }

// A factory needs an engineer in reach for each of its models.
pub data Need { site: Site, model: Id, clock: ContractClock }

// A breakdown of this model at any minute of `span` wouldn't be answered as promised.
pub data Exposure { factory: Id, model: Id, span: Span }

pub spec fn Exposure.is_of(self, need: Need) -> Bool {
  @factory == need.site.factory and @model == need.model
}

pub fn Need.exposure(self, span: Span) -> Exposure {
  Exposure { factory: @site.factory, model: @model, span }
}

pub fn Need.exposures(self, gaps: [Span]) -> List<Exposure> { gaps.map(span => @exposure(span)) }

// When an engineer could set off and still be in time for a breakdown in `span`.
pub fn Need.window(self, span: Span) -> Span {
  claim result.from == span.from and result.until == @clock.deadline(span.until - 1) + 1
  claim every minute: Int {
    if minute < span.until { @clock.deadline(minute) < result.until }
  } by {
    contract_clock.later_is_due_no_sooner(@clock, minute, span.until - 1)
  }

  Span { ..span, until: @clock.due(span.until - 1) + 1 }
}

// It says nothing about the minutes before `now`.
pub data Forecast { now: Int, travel: Travel, needs: List<Need>, diaries: List<Diary> }

// One engineer's diary. `ahead` has only the time and their travel times, which is enough to plan
// their work but says nothing about cover.
pub data SoloForecast { ahead: Forecast, diary: Diary }

// Whether some trained engineer could keep the promise, for a breakdown at this minute.
pub spec fn Forecast.covers(self, need: Need, breakdown: Int) -> Bool {
  any diary in @diaries {
    diary.knows(need.model)
      and diary.can_reach(@travel, need.site, breakdown, need.clock.deadline(breakdown))
  }
}

fn Forecast.position_of(self, engineer: Str) -> Int {
  @diaries.find_where(diary => diary.agenda.engineer == engineer)
    else panic("engineers are never removed")
}

pub fn Forecast.diary_of(self, engineer: Str) -> read Diary { @diaries[@position_of(engineer)] }

pub fn Forecast.replace(edit self, take diary: Diary) {
  at = @position_of(diary.agenda.engineer)
  @diaries[at] = diary
}

// Returns every time in `span` at which a promise couldn't be kept, whatever the cause.
pub fn Forecast.gaps(self, span: Span) -> List<Exposure> {
  claim every need in @needs {
    every minute: Int {
      if span.has(minute) and not @covers(need, minute) {
        any gap in result { gap.is_of(need) and gap.span.has(minute) }
      }
    }
  }

  claim every gap in result {
    any need in @needs {
      gap.is_of(need) and every minute: Int {
        if gap.span.has(minute) { span.has(minute) and not @covers(need, minute) }
      }
    }
  }

  @needs.flat_map(need => need.exposures(@gaps_of(need, span)))
}

pub fn Forecast.gaps_of(self, need: Need, span: Span) -> List<Span> {
  claim every minute: Int {
    includes(result, minute) == (span.has(minute) and not @covers(need, minute))
  }

  var gaps: List<Span> = [span]
  for diary in @diaries {
    if gaps.is_empty() { break }
    if not diary.knows(need.model) { continue }
    chances = @chances_for(diary, need, span)
    reach.cut_in_reach(edit gaps, chances, need.clock)
  }

  gaps
}

fn Forecast.chances_for(self, diary: Diary, need: Need, span: Span) -> List<Chance> {
  claim every minute: Int {
    if span.has(minute) {
      reach.arrives_by(result, minute, need.clock.deadline(minute))
        == diary.can_reach(@travel, need.site, minute, need.clock.deadline(minute))
    }
  } by {
    chances_decide(
      diary,
      @travel,
      need.site,
      need.window(span),
      result,
      minute,
      need.clock.deadline(minute),
    )
  }

  diary.chances(@travel, need.site, need.window(span))
}

// Returns the parts of `span` in which this engineer could keep the promise.
pub fn Forecast.in_reach(self, diary: Diary, need: Need, span: Span) -> List<Span> {
  claim every minute: Int {
    includes(result, minute)
      == (span.has(minute)
        and diary.knows(need.model)
        and diary.can_reach(@travel, need.site, minute, need.clock.deadline(minute)))
  }

  if not diary.knows(need.model) { return [] }
  var near: List<Span> = [span], far: List<Span> = [span]
  reach.cut_in_reach(edit far, @chances_for(diary, need, span), need.clock)
  spans.cut_all(edit near, far)
  near
}

// Returns this engineer's quickest way to a breakdown, or none if they can't leave within a week.
pub fn Forecast.quickest_trip(self, diary: Diary, to: Site, breakdown: Int) -> Trip? {
  claim if result is some(trip) { diary.can_reach(@travel, to, breakdown, trip.arrives) }
  claim every deadline: Int {
    if deadline <= breakdown + longest_promise
        and diary.can_reach(@travel, to, breakdown, deadline) {
      result is some(trip) and trip.arrives <= deadline
    }
  }

  week = Span { from: breakdown, until: breakdown + longest_promise + 1 }
  chances = diary.chances(@travel, to, week)
  prove every deadline: Int {
    (not reach.arrives_by(chances, breakdown, deadline)
        or diary.can_reach(@travel, to, breakdown, deadline))
      and (deadline >= week.until
        or not diary.can_reach(@travel, to, breakdown, deadline)
        or reach.arrives_by(chances, breakdown, deadline))
  } by {
    chances_decide(diary, @travel, to, week, chances, breakdown, deadline)
  }

  reach.quickest(chances, breakdown)
}
