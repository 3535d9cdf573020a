// Which visits to postpone after a callout.
import ./change { Change }
import ./diary { Agenda, Diary }
import ./forecast { Exposure, Forecast, Need }
import ./itinerary { Stop }
import ./reach
import ./spans { Span }
import ./visit { Kind }
import ./withdrawal

pub type Reason = engineer_called_out | restores_cover

// Its visits are to be postponed together, after those of the earlier suggestions.
pub data Suggestion { visits: List<Text>, reason: Reason, restores: List<Exposure> = [] }

pub data Advice { suggestions: List<Suggestion> = [], still_exposed: List<Exposure> = [] }

// Leaves `ahead` as it would be once the advice was followed.
// `booked` has every visit in the forecast that's still booked, and `listed` has what the
// engineer's open emergencies were recorded as exposing.
pub fn advise(
  edit ahead: Forecast,
  engineer: Str,
  booked: Map<Text, Kind>,
  listed: [Exposure],
) -> Advice {
  var uncalled = copy ahead.diary_of(engineer).agenda
  uncalled.callouts.retain(callout => callout.closed is not none)

  var suggestions = clear_clashes(edit ahead, engineer, booked)
  var gaps = gaps_since(ahead, Diary(ahead.travel, uncalled, ahead.now), listed)
  var options = options_for(ahead, gaps, booked)
  while take_best(edit options, ahead, gaps) is some((option, freed)) {
    restores = close_gaps(edit gaps, ahead, freed.after)
    suggestions.push(Suggestion { visits: option.visits, reason: :restores_cover, restores })
    ahead.replace(freed.after)
    options.retain(other => not other.visits.any(visit => option.visits.has(visit)))
  }

  Advice { suggestions, still_exposed: gaps.map(gap => gap.need.exposure(gap.span)) }
}

// Postpones what the engineer can't get to in time. Dropping one may save the next.
fn clear_clashes(edit ahead: Forecast, engineer: Str, booked: Map<Text, Kind>) -> List<Suggestion> {
  var suggestions = List<Suggestion>()
  for stop in unfinished(ahead.diary_of(engineer).agenda, booked, ahead.now) {
    if not ahead.diary_of(engineer).route.is_late_for(stop.visit, ahead.now) { continue }
    freed = postponing(ahead, engineer, [stop.visit]) else continue
    ahead.replace(freed.after)
    suggestions.push(Suggestion { visits: [stop.visit], reason: :engineer_called_out })
  }

  suggestions
}

fn unfinished(agenda: Agenda, booked: Map<Text, Kind>, now: Int) -> List<Stop> {
  stops = agenda.stops.filter(stop => booked.has(stop.visit) and stop.span.until > now)
  stops.sorted_by(stop => stop.span.from)
}

// Returns none if one of the visits can't be stopped.
fn postponing(ahead: Forecast, engineer: Str, visits: [Text]) -> Change? {
  var diary = copy ahead.diary_of(engineer)
  for visit in visits {
    withdrawn = withdrawal.withdraw(ahead, diary, visit) catch _ { return none }
    diary = withdrawn.change.after
  }

  Change(ahead, ahead.diary_of(engineer), diary.agenda)
}

data Gap { need: Need, span: Span }

// What's exposed as things stand, and either wouldn't be if this were the engineer's diary, or is
// `listed`. Only the list shows cover from a visit that has since been abandoned or postponed.
fn gaps_since(ahead: Forecast, former: Diary, listed: [Exposure]) -> List<Gap> {
  var listed_for = Map<(Text, Text), List<Span>>()
  for Exposure { factory, model, span } in listed {
    to_come = Span { ..span, from: max(span.from, ahead.now) }
    listed_for.get_or_insert((factory, model), []).push(to_come)
  }

  called_out = Change(ahead, former, ahead.diary_of(former.agenda.engineer).agenda)
  ahead.needs.flat_map(need => {
    harmed = called_out.harm_to(ahead, need)
    var others = spans.merged(listed_for.get((need.site.factory, need.model)) else [])
    spans.cut_all(edit others, harmed)
    uncovered = others.flat_map(span => ahead.gaps_of(need, span))
    spans.merged(harmed + uncovered).map(span => Gap { need, span })
  })
}

// Removes the times at which this engineer is in reach, and returns them.
fn close_gaps(edit gaps: List<Gap>, ahead: Forecast, diary: Diary) -> List<Exposure> {
  var restored = List<Exposure>(), left = List<Gap>()
  for Gap { need, span } in gaps {
    covered = ahead.in_reach(diary, need, span)
    var open: List<Span> = [span]
    spans.cut_all(edit open, covered)
    restored.append(need.exposures(covered))
    left.append(open.map(part => Gap { need, span: part }))
  }

  gaps = left
  restored
}

// `gain` is how many exposed minutes it would cover.
data Option { engineer: Text, visits: List<Text>, has_installation: Bool, gain: Int = 0 }

// Visits with no time at base between them may only help if they go together, so each run of those
// is an option, as each single visit is.
fn options_for(ahead: Forecast, gaps: [Gap], booked: Map<Text, Kind>) -> List<Option> {
  last_useful = gaps.map(gap => gap.need.window(gap.span).until).max() else return []
  var options = List<Option>()
  for diary in ahead.diaries {
    Agenda { engineer, base, .. } = diary.agenda
    stops = unfinished(diary.agenda, booked, ahead.now).filter(stop => {
      stop.span.from - itinerary.base_leg(ahead.travel, base, stop.site.place) < last_useful
    })

    for first in 0..stops.size {
      for last in first..stops.size {
        visits = stops[first..=last].map(stop => stop.visit)
        has_installation = visits.any(visit => booked.get(visit) is some(:installation))
        options.push(Option { engineer, visits, has_installation })
        next = stops.get(last + 1) else break
        if itinerary.has_time_at_base(ahead.travel, base, stops[last], next) { break }
      }
    }
  }

  options
}

// Routine visits go before installations, and then those that restore the most for each visit.
// An option that would expose some other factory is dropped.
fn take_best(edit options: List<Option>, ahead: Forecast, gaps: [Gap]) -> (Option, Change)? {
  claim if result is some((option, freed)) {
    postponing(ahead, option.engineer, option.visits) is some(change)
      and identical(change, freed)
      and freed.exposes_nobody(ahead)
  }

  if gaps.is_empty() { return none }
  for edit option in options { option.gain = gain_of(option, ahead, gaps) }
  options.retain(option => option.gain > 0)
  options.sort_by(option => (not option.has_installation, option.gain / option.visits.size))

  while options.pop() is some(option) {
    freed = postponing(ahead, option.engineer, option.visits) else panic("it had a gain")
    if freed.exposures(ahead).is_empty() { return (option, freed) }
  }

  none
}

// Nobody is in reach of a gap now, so only one near enough to the engineer's new plans can gain.
fn gain_of(option: Option, ahead: Forecast, gaps: [Gap]) -> Int {
  freed = postponing(ahead, option.engineer, option.visits) else return 0
  moved = freed.moved else return 0
  var gain = 0
  for Gap { need, span } in gaps {
    if not need.window(span).overlaps(moved) { continue }
    gain += ahead.in_reach(freed.after, need, span).sum(covered => covered.until - covered.from)
  }

  gain
}
