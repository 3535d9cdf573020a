// The stored data, and the rules that every change to it has to pass.
import server/saved_state { Tx }
import server/store
import ./contract_clock { longest_promise }
import ./diary { Agenda, Diary }
import ./emergency { Assignment, Emergency, EmergencyIndexes }
import ./forecast { Forecast, Need }
import ./itinerary { Site, Stop }
import ./queue { Callout, Plan }
import ./roster { Engineer, Factory, Id }
import ./spans { Span }
import ./travel { Place, Travel, longest_leg }
import ./visit { Visit, VisitIndexes, longest_visit }

pub type State {
  pub factories: store.Table<Text, Factory> = store.Table(),
  pub engineers: store.Table<Text, Engineer> = store.Table(),
  pub places: store.Table<Text, Place> = store.Table(),
  pub visits: store.Table<Text, Visit, store.InMemory, VisitIndexes> = store.Table(),
  pub emergencies: store.Table<Text, Emergency, store.InMemory, EmergencyIndexes> = store.Table(),

  // The plans that have changed since an engineer was sent, by emergency. They're kept apart since
  // a change writes the whole of each row that it touches, and an emergency's may be very long.
  pub new_plans: store.Table<Text, Plan> = store.Table(),
}

pub State is store.Tables

pub const database = saved_state.Database<State>.new()

pub const max_places = 2_000

pub fn State.travel(self) -> Travel { Travel { places: @places.all().to_map() } }

pub fn State.save_travel(edit self, travel: Travel) {
  for name, place in travel.places {
    if @places.get(name) != place { @places.put(name, place) }
  }
}

// Work changes an engineer's whereabouts for up to two legs on either side, and a promise carries
// the effect further. Whereabouts out there hang on work up to two more legs away.
const forecast_margin = longest_promise + 4 * longest_leg

fn horizon_of(span: Span) -> Span {
  Span { from: span.from - forecast_margin, until: span.until + forecast_margin }
}

// Returns a forecast that can answer for breakdowns in `span`, and for changes to work in it.
pub fn State.forecast(self, now: Int, span: Span) -> Forecast {
  claim result.now == now and result.needs == @needs(span)

  horizon = horizon_of(span)
  travel = @travel()
  diaries = @engineers.all().map(row => {
    Diary(travel, @agenda(row.key(), row.value(), horizon, now, hours: horizon), now)
  })

  Forecast { now, travel, needs: @needs(span), diaries }
}

// Returns a forecast from now with no promises and only this diary, which is much quicker to make.
pub fn State.forecast_of(self, engineer: Str, now: Int) -> Forecast {
  row = @engineers.get(engineer) else panic("engineers are never removed")
  horizon = Span { from: now - forecast_margin, until: now + longest_visit + forecast_margin }
  agenda = @agenda(engineer, row, horizon, now, hours: horizon)
  var names = Set<Text>()
  names.add(agenda.base)
  for stop in agenda.stops { names.add(stop.site.place) }
  for callout in agenda.callouts {
    names.add(callout.site.place)
    if callout.plan.origin is some(origin) { names.add(origin) }
    for place in callout.plan.via { names.add(place) }
  }

  travel = Travel { places: Map.of_pairs(@places.get_all(names.keys())) }
  var diary = Diary(travel, agenda, now)

  // When a callout is answered hangs on their hours then, however long ago or far ahead that is.
  trips = diary.route.repairs.map(repair => Span { from: repair.way.leaves, until: repair.ends })
  if spans.extent(trips + [horizon]) is some(whole) and whole != horizon {
    diary = Diary(travel, Agenda { ..agenda, on_duty: row.on_duty(whole) }, now)
  }

  Forecast { now, travel, needs: [], diaries: [diary] }
}

// Returns a diary with all the work that the engineer has to come, so that whether they're late for
// a visit can't depend on which dates are asked about. It says when they're on duty in `hours`.
pub fn State.whole_diary(self, engineer: Str, travel: Travel, now: Int, hours: Span) -> Diary {
  row = @engineers.get(engineer) else panic("engineers are never removed")
  horizon = Span { from: now - forecast_margin, until: Int.max_value() - longest_visit }
  Diary(travel, @agenda(engineer, row, horizon, now, hours), now)
}

// The engineers who have an open callout.
pub fn State.called_out(self) -> List<Text> {
  @engineers.all().keys().filter(id => not @open_callouts(id).is_empty())
}

// It has the engineer's work in `horizon`, and says when they're on duty in `hours`.
fn State.agenda(self, id: Str, engineer: Engineer, horizon: Span, now: Int, hours: Span) -> Agenda {
  // A queue can run on for weeks, and its times hang on all the work from before it began.
  first_sent = @open_callouts(id).map(open => open.plan.sent).min()
  since = min(horizon.from, min(now, first_sent else now) - forecast_margin)
  has_queue = first_sent is not none
  Agenda {
    engineer: id,
    base: engineer.base,
    models: Set.of(engineer.models),
    zone: engineer.zone,
    on_duty: engineer.on_duty(hours),
    leave: engineer.leave,
    stops: @stops(id, if has_queue { Span { ..horizon, from: since } } else { horizon }),
    callouts: @callouts(id, since),
  }
}

// Returns the engineer's visits that take up any of `span`.
pub fn State.stops(self, engineer: Str, span: Span) -> List<Stop> {
  var stops = List<Stop>()
  latest_end = span.until + longest_visit
  for row in @visits
      .all_by(it => it.diary)
      .from((engineer, span.from + 1))
      .through((engineer, latest_end)) {
    Visit { factory, on_site, pack_up, .. } = row.value()
    if on_site is some(there) and there.from < span.until {
      stops.push(Stop { visit: row.key(), site: @site(factory), span: there, pack_up })
    }
  }

  stops
}

fn State.open_callouts(self, engineer: Str) -> List<Callout> {
  @callouts(engineer, Int.max_value())
}

fn State.callouts(self, engineer: Str, since: Int) -> List<Callout> {
  rows = @emergencies.all_by(it => it.diary).under(engineer).from((engineer, since))
  queue = rows.map(row => {
    Emergency { factory, repair, closed, answer, .. } = row.value()
    :sent(assignment) = answer else panic("only these are indexed")
    plan = @new_plans.get(row.key()) else assignment.plan
    is_named = assignment.is_named
    Callout { emergency: row.key(), site: @site(factory), repair, plan, closed, is_named }
  })

  queue.sorted_by(callout => callout.plan.turn)
}

pub fn State.booked_visits(self, ahead: Forecast) -> List<(Text, Visit)> {
  ids = ahead.diaries.flat_map(diary => diary.agenda.stops.map(stop => stop.visit))
  @visits.get_all(ids).filter(((_, visit)) => visit.status is :booked)
}

pub fn State.planned_stop(self, id: Str, visit: Visit) -> Stop {
  Stop { visit: id, site: @site(visit.factory), span: visit.planned, pack_up: visit.pack_up }
}

pub fn State.site(self, factory: Id) -> Site {
  found = @factories.get(factory) else panic("factories are never removed")
  Site { factory, place: found.place }
}

// What a forecast for `span` has to cover.
pub fn State.needs(self, span: Span) -> List<Need> {
  // No contract is left out, and none is made up.
  claim every id: Text {
    if @factories.row(id) is some(factory) and factory.response_minutes is not none {
      every model in factory.models {
        any need in result {
          need.site.factory == id
            and need.site.place == factory.place
            and need.model == model
            and factory.clock(horizon_of(span)) == need.clock
        }
      }
    }
  }

  claim every need in result {
    @factories.row(need.site.factory) is some(factory)
      and factory.place == need.site.place
      and factory.models.has(need.model)
      and factory.clock(horizon_of(span)) == need.clock
  }

  var needs = List<Need>()
  for row in @factories.all() {
    factory = row.value()
    clock = factory.clock(horizon_of(span)) else continue
    site = Site { factory: row.key(), place: factory.place }
    for model in factory.models { needs.push(Need { site, model, clock }) }
  }

  needs
}

// The rule about visits' terms, with no end moved either. Each change but an extension claims it.
pub spec fn State.keeps_visits_of(self, before: State) -> Bool {
  every id: Text {
    if before.visits.row(id) is some(was) {
      @visits.row(id) is some(kept)
        and kept.has_terms_of(was)
        and (was.status is :booked or kept.status is not :booked)
    }
  }
}

// The record of an emergency can only be added to.
fn keeps_record(was: Emergency, kept: Emergency) -> Bool {
  is_same_report =
    kept.factory == was.factory and kept.model == was.model and kept.reported == was.reported
  is_same_answer = match was.answer {
    :nobody(_) => true
    :sent(first) => kept.answer is :sent(still)
      and still.engineer == first.engineer
      and still.trip == first.trip
      and still.abandoned == first.abandoned
      and kept.promised_by == was.promised_by
      and kept.exposed == was.exposed
      and kept.exposed_is_partial == was.exposed_is_partial
  }

  is_same_report
    and is_same_answer
    and kept.revisions.first_items(was.revisions.size) == was.revisions
    and (was.closed is none or kept.closed == was.closed)
}

pub State is saved_state.Stored {
  keeps_members = true

  fn rules(before: State, after: State, edit tx: Tx) {
    // A new table won't compile until it's listed here.
    State { factories, engineers, places, visits, emergencies, new_plans: _ } = after

    is_alone = visits.all_changes(before.visits, (id, earlier, changed) => {
      visit = changed else return true

      // Packing up an abandoned visit may have run into the time that this one had already.
      added = Span { ..visit.planned, from: earlier?.planned.until else visit.planned.from }
      visit.status != :booked
        or added.is_empty()
        or after.stops(visit.engineer, added).all(stop => stop.visit == id)
    })

    tx.guard_rule("no engineer is booked for two visits at once", is_alone)

    // Otherwise a visit could get a new date or engineer without being judged as a booking.
    has_same_terms = visits.all_changes(before.visits, (_, earlier, later) => {
      was = earlier else return true
      kept = later else return false
      kept.is_extension_of(was)
        or (kept.has_terms_of(was) and (was.status is :booked or kept.status is not :booked))
    })

    kept_same_terms = tx.keeps_rule(
      "a visit keeps its terms but for a later end, and is booked only once",
      has_same_terms,
    )
    proved require kept_same_terms

    is_kept = emergencies.all_changes(before.emergencies, (_, earlier, later) => {
      was = earlier else return true
      kept = later else return false
      keeps_record(was, kept)
    })

    kept_is_kept =
      tx.keeps_rule("an emergency stays on record, with its arrival and what it exposed", is_kept)
    proved require kept_is_kept

    tx.guard_rule(
      "there are at most 1,000 factories",
      factories.size() <= 1_000,
      message: "There are too many factories.",
    )
    tx.guard_rule(
      "there are at most 200 engineers",
      engineers.size() <= 200,
      message: "There are too many engineers.",
    )
    tx.guard_rule(
      "there are at most 2,000 places",
      places.size() <= max_places,
      message: "There are too many places.",
    )
  }
}
