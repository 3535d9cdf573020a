// The stored tables, and how rows are found in them. src/loading.stet makes forecasts from them.
part state_rules

import server/saved_state { Tx }
import server/store
import ./emergency { Emergency, EmergencyIndexes }
import ./itinerary { Site, Stop }
import ./queue { Callout, Plan }
import ./roster { Engineer, Factory, Id }
import ./spans { Span }
import ./travel { Place, Travel }
import ./visit { Visit, VisitIndexes, longest_visit }

pub type State {
  pub factories: store.Table<Text, Factory> = store.Table(),
  pub engineers: store.Table<Text, Engineer> = store.Table(),
  pub places: store.Table<Text, Place> = store.Table(),
  pub visits: store.Table<Text, Visit, store.InMemory, VisitIndexes> = store.Table(),
  pub emergencies: store.Table<Text, Emergency, store.InMemory, EmergencyIndexes> = store.Table(),

  // The plans that have changed since an engineer was sent, by emergency. They're kept apart since
  // a change writes the whole of each row that it touches, and an emergency's may be very long.
  pub new_plans: store.Table<Text, Plan> = store.Table(),
}

pub State is store.Tables

pub const database = saved_state.Database<State>.new()

pub const max_places = 2_000

pub fn State.travel(self) -> Travel { Travel { places: @places.all().to_map() } }

pub fn State.save_travel(edit self, travel: Travel) {
  for name, place in travel.places {
    if @places.get(name) != place { @places.put(name, place) }
  }
}

// The engineers who have an open callout.
pub fn State.called_out(self) -> List<Text> {
  @engineers.all().keys().filter(id => @emergencies.count_by(it => it.open, id) > 0)
}

// Returns the engineer's visits that take up any of `span`.
pub fn State.stops(self, engineer: Str, span: Span) -> List<Stop> {
  var stops = List<Stop>()
  latest_end = span.until + longest_visit
  for row in @visits
      .all_by(it => it.diary)
      .from((engineer, span.from + 1))
      .through((engineer, latest_end)) {
    Visit { factory, on_site, pack_up, .. } = row.value()
    if on_site is some(there) and there.from < span.until {
      stops.push(Stop { visit: row.key(), site: @site(factory), span: there, pack_up })
    }
  }

  stops
}

pub fn State.open_callouts(self, engineer: Str) -> List<Callout> {
  @emergencies.all_with_key(it => it.open, engineer).map(row => @callout(row.key(), row.value()))
}

// The engineer's callouts that were closed at `since` or later.
pub fn State.closed_callouts(self, engineer: Str, since: Int) -> List<Callout> {
  rows = @emergencies.all_by(it => it.closed).under(engineer).from((engineer, since))
  rows.map(row => @callout(row.key(), row.value()))
}

fn State.callout(self, id: Str, emergency: Emergency) -> Callout {
  :sent(assignment) = emergency.answer else panic("only these are indexed")
  Callout {
    emergency: id,
    site: @site(emergency.factory),
    repair: emergency.repair,
    plan: @new_plans.get(id) else assignment.plan,
    closed: emergency.closed,
    is_named: assignment.is_named,
  }
}

pub fn State.planned_stop(self, id: Str, visit: Visit) -> Stop {
  Stop { visit: id, site: @site(visit.factory), span: visit.planned, pack_up: visit.pack_up }
}

pub fn State.site(self, factory: Id) -> Site {
  found = @factories.get(factory) else panic("factories are never removed")
  Site { factory, place: found.place }
}
