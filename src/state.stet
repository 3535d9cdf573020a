// The stored data, and the rules that every change to it has to pass.
import server/saved_state { Tx }
import server/store
import ./diary { Agenda, Diary }
import ./forecast { Forecast, Need }
import ./itinerary { Site }
import ./roster { Engineer, Factory, longest_promise }
import ./spans { Span }
import ./travel { Travel, longest_leg }

pub type State {
  pub factories: store.Table<Text, Factory> = store.Table(),
  pub engineers: store.Table<Text, Engineer> = store.Table(),
  pub travel: Travel = Travel.new(),
}

pub State is store.Tables

pub const database = saved_state.Database<State>.new()

// Work changes an engineer's whereabouts for up to two legs on either side, and a promise carries
// the effect further. Whereabouts out there hang on work up to two more legs away.
const forecast_margin = longest_promise + 4 * longest_leg

// Returns a forecast that can answer for breakdowns in `span`, and for changes to work in it.
pub fn State.forecast(self, now: Int, span: Span) -> Forecast {
  horizon = Span { from: span.from - forecast_margin, until: span.until + forecast_margin }
  diaries = @engineers.all().map(row => Diary(@travel, @agenda(row.key(), row.value(), horizon)))
  Forecast { now, travel: copy @travel, needs: @needs(), diaries }
}

fn State.agenda(self, id: Str, engineer: Engineer, horizon: Span) -> Agenda {
  Agenda {
    engineer: id,
    base: engineer.base,
    models: Set.of(engineer.models),
    on_duty: engineer.on_duty(horizon),
    leave: engineer.leave,
  }
}

fn State.needs(self) -> List<Need> {
  var needs = List<Need>()
  for row in @factories.all() {
    factory = row.value()
    promise = factory.response_minutes else continue
    site = Site { factory: row.key(), place: factory.place }
    for model in factory.models { needs.push(Need { site, model, promise }) }
  }

  needs
}

pub State is saved_state.Stored {
  keeps_members = true

  fn rules(_before: State, after: State, edit tx: Tx) {
    // A new table won't compile until it's listed here.
    State { factories, engineers, travel } = after

    tx.guard_rule(
      "there are at most 1,000 factories",
      factories.size() <= 1_000,
      message: "There are too many factories.",
    )
    tx.guard_rule(
      "there are at most 200 engineers",
      engineers.size() <= 200,
      message: "There are too many engineers.",
    )
    tx.guard_rule(
      "there are at most a million travel times",
      travel.size() <= 1_000_000,
      message: "There are too many travel times.",
    )
  }
}
