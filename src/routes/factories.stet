// Customers' factories, and what each is promised.
import error
import json { Json }
import server/http { Request, Response, SignedIn }
import server/verbs { Verbs }
import ../contract_clock { Promise, longest_promise }
import ../duty
import ../replanning
import ../roster { Cover, CoverHours, Factory, Id, InstalledModels }
import ../state { database }
import ./wire { Absences, Period }

pub fn add_routes(edit router: http.Router<Text>) {
  router.read("GET /factories", list)
  router.write("PUT /factories/:id", put)
}

data CoverView { zone: Text, hours: CoverHours, holidays: List<Period>, at_most_minutes: Promise }

fn cover_view(cover: Cover) -> CoverView {
  Cover { zone, hours, holidays, at_most } = cover
  CoverView { zone, hours, holidays: holidays.map(wire.period_of), at_most_minutes: at_most }
}

data FactoryView {
  id: Text,
  place: Id,
  models: InstalledModels,
  response_minutes: Promise?,
  cover: CoverView?,
}

FactoryView is Json { writes_null = true }

fn view(id: Str, factory: Factory) -> FactoryView {
  Factory { place, models, response_minutes, cover } = factory
  FactoryView { id, place, models, response_minutes, cover: cover.map(cover_view) }
}

data Factories is Json { factories: List<FactoryView> }

fn list(_: SignedIn<Text>, request: Request) -> Factories {
  database.read(request, state => {
    Factories { factories: state.factories.all().map(row => view(row.key(), row.value())) }
  })
}

data NewCover { zone: Text, hours: CoverHours, holidays: Absences?, at_most_minutes: Promise? }

fn cover_of(new: NewCover, response_minutes: Promise?) -> Cover {
  promise = response_minutes else fail error.bad_request("cover needs a contract")
  at_most = new.at_most_minutes else longest_promise
  error.check(at_most >= promise, "at_most_minutes can't be less than response_minutes")
  wire.check_zone(new.zone)
  Cover { zone: new.zone, hours: new.hours, holidays: wire.spans_of(new.holidays else []), at_most }
}

// `response_minutes` has to be sent, even as null, so that forgetting it can't end a contract.
data NewFactory is Json {
  place: Id,
  models: InstalledModels,
  response_minutes: Promise??,
  cover: NewCover?,
}

fn put(caller: SignedIn<Text>, request: Request, id: Id, new: NewFactory) -> Response {
  response_minutes = error.check_field(
    "response_minutes",
    new.response_minutes,
    "is needed, or null for no contract",
  )
  error.check(Set.of(new.models).size == new.models.size, "a model is listed twice")
  error.check(response_minutes is none or not new.models.is_empty(), "a contract needs a model")
  cover = new.cover.map(sent => cover_of(sent, response_minutes))
  factory = Factory { place: new.place, models: new.models, response_minutes, cover }

  database.write(request, caller, (state, tx) => {
    replanning.save_factory(edit state, id, factory, duty.minute_of(tx.now))
    http.empty(204)
  })
}
