// Customers' factories, and what each is promised.
import error
import json { Json }
import server/http { Request, Response, SignedIn }
import server/verbs { Verbs }
import ../contract_clock { Promise }
import ../roster { Factory, Id, InstalledModels }
import ../state { database }

pub fn add_routes(edit router: http.Router<Text>) {
  router.read("GET /factories", list)
  router.write("PUT /factories/:id", put)
}

data FactoryView { id: Text, place: Id, models: InstalledModels, response_minutes: Promise? }
FactoryView is Json { writes_null = true }

fn view(id: Str, factory: Factory) -> FactoryView {
  Factory { place, models, response_minutes } = factory
  FactoryView { id, place, models, response_minutes }
}

data Factories is Json { factories: List<FactoryView> }

fn list(_: SignedIn<Text>, request: Request) -> Factories {
  database.read(request, state => {
    Factories { factories: state.factories.all().map(row => view(row.key(), row.value())) }
  })
}

// `response_minutes` has to be sent, even as null, so that forgetting it can't end a contract.
data NewFactory is Json { place: Id, models: InstalledModels, response_minutes: Promise?? }

fn put(caller: SignedIn<Text>, request: Request, id: Id, new: NewFactory) -> Response {
  response_minutes = error.check_field(
    "response_minutes",
    new.response_minutes,
    "is needed, or null for no contract",
  )
  error.check(Set.of(new.models).size == new.models.size, "a model is listed twice")
  error.check(response_minutes is none or not new.models.is_empty(), "a contract needs a model")

  database.write(request, caller, (state, _) => {
    state.factories.put(id, Factory { place: new.place, models: new.models, response_minutes })
    http.empty(204)
  })
}
