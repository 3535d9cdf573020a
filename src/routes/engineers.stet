// Engineers, with their training, duty hours and leave.
import json { Json }
import server/http { Request, Response, SignedIn }
import server/verbs { Verbs }
import ../duty
import ../replanning
import ../roster { Engineer, Id, Shifts, Training }
import ../state { database }
import ./wire { Absences, Period }

pub fn add_routes(edit router: http.Router<Text>) {
  router.read("GET /engineers", list)
  router.write("PUT /engineers/:id", put)
}

data EngineerView {
  id: Text,
  base: Id,
  models: Training,
  zone: Text,
  duty: Shifts,
  leave: List<Period>,
}

fn view(id: Str, engineer: Engineer) -> EngineerView {
  Engineer { base, models, zone, shifts, leave } = engineer
  EngineerView { id, base, models, zone, duty: shifts, leave: leave.map(wire.period_of) }
}

data Engineers is Json { engineers: List<EngineerView> }

fn list(_: SignedIn<Text>, request: Request) -> Engineers {
  database.read(request, state => {
    Engineers { engineers: state.engineers.all().map(row => view(row.key(), row.value())) }
  })
}

data NewEngineer is Json { base: Id, models: Training, zone: Text, duty: Shifts, leave: Absences }

// `leave` has no default, so that forgetting it can't put someone who is away back on duty.
fn put(caller: SignedIn<Text>, request: Request, id: Id, new: NewEngineer) -> Response {
  wire.check_zone(new.zone)
  leave = wire.spans_of(new.leave)
  engineer = Engineer {
    base: new.base,
    models: new.models,
    zone: new.zone,
    shifts: new.duty,
    leave,
  }

  database.write(request, caller, (state, tx) => {
    replanning.save_engineer(edit state, id, engineer, duty.minute_of(tx.now))
    http.empty(204)
  })
}
