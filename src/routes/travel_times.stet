// Travel times. A place exists by being named.
import error
import json { Json }
import server/http { Request, Response, SignedIn }
import server/verbs { Verbs }
import ../duty
import ../replanning
import ../roster { Id }
import ../state { database, max_places }
import ../travel { LegMinutes }

pub fn add_routes(edit router: http.Router<Text>) {
  router.read("GET /travel/:from/:to", show)
  router.with(http.Options { max_body: 1 << 20 }, group => group.write("POST /travel", set))
}

data Leg is Json { from: Id, to: Id, minutes: LegMinutes }

fn show(_: SignedIn<Text>, from: Id, to: Id) -> Leg {
  Leg { from, to, minutes: error.found(database.state().travel().between(from, to)) }
}

type Batch = List<Leg> where it.size <= 5_000
data NewLegs is Json { legs: Batch }

fn set(caller: SignedIn<Text>, request: Request, new: NewLegs) -> Response {
  database.write(request, caller, (state, tx) => {
    var travel = state.travel()
    for leg in new.legs {
      error.check(leg.from != leg.to, "a leg has to join two different places")
      travel.set(leg.from, leg.to, leg.minutes)
      if travel.places.size > max_places { fail error.conflict("There are too many places.") }
    }

    replanning.save_travel(edit state, travel, duty.minute_of(tx.now))
    http.empty(204)
  })
}
