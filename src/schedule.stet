// Every change to the stored visits.
import error
import ./booking
import ./itinerary { Stop }
import ./state { State }
import ./visit { Kind, Visit }

// A routine visit needs a laser that's already there, but an installation may bring a new model.
pub fn check_laser(state: State, factory_id: Str, model: Str, kind: Kind) {
  factory = error.check_field("factory", state.factories.get(factory_id), "isn't known")
  error.check(
    kind is :installation or factory.models.any(installed => installed == model),
    "The factory has no laser of this model.",
  )
}

// Saves the visit, or fails with a `booking.Refusal`.
pub fn book(edit state: State, id: Str, visit: Visit, now: Int) {
  check_laser(state, visit.factory, visit.model, visit.kind)
  _ = error.check_field("engineer", state.engineers.get(visit.engineer), "isn't known")

  ahead = state.forecast(now, visit.planned)
  stop = Stop {
    visit: id,
    site: state.site(visit.factory),
    span: visit.planned,
    pack_up: visit.pack_up,
  }

  if booking.refusal(ahead, ahead.diary_of(visit.engineer), visit.model, stop) is some(refusal) {
    fail refusal
  }

  state.visits.insert(id, visit)
}
