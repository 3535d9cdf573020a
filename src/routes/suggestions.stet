// Which visits to postpone after a callout. It's worked out afresh for each request.
import error
import json { Json }
import server/http { Request, SignedIn }
import server/verbs { Verbs }
import ../callouts
import ../duty
import ../relief { Advice, Reason }
import ../state { State, database }
import ./visits { VisitView }
import ./wire { ExposureView }

pub fn add_routes(edit router: http.Router<Text>) {
  router.read("GET /emergencies/:id/suggestions", list)
}

data SuggestionView { reason: Reason, postpone: List<VisitView>, restores: List<ExposureView> }
data AdviceView is Json { suggestions: List<SuggestionView>, still_exposed: List<ExposureView> }

fn list(_: SignedIn<Text>, request: Request, id: Str) -> AdviceView {
  now = duty.minute_of(Clock.now())
  database.read(request, state => {
    advice = advice_for(state, id, now)
    suggestions = advice.suggestions.map(suggestion => SuggestionView {
      reason: suggestion.reason,
      postpone: suggestion.visits.map(visit => visits.find(state, visit)),
      restores: wire.exposure_views(suggestion.restores),
    })

    AdviceView { suggestions, still_exposed: wire.exposure_views(advice.still_exposed) }
  })
}

fn advice_for(state: State, id: Str, now: Int) -> Advice {
  emergency = error.found(state.emergencies.get(id))
  :sent(assignment) = emergency.answer else return Advice {}
  if emergency.closed is not none { return Advice {} }

  var ahead = callouts.forecast_from(state, now)
  booked = Map.of(state.booked_visits(ahead), ((visit_id, visit)) => (visit_id, visit.kind))

  // allow(lost-edit): advice is a dry run, and a coordinator decides what to postpone.
  relief.advise(edit ahead, assignment.engineer, booked)
}
