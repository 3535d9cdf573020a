// Which visits to postpone after a callout. It's worked out afresh for each request.
import json { Json }
import server/http { Request, SignedIn }
import server/verbs { Verbs }
import ../callouts
import ../duty
import ../relief { Reason }
import ../state { database }
import ./visits { VisitView }
import ./wire { ExposureView }

pub fn add_routes(edit router: http.Router<Text>) {
  router.read("GET /emergencies/:id/suggestions", list)
}

data SuggestionView { reason: Reason, postpone: List<VisitView>, restores: List<ExposureView> }
data AdviceView is Json { suggestions: List<SuggestionView>, still_exposed: List<ExposureView> }

fn list(_: SignedIn<Text>, request: Request, id: Str) -> AdviceView {
  now = duty.minute_of(Clock.now())
  database.read(request, state => {
    advice = callouts.advice_for(state, id, now)
    suggestions = advice.suggestions.map(suggestion => SuggestionView {
      reason: suggestion.reason,
      postpone: suggestion.visits.map(visit => visits.find(state, visit)),
      restores: wire.exposure_views(suggestion.restores),
    })

    AdviceView { suggestions, still_exposed: wire.exposure_views(advice.still_exposed) }
  })
}
