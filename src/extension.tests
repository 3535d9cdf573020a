import ./reach { Trip }
import ./worlds { agenda, stop, world }

// She's on duty before it only if her hours were changed by a version that didn't bring it forward.
test "no time is added ahead of a callout that she's to leave her base for" {
  (place, arrives) = each(("bonn", 1600), ("graz", 1560))
  trip = Trip { leaves: 1500, arrives }
  callout = worlds.callout(place, trip, repair: 240, origin: "ulm")
  visit = stop("graz", 60, 300)
  ahead = world([], [Agenda { ..agenda("ada", "ulm", [visit]), callouts: [callout] }])
  added = Stop { ..visit, span: Span { from: 300, until: each(360, 1441, 1500, 2220) } }
  expect refusal(ahead, ahead.diary_of("ada"), "tx5", added) is some(:impossible(:busy))
}
