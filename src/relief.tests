import ./contract_clock { Promise }
import ./reach { Trip }
import ./roster { Id }
import ./worlds { agenda, stop, told, world }

// Ada has been called from ulm to kiel, and is out of bonn's reach until 1460.
fn advice(
  promises: List<(Id, Promise)>,
  adas: List<Stop>,
  others: List<Agenda>,
  installation: Str = "",
) -> Text {
  trip = Trip { leaves: 100, arrives: 700 }
  callout = worlds.callout("kiel", trip, repair: 300)
  var agendas: List<Agenda> = [Agenda { ..agenda("ada", "ulm", adas), callouts: [callout] }]
  agendas.extend(others)

  var booked = Map<Text, Kind>()
  for Stop { visit, .. } in agendas.flat_map(one => one.stops) {
    booked[visit] = if visit == installation { :installation } else { :routine }
  }

  var ahead = world(promises, agendas)
  given = advise(edit ahead, "ada", booked, listed: [])
  steps = given.suggestions.map(step => "{step.visits.join("+")} [{told(step.restores)}] ")
  "{steps.join("")}leaves [{told(given.still_exposed)}]"
}

test "a colleague's visit is postponed only if that restores cover" {
  bo = agenda("bo", "ulm", [
    stop("graz", 500, 1000),
    stop("graz", 1200, 1300, 10),
    stop("graz", 3000, 3500),
  ])
  expect advice([("bonn", 240)], [], [bo]) == "graz-500 [bonn 501..920] leaves []"
}

test "the engineer's own visits go if she can't get to them" {
  adas: List<Stop> = [stop("bonn", 1650, 1800), stop("ulm", 1900, 2000)]
  expect advice([], adas, []) == "bonn-1650 [] leaves []"
}

test "a visit that has begun and can't be abandoned is never suggested" {
  bo = agenda("bo", "ulm", [stop("graz", 70, 1000)])
  expect advice([("bonn", 240)], [], [bo]) == "leaves [bonn 100..920]"
}

test "one colleague is enough, and a routine visit goes before an installation" {
  others: List<Agenda> = [
    agenda("bo", "ulm", [stop("graz", 500, 1000)]),
    agenda("cy", "ulm", [stop("graz", 400, 1000)]),
  ]
  expect advice([("bonn", 240)], [], others, "graz-500") == "graz-400 [bonn 501..920] leaves []"
  expect advice([("bonn", 240)], [], others, "graz-400") == "graz-500 [bonn 501..920] leaves []"
}

test "two visits on one distant trip go together" {
  bo = agenda("bo", "ulm", [stop("kiel", 800, 850), stop("kiel", 850, 900)])
  expect advice([("bonn", 240)], [], [bo]) == "kiel-800+kiel-850 [bonn 201..1360] leaves []"
}

test "a visit stays if another factory is covered from there" {
  bo = agenda("bo", "ulm", [stop("graz", 500, 1000)])
  expect advice([("bonn", 240), ("graz", 30)], [], [bo]).starts_with("leaves [bonn 501..920")
}

test "nothing is gained by freeing a colleague who isn't trained" {
  bo = Agenda { ..agenda("bo", "ulm", [stop("graz", 500, 1000)]), models: Set() }
  expect advice([("bonn", 240)], [], [bo]) == "leaves [bonn 100..1460]"
}

test "a visit isn't tried again once it has been suggested" {
  trip: List<Stop> = [stop("kiel", 800, 850), stop("kiel", 850, 900)]
  bo = Agenda { ..agenda("bo", "ulm", trip), on_duty: [Span { from: 0, until: 1000 }] }
  expect advice([("bonn", 240)], [], [bo])
    == "kiel-800+kiel-850 [bonn 201..1000] leaves [bonn 1000..1460]"
}
