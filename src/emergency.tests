// Emergencies that earlier versions saved.
import ./callouts
import ./helpers { daily }
import ./loading
import ./roster { Engineer, Factory }
import ./spans { Span }
import ./state { State }
import ./travel { Travel }

const monday = 30_064_320  // 2027-03-01

test "an old emergency keeps its whole record, and its latest plan" {
  (told, latest) = (Trip { leaves: 10, arrives: 70 }, Trip { leaves: 20, arrives: 50 })
  exposed: List<Exposure> = [
    Exposure { factory: "press", model: "tx5", span: Span { from: 10, until: 60 } },
  ]
  revisions: List<Revision> = [Revision { at: 15, repair: 90, exposed }]
  saved = EmergencyV1 {
    factory: "mill",
    model: "tx5",
    reported: 5,
    repair: 90,
    promised_by: 245,
    answer: :sent(AssignmentV1 {
      engineer: "ada",
      trip: told,
      during: "visit",
      follows: "earlier",
      abandoned: none,
      sent: 12,
      turn: 13,
      origin: "ulm",
      breaks_off: true,
      latest_trip: latest,
      counts_from: 14,
      is_named: true,
      via: ["bonn"],
    }),
    exposed,
    revisions,
    closed: 18,
    was_called_off: true,
    exposed_is_partial: true,
  }

  plan = Plan {
    trip: latest,
    sent: 12,
    turn: 13,
    origin: "ulm",
    during: "visit",
    breaks_off: true,
    follows: "earlier",
    counts_from: 14,
    agreed: told.leaves,
    via: ["bonn"],
  }

  expect saved.upgraded() == Emergency {
    factory: "mill",
    model: "tx5",
    reported: 5,
    repair: 90,
    promised_by: 245,
    answer: :sent(Assignment {
      engineer: "ada",
      is_named: true,
      trip: told,
      abandoned: none,
      plan,
    }),
    exposed,
    revisions,
    closed: 18,
    was_called_off: true,
    exposed_is_partial: true,
  }
}

test "the oldest rows get a plan from their report, their trip and the visit that was abandoned" {
  trip = Trip { leaves: 10, arrives: 70 }
  oldest = AssignmentV1 { engineer: "ada", trip, during: none, follows: none, abandoned: "visit" }
  expect oldest.upgraded(reported: 5).plan == Plan {
    trip,
    sent: 5,
    turn: 10,
    origin: none,
    during: "visit",
    breaks_off: true,
    follows: none,
    counts_from: 5,
    agreed: 10,
  }
}

// Ada is always on duty.
//
//     ulm (ada) --- 35 --- graz (mill) --- 35 --- kiel (forge)
fn company() -> State {
  var state = State {}, travel = Travel.new()
  travel.set("ulm", "graz", 35)
  travel.set("graz", "kiel", 35)
  travel.set("ulm", "kiel", 70)
  state.save_travel(travel)
  state.factories.put("mill", Factory { place: "graz", models: ["tx5"], response_minutes: 9 })
  state.factories.put("forge", Factory { place: "kiel", models: ["tx5"], response_minutes: 9 })

  ada = Engineer { base: "ulm", models: ["tx5"], zone: "UTC", shifts: [daily(0, 0)], leave: [] }
  state.engineers.put("ada", ada)
  state
}

fn arrival_at(state: State, factory: Id, now: Int) -> Int? {
  ahead = loading.forecast_from(state, now)
  ahead.quickest_trip(ahead.diary_of("ada"), state.site(factory), now)?.arrives
}

test "a queue that was saved without turns or origins is kept, and its trip is finished" {
  var state = company()
  queue: List<(Text, Id, Trip, Text?)> = [
    ("b", "forge", Trip { leaves: monday, arrives: monday + 70 }, none),
    ("a", "mill", Trip { leaves: monday + 170, arrives: monday + 205 }, "b"),
  ]

  for (id, factory, trip, follows) in queue {
    assignment = AssignmentV1 { engineer: "ada", trip, during: none, follows, abandoned: none }
    saved = EmergencyV1 {
      factory,
      model: "tx5",
      reported: monday,
      repair: 100,
      answer: :sent(assignment),
    }

    state.emergencies.put(id, saved.upgraded())
  }

  expect arrival_at(state, "forge", monday + 1) == monday + 70
  callouts.close(edit state, "b", monday + 1)
  expect arrival_at(state, "mill", monday + 1) == monday + 70 + 35
}
