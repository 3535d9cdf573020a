// These tests break each rule in `State.rules` on purpose. The routes never do, so nothing else
// would notice if a rule were weakened or removed.
import ./emergency { Assignment, Revision }
import ./forecast { Exposure }
import ./reach { Trip }
import ./worlds

fn is_allowed(before: State, make_edit: fn(edit State)) -> Bool {
  var after = copy before, tx = saved_state.fake_tx("ann", Moment.epoch())
  make_edit(edit after)
  saved_state.run_rules(before, after, edit tx)
  tx.broken_rule is none
}

test "there are at most 1,000 factories" {
  count = each(1_000, 1_001)
  factory = Factory { place: "ulm", models: [], response_minutes: none }
  allowed = is_allowed(State {}, state => for i in 0..count { state.factories.put("{i}", factory) })
  expect allowed == (count == 1_000)
}

test "there are at most 200 engineers" {
  count = each(200, 201)
  engineer = Engineer { base: "ulm", models: [], zone: "UTC", shifts: [], leave: [] }
  allowed =
    is_allowed(State {}, state => for i in 0..count { state.engineers.put("{i}", engineer) })
  expect allowed == (count == 200)
}

fn add_visit(edit state: State, engineer: Str, from: Int, until: Int) {
  planned = Span { from, until }
  state.factories.put("mill", Factory { place: "ulm", models: ["tx5"], response_minutes: none })
  state.visits.insert("{engineer}-{from}", Visit {
    factory: "mill",
    model: "tx5",
    kind: :routine,
    engineer,
    planned,
    pack_up: none,
    status: :booked,
    on_site: planned,
  })
}

fn with_times(visit: Visit, from: Int, until: Int) -> Visit {
  planned = Span { from, until }
  Visit { ..visit, planned, on_site: planned }
}

test "no engineer is booked for two visits at once" {
  var before = State {}
  add_visit(edit before, "ada", 100, 100 + longest_visit)
  expect is_allowed(before, state => add_visit(edit state, "ada", 50, 100))
  expect is_allowed(before, state => add_visit(edit state, "bo", 50, 101))
  expect not is_allowed(before, state => add_visit(edit state, "ada", 50, 101))

  add_visit(edit before, "ada", 50, 60)
  first = before.visits.get("ada-50") else panic("it was just added")
  until = each(100, 101)
  expect is_allowed(before, state => state.visits.put("ada-50", with_times(first, 50, until)))
    == (until == 100)
}

test "a visit keeps its terms but for a later end, and is booked only once" {
  var before = State {}
  add_visit(edit before, "ada", 100, 200)
  booked = before.visits.get("ada-100") else panic("it was just added")
  postponed = Visit { ..booked, status: :postponed, on_site: none }
  expect is_allowed(before, state => state.visits.put("ada-100", postponed))
  expect not is_allowed(before, state => state.visits.remove("ada-100"))

  extended = with_times(booked, 100, 201)
  expect is_allowed(before, state => state.visits.put("ada-100", extended))

  altered = each(
    with_times(booked, 100, 199),
    with_times(booked, 99, 200),
    with_times(booked, 101, 201),
    Visit { ..extended, engineer: "bo" },
    Visit { ..extended, pack_up: 30 },
    Visit { ..extended, status: :postponed },
    Visit { ..booked, engineer: "bo" },
    Visit { ..booked, pack_up: 30 },
  )

  expect not is_allowed(before, state => state.visits.put("ada-100", altered))

  before.visits.put("ada-100", postponed)
  expect not is_allowed(before, state => state.visits.put("ada-100", booked))
  expect not is_allowed(before, state => state.visits.put("ada-100", extended))
  expect not is_allowed(before, state => state.visits.put("ada-100", Visit {
    ..postponed,
    planned: extended.planned,
  }))
}

fn sending_ada(abandoned: Text?) -> Assignment {
  trip = Trip { leaves: 0, arrives: 60 }
  plan = worlds.callout("graz", trip, repair: 60).plan
  Assignment { engineer: "ada", is_named: false, trip, abandoned, plan }
}

test "an emergency stays on record, with its arrival and what it exposed" {
  assignment = sending_ada(abandoned: none)
  exposure = Exposure { factory: "press", model: "tx5", span: Span { from: 0, until: 60 } }
  record = Emergency {
    factory: "mill",
    model: "tx5",
    reported: 0,
    repair: 60,
    answer: :sent(assignment),
    exposed: [exposure],
  }

  var before = State {}
  before.emergencies.put("e", record)

  expect is_allowed(before, state => state.emergencies.put("e", Emergency { ..record, closed: 9 }))
  expect not is_allowed(before, state => state.emergencies.put("e", Emergency {
    ..record,
    exposed: [],
  }))

  later = Assignment { ..assignment, trip: Trip { leaves: 0, arrives: 61 } }
  delayed = Emergency { ..record, answer: :sent(later) }
  expect not is_allowed(before, state => state.emergencies.put("e", delayed))
  expect not is_allowed(before, state => state.emergencies.remove("e"))
}

test "an emergency keeps its report, its engineer, its revisions and its closing" {
  assignment = sending_ada(abandoned: "v")
  exposure = Exposure { factory: "press", model: "tx5", span: Span { from: 0, until: 60 } }
  revision = Revision { at: 5, repair: 90, exposed: [exposure] }
  record = Emergency {
    factory: "mill",
    model: "tx5",
    reported: 0,
    repair: 90,
    promised_by: 240,
    answer: :sent(assignment),
    revisions: [revision],
    closed: 9,
  }

  var before = State {}
  before.emergencies.put("e", record)
  revised = Emergency { ..record, revisions: [revision, Revision { ..revision, at: 6 }] }
  expect is_allowed(before, state => state.emergencies.put("e", revised))

  altered = each(
    Emergency { ..record, revisions: [] },
    Emergency { ..record, revisions: [Revision { ..revision, exposed: [] }] },
    Emergency { ..record, factory: "press" },
    Emergency { ..record, model: "uv9" },
    Emergency { ..record, reported: 1 },
    Emergency { ..record, promised_by: 241 },
    Emergency { ..record, answer: :nobody(:nobody_can_go) },
    Emergency { ..record, answer: :sent(Assignment { ..assignment, engineer: "bo" }) },
    Emergency { ..record, answer: :sent(Assignment { ..assignment, abandoned: none }) },
    Emergency { ..record, closed: none },
    Emergency { ..record, exposed_is_partial: true },
  )

  expect not is_allowed(before, state => state.emergencies.put("e", altered))
}

test "an emergency that nobody was sent to keeps its revisions too" {
  revision = Revision { at: 5, repair: 90, exposed: [] }
  record = Emergency {
    factory: "mill",
    model: "tx5",
    reported: 0,
    repair: 90,
    revisions: [revision],
  }

  var before = State {}
  before.emergencies.put("e", record)
  expect not is_allowed(before, state => state.emergencies.put("e", Emergency {
    ..record,
    revisions: [],
  }))
}
