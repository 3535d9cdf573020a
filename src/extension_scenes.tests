// Scenes in which a visit is given more time.
import json
import tasks
import server/scenarios { Reply, TestClient }
import ./scenes {
  add_engineer, call_ada, exposed_in, march, put_on_days, set_clock, small_company, visit_body,
  with_server,
}

// Ben lives in bonn, and Ada has a visit at the mill from 09:00 until 12:00 on the 2nd. Returns
// its path.
fn company_with_ben_and_a_visit(pack_up: Int? = none) -> (TestClient, Text) {
  desk = small_company()
  add_engineer(desk, "ben", "bonn")
  (desk, book(desk, visit_body("ada", "mill", "02T09:00", "02T12:00", pack_up)))
}

fn book(desk: TestClient, body: Str) -> Text {
  "/visits/{desk.post("/visits", body).text_at("id")}"
}

fn extend_to(desk: TestClient, visit: Str, timestamp: Str) -> Reply {
  desk.post("{visit}/extend", json.object().put("until", timestamp).finish())
}

fn extend(desk: TestClient, visit: Str, until: Str) -> Reply {
  extend_to(desk, visit, march(until))
}

// Returns "extended", or the code of a 409, which has to leave the visit as it was.
fn verdict(desk: TestClient, visit: Str, until: Str) -> Text {
  (before, reply) = (desk.get(visit), extend(desk, visit, until))
  if reply.status() == 200 {
    expect reply.text_at("until") == march(until) and desk.get(visit).body == reply.body
    return "extended"
  }

  expect reply.status() == 409 and desk.get(visit).body == before.body
  reply.text_at("error")
}

test "an extended visit is the same visit with a later end, even after a restart" with scenarios {
  with_server(() => {
    desk = small_company()
    add_engineer(desk, "ben", "bonn")
    body = visit_body("ada", "mill", "02T09:00", "02T12:00")
    visit = book(desk, body.replace("routine", each("routine", "installation")))
    before = desk.get(visit)
    reply = extend(desk, visit, "02T15:00")
    expect reply.status() == 200 and reply.body == before.body.replace("T12:00", "T15:00")
    expect reply.text_at("status") == "booked" and reply.text_at("until") == march("02T15:00")

    listed = desk.get("/visits")
    expect listed.int_at("visits.size") == 1 and listed.contains(reply.body)
    scenarios.power_loss()
    scenarios.start([])
    expect desk.get("/visits").body == listed.body and desk.get(visit).body == reply.body
  })
}

test "reach goes by the new end" with scenarios {
  with_server(() => {
    (desk, visit) = company_with_ben_and_a_visit()
    reach = "/factories/press/reach?from={march("02T10:00")}"
    expect desk.get(reach).text_at("models.0.engineers.0.engineer") == "ada"
    expect desk.get(reach).int_at("models.0.engineers.0.response_minutes") == 300
    expect verdict(desk, visit, "02T15:00") == "extended"
    expect desk.get(reach).int_at("models.0.engineers.0.response_minutes") == 480
  })
}

test "offers and bookings go by the new end" with scenarios {
  with_server(() => {
    (desk, visit) = company_with_ben_and_a_visit()
    ask = "/offers?factory=mill&model=tx5&minutes=60&engineer=ada&from=2027-03-02&earliest=09:00"
    expect desk.get(ask).text_at("offers.0.from") == march("02T12:00")
    expect verdict(desk, visit, "02T15:00") == "extended"
    expect desk.get(ask).text_at("offers.0.from") == march("02T15:00")
    expect desk.post("/visits", visit_body("ada", "mill", "02T13:00", "02T14:00")).text_at("error")
      == "busy"
  })
}

test "a visit that's under way is extended twice, and a callout waits for its new end"
    with scenarios {
  with_server(() => {
    (desk, visit) = company_with_ben_and_a_visit()
    set_clock("02T11:59")
    expect verdict(desk, visit, "02T13:00") == "extended"
    set_clock("02T12:30")
    expect verdict(desk, visit, "02T14:00") == "extended"
    set_clock("02T13:30")
    expect call_ada(desk, "press").text_at("arrives") == march("02T17:00")
    expect desk.get(visit).text_at("status") == "booked"
  })
}

test "a visit can still be abandoned in its added time" with scenarios {
  with_server(() => {
    (desk, visit) = company_with_ben_and_a_visit(pack_up: 30)
    set_clock("02T11:00")
    expect extend(desk, visit, "02T15:00").int_at("pack_up_minutes") == 30
    set_clock("02T13:30")
    expect call_ada(desk, "press").text_at("arrives") == march("02T17:00")
    expect desk.get(visit).text_at("status") == "abandoned"
    expect verdict(desk, visit, "02T16:00") == "wrong_status"
  })
}

test "the new end is a later whole minute, within 30 days of the start" with scenarios {
  with_server(() => {
    (desk, visit) = company_with_ben_and_a_visit()
    for until in ["03-02T12:00:00", "03-02T11:00:00", "03-02T13:00:30", "04-01T09:01:00"] {
      expect extend_to(desk, visit, "2027-{until}Z").status() == 400
      expect desk.get(visit).text_at("until") == march("02T12:00")
    }

    expect extend_to(desk, visit, "2027-04-01T09:00:00Z").status() == 200
  })
}

test "a visit whose end has come is over, even if it was missed" with scenarios {
  with_server(() => {
    (desk, visit) = company_with_ben_and_a_visit()
    is_missed = each(false, true)
    set_clock("02T07:00")
    if is_missed { _ = call_ada(desk, "press") }
    set_clock("02T12:00")
    expect desk.get("/coverage").contains("missed") == is_missed
    expect verdict(desk, visit, "02T15:00") == "already_over"
  })
}

test "only a booked visit is extended" with scenarios {
  with_server(() => {
    (desk, visit) = company_with_ben_and_a_visit()
    expect desk.post("{visit}/{each("postpone", "cancel")}", "").status() == 200
    expect verdict(desk, visit, "02T15:00") == "wrong_status"
    expect extend(desk, "/visits/nothing", "02T15:00").status() == 404
  })
}

test "any coordinator can extend a visit, and retry with an idempotency key" with scenarios {
  with_server(() => {
    (admin, visit) = company_with_ben_and_a_visit()
    _ = scenes.add_coordinator(admin, "cleo")
    desk = scenes.log_in("cleo")
    keyed = desk.with_header("idempotency-key", "more-time")
    (first, again) = (extend(keyed, visit, "02T15:00"), extend(keyed, visit, "02T15:00"))
    expect first.status() == 200 and again.status() == 200 and again.body == first.body
    expect extend(desk, visit, "02T15:00").status() == 400
  })
}

test "an extension is refused if it would leave a factory out of reach" with scenarios {
  with_server(() => {
    desk = small_company()
    visit = book(desk, visit_body("ada", "mill", "02T09:00", "02T10:00"))
    set_clock(each("01T10:00", "02T09:01"))
    expect verdict(desk, visit, "02T10:01") == "extended"
    expect verdict(desk, visit, "02T15:00") == "would_expose"
    expect exposed_in(extend(desk, visit, "02T15:00")) == "press tx5 02T09:01 02T14:00"
    expect exposed_in(desk.get("/coverage")) == ""
  })
}

test "there has to be time to get to her next visit" with scenarios {
  with_server(() => {
    (desk, visit) = company_with_ben_and_a_visit(each(none, some(30)))
    (factory, from) = each(("mill", "02T14:00"), ("press", "02T17:00"))
    _ = book(desk, visit_body("ada", factory, from, "02T18:00"))
    for until in ["02T14:01", "02T17:30", "03T12:00"] {
      expect verdict(desk, visit, until) == "busy"
    }

    expect verdict(desk, visit, "02T14:00") == "extended"
    expect desk.get("/coverage").json_at("visits_at_risk") == "[]"
  })
}

test "the added time may span a night, but has to end on duty and keep clear of leave"
    with scenarios {
  with_server(() => {
    (desk, visit) = company_with_ben_and_a_visit()
    put_on_days(desk, leave: [("04T10:00", "04T11:00")])
    expect verdict(desk, visit, "02T17:01") == "off_duty"
    expect verdict(desk, visit, "02T17:00") == "extended"
    expect verdict(desk, visit, "03T08:00") == "off_duty"
    expect verdict(desk, visit, "04T12:00") == "on_leave"
    expect verdict(desk, visit, "04T10:00") == "extended"
  })
}

test "only the added time is judged by her duty hours and leave" with scenarios {
  with_server(() => {
    (desk, visit) = company_with_ben_and_a_visit()
    set_clock(each("01T10:00", "02T11:30"))
    add_engineer(desk, "ada", "ulm", "10:00", "17:00", leave: [("02T10:30", "02T11:00")])
    expect verdict(desk, visit, "02T15:00") == "extended"
  })
}

test "she has to be trained still, and to have a way there unless it has started" with scenarios {
  with_server(() => {
    (desk, visit) = company_with_ben_and_a_visit()
    scenes.add_leg(desk, "kiel", "bonn", 600)
    add_engineer(desk, "ada", "kiel")
    expect verdict(desk, visit, "02T15:00") == "no_travel_time"
    set_clock("02T10:00")
    expect verdict(desk, visit, "02T15:00") == "extended"

    untrained = """
      \{"base":"ulm","models":["uv9"],"zone":"UTC","duty":{scenes.office_hours},"leave":[]}
      """
    expect desk.put("/engineers/ada", untrained).status() == 204
    expect verdict(desk, visit, "02T16:00") == "untrained"
  })
}

test "a callout that's waiting for the visit to end isn't kept waiting" with scenarios {
  with_server(() => {
    (desk, visit) = company_with_ben_and_a_visit(each(none, some(30)))
    set_clock("02T11:45")
    reported = call_ada(desk, "press")
    arrives = scenes.expected(desk, reported)
    expect verdict(desk, visit, "02T12:01") == "busy"
    expect scenes.expected(desk, reported) == arrives

    scenes.close_emergency(desk, reported)
    expect verdict(desk, visit, "02T15:00") == "extended"
  })
}

test "a visit that she'll be late for is extended, unless she'd miss it altogether" with scenarios {
  with_server(() => {
    (desk, visit) = company_with_ben_and_a_visit()
    set_clock("02T05:00")
    reported = call_ada(desk, "press", repair: 120)
    expect verdict(desk, visit, "02T15:00") == "busy"
    scenes.estimate(desk, reported, 119)
    expect verdict(desk, visit, "02T15:00") == "extended"
    expect desk.get("/coverage").text_at("visits_at_risk.0.reason") == "busy"
  })
}

test "a visit is extended through a repair in the same factory" with scenarios {
  with_server(() => {
    (desk, visit) = company_with_ben_and_a_visit()
    set_clock(each("02T07:00", "02T10:00"))
    reported = call_ada(desk, "mill", repair: 360)
    expect verdict(desk, visit, "02T12:30") == "extended"
    expect verdict(desk, visit, "02T18:00") == "extended"
    set_clock("02T17:00")
    scenes.close_emergency(desk, reported)
    expect call_ada(desk, "press").text_at("arrives") == march("02T21:00")
  })
}

test "a callout that follows a repair beside the visit isn't kept waiting" with scenarios {
  with_server(() => {
    (desk, visit) = company_with_ben_and_a_visit(each(none, some(30)))
    set_clock("02T10:00")
    _ = call_ada(desk, "mill")
    waiting = call_ada(desk, "press")
    expect verdict(desk, visit, each("02T14:00", "02T14:01")) == "busy"
    expect scenes.expected(desk, waiting) == march("02T17:00")
  })
}

test "nor is one that a repair has held up, since that may end early" with scenarios {
  with_server(() => {
    (desk, visit) = company_with_ben_and_a_visit()
    set_clock("02T10:00")
    (waiting, beside) = (call_ada(desk, "press"), call_ada(desk, "mill"))
    expect scenes.expected(desk, waiting) == march("02T17:00")
    expect verdict(desk, visit, "02T13:00") == "busy"
    scenes.close_emergency(desk, beside)
    expect scenes.expected(desk, waiting) == march("02T15:00")
  })
}

test "a repair that may end early doesn't hide what the added time would expose" with scenarios {
  with_server(() => {
    desk = small_company()
    visit = book(desk, visit_body("ada", "mill", "02T09:00", "02T10:00"))
    set_clock("02T09:30")
    reported = call_ada(desk, "mill", repair: 600)
    expect exposed_in(extend(desk, visit, "02T15:00")) == "press tx5 02T09:30 02T14:00"
    expect verdict(desk, visit, "02T10:30") == "extended"
    scenes.close_emergency(desk, reported)
    expect exposed_in(desk.get("/coverage")) == ""
  })
}

test "no time is added ahead of a callout that waits for the morning" with scenarios {
  with_server(() => {
    (desk, visit) = company_with_ben_and_a_visit()
    add_engineer(desk, "ben", "bonn", leave: [("02T00:00", "04T00:00")])
    add_engineer(desk, "ada", "ulm", "08:00", "11:00")
    set_clock("02T11:30")
    (factory, arrives) = each(("press", "03T10:00"), ("mill", "03T09:00"))
    reported = scenes.breakdown(desk, factory)
    expect reported.text_at("arrives") == march(arrives)

    add_engineer(desk, "ben", "bonn")
    for until in ["03T08:01", "03T11:00"] { expect verdict(desk, visit, until) == "busy" }

    expect scenes.expected(desk, reported) == march(arrives)
  })
}

test "a visit is extended though packing up the one before it runs into its start" with scenarios {
  with_server(() => {
    (desk, _) = company_with_ben_and_a_visit(pack_up: 30)
    visit = book(desk, visit_body("ada", "mill", "02T12:00", "02T18:00"))
    set_clock("02T10:00")
    (beside, false_alarm) = (call_ada(desk, "mill", repair: 60), call_ada(desk, "press"))
    scenes.estimate(desk, beside, 180)
    scenes.close_emergency(desk, false_alarm)
    expect verdict(desk, visit, "02T19:00") == "extended"
  })
}

test "two coordinators can't each take more time from one of the last two engineers"
    with scenarios {
  with_server(() => {
    desk = small_company()
    add_engineer(desk, "ben", "ulm")
    visits =
      ["ada", "ben"].map(name => book(desk, visit_body(name, "mill", "02T09:00", "02T10:00")))
    statuses = simulate(only: [], () => {
      tasks.map_index(2, i => extend(desk, visits[i], "02T15:00").status())
    })

    expect statuses.has(200) and statuses.has(409)
    expect exposed_in(desk.get("/coverage")) == ""
  })
}

test "whatever fails, an acknowledged extension is kept, and another doesn't shorten it"
    with scenarios {
  set_time_limit(5m)
  with_server(() => {
    (desk, visit) = company_with_ben_and_a_visit()
    ends: List<Text> = ["02T15:00", "02T13:00"]
    replies = simulate(() => tasks.map_index(2, i => extend(desk, visit, ends[i])))
    saved = desk.get(visit).text_at("until")
    for i, reply in replies {
      if reply.end is :status(200) { expect saved >= march(ends[i]) }
    }
  })
}
