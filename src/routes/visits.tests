import tasks
import server/scenarios
import ../scenes {
  add_engineer, add_factory, breakdown, close_emergency, company_on_days, exposed_in, set_clock,
  small_company, visit_body, with_server,
}

test "a visit is refused unless its engineer could still keep the promise" with scenarios {
  with_server(() => {
    desk = small_company()
    fixed = visit_body("ada", "mill", "02T09:00", "02T15:00")
    reply = desk.post("/visits", fixed.replace("routine", each("routine", "installation")))
    expect reply.status() == 409 and reply.text_at("error") == "would_expose"
    expect exposed_in(reply) == "press tx5 02T09:01 02T14:00"
    expect desk.post("/visits", visit_body("ada", "mill", "02T09:00", "02T15:00", 61)).status()
      == 409
    expect desk.get("/visits").int_at("visits.size") == 0

    booked = desk.post("/visits", visit_body("ada", "mill", "02T09:00", "02T15:00", 60))
    expect booked.status() == 201
    expect desk.get("/visits/{booked.text_at("id")}").body == booked.body
    expect desk.get("/visits?engineer=ada&status=booked").int_at("visits.size") == 1
    expect desk.get("/visits?engineer=bo").int_at("visits.size") == 0
    expect desk.post("/visits", fixed).text_at("error") == "busy"
    expect exposed_in(desk.get("/coverage")) == ""
  })
}

test "a visit that makes no sense is a bad request" with scenarios {
  with_server(() => {
    desk = small_company()
    body = visit_body("ada", "mill", "02T09:00", "02T15:00", 60)
    for (good, bad) in [
      ("ada", "nobody"),
      ("mill", "nowhere"),
      ("tx5", "uv9"),
      ("T15", "T09"),
      ("03-02T15", "04-02T15"),
      ("15:00:00", "15:00:30"),
      ("true", "false"),
    ] {
      expect desk.post("/visits", body.replace(good, bad)).status() == 400
    }
  })
}

test "two coordinators can't each take one of the last two engineers" with scenarios {
  with_server(() => {
    desk = small_company()
    add_engineer(desk, "bo", "ulm")
    bodies = ["ada", "bo"].map(engineer => visit_body(engineer, "mill", "02T09:00", "02T15:00"))
    statuses =
      simulate(only: [], () => tasks.map_index(2, i => desk.post("/visits", bodies[i]).status()))
    expect statuses.has(201) and statuses.has(409)
  })
}

fn book_day(desk: scenarios.TestClient, day: Int) -> scenarios.Reply {
  body = visit_body("ada", "mill", "0{day}T09:00", "0{day}T15:00", 30)
  desk.with_header("idempotency-key", "key-{day}").post("/visits", body)
}

test "whatever fails, an acknowledged visit is kept and a retry doesn't book it twice"
    with scenarios {
  set_time_limit(5m)
  with_server(() => {
    desk = small_company()
    replies = simulate(() => tasks.map_index(2, i => book_day(desk, 2 + i)))
    saved = desk.get("/visits")
    for reply in replies {
      if reply.end is :status(201) { expect saved.contains(reply.text_at("id")) }
    }

    expect tasks.map_index(2, i => book_day(desk, 2 + i)).all(reply => reply.status() == 201)
    expect desk.get("/visits").int_at("visits.size") == 2
  })
}

test "a postponed visit frees its engineer, and is rebooked once, under the same rule"
    with scenarios {
  with_server(() => {
    desk = small_company()
    add_engineer(desk, "bo", "ulm")
    id = desk.post("/visits", visit_body("ada", "mill", "02T09:00", "02T15:00")).text_at("id")
    expect desk.post("/visits/{id}/postpone", "").text_at("visit.status") == "postponed"
    expect desk.post("/visits", visit_body("bo", "mill", "02T09:00", "02T15:00")).status() == 201

    tuesday = `{"engineer":"ada","from":"2027-03-02T09:00:00Z","until":"2027-03-02T15:00:00Z"}`
    expect desk.post("/visits/{id}/rebook", tuesday).text_at("error") == "would_expose"
    expect desk.post("/visits/{id}/rebook", tuesday.replace("02T", "03T")).status() == 201
    expect desk.get("/visits/{id}").text_at("status") == "rebooked"
    expect desk.post("/visits/{id}/rebook", tuesday.replace("02T", "04T")).status() == 409
  })
}

test "a visit that has begun is stopped only if it can be abandoned" with scenarios {
  with_server(() => {
    desk = small_company()
    add_engineer(desk, "bo", "ulm")
    fixed = desk.post("/visits", visit_body("bo", "mill", "01T11:00", "01T17:00")).text_at("id")
    loose =
      desk.post("/visits", visit_body("ada", "mill", "01T11:00", "01T17:00", 30)).text_at("id")
    set_clock("01T12:00")
    expect desk.post("/visits/{fixed}/cancel", "").text_at("error") == "cannot_abandon"
    expect desk.post("/visits/{loose}/postpone", "").text_at("visit.status") == "abandoned"
    expect desk.post("/visits/{loose}/cancel", "").text_at("visit.status") == "canceled"

    // Ada still has to pack up, and isn't home yet.
    expect desk.get("/factories/press/reach").int_at("models.0.engineers.0.response_minutes") == 210
    set_clock("01T17:00")
    expect desk.post("/visits/{fixed}/cancel", "").text_at("error") == "already_over"
  })
}

test "a visit that can't be abandoned isn't stopped after its start, even if she's on leave"
    with scenarios {
  with_server(() => {
    desk = small_company()
    add_engineer(desk, "ben", "bonn")
    id = desk.post("/visits", visit_body("ada", "mill", "02T09:00", "05T17:00")).text_at("id")
    set_clock("02T07:00")
    add_engineer(desk, "ada", "ulm", leave: [("02T00:00", "04T00:00")])
    on_leave = json.object().put("visit", id).put("reason", "on_leave").finish()
    expect desk.get("/coverage").json_at("visits_at_risk") == "[{on_leave}]"

    set_clock("02T09:05")
    expect desk.get("/coverage").json_at("visits_at_risk") == "[{on_leave}]"
    for action in ["postpone", "cancel"] {
      expect desk.post("/visits/{id}/{action}", "").text_at("error") == "cannot_abandon"
    }
  })
}

test "a model that's being installed is protected only once the factory lists it" with scenarios {
  with_server(() => {
    desk = small_company()
    add_engineer(desk, "ben", "bonn")
    add_engineer(desk, "ada", "ulm", models: ["tx5", "tx6"])
    installation = visit_body("ada", "press", "02T09:00", "02T17:00")
      .replace("routine", "installation")
      .replace("tx5", "tx6")
    for body in [installation, visit_body("ada", "mill", "04T09:00", "04T17:00")] {
      expect desk.post("/visits", body).status() == 201
    }

    two_models = `{"place":"bonn","models":["tx5","tx6"],"response_minutes":240}`
    expect desk.put("/factories/press", two_models).status() == 204
    expect exposed_in(desk.get("/coverage")) == "press tx6 04T09:01 04T16:00"
  })
}

test "canceling says which factories were nearer to the visit than to the base" with scenarios {
  with_server(() => {
    desk = small_company()
    id = desk.post("/visits", visit_body("ada", "mill", "02T09:00", "02T15:00", 30)).text_at("id")
    add_factory(desk, "forge", "graz", 30)
    expect exposed_in(desk.post("/visits/{id}/cancel", "")) == "forge tx5 02T08:01 02T15:01"
  })
}

test "a visit that a callout would make her miss still needs time to travel from" with scenarios {
  with_server(() => {
    desk = small_company()
    missed = desk.post("/visits", visit_body("ada", "press", "02T12:00", "02T13:00", 0))
    set_clock("02T09:00")
    _ = breakdown(desk, "mill")

    // She'll be at the mill until 14:00, but would go to the press if that were a false alarm.
    at_the_mill = visit_body("ada", "mill", "02T15:59", "02T17:00", 0)
    expect desk.post("/visits", at_the_mill).text_at("error") == "busy"
    expect desk.post("/visits/{missed.text_at("id")}/postpone", "").status() == 200
    expect desk.post("/visits", at_the_mill).status() == 201
  })
}

test "no visit is fitted in ahead of a callout that waits for the morning" with scenarios {
  with_server(() => {
    desk = company_on_days()
    set_clock("01T10:00")
    long_repair = breakdown(desk, "mill", 600)
    _ = breakdown(desk, "press")
    set_clock("01T17:00")
    close_emergency(desk, long_repair)
    add_engineer(desk, "ada", "ulm", "08:00", "22:00")
    evening = visit_body("ada", "mill", "01T19:00", "01T20:00", 0)
    expect desk.post("/visits", evening).text_at("error") == "busy"
  })
}
