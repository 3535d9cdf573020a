import tasks
import server/scenarios { power_loss, start }
import ../scenes {
  add_engineer, add_factory, at_risk, breakdown, exposed_in, march, set_clock, small_company,
  visit_body, with_server,
}

test "an emergency is recorded with what it exposes, and outlasts a power failure" with scenarios {
  with_server(() => {
    desk = small_company()
    set_clock("01T10:00")
    reply = breakdown(desk, "mill")
    expect reply.status() == 201 and reply.text_at("arrives") == "2027-03-01T11:00:00Z"
    expect exposed_in(reply) == "press tx5 01T10:00 01T14:00"
    expect exposed_in(desk.get("/coverage")) == exposed_in(reply)
    expect reply.json_at("exposed_is_partial") == "false"

    power_loss()
    start([])
    expect desk.get("/emergencies/{reply.text_at("id")}").body == reply.body
  })
}

test "the engineer abandons a visit, and arrives as the booking counted on" with scenarios {
  with_server(() => {
    desk = small_company()
    visit =
      desk.post("/visits", visit_body("ada", "mill", "01T11:00", "01T17:00", 60)).text_at("id")
    set_clock("01T12:00")
    reply = breakdown(desk, "press")
    expect reply.text_at("arrives") == "2027-03-01T16:00:00Z" and reply.json_at("in_time") == "true"
    expect reply.text_at("abandoned_visit") == visit
    expect desk.get("/visits/{visit}").text_at("status") == "abandoned"
  })
}

test "an emergency that nobody can answer is recorded, and answered later" with scenarios {
  with_server(() => {
    desk = small_company()
    reply = breakdown(desk, "forge")
    expect reply.status() == 201 and reply.text_at("unanswered") == "unknown_factory"

    again = "/emergencies/{reply.text_at("id")}/dispatch"
    add_factory(desk, "forge", "oslo", 30)
    expect desk.post(again, `{}`).text_at("unanswered") == "nobody_can_go"
    expect desk.post(again, `{"engineer":"bo"}`).text_at("unanswered") == "unknown_engineer"
    add_factory(desk, "forge", "graz", 30)
    late = desk.post(again, `{}`)
    expect late.text_at("engineer") == "ada" and late.json_at("in_time") == "false"
    expect desk.post(again, `{}`).text_at("error") == "already_sent"
  })
}

test "an emergency that nobody was sent to is open, but is at risk only once someone is"
    with scenarios {
  with_server(() => {
    desk = small_company()
    set_clock("01T10:00")
    reply = breakdown(desk, "press", engineer: "Ada")
    expect reply.status() == 201 and reply.text_at("unanswered") == "unknown_engineer"

    set_clock("02T10:00")
    id = reply.text_at("id")
    expect at_risk(desk) == ""
    expect desk.get("/emergencies?open=true").text_at("emergencies.0.id") == id

    sent = desk.post("/emergencies/{id}/dispatch", `{}`)
    expect sent.text_at("arrives") == march("02T12:00")
    expect sent.text_at("promised_by") == march("01T14:00") and at_risk(desk) == "press late"
  })
}

test "an engineer is held until the emergency is closed" with scenarios {
  with_server(() => {
    desk = small_company()
    set_clock("01T10:00")
    path = "/emergencies/{breakdown(desk, "mill").text_at("id")}"
    revised = desk.post("{path}/estimate", `{"repair_minutes":300}`)
    expect exposed_in(revised) == "press tx5 01T10:00 01T14:00"
    expect exposed_in(revised, "revisions.0.exposed") == "press tx5 01T10:00 01T15:00"

    set_clock("02T10:00")
    wait = "models.0.engineers.0.response_minutes"
    expect desk.get("/factories/press/reach").int_at(wait) == 60 + 180
    expect desk.get("/emergencies?open=true").int_at("emergencies.size") == 1
    expect desk.post("{path}/close", "").status() == 200
    expect desk.get("/factories/press/reach").int_at(wait) == 180
    expect desk.get("/emergencies?open=true").int_at("emergencies.size") == 0
    expect desk.post("{path}/close", "").status() == 409
  })
}

test "a false alarm that's closed at once leaves the engineer where they were" with scenarios {
  with_server(() => {
    desk = small_company()
    set_clock("01T10:00")
    expect desk.post("/emergencies/{breakdown(desk, "mill").text_at("id")}/close", "").status()
      == 200
    expect desk.get("/factories/press/reach").int_at("models.0.engineers.0.response_minutes") == 120
  })
}

test "of two breakdowns at once, the one that takes the last engineer has the exposure"
    with scenarios {
  with_server(() => {
    desk = small_company()
    add_engineer(desk, "bo", "ulm")
    add_factory(desk, "forge", "graz", 1440)
    replies =
      simulate(only: [], () => tasks.map_index(2, i => breakdown(desk, ["mill", "forge"][i])))
    expect replies[0].text_at("engineer") != replies[1].text_at("engineer")
    expect replies.count(reply => exposed_in(reply).starts_with("press")) == 1
  })
}

test "a model that the factory's contract doesn't list is promised nothing" with scenarios {
  with_server(() => {
    desk = small_company()
    set_clock("01T10:00")
    reply = desk.post("/emergencies", `{"factory":"press","model":"uv9","engineer":"ada"}`)
    expect reply.text_at("engineer") == "ada" and reply.json_at("promised_by") == "null"
    expect breakdown(desk, "press").text_at("promised_by") == "2027-03-01T14:00:00Z"
  })
}
