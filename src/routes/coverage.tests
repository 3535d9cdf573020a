import server/scenarios
import ../scenes {
  add_engineer, add_factory, add_leg, breakdown, exposed_in, log_in, march, set_clock,
  small_company, visit_body, with_server,
}

test "a factory is exposed unless a trained engineer is near enough" with scenarios {
  with_server(() => {
    desk = log_in()
    tuesday = "from=2027-03-02T00:00:00Z&until=2027-03-03T00:00:00Z"
    add_factory(desk, "press", "bonn", 240)
    add_engineer(desk, "ada", "ulm")
    expect exposed_in(desk.get("/coverage?{tuesday}")) == "press tx5 02T00:00 03T00:00"
    add_leg(desk, "ulm", "bonn", 241)
    expect exposed_in(desk.get("/coverage?{tuesday}")) == "press tx5 02T00:00 03T00:00"
    add_leg(desk, "ulm", "bonn", 240)
    expect exposed_in(desk.get("/coverage?{tuesday}")) == ""

    two_models = `{"place":"bonn","models":["tx5","uv9"],"response_minutes":240}`
    expect desk.put("/factories/press", two_models).status() == 204
    expect exposed_in(desk.get("/coverage?{tuesday}")) == "press uv9 02T00:00 03T00:00"
    expect desk.get("/coverage?until=2027-02-01T00:00:00Z").status() == 400
  })
}

test "waiting for duty counts, so a weekend off breaks a promise of a day" with scenarios {
  with_server(() => {
    desk = log_in()
    add_factory(desk, "press", "bonn", 1440)
    add_leg(desk, "ulm", "bonn", 60)
    weekdays = """
      \{"base":"ulm","models":["tx5"],"zone":"UTC","leave":[],
      "duty":[\{"days":["mon","tue","wed","thu","fri"],"from":"08:00","until":"17:00"}]}
      """
    expect desk.put("/engineers/ada", weekdays).status() == 204
    expect exposed_in(desk.get("/coverage")) == "press tx5 05T17:00 07T09:00"

    reach = desk.get("/factories/press/reach?from=2027-03-01T20:00:00Z")
    expect reach.int_at("models.0.engineers.0.response_minutes") == 13 * 60
    expect reach.text_at("models.0.engineers.0.in_reach.0.until") == "2027-03-05T17:00:00Z"
  })
}

test "a visit is flagged if a callout or sick leave comes in its way" with scenarios {
  with_server(() => {
    desk = small_company()
    id = desk.post("/visits", visit_body("ada", "mill", "01T12:00", "01T18:00", 30)).text_at("id")
    expect desk.get("/coverage").int_at("visits_at_risk.size") == 0

    reason = each("busy", "on_leave")
    if reason == "busy" {
      _ = breakdown(desk, "press")
    } else {
      sick = """
        \{"base":"ulm","models":["tx5"],"zone":"UTC","duty":[],
        "leave":[\{"from":"2027-03-01T00:00:00Z","until":"2027-03-03T00:00:00Z"}]}
        """
      expect desk.put("/engineers/ada", sick).status() == 204
    }

    flagged = json.object().put("visit", id).put("reason", reason).finish()
    expect desk.get("/coverage").json_at("visits_at_risk") == "[{flagged}]"
  })
}

test "a long visit is off duty in every period, or in none" with scenarios {
  with_server(() => {
    desk = small_company()
    add_engineer(desk, "ben", "bonn")
    id = desk.post("/visits", visit_body("ada", "mill", "02T09:00", "27T17:00")).text_at("id")
    off_duty = json.object().put("visit", id).put("reason", "off_duty").finish()
    (starts, ends, listed) =
      each(("00:00", "00:00", ""), ("08:00", "17:00", ""), ("08:00", "16:00", off_duty))
    add_engineer(desk, "ada", "ulm", starts, ends)

    expect desk.get("/coverage").json_at("visits_at_risk") == "[{listed}]"
    for (from, until) in [("01", "08"), ("20", "27"), ("10", "17"), ("01", "28")] {
      period = "from={march("{from}T10:00")}&until={march("{until}T10:00")}"
      expect desk.get("/coverage?{period}").json_at("visits_at_risk") == "[{listed}]"
    }

    set_clock("25T09:00")
    expect log_in().get("/coverage").json_at("visits_at_risk") == "[{listed}]"
  })
}
