import random
import server/scenarios { TestClient }
import ../scenes {
  add_engineer, add_factory, add_leg, breakdown, exposed_in, log_in, march, set_clock,
  small_company, visit_body, when, with_server,
}

test "a factory is exposed unless a trained engineer is near enough" with scenarios {
  with_server(() => {
    desk = log_in()
    tuesday = "from=2027-03-02T00:00:00Z&until=2027-03-03T00:00:00Z"
    add_factory(desk, "press", "bonn", 240)
    add_engineer(desk, "ada", "ulm")
    expect exposed_in(desk.get("/coverage?{tuesday}")) == "press tx5 02T00:00 03T00:00"
    add_leg(desk, "ulm", "bonn", 241)
    expect exposed_in(desk.get("/coverage?{tuesday}")) == "press tx5 02T00:00 03T00:00"
    add_leg(desk, "ulm", "bonn", 240)
    expect exposed_in(desk.get("/coverage?{tuesday}")) == ""

    two_models = `{"place":"bonn","models":["tx5","uv9"],"response_minutes":240}`
    expect desk.put("/factories/press", two_models).status() == 204
    expect exposed_in(desk.get("/coverage?{tuesday}")) == "press uv9 02T00:00 03T00:00"
    expect desk.get("/coverage?until=2027-02-01T00:00:00Z").status() == 400
  })
}

test "waiting for duty counts, so a weekend off breaks a promise of a day" with scenarios {
  with_server(() => {
    desk = log_in()
    add_factory(desk, "press", "bonn", 1440)
    add_leg(desk, "ulm", "bonn", 60)
    weekdays = """
      \{"base":"ulm","models":["tx5"],"zone":"UTC","leave":[],
      "duty":[\{"days":["mon","tue","wed","thu","fri"],"from":"08:00","until":"17:00"}]}
      """
    expect desk.put("/engineers/ada", weekdays).status() == 204
    expect exposed_in(desk.get("/coverage")) == "press tx5 05T17:00 07T09:00"

    reach = desk.get("/factories/press/reach?from=2027-03-01T20:00:00Z")
    expect reach.int_at("models.0.engineers.0.response_minutes") == 13 * 60
    expect reach.text_at("models.0.engineers.0.in_reach.0.until") == "2027-03-05T17:00:00Z"
  })
}

test "a visit is flagged if a callout or sick leave comes in its way" with scenarios {
  with_server(() => {
    desk = small_company()
    id = desk.post("/visits", visit_body("ada", "mill", "01T12:00", "01T18:00", 30)).text_at("id")
    expect desk.get("/coverage").int_at("visits_at_risk.size") == 0

    reason = each("busy", "on_leave")
    if reason == "busy" {
      _ = breakdown(desk, "press")
    } else {
      sick = """
        \{"base":"ulm","models":["tx5"],"zone":"UTC","duty":[],
        "leave":[\{"from":"2027-03-01T00:00:00Z","until":"2027-03-03T00:00:00Z"}]}
        """
      expect desk.put("/engineers/ada", sick).status() == 204
    }

    flagged = json.object().put("visit", id).put("reason", reason).finish()
    expect desk.get("/coverage").json_at("visits_at_risk") == "[{flagged}]"
  })
}

test "a long visit is off duty in every period, or in none" with scenarios {
  with_server(() => {
    desk = small_company()
    add_engineer(desk, "ben", "bonn")
    id = desk.post("/visits", visit_body("ada", "mill", "02T09:00", "27T17:00")).text_at("id")
    off_duty = json.object().put("visit", id).put("reason", "off_duty").finish()
    (starts, ends, listed) =
      each(("00:00", "00:00", ""), ("08:00", "17:00", ""), ("08:00", "16:00", off_duty))
    add_engineer(desk, "ada", "ulm", starts, ends)

    expect desk.get("/coverage").json_at("visits_at_risk") == "[{listed}]"
    for (from, until) in [("01", "08"), ("20", "27"), ("10", "17"), ("01", "28")] {
      period = "from={march("{from}T10:00")}&until={march("{until}T10:00")}"
      expect desk.get("/coverage?{period}").json_at("visits_at_risk") == "[{listed}]"
    }

    set_clock("25T09:00")
    expect log_in().get("/coverage").json_at("visits_at_risk") == "[{listed}]"
  })
}

test "a long visit that she'll be late for is busy even in its last days" with scenarios {
  with_server(() => {
    desk = small_company()
    add_engineer(desk, "ben", "bonn")
    expect desk.post("/visits", visit_body("ada", "press", "02T04:00", "02T06:00")).status() == 201
    expect desk.post("/visits", visit_body("ada", "mill", "02T09:00", "27T17:00")).status() == 201
    for place in ["ulm", "bonn"] { add_leg(desk, place, "graz", 600) }
    coverage = desk.get("/coverage?from={march(each("01T10:00", "26T10:00"))}")
    expect coverage.text_at("visits_at_risk.0.reason") == "busy"
  })
}

// The times are minutes since the start of the 2nd.
fn reasons_in(desk: TestClient, period: Span) -> Map<Text, Text> {
  reply = desk.get("/coverage?from={march(when(period.from))}&until={march(when(period.until))}")
  Map.of_pairs(List.filled_by(reply.int_at("visits_at_risk.size"), i => {
    (reply.text_at("visits_at_risk.{i}.visit"), reply.text_at("visits_at_risk.{i}.reason"))
  }))
}

test "a visit has the same reason to be at risk, or none, in every period that overlaps it" (
  seed: u32,
) with scenarios {
  set_time_limit(5m)
  with_server(() => {
    desk = small_company()
    add_engineer(desk, "ben", "bonn")
    month = Span { from: 0, until: 29 * minutes_per_day }
    var rng = random.new(seed), visits = Map<Text, Span>(), from = 0
    while from < month.until {
      minutes = 1 + rng.below([600, 600, month.until][rng.below(3)])
      until = min(from + minutes, month.until)
      body = visit_body("ada", ["press", "mill"][rng.below(2)], when(from), when(until))
      visits[desk.post("/visits", body).text_at("id")] = Span { from, until }
      from = until + 180 + rng.below(300)
    }

    away = rng.below(month.until)
    leave: List<(Text, Text)> = if rng.below(3) == 0 { [(when(away), when(away + 60))] } else { [] }
    add_engineer(desk, "ada", "ulm", ["00:00", "06:00"][rng.below(2)], "00:00", leave)
    for place in ["ulm", "bonn"] { add_leg(desk, place, "graz", rng.below(900)) }
    if rng.below(2) == 0 { _ = breakdown(desk, "mill", 1 + rng.below(10_080)) }

    whole = reasons_in(desk, month)
    for start in 0..month.until by 2 * minutes_per_day {
      period = Span { from: start, until: start + 1 + rng.below(minutes_per_day) }
      part = reasons_in(desk, period)
      for id, span in visits {
        expect part.get(id) == if span.overlaps(period) { whole.get(id) } else { none }
      }
    }
  })
}
