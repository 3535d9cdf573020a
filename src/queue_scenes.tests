// Scenes in which Ada has more to do than one callout.
import server/scenarios { TestClient }
import ./scenes {
  add_engineer, add_factory, add_leg, as_recorded, begin_visit, breakdown, call_ada,
  close_emergency, company_on_days, estimate, exposed_in, latest, log_in, march, put_on_days,
  response_at, set_clock, small_company, visit_body, with_server,
}

test "a new callout joins the end of a queue that has moved up" with scenarios {
  with_server(() => {
    desk = small_company()
    add_factory(desk, "forge", "ulm", 1440)
    set_clock("01T10:00")
    mill = breakdown(desk, "mill")
    expect breakdown(desk, "press", 30).text_at("arrives") == march("01T18:00")

    // She'll now be at the press from 14:00 until 14:30.
    set_clock("01T11:00")
    close_emergency(desk, mill)
    expect breakdown(desk, "forge").text_at("arrives") == march("01T16:30")
    expect response_at(desk, "forge") == 330
  })
}

test "a repair that ends early doesn't free her from the visit beside it" with scenarios {
  with_server(() => {
    desk = small_company()
    _ = begin_visit(desk, "press", "02T17:00")
    press = breakdown(desk, "press", 540)
    expect breakdown(desk, "mill").text_at("arrives") == march("02T22:00")

    set_clock("02T11:00")
    close_emergency(desk, press)
    expect response_at(desk, "mill") == 360 + 180
  })
}

test "she packs up after a repair beside the visit that she abandons" with scenarios {
  with_server(() => {
    desk = small_company()
    _ = begin_visit(desk, "press", "02T17:00", 30)
    press = breakdown(desk, "press", 120)
    expect breakdown(desk, "mill").text_at("arrives") == march("02T15:30")
    expect response_at(desk, "mill") == 120 + 30 + 180

    set_clock("02T11:00")
    close_emergency(desk, press)
    expect response_at(desk, "mill") == 30 + 180
  })
}

test "a repair that leaves no time to get home holds up the morning's callout" with scenarios {
  with_server(() => {
    desk = company_on_days()
    set_clock("01T10:00")
    press = breakdown(desk, "press", 360)
    expect breakdown(desk, "mill").text_at("arrives") == march("02T09:00")

    // She'll now be at the press until 07:30, three hours from the mill.
    estimate(desk, press, 1170)
    set_clock("02T07:00")
    expect response_at(desk, "mill") == 30 + 180
  })
}

//     bonn (press, ada) --- 60 --- graz (mill)
fn company_in_bonn() -> TestClient {
  desk = log_in()
  add_factory(desk, "press", "bonn", 240)
  add_factory(desk, "mill", "graz", 1440)
  add_engineer(desk, "ada", "bonn")
  add_leg(desk, "bonn", "graz", 60)
  desk
}

test "a factory is covered until she leaves it, and its breakdown is repaired first"
    with scenarios {
  with_server(() => {
    desk = company_in_bonn()
    _ = begin_visit(desk, "press", "02T17:00")
    mill = breakdown(desk, "mill")
    expect mill.text_at("arrives") == march("02T18:00")
    expect exposed_in(mill) == "press tx5 02T17:00 02T19:00"

    (repair, exposed, to_mill) = each((30, "", 480), (540, "press tx5 02T19:00 02T21:00", 600))
    press = breakdown(desk, "press", repair)
    expect press.text_at("arrives") == march("02T10:00") and press.json_at("in_time") == "true"
    expect exposed_in(press) == exposed
    expect response_at(desk, "mill") == to_mill
    expect as_recorded(latest(desk, mill)) == as_recorded(mill)

    set_clock("02T10:15")
    close_emergency(desk, press)
    expect response_at(desk, "mill") == 465
  })
}

test "a factory is covered while she's there for a repair" with scenarios {
  with_server(() => {
    desk = company_in_bonn()
    set_clock("02T10:00")
    _ = breakdown(desk, "press")
    set_clock("02T10:01")
    mill = breakdown(desk, "mill")
    expect mill.text_at("arrives") == march("02T15:00")
    expect exposed_in(mill) == "press tx5 02T14:00 02T16:00"
  })
}

test "a factory isn't covered once she has begun to pack up" with scenarios {
  with_server(() => {
    desk = company_in_bonn()
    _ = begin_visit(desk, "press", "02T17:00", 30)
    mill = breakdown(desk, "mill")
    expect mill.text_at("arrives") == march("02T11:30")
    expect exposed_in(mill) == "press tx5 02T10:00 02T12:30"
    expect breakdown(desk, "press").text_at("arrives") == march("02T16:30")
  })
}

test "a factory that's waiting for her is covered from when she gets there" with scenarios {
  with_server(() => {
    desk = small_company()
    add_factory(desk, "forge", "ulm", 1440)
    set_clock("02T10:00")
    _ = breakdown(desk, "forge", 60)
    _ = breakdown(desk, "mill", 60)
    expect breakdown(desk, "press").text_at("arrives") == march("02T16:00")
    expect breakdown(desk, "mill", 30).text_at("arrives") == march("02T12:00")
    expect response_at(desk, "press") == 390
  })
}

test "a factory is covered during a visit that she goes on to after a repair there" with scenarios {
  with_server(() => {
    desk = company_in_bonn()
    expect desk.post("/visits", visit_body("ada", "press", "02T12:00", "02T17:00")).status() == 201
    set_clock("02T10:00")
    _ = breakdown(desk, "press")
    mill = breakdown(desk, "mill")
    expect mill.text_at("arrives") == march("02T18:00")
    expect exposed_in(mill) == "press tx5 02T17:00 02T19:00"
  })
}

test "once she's off duty, she stays for another repair only if she's named" with scenarios {
  with_server(() => {
    desk = company_in_bonn()
    put_on_days(desk, "bonn")
    set_clock("02T16:00")
    _ = breakdown(desk, "press")
    expect breakdown(desk, "mill").text_at("arrives") == march("03T09:00")
    expect response_at(desk, "press") == 0

    set_clock("02T17:00")
    expect response_at(desk, "press") == 21 * 60
    named = call_ada(desk, "press")
    expect named.text_at("arrives") == march("02T17:00")
    expect response_at(desk, "mill") == 16 * 60
  })
}

// Ada works from 08:00 to 17:00, and has a visit at the mill from 08:00 to 12:00 on the 2nd.
// There's no travel time from there to the press.
//
//     bonn (press) --- 120 --- ulm (ada) --- 60 --- graz (mill)
fn company_with_a_missing_leg() -> (TestClient, Text) {
  desk = log_in()
  add_factory(desk, "press", "bonn", 1440)
  add_factory(desk, "mill", "graz", 60)
  put_on_days(desk)
  add_leg(desk, "ulm", "bonn", 120)
  add_leg(desk, "ulm", "graz", 60)
  (desk, desk.post("/visits", visit_body("ada", "mill", "02T08:00", "02T12:00")).text_at("id"))
}

test "a callout that waits for a later visit leaves her at work on it" with scenarios {
  with_server(() => {
    (desk, visit) = company_with_a_missing_leg()
    set_clock("02T03:00")
    press = breakdown(desk, "press", 60)
    expect press.text_at("arrives") == march("02T15:00")
    expect exposed_in(press) == "mill tx5 02T12:00 02T17:00"
    expect desk.get("/coverage").int_at("visits_at_risk.size") == 0
    expect desk.get("/emergencies/{press.text_at("id")}/suggestions").int_at("suggestions.size")
      == 0

    set_clock("02T09:00")
    expect desk.post("/visits/{visit}/postpone", "").text_at("error") == "cannot_abandon"
    expect breakdown(desk, "mill", 30).text_at("arrives") == march("02T09:00")
    expect response_at(desk, "press") == 6 * 60
  })
}

test "a repair that ends early doesn't make her late for a callout further down the queue"
    with scenarios {
  with_server(() => {
    desk = small_company()
    add_factory(desk, "forge", "bonn", 240)
    put_on_days(desk)
    set_clock("01T14:00")
    long_repair = breakdown(desk, "press", 900)
    set_clock("01T22:00")
    expect breakdown(desk, "press", 30).text_at("arrives") == march("02T10:00")

    // The first repair has overrun into her shift, so she'll go straight on to the second.
    set_clock("02T07:45")
    expect breakdown(desk, "forge").text_at("arrives") == march("02T09:15")
    set_clock("02T07:50")
    close_emergency(desk, long_repair)
    expect response_at(desk, "forge") == 30
  })
}

test "a repair that ended early has still done so when a distant date is asked about"
    with scenarios {
  with_server(() => {
    desk = small_company()
    set_clock("01T10:00")
    false_alarm = breakdown(desk, "press", 9000)
    _ = breakdown(desk, "mill", 8000)
    set_clock("01T13:00")
    close_emergency(desk, false_alarm)
    _ = breakdown(desk, "press", 8000)

    // She'll be home on the 13th.
    offers = desk.get("/offers?factory=press&model=tx5&minutes=60&days=17&limit=17")
    expect offers.contains(march("17T08:00"))
    expect desk.post("/visits", visit_body("ada", "press", "17T08:00", "17T09:00")).status() == 201
    expect exposed_in(desk.get("/coverage?from={march("17T00:00")}")) == ""
  })
}

test "a callout from during one visit doesn't take her from the next, once that has begun"
    with scenarios {
  with_server(() => {
    desk = small_company()
    add_factory(desk, "forge", "ulm", 1440)
    for (from, until) in [("02T09:00", "02T12:00"), ("02T12:00", "02T17:00")] {
      expect desk.post("/visits", visit_body("ada", "press", from, until)).status() == 201
    }

    add_engineer(desk, "ada", "ulm", "13:00", "00:00")
    set_clock("02T10:00")
    mill = breakdown(desk, "mill", 30)
    expect mill.text_at("arrives") == march("02T20:00")

    // This repair will outlast the second visit, so the mill comes to follow it.
    set_clock("02T13:00")
    press = breakdown(desk, "press", 300)
    _ = breakdown(desk, "forge")
    set_clock("02T14:00")
    close_emergency(desk, press)
    expect latest(desk, mill).text_at("expected") == march("02T20:00")
  })
}
