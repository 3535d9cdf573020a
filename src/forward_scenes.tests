// Scenes in which waiting callouts may get Ada sooner: a repair ends early, or her hours change.
import server/scenarios { Reply, TestClient, power_loss, start }
import ./scenes {
  add_engineer, add_factory, add_leg, at_risk, breakdown, close_emergency, company_on_days,
  estimate, expected, exposed_in, latest, march, put_on_days, set_clock, small_company, visit_body,
  with_server,
}

// Ada works from 08:00 to 17:00, and will be at the mill from 14:00 until 18:00 on the 2nd. The
// press waits for the morning.
fn mill_and_then_press() -> (TestClient, Reply, Reply) {
  desk = company_on_days()
  set_clock("02T13:00")
  (mill, press) = (breakdown(desk, "mill"), breakdown(desk, "press"))
  expect mill.text_at("arrives") == march("02T14:00")
  expect press.text_at("arrives") == march("03T10:00")
  (desk, mill, press)
}

test "a callout that was to wait for the morning gets her if she's freed on duty" with scenarios {
  with_server(() => {
    (desk, mill, press) = mill_and_then_press()
    (closed, arrives) =
      each(("02T15:00", "02T18:00"), ("02T16:59", "02T19:59"), ("02T17:30", "03T10:00"))
    set_clock(closed)
    close_emergency(desk, mill)

    power_loss()
    start([])
    expect expected(desk, press) == march(arrives) and at_risk(desk) == "press late"
    expect latest(desk, press).text_at("arrives") == march("03T10:00")
    expect latest(desk, mill).json_at("expected") == "null"
  })
}

test "a callout that a shorter estimate brings forward follows that repair" with scenarios {
  with_server(() => {
    (desk, mill, press) = mill_and_then_press()
    set_clock("02T14:00")
    estimate(desk, mill, 60)
    expect expected(desk, press) == march("02T18:00") and at_risk(desk) == "press late"

    set_clock("02T17:30")
    close_emergency(desk, mill)
    expect expected(desk, press) == march("02T20:30") and at_risk(desk) == "press late"
    expect latest(desk, press).text_at("arrives") == march("03T10:00")
  })
}

test "an estimate records what bringing a callout forward exposes" with scenarios {
  with_server(() => {
    (desk, mill, _) = mill_and_then_press()
    add_factory(desk, "mill", "graz", 60)
    set_clock("02T14:00")
    estimate(desk, mill, 60)
    expect exposed_in(latest(desk, mill), "revisions.0.exposed") == "mill tx5 02T15:00 02T17:00"
  })
}

test "a callout further back gets her sooner too" with scenarios {
  with_server(() => {
    desk = small_company()
    add_factory(desk, "forge", "ulm", 1440)
    put_on_days(desk)
    set_clock("02T08:00")
    (mill, forge) = (breakdown(desk, "mill", 420), breakdown(desk, "forge", 60))
    press = breakdown(desk, "press")
    expect press.text_at("arrives") == march("03T10:00")

    set_clock("02T10:00")
    close_emergency(desk, mill)
    expect expected(desk, forge) == march("02T11:00") and expected(desk, press) == march("02T14:00")
  })
}

test "bringing a callout forward doesn't delay one that was to come straight after it"
    with scenarios {
  with_server(() => {
    (desk, mill, press) = mill_and_then_press()
    add_factory(desk, "forge", "bonn", 10_080)
    estimate(desk, press, 600)
    forge = breakdown(desk, "forge")
    expect forge.text_at("arrives") == march("04T10:00")

    // The press's repair will now run into the forge's morning, with no drive between the two.
    estimate(desk, press, 1350)
    expect expected(desk, forge) == march("04T08:30")
    set_clock("02T16:00")
    close_emergency(desk, mill)
    expect expected(desk, press) == march("02T19:00") and expected(desk, forge) == march("03T17:30")
  })
}

test "she packs up a visit for a callout that's brought forward, as for a new one" with scenarios {
  with_server(() => {
    desk = small_company()
    visit = desk.post("/visits", visit_body("ada", "mill", "02T09:00", "02T16:00", 30))
    put_on_days(desk)
    set_clock("02T10:00")
    (mill, press) = (breakdown(desk, "mill", each(390, 600)), breakdown(desk, "press"))
    expect press.json_at("abandoned_visit") == "null"

    set_clock("02T11:00")
    close_emergency(desk, mill)
    expect expected(desk, press) == march("02T14:30")
    expect desk.get("/visits/{visit.text_at("id")}").text_at("status") == "abandoned"
  })
}

test "she still packs up after a repair that overran beside an abandoned visit" with scenarios {
  with_server(() => {
    desk = small_company()
    expect desk.post("/visits", visit_body("ada", "mill", "02T09:00", "02T16:00", 30)).status()
      == 201
    set_clock("02T10:00")
    (mill, press) = (breakdown(desk, "mill", 60), breakdown(desk, "press"))
    set_clock("02T13:00")
    close_emergency(desk, mill)
    expect expected(desk, press) == march("02T16:30")
  })
}

test "calling off her leave frees her for a callout that was waiting for it to end" with scenarios {
  with_server(() => {
    desk = small_company()
    add_engineer(desk, "ada", "ulm", leave: [("01T00:00", "06T00:00")])
    set_clock("01T10:00")
    mill = breakdown(desk, "mill")
    expect mill.text_at("arrives") == march("06T01:00") and at_risk(desk) == "mill late"

    set_clock("01T11:00")
    add_engineer(desk, "ada", "ulm")
    power_loss()
    start([])
    expect expected(desk, mill) == march("01T12:00") and at_risk(desk) == ""
    expect latest(desk, mill).text_at("arrives") == march("06T01:00")
    expect breakdown(desk, "press").text_at("arrives") == march("01T19:00")
  })
}

test "longer hours bring the morning's callout forward, from a new base too" with scenarios {
  with_server(() => {
    desk = company_on_days()
    set_clock("01T20:00")
    mill = breakdown(desk, "mill")
    set_clock("01T21:00")
    (base, arrives) = each(("ulm", "01T22:00"), ("bonn", "02T00:00"))
    add_engineer(desk, "ada", base)
    expect expected(desk, mill) == march(arrives)
  })
}

test "longer hours answer a second breakdown from then, and not from its report" with scenarios {
  with_server(() => {
    (desk, mill, press) = mill_and_then_press()
    close_emergency(desk, press)
    estimate(desk, mill, 1440)
    set_clock("02T19:00")
    second = breakdown(desk, "mill")
    set_clock("02T21:00")
    add_engineer(desk, "ada", "ulm")
    set_clock("02T23:00")
    expect expected(desk, second) == march("02T21:00")
  })
}

test "longer hours have her pack up a visit sooner" with scenarios {
  with_server(() => {
    desk = small_company()
    expect desk.post("/visits", visit_body("ada", "mill", "02T09:00", "04T16:00", 30)).status()
      == 201
    put_on_days(desk)
    set_clock("02T20:00")
    press = breakdown(desk, "press")
    set_clock("02T21:00")
    add_engineer(desk, "ada", "ulm")
    expect expected(desk, press) == march("03T00:30")
  })
}

test "longer hours don't put her on the road to a visit that she has passed over" with scenarios {
  with_server(() => {
    desk = small_company()
    for (factory, place) in [("press", "ulm"), ("mill", "graz"), ("forge", "kiel")] {
      add_factory(desk, factory, place, 10_080)
    }

    add_leg(desk, "ulm", "kiel", 960)
    put_on_days(desk)
    expect desk.post("/visits", visit_body("ada", "forge", "02T16:00", "02T17:00")).status() == 201
    set_clock("01T10:00")
    (press, mill) = (breakdown(desk, "press", 1100), breakdown(desk, "mill"))
    set_clock("01T17:00")
    close_emergency(desk, press)

    // She'd have had to leave for kiel at midnight.
    set_clock("02T03:00")
    add_engineer(desk, "ada", "ulm")
    expect expected(desk, mill) == march("02T04:00")
  })
}

test "callouts that shorter leave brought forward keep those times if it's put back"
    with scenarios {
  with_server(() => {
    desk = small_company()
    put_on_days(desk, leave: [("01T00:00", "06T00:00")])
    set_clock("01T10:00")
    (mill, press) = (breakdown(desk, "mill"), breakdown(desk, "press"))
    expect expected(desk, mill) == march("06T09:00") and expected(desk, press) == march("06T16:00")

    set_clock("01T11:00")
    for (back, reason) in [("03T00:00", "late"), ("06T00:00", "on_leave")] {
      put_on_days(desk, leave: [("01T00:00", back)])
      expect expected(desk, mill) == march("03T09:00")
      expect expected(desk, press) == march("03T16:00")
      expect at_risk(desk) == "mill {reason}, press {reason}"
    }
  })
}

test "a new time zone brings the morning's callout forward" with scenarios {
  with_server(() => {
    desk = company_on_days()
    set_clock("01T20:00")
    mill = breakdown(desk, "mill")
    set_clock("01T21:00")
    put_on_days(desk, zone: "Europe/Berlin")
    expect expected(desk, mill) == march("02T08:00") and at_risk(desk) == ""
    expect latest(desk, mill).text_at("arrives") == march("02T09:00")
  })
}
