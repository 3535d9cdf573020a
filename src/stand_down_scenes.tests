// Scenes in which an emergency is closed before Ada gets there.
import server/scenarios { TestClient }
import ./scenes {
  add_engineer, add_factory, add_leg, begin_visit, breakdown, close_emergency, log_in, march,
  put_on_days, set_clock, small_company, visit_body, with_server,
}

test "she's free from the minute when an emergency is closed on her way to it" with scenarios {
  with_server(() => {
    desk = small_company()
    set_clock("02T10:00")
    press = breakdown(desk, "press")
    set_clock("02T10:01")
    close_emergency(desk, press)
    expect breakdown(desk, "mill").text_at("arrives") == march("02T13:01")
  })
}

test "she never sets off if it's closed while she's packing up" with scenarios {
  with_server(() => {
    desk = small_company()
    visit = begin_visit(desk, "mill", "02T15:00", 30)
    press = breakdown(desk, "press")
    set_clock("02T10:01")
    close_emergency(desk, press)
    expect breakdown(desk, "mill").text_at("arrives") == march("02T10:01")
    expect desk.get("/visits/{visit}").text_at("status") == "abandoned"
  })
}

test "if she was sent from a road, she finishes the trip first" with scenarios {
  with_server(() => {
    desk = small_company()
    set_clock("02T10:00")
    press = breakdown(desk, "press")
    set_clock("02T10:01")
    close_emergency(desk, press)
    mill = breakdown(desk, "mill")
    set_clock("02T10:02")
    close_emergency(desk, mill)
    expect breakdown(desk, "press").text_at("arrives") == march("02T16:01")
  })
}

test "closing a callout doesn't put her on the road to a visit that she passed over for it"
    with scenarios {
  with_server(() => {
    desk = log_in()
    for place in ["ulm", "graz", "kiel"] { add_factory(desk, place, place, 10_080) }
    put_on_days(desk)
    add_leg(desk, "ulm", "graz", 60)
    add_leg(desk, "ulm", "kiel", 960)
    expect desk.post("/visits", visit_body("ada", "kiel", "02T16:00", "02T17:00")).status() == 201
    set_clock("01T10:00")
    long_repair = breakdown(desk, "ulm", 1100)
    graz = breakdown(desk, "graz")
    expect graz.text_at("arrives") == march("02T09:00")
    set_clock("01T17:00")
    close_emergency(desk, long_repair)

    // She'd have had to leave for kiel at midnight.
    (closed, at_risk) = each(("02T00:00", 0), ("02T00:01", 1))
    set_clock(closed)
    close_emergency(desk, graz)
    expect desk.get("/coverage").int_at("visits_at_risk.size") == at_risk
  })
}

// Ada works from 08:00 to 17:00, and has a visit at the press from 08:00 on the 2nd, so she leaves
// her base at 06:00.
fn company_with_an_early_visit() -> (TestClient, Text) {
  desk = small_company()
  visit = desk.post("/visits", visit_body("ada", "press", "02T08:00", "02T10:00", 0)).text_at("id")
  put_on_days(desk)
  (desk, visit)
}

test "closing a callout doesn't put her back at her base once she has had to leave for it"
    with scenarios {
  with_server(() => {
    (desk, visit) = company_with_an_early_visit()
    set_clock(each("02T03:00", "02T07:00"))
    press = breakdown(desk, "press")
    expect press.text_at("arrives") == march("02T08:00")
    expect desk.get("/emergencies/{press.text_at("id")}/suggestions").contains(visit)
    expect desk.post("/visits/{visit}/postpone", "").status() == 200

    // She's ten minutes from the press, and so over three hours from the mill by way of it.
    set_clock("02T07:50")
    close_emergency(desk, press)
    expect breakdown(desk, "mill").text_at("arrives") == march("02T11:00")
  })
}

test "she stays at her base if it's closed before she has to leave" with scenarios {
  with_server(() => {
    (desk, visit) = company_with_an_early_visit()
    set_clock("02T03:00")
    press = breakdown(desk, "press")
    expect desk.post("/visits/{visit}/postpone", "").status() == 200
    set_clock("02T06:00")
    close_emergency(desk, press)
    expect breakdown(desk, "mill").text_at("arrives") == march("02T09:00")
  })
}

test "closing a callout doesn't undo her drive to a visit that was stopped on the way"
    with scenarios {
  with_server(() => {
    (desk, visit) = company_with_an_early_visit()
    set_clock("02T07:00")
    expect desk.post("/visits/{visit}/postpone", "").status() == 200
    mill = breakdown(desk, "mill")
    expect mill.text_at("arrives") == march("02T11:00")
    close_emergency(desk, mill)
    expect breakdown(desk, "mill").text_at("arrives") == march("02T11:00")
  })
}

test "she has had to leave for where a trip begins, however long the rest of it is" with scenarios {
  with_server(() => {
    (desk, visit) = company_with_an_early_visit()
    set_clock("02T03:00")
    mill = breakdown(desk, "mill")
    expect mill.text_at("arrives") == march("02T11:00")
    expect desk.post("/visits/{visit}/postpone", "").status() == 200

    // The trip to the mill begins at the press, and she's ten minutes from there.
    set_clock("02T07:50")
    close_emergency(desk, mill)
    expect breakdown(desk, "mill").text_at("arrives") == march("02T11:00")
  })
}

test "she finishes the drive to a stopped visit while a callout waits for her shift"
    with scenarios {
  with_server(() => {
    (desk, visit) = company_with_an_early_visit()
    add_engineer(desk, "ada", "ulm", "09:00", "17:00")
    set_clock("02T07:00")
    expect desk.post("/visits/{visit}/postpone", "").status() == 200
    mill = breakdown(desk, "mill")
    set_clock("02T07:30")
    close_emergency(desk, mill)
    expect breakdown(desk, "mill").text_at("arrives") == march("02T11:00")
  })
}
