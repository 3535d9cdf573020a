// Scenes in which callouts keep Ada from a visit, or from a part of one.
import json
import server/scenarios { TestClient }
import ./scenes {
  add_engineer, add_factory, add_leg, breakdown, close_emergency, exposed_in, log_in, response_at,
  set_clock, small_company, visit_body, with_server,
}

// Ada has a visit at the mill from 13:00 until 15:00 on the 2nd. Returns its id.
fn company_with_an_afternoon_visit() -> (TestClient, Text) {
  desk = small_company()
  (desk, desk.post("/visits", visit_body("ada", "mill", "02T13:00", "02T15:00", 0)).text_at("id"))
}

fn repair(desk: TestClient, factory: Str, from: Str, until: Str) {
  set_clock(from)
  reported = breakdown(desk, factory)
  set_clock(until)
  close_emergency(desk, reported)
}

fn is_missed(desk: TestClient, visit: Str, path: Str = "/coverage") -> Bool {
  listed = desk.get(path).json_at("visits_at_risk")
  missed = json.object().put("visit", visit).put("reason", "missed").finish()
  expect listed == "[]" or listed == "[{missed}]"
  listed != "[]"
}

test "a missed visit is listed, and can be postponed and rebooked" with scenarios {
  with_server(() => {
    (desk, visit) = company_with_an_afternoon_visit()
    repair(desk, "press", "02T10:00", "02T16:00")
    set_clock("03T09:00")
    expect is_missed(desk, visit, each("/coverage", "/coverage?from=2028-01-01T00:00:00Z"))

    postponed = desk.post("/visits/{visit}/postpone", "")
    expect postponed.text_at("visit.status") == "postponed" and exposed_in(postponed) == ""
    expect not is_missed(desk, visit)

    new_date = `{"engineer":"ada","from":"2027-03-04T13:00:00Z","until":"2027-03-04T15:00:00Z"}`
    again = desk.post("/visits/{visit}/rebook", new_date)
    expect again.status() == 201
    set_clock("05T09:00")
    expect not is_missed(desk, again.text_at("id"))
  })
}

test "a missed visit is over seven days after its end" with scenarios {
  with_server(() => {
    (desk, visit) = company_with_an_afternoon_visit()
    repair(desk, "press", "02T10:00", "02T16:00")
    set_clock("09T14:59")
    expect is_missed(desk, visit)
    set_clock("09T15:00")
    expect not is_missed(desk, visit)
    expect desk.post("/visits/{visit}/{each("postpone", "cancel")}", "").text_at("error")
      == "already_over"
  })
}

test "a visit is missed from its end, and canceling it leaves her where she is" with scenarios {
  with_server(() => {
    (desk, visit) = company_with_an_afternoon_visit()
    set_clock("02T10:00")
    _ = breakdown(desk, "press")
    set_clock("02T14:59")
    expect desk.get("/coverage").text_at("visits_at_risk.0.reason") == "busy"
    set_clock("02T15:00")
    expect is_missed(desk, visit) and response_at(desk, "mill") == 60 + 180

    expect desk.post("/visits/{visit}/cancel", "").text_at("visit.status") == "canceled"
    expect not is_missed(desk, visit) and response_at(desk, "mill") == 60 + 180
  })
}

test "a visit that she attended, even in part, is over" with scenarios {
  with_server(() => {
    (desk, visit) = company_with_an_afternoon_visit()
    (factory, from, until) = each(
      ("mill", "02T10:00", "02T14:00"),   // She goes on to it after a repair there.
      ("mill", "02T14:00", "02T20:00"),   // She has begun it before one.
      ("press", "02T08:00", "02T11:30"),  // She's late for it.
      ("press", "02T15:30", "02T20:00"),  // She's called on her way home from it.
    )

    repair(desk, factory, from, until)
    repair(desk, "press", "03T09:00", "03T15:00")
    expect not is_missed(desk, visit)
    expect desk.post("/visits/{visit}/postpone", "").text_at("error") == "already_over"
  })
}

test "a visit is missed if a repair in the same factory takes all of it" with scenarios {
  with_server(() => {
    (desk, visit) = company_with_an_afternoon_visit()
    repair(desk, "mill", "02T10:00", "02T15:00")
    expect is_missed(desk, visit)
  })
}

test "a visit that a new travel time kept her from isn't put down to a callout" with scenarios {
  with_server(() => {
    (desk, visit) = company_with_an_afternoon_visit()
    expect desk.post("/visits", visit_body("ada", "press", "02T08:00", "02T10:00", 0)).status()
      == 201
    repair(desk, "mill", "01T10:00", "01T12:00")
    add_leg(desk, "ulm", "graz", 600)
    add_leg(desk, "bonn", "graz", 600)
    set_clock("03T09:00")
    expect not is_missed(desk, visit)
  })
}

test "a visit that she passed over for a false alarm is still missed once that's closed"
    with scenarios {
  with_server(() => {
    desk = log_in()
    for place in ["ulm", "graz", "kiel"] { add_factory(desk, place, place, 10_080) }
    add_engineer(desk, "ada", "ulm")
    add_leg(desk, "ulm", "graz", 60)
    add_leg(desk, "ulm", "kiel", 600)
    visit = desk.post("/visits", visit_body("ada", "kiel", "02T22:00", "02T23:00")).text_at("id")
    add_engineer(desk, "ada", "ulm", "08:00", "09:00")

    // She'll leave at 08:00 on the 3rd, and couldn't be back from the visit by then.
    set_clock("02T08:00")
    long_repair = breakdown(desk, "ulm", 1000)
    false_alarm = breakdown(desk, "graz")
    set_clock("02T10:00")
    close_emergency(desk, long_repair)
    set_clock(each("03T07:00", "03T08:00"))
    close_emergency(desk, false_alarm)
    expect is_missed(desk, visit)
  })
}

test "a visit is missed if a repair kept her from packing up the one before it" with scenarios {
  with_server(() => {
    (desk, visit) = company_with_an_afternoon_visit()
    expect desk.post("/visits", visit_body("ada", "press", "02T06:00", "02T10:00", 0)).status()
      == 201
    set_clock("02T07:00")
    (beside, false_alarm) = (breakdown(desk, "press", 60), breakdown(desk, "mill"))
    set_clock("02T14:30")
    close_emergency(desk, false_alarm)
    set_clock("02T16:00")
    close_emergency(desk, beside)
    expect is_missed(desk, visit)
  })
}
