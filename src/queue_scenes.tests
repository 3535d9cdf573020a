// Scenes in which Ada has more to do than one callout, or is stood down from one.
import json
import server/scenarios { Reply, TestClient }
import ./scenes {
  add_engineer, add_factory, breakdown, close_emergency, march, response_at, set_clock,
  small_company, visit_body, with_server,
}

// Puts Ada on a visit from 09:00 on the 2nd, and the clock at 10:00. Returns the visit's id.
fn begin_visit(desk: TestClient, factory: Str, until: Str, pack_up: Int? = none) -> Text {
  visit = desk.post("/visits", visit_body("ada", factory, "02T09:00", until, pack_up))
  set_clock("02T10:00")
  visit.text_at("id")
}

fn estimate(desk: TestClient, reported: Reply, repair: Int) {
  body = json.object().put("repair_minutes", repair).finish()
  expect desk.post("/emergencies/{reported.text_at("id")}/estimate", body).status() == 200
}

test "a new callout joins the end of a queue that has moved up" with scenarios {
  with_server(() => {
    desk = small_company()
    add_factory(desk, "forge", "ulm", 1440)
    set_clock("01T10:00")
    mill = breakdown(desk, "mill")
    expect breakdown(desk, "press", 30).text_at("arrives") == march("01T18:00")

    // She'll now be at the press from 14:00 until 14:30.
    set_clock("01T11:00")
    close_emergency(desk, mill)
    expect breakdown(desk, "forge").text_at("arrives") == march("01T16:30")
    expect response_at(desk, "forge") == 330
  })
}

test "a repair that ends early doesn't free her from the visit beside it" with scenarios {
  with_server(() => {
    desk = small_company()
    _ = begin_visit(desk, "press", "02T17:00")
    press = breakdown(desk, "press", 540)
    expect breakdown(desk, "mill").text_at("arrives") == march("02T22:00")

    set_clock("02T11:00")
    close_emergency(desk, press)
    expect response_at(desk, "mill") == 360 + 180
  })
}

test "she packs up after a repair beside the visit that she abandons" with scenarios {
  with_server(() => {
    desk = small_company()
    _ = begin_visit(desk, "press", "02T17:00", 30)
    press = breakdown(desk, "press", 120)
    expect breakdown(desk, "mill").text_at("arrives") == march("02T15:30")
    expect response_at(desk, "mill") == 120 + 30 + 180

    set_clock("02T11:00")
    close_emergency(desk, press)
    expect response_at(desk, "mill") == 30 + 180
  })
}

test "a repair that leaves no time to get home holds up the morning's callout" with scenarios {
  with_server(() => {
    desk = small_company()
    add_engineer(desk, "ada", "ulm", "08:00", "17:00")
    set_clock("01T10:00")
    press = breakdown(desk, "press", 360)
    expect breakdown(desk, "mill").text_at("arrives") == march("02T09:00")

    // She'll now be at the press until 07:30, three hours from the mill.
    estimate(desk, press, 1170)
    set_clock("02T07:00")
    expect response_at(desk, "mill") == 30 + 180
  })
}
