// Scenes in which a visit is called off once Ada has begun it, or is on her way to it.
import server/scenarios { TestClient }
import ./scenes {
  add_engineer, add_factory, add_leg, breakdown, call_ada, close_emergency, exposed_in, log_in,
  march, put_on_days, set_clock, small_company, visit_body, with_server,
}

// She has just finished at the yard, and it's too far to go home before the next day's visit.
// Returns that one's id.
//
//     ulm (ada) --- 600 --- oslo (yard) --- 60 --- moss (dock) --- 600 --- ulm
fn between_two_visits(second: Str) -> (TestClient, Text) {
  desk = log_in()
  add_engineer(desk, "ada", "ulm")
  add_factory(desk, "yard", "oslo", if second == "yard" { 240 } else { 1440 })
  if second == "dock" { add_factory(desk, "dock", "moss", 1440) }
  add_leg(desk, "ulm", "oslo", 600)
  add_leg(desk, "ulm", "moss", 600)
  add_leg(desk, "oslo", "moss", 60)
  expect desk.post("/visits", visit_body("ada", "yard", "02T09:00", "02T16:00")).status() == 201
  visit = desk.post("/visits", visit_body("ada", second, "03T09:00", "03T16:00"))
  set_clock("02T16:05")
  (desk, visit.text_at("id"))
}

test "she goes home at once if the next visit in that place is called off" with scenarios {
  with_server(() => {
    (desk, visit) = between_two_visits("yard")
    stopped = desk.post("/visits/{visit}/{each("postpone", "cancel")}", "")
    expect exposed_in(stopped) == "yard tx5 02T16:06 03T16:01"
    expect exposed_in(desk.get("/coverage")) == "yard tx5 02T16:06 09T16:05"

    set_clock("03T08:00")
    expect breakdown(desk, "yard").text_at("arrives") == march("03T18:00")
  })
}

test "a visit that she was staying for can be rebooked for an earlier hour" with scenarios {
  with_server(() => {
    (desk, visit) = between_two_visits("yard")
    expect desk.post("/visits/{visit}/postpone", "").status() == 200
    earlier = `{"engineer":"ada","from":"2027-03-03T08:00:00Z","until":"2027-03-03T15:00:00Z"}`
    expect desk.post("/visits/{visit}/rebook", earlier).status() == 201
  })
}

test "she finishes only the drive to a visit that's called off" with scenarios {
  with_server(() => {
    (desk, visit) = between_two_visits("dock")
    expect desk.post("/visits/{visit}/postpone", "").status() == 200
    for (from, minutes) in [("02T17:05", 0), ("02T17:06", 600)] {
      reach = desk.get("/factories/dock/reach?from={march(from)}")
      expect reach.int_at("models.0.engineers.0.response_minutes") == minutes
    }

    set_clock("03T08:00")
    expect breakdown(desk, "dock").text_at("arrives") == march("03T18:00")
  })
}

test "a visit that she took up while a callout was waiting has begun" with scenarios {
  with_server(() => {
    desk = small_company()
    visit = desk.post("/visits", visit_body("ada", "press", "02T16:30", "03T12:00", 30))
    put_on_days(desk)
    set_clock("02T13:00")
    press = breakdown(desk, "press", 300)
    mill = breakdown(desk, "mill")
    set_clock("02T20:00")
    close_emergency(desk, press)

    // She has been working on it since the repair, so she has to pack up before she drives home.
    set_clock("02T23:00")
    stopped = desk.post("/visits/{visit.text_at("id")}/postpone", "")
    close_emergency(desk, mill)
    named = call_ada(desk, "mill")
    expect named.text_at("arrives") == march("03T02:30")
    expect stopped.text_at("visit.status") == "abandoned"
  })
}
