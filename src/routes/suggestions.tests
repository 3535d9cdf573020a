import server/scenarios { TestClient }
import ../scenes {
  add_engineer, add_factory, add_leg, breakdown, call_ada, exposed_in, log_in, set_clock,
  small_company, visit_body, with_server,
}

test "following the suggestions after a callout restores every promise" with scenarios {
  with_server(() => {
    desk = small_company()
    add_engineer(desk, "bo", "ulm")
    adas = desk.post("/visits", visit_body("ada", "press", "01T14:00", "01T16:00")).text_at("id")
    bos = desk.post("/visits", visit_body("bo", "mill", "01T12:00", "01T18:00")).text_at("id")
    set_clock("01T10:00")
    reported = breakdown(desk, "mill")
    expect exposed_in(reported) == "press tx5 01T12:01 01T14:00"

    path = "/emergencies/{reported.text_at("id")}/suggestions"
    advice = desk.get(path)
    expect advice.int_at("suggestions.size") == 2 and exposed_in(advice, "still_exposed") == ""
    expect advice.text_at("suggestions.0.reason") == "engineer_called_out"
    expect advice.text_at("suggestions.0.postpone.0.id") == adas
    expect advice.text_at("suggestions.1.postpone.0.id") == bos
    expect exposed_in(advice, "suggestions.1.restores") == exposed_in(reported)

    for id in [adas, bos] {
      expect exposed_in(desk.post("/visits/{id}/postpone", "")) == ""
    }

    expect exposed_in(desk.get("/coverage")) == ""
    expect desk.get(path).int_at("suggestions.size") == 0
  })
}

// It's 10:00 on the 2nd, and Ada is at work in the forge. Bo can be spared on the 3rd, because
// she'll still be there. Returns the id of Bo's visit.
//
//     ulm (ada) --- 60 --- graz (mill) --- 240 --- kiel (forge, bo)
fn company_that_counts_on_a_visit() -> (TestClient, Text) {
  desk = log_in()
  add_factory(desk, "mill", "graz", 1440)
  add_factory(desk, "forge", "kiel", 60)
  add_engineer(desk, "ada", "ulm")
  add_engineer(desk, "bo", "kiel")
  add_leg(desk, "ulm", "graz", 60)
  add_leg(desk, "ulm", "kiel", 300)
  add_leg(desk, "graz", "kiel", 240)
  expect desk.post("/visits", visit_body("ada", "forge", "02T09:00", "04T17:00", 30)).status()
    == 201
  bos = desk.post("/visits", visit_body("bo", "mill", "03T09:00", "03T15:00")).text_at("id")
  set_clock("02T10:00")
  (desk, bos)
}

test "cover that was counted on from a lost visit is restored too" with scenarios {
  with_server(() => {
    (desk, bos) = company_that_counts_on_a_visit()
    reported = call_ada(desk, "mill")
    expect exposed_in(reported) == "forge tx5 03T05:01 03T18:00"

    advice = desk.get("/emergencies/{reported.text_at("id")}/suggestions")
    expect advice.int_at("suggestions.size") == 1
    expect advice.text_at("suggestions.0.postpone.0.id") == bos
    expect exposed_in(advice, "suggestions.0.restores") == exposed_in(reported)
  })
}

test "the suggestions cover what another of the engineer's callouts listed" with scenarios {
  with_server(() => {
    (desk, bos) = company_that_counts_on_a_visit()
    first = call_ada(desk, "mill")
    second = call_ada(desk, "mill")
    expect exposed_in(first) == "forge tx5 03T05:01 03T18:00" and exposed_in(second) == ""

    advice = desk.get("/emergencies/{second.text_at("id")}/suggestions")
    expect advice.int_at("suggestions.size") == 1
    expect advice.text_at("suggestions.0.postpone.0.id") == bos
    expect exposed_in(advice, "suggestions.0.restores") == exposed_in(first)
  })
}
