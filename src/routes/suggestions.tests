import server/scenarios
import ../scenes {
  add_engineer, breakdown, exposed_in, set_clock, small_company, visit_body, with_server,
}

test "following the suggestions after a callout restores every promise" with scenarios {
  with_server(() => {
    desk = small_company()
    add_engineer(desk, "bo", "ulm")
    adas = desk.post("/visits", visit_body("ada", "press", "01T14:00", "01T16:00")).text_at("id")
    bos = desk.post("/visits", visit_body("bo", "mill", "01T12:00", "01T18:00")).text_at("id")
    set_clock("01T10:00")
    reported = breakdown(desk, "mill")
    expect exposed_in(reported) == "press tx5 01T12:01 01T14:00"

    path = "/emergencies/{reported.text_at("id")}/suggestions"
    advice = desk.get(path)
    expect advice.int_at("suggestions.size") == 2 and exposed_in(advice, "still_exposed") == ""
    expect advice.text_at("suggestions.0.reason") == "engineer_called_out"
    expect advice.text_at("suggestions.0.postpone.0.id") == adas
    expect advice.text_at("suggestions.1.postpone.0.id") == bos
    expect exposed_in(advice, "suggestions.1.restores") == exposed_in(reported)

    for id in [adas, bos] {
      expect exposed_in(desk.post("/visits/{id}/postpone", "")) == ""
    }

    expect exposed_in(desk.get("/coverage")) == ""
    expect desk.get(path).int_at("suggestions.size") == 0
  })
}
