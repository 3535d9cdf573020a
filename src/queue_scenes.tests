// Scenes in which Ada has more to do than one callout, or is stood down from one.
import server/scenarios
import ./scenes {
  add_factory, breakdown, close_emergency, march, response_at, set_clock, small_company,
  with_server,
}

test "a new callout joins the end of a queue that has moved up" with scenarios {
  with_server(() => {
    desk = small_company()
    add_factory(desk, "forge", "ulm", 1440)
    set_clock("01T10:00")
    mill = breakdown(desk, "mill")
    expect breakdown(desk, "press", 30).text_at("arrives") == march("01T18:00")

    // She'll now be at the press from 14:00 until 14:30.
    set_clock("01T11:00")
    close_emergency(desk, mill)
    expect breakdown(desk, "forge").text_at("arrives") == march("01T16:30")
    expect response_at(desk, "forge") == 330
  })
}
