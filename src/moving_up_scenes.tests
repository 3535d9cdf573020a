// Scenes in which a waiting callout takes the place of one that's closed.
import server/scenarios { power_loss, start }
import ./scenes {
  add_factory, add_leg, as_recorded, begin_visit, breakdown, call_ada, close_emergency,
  company_on_days, latest, march, response_at, set_clock, small_company, visit_body, with_server,
}

test "a waiting callout gets her from the road, or by finishing the trip" with scenarios {
  with_server(() => {
    desk = small_company()
    add_factory(desk, "forge", "bonn", 1440)
    set_clock("02T10:00")
    press = breakdown(desk, "press")
    (factory, response) = each(("mill", 180), ("forge", 119))
    waiting = breakdown(desk, factory)
    set_clock("02T10:01")
    close_emergency(desk, press)

    power_loss()
    start([])
    expect response_at(desk, factory) == response
    expect as_recorded(latest(desk, waiting)) == as_recorded(waiting)
  })
}

test "she finishes packing up for the callout behind one that's closed" with scenarios {
  with_server(() => {
    desk = small_company()
    add_factory(desk, "forge", "ulm", 1440)
    _ = begin_visit(desk, "mill", "02T15:00", 30)
    press = breakdown(desk, "press")
    _ = breakdown(desk, "forge")
    set_clock("02T10:10")
    close_emergency(desk, press)
    expect response_at(desk, "forge") == 20 + 60
  })
}

test "a callout that was to wait for the morning gets her only if she's on duty" with scenarios {
  with_server(() => {
    desk = company_on_days()
    set_clock("02T16:00")
    press = breakdown(desk, "press")
    expect breakdown(desk, "mill").text_at("arrives") == march("03T09:00")

    (closed, arrives) = each(("02T16:59", "02T19:59"), ("02T17:00", "03T09:00"))
    set_clock(closed)
    close_emergency(desk, press)

    // Naming her shows when she'll be at the mill, even if that's after her shift.
    named = call_ada(desk, "mill")
    expect named.text_at("arrives") == march(arrives)
  })
}

test "the morning's callout gets her from the road once two alarms are closed" with scenarios {
  with_server(() => {
    desk = company_on_days()
    set_clock("02T10:00")
    alarms = List.filled_by(2, _ => breakdown(desk, "press"))
    expect breakdown(desk, "mill").text_at("arrives") == march("03T09:00")

    set_clock("02T10:01")
    for alarm in each(alarms, alarms.reversed()) { close_emergency(desk, alarm) }
    expect response_at(desk, "mill") == 180
  })
}

test "she packs up a visit that she went on to while a callout was waiting" with scenarios {
  with_server(() => {
    desk = company_on_days()
    expect desk.post("/visits", visit_body("ada", "press", "02T16:30", "03T12:00", 30)).status()
      == 201
    add_factory(desk, "forge", "ulm", 1440)
    set_clock("02T13:00")
    press = breakdown(desk, "press", 300)
    mill = breakdown(desk, "mill")
    expect mill.text_at("arrives") == march("03T11:30")
    _ = breakdown(desk, "forge")

    // She'll stop work at 08:00.
    set_clock("02T20:00")
    close_emergency(desk, press)
    close_emergency(desk, mill)
    expect response_at(desk, "forge") == 12 * 60 + 30 + 120
  })
}

test "she drives through a false alarm's factory if that's the only way to the next"
    with scenarios {
  with_server(() => {
    desk = company_on_days()
    add_factory(desk, "forge", "oslo", 1440)
    add_leg(desk, "graz", "oslo", 30)
    set_clock("02T03:00")
    mill = breakdown(desk, "mill", 60)
    forge = breakdown(desk, "forge")
    expect forge.text_at("arrives") == march("02T10:30")
    close_emergency(desk, mill)
    expect response_at(desk, "forge") == 5 * 60 + 60 + 30

    // She's somewhere on those 90 minutes of road, and not at her base.
    set_clock("02T09:00")
    close_emergency(desk, forge)
    expect response_at(desk, "press") == 90 + 120
  })
}
