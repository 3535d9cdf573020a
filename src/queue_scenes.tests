// Scenes in which Ada has more to do than one callout, or is stood down from one.
import server/scenarios { Reply, TestClient, power_loss, start }
import ./scenes {
  add_engineer, add_factory, add_leg, breakdown, call_ada, close_emergency, company_on_days,
  estimate, exposed_in, latest, log_in, march, put_on_days, response_at, set_clock, small_company,
  visit_body, with_server,
}

// Puts Ada on a visit from 09:00 on the 2nd, and the clock at 10:00. Returns the visit's id.
fn begin_visit(desk: TestClient, factory: Str, until: Str, pack_up: Int? = none) -> Text {
  visit = desk.post("/visits", visit_body("ada", factory, "02T09:00", until, pack_up))
  set_clock("02T10:00")
  visit.text_at("id")
}

// All of an emergency but when its engineer is now expected.
fn as_recorded(reply: Reply) -> Text {
  reply.body.replace("\"expected\":{reply.json_at("expected")},", "")
}

test "a new callout joins the end of a queue that has moved up" with scenarios {
  with_server(() => {
    desk = small_company()
    add_factory(desk, "forge", "ulm", 1440)
    set_clock("01T10:00")
    mill = breakdown(desk, "mill")
    expect breakdown(desk, "press", 30).text_at("arrives") == march("01T18:00")

    // She'll now be at the press from 14:00 until 14:30.
    set_clock("01T11:00")
    close_emergency(desk, mill)
    expect breakdown(desk, "forge").text_at("arrives") == march("01T16:30")
    expect response_at(desk, "forge") == 330
  })
}

test "a repair that ends early doesn't free her from the visit beside it" with scenarios {
  with_server(() => {
    desk = small_company()
    _ = begin_visit(desk, "press", "02T17:00")
    press = breakdown(desk, "press", 540)
    expect breakdown(desk, "mill").text_at("arrives") == march("02T22:00")

    set_clock("02T11:00")
    close_emergency(desk, press)
    expect response_at(desk, "mill") == 360 + 180
  })
}

test "she packs up after a repair beside the visit that she abandons" with scenarios {
  with_server(() => {
    desk = small_company()
    _ = begin_visit(desk, "press", "02T17:00", 30)
    press = breakdown(desk, "press", 120)
    expect breakdown(desk, "mill").text_at("arrives") == march("02T15:30")
    expect response_at(desk, "mill") == 120 + 30 + 180

    set_clock("02T11:00")
    close_emergency(desk, press)
    expect response_at(desk, "mill") == 30 + 180
  })
}

test "a repair that leaves no time to get home holds up the morning's callout" with scenarios {
  with_server(() => {
    desk = company_on_days()
    set_clock("01T10:00")
    press = breakdown(desk, "press", 360)
    expect breakdown(desk, "mill").text_at("arrives") == march("02T09:00")

    // She'll now be at the press until 07:30, three hours from the mill.
    estimate(desk, press, 1170)
    set_clock("02T07:00")
    expect response_at(desk, "mill") == 30 + 180
  })
}

//     bonn (press, ada) --- 60 --- graz (mill)
fn company_in_bonn() -> TestClient {
  desk = log_in()
  add_factory(desk, "press", "bonn", 240)
  add_factory(desk, "mill", "graz", 1440)
  add_engineer(desk, "ada", "bonn")
  add_leg(desk, "bonn", "graz", 60)
  desk
}

test "a factory is covered until she leaves it, and its breakdown is repaired first"
    with scenarios {
  with_server(() => {
    desk = company_in_bonn()
    _ = begin_visit(desk, "press", "02T17:00")
    mill = breakdown(desk, "mill")
    expect mill.text_at("arrives") == march("02T18:00")
    expect exposed_in(mill) == "press tx5 02T17:00 02T19:00"

    (repair, exposed, to_mill) = each((30, "", 480), (540, "press tx5 02T19:00 02T21:00", 600))
    press = breakdown(desk, "press", repair)
    expect press.text_at("arrives") == march("02T10:00") and press.json_at("in_time") == "true"
    expect exposed_in(press) == exposed
    expect response_at(desk, "mill") == to_mill
    expect as_recorded(latest(desk, mill)) == as_recorded(mill)

    set_clock("02T10:15")
    close_emergency(desk, press)
    expect response_at(desk, "mill") == 465
  })
}

test "a factory is covered while she's there for a repair" with scenarios {
  with_server(() => {
    desk = company_in_bonn()
    set_clock("02T10:00")
    _ = breakdown(desk, "press")
    set_clock("02T10:01")
    mill = breakdown(desk, "mill")
    expect mill.text_at("arrives") == march("02T15:00")
    expect exposed_in(mill) == "press tx5 02T14:00 02T16:00"
  })
}

test "a factory isn't covered once she has begun to pack up" with scenarios {
  with_server(() => {
    desk = company_in_bonn()
    _ = begin_visit(desk, "press", "02T17:00", 30)
    mill = breakdown(desk, "mill")
    expect mill.text_at("arrives") == march("02T11:30")
    expect exposed_in(mill) == "press tx5 02T10:00 02T12:30"
    expect breakdown(desk, "press").text_at("arrives") == march("02T16:30")
  })
}

test "a factory that's waiting for her is covered from when she gets there" with scenarios {
  with_server(() => {
    desk = small_company()
    add_factory(desk, "forge", "ulm", 1440)
    set_clock("02T10:00")
    _ = breakdown(desk, "forge", 60)
    _ = breakdown(desk, "mill", 60)
    expect breakdown(desk, "press").text_at("arrives") == march("02T16:00")
    expect breakdown(desk, "mill", 30).text_at("arrives") == march("02T12:00")
    expect response_at(desk, "press") == 390
  })
}

test "a factory is covered during a visit that she goes on to after a repair there" with scenarios {
  with_server(() => {
    desk = company_in_bonn()
    expect desk.post("/visits", visit_body("ada", "press", "02T12:00", "02T17:00")).status() == 201
    set_clock("02T10:00")
    _ = breakdown(desk, "press")
    mill = breakdown(desk, "mill")
    expect mill.text_at("arrives") == march("02T18:00")
    expect exposed_in(mill) == "press tx5 02T17:00 02T19:00"
  })
}

test "once she's off duty, she stays for another repair only if she's named" with scenarios {
  with_server(() => {
    desk = company_in_bonn()
    put_on_days(desk, "bonn")
    set_clock("02T16:00")
    _ = breakdown(desk, "press")
    expect breakdown(desk, "mill").text_at("arrives") == march("03T09:00")
    expect response_at(desk, "press") == 0

    set_clock("02T17:00")
    expect response_at(desk, "press") == 21 * 60
    named = call_ada(desk, "press")
    expect named.text_at("arrives") == march("02T17:00")
    expect response_at(desk, "mill") == 16 * 60
  })
}

test "she's free from the minute when an emergency is closed on her way to it" with scenarios {
  with_server(() => {
    desk = small_company()
    set_clock("02T10:00")
    press = breakdown(desk, "press")
    set_clock("02T10:01")
    close_emergency(desk, press)
    expect breakdown(desk, "mill").text_at("arrives") == march("02T13:01")
  })
}

test "a waiting callout gets her from the road, or by finishing the trip" with scenarios {
  with_server(() => {
    desk = small_company()
    add_factory(desk, "forge", "bonn", 1440)
    set_clock("02T10:00")
    press = breakdown(desk, "press")
    (factory, response) = each(("mill", 180), ("forge", 119))
    waiting = breakdown(desk, factory)
    set_clock("02T10:01")
    close_emergency(desk, press)

    power_loss()
    start([])
    expect response_at(desk, factory) == response
    expect as_recorded(latest(desk, waiting)) == as_recorded(waiting)
  })
}

test "she never sets off if it's closed while she's packing up" with scenarios {
  with_server(() => {
    desk = small_company()
    visit = begin_visit(desk, "mill", "02T15:00", 30)
    press = breakdown(desk, "press")
    set_clock("02T10:01")
    close_emergency(desk, press)
    expect breakdown(desk, "mill").text_at("arrives") == march("02T10:01")
    expect desk.get("/visits/{visit}").text_at("status") == "abandoned"
  })
}

test "she finishes packing up for the callout behind one that's closed" with scenarios {
  with_server(() => {
    desk = small_company()
    add_factory(desk, "forge", "ulm", 1440)
    _ = begin_visit(desk, "mill", "02T15:00", 30)
    press = breakdown(desk, "press")
    _ = breakdown(desk, "forge")
    set_clock("02T10:10")
    close_emergency(desk, press)
    expect response_at(desk, "forge") == 20 + 60
  })
}

test "if she was sent from a road, she finishes the trip first" with scenarios {
  with_server(() => {
    desk = small_company()
    set_clock("02T10:00")
    press = breakdown(desk, "press")
    set_clock("02T10:01")
    close_emergency(desk, press)
    mill = breakdown(desk, "mill")
    set_clock("02T10:02")
    close_emergency(desk, mill)
    expect breakdown(desk, "press").text_at("arrives") == march("02T16:01")
  })
}

test "a callout that was to wait for the morning gets her only if she's on duty" with scenarios {
  with_server(() => {
    desk = company_on_days()
    set_clock("02T16:00")
    press = breakdown(desk, "press")
    expect breakdown(desk, "mill").text_at("arrives") == march("03T09:00")

    (closed, arrives) = each(("02T16:59", "02T19:59"), ("02T17:00", "03T09:00"))
    set_clock(closed)
    close_emergency(desk, press)

    // Naming her shows when she'll be at the mill, even if that's after her shift.
    named = call_ada(desk, "mill")
    expect named.text_at("arrives") == march(arrives)
  })
}

test "the morning's callout gets her from the road once two alarms are closed" with scenarios {
  with_server(() => {
    desk = company_on_days()
    set_clock("02T10:00")
    alarms = List.filled_by(2, _ => breakdown(desk, "press"))
    expect breakdown(desk, "mill").text_at("arrives") == march("03T09:00")

    set_clock("02T10:01")
    for alarm in each(alarms, alarms.reversed()) { close_emergency(desk, alarm) }
    expect response_at(desk, "mill") == 180
  })
}

// Ada works from 08:00 to 17:00, and has a visit at the mill from 08:00 to 12:00 on the 2nd.
// There's no travel time from there to the press.
//
//     bonn (press) --- 120 --- ulm (ada) --- 60 --- graz (mill)
fn company_with_a_missing_leg() -> (TestClient, Text) {
  desk = log_in()
  add_factory(desk, "press", "bonn", 1440)
  add_factory(desk, "mill", "graz", 60)
  put_on_days(desk)
  add_leg(desk, "ulm", "bonn", 120)
  add_leg(desk, "ulm", "graz", 60)
  (desk, desk.post("/visits", visit_body("ada", "mill", "02T08:00", "02T12:00")).text_at("id"))
}

test "a callout that waits for a later visit leaves her at work on it" with scenarios {
  with_server(() => {
    (desk, visit) = company_with_a_missing_leg()
    set_clock("02T03:00")
    press = breakdown(desk, "press", 60)
    expect press.text_at("arrives") == march("02T15:00")
    expect exposed_in(press) == "mill tx5 02T12:00 02T17:00"
    expect desk.get("/coverage").int_at("visits_at_risk.size") == 0
    expect desk.get("/emergencies/{press.text_at("id")}/suggestions").int_at("suggestions.size")
      == 0

    set_clock("02T09:00")
    expect desk.post("/visits/{visit}/postpone", "").text_at("error") == "cannot_abandon"
    expect breakdown(desk, "mill", 30).text_at("arrives") == march("02T09:00")
    expect response_at(desk, "press") == 6 * 60
  })
}

test "she packs up a visit that she went on to while a callout was waiting" with scenarios {
  with_server(() => {
    desk = company_on_days()
    expect desk.post("/visits", visit_body("ada", "press", "02T16:30", "03T12:00", 30)).status()
      == 201
    add_factory(desk, "forge", "ulm", 1440)
    set_clock("02T13:00")
    press = breakdown(desk, "press", 300)
    mill = breakdown(desk, "mill")
    expect mill.text_at("arrives") == march("03T11:30")
    _ = breakdown(desk, "forge")

    // She'll stop work at 08:00.
    set_clock("02T20:00")
    close_emergency(desk, press)
    close_emergency(desk, mill)
    expect response_at(desk, "forge") == 12 * 60 + 30 + 120
  })
}

test "closing a callout doesn't put her on the road to a visit that she passed over for it"
    with scenarios {
  with_server(() => {
    desk = log_in()
    for place in ["ulm", "graz", "kiel"] { add_factory(desk, place, place, 10_080) }
    put_on_days(desk)
    add_leg(desk, "ulm", "graz", 60)
    add_leg(desk, "ulm", "kiel", 960)
    expect desk.post("/visits", visit_body("ada", "kiel", "02T16:00", "02T17:00")).status() == 201
    set_clock("01T10:00")
    long_repair = breakdown(desk, "ulm", 1100)
    graz = breakdown(desk, "graz")
    expect graz.text_at("arrives") == march("02T09:00")
    set_clock("01T17:00")
    close_emergency(desk, long_repair)

    // She'd have had to leave for kiel at midnight.
    (closed, at_risk) = each(("02T00:00", 0), ("02T00:01", 1))
    set_clock(closed)
    close_emergency(desk, graz)
    expect desk.get("/coverage").int_at("visits_at_risk.size") == at_risk
  })
}

test "she drives through a false alarm's factory if that's the only way to the next"
    with scenarios {
  with_server(() => {
    desk = company_on_days()
    add_factory(desk, "forge", "oslo", 1440)
    add_leg(desk, "graz", "oslo", 30)
    set_clock("02T03:00")
    mill = breakdown(desk, "mill", 60)
    forge = breakdown(desk, "forge")
    expect forge.text_at("arrives") == march("02T10:30")
    close_emergency(desk, mill)
    expect response_at(desk, "forge") == 5 * 60 + 60 + 30

    // She's somewhere on those 90 minutes of road, and not at her base.
    set_clock("02T09:00")
    close_emergency(desk, forge)
    expect response_at(desk, "press") == 90 + 120
  })
}

// Ada works from 08:00 to 17:00, and has a visit at the press from 08:00 on the 2nd, so she leaves
// her base at 06:00.
fn company_with_an_early_visit() -> (TestClient, Text) {
  desk = small_company()
  visit = desk.post("/visits", visit_body("ada", "press", "02T08:00", "02T10:00", 0)).text_at("id")
  put_on_days(desk)
  (desk, visit)
}

test "closing a callout doesn't put her back at her base once she has had to leave for it"
    with scenarios {
  with_server(() => {
    (desk, visit) = company_with_an_early_visit()
    set_clock(each("02T03:00", "02T07:00"))
    press = breakdown(desk, "press")
    expect press.text_at("arrives") == march("02T08:00")
    expect desk.get("/emergencies/{press.text_at("id")}/suggestions").contains(visit)
    expect desk.post("/visits/{visit}/postpone", "").status() == 200

    // She's ten minutes from the press, and so over three hours from the mill by way of it.
    set_clock("02T07:50")
    close_emergency(desk, press)
    expect breakdown(desk, "mill").text_at("arrives") == march("02T11:00")
  })
}

test "she stays at her base if it's closed before she has to leave" with scenarios {
  with_server(() => {
    (desk, visit) = company_with_an_early_visit()
    set_clock("02T03:00")
    press = breakdown(desk, "press")
    expect desk.post("/visits/{visit}/postpone", "").status() == 200
    set_clock("02T06:00")
    close_emergency(desk, press)
    expect breakdown(desk, "mill").text_at("arrives") == march("02T09:00")
  })
}

test "closing a callout doesn't undo her drive to a visit that was stopped on the way"
    with scenarios {
  with_server(() => {
    (desk, visit) = company_with_an_early_visit()
    set_clock("02T07:00")
    expect desk.post("/visits/{visit}/postpone", "").status() == 200
    mill = breakdown(desk, "mill")
    expect mill.text_at("arrives") == march("02T11:00")
    close_emergency(desk, mill)
    expect breakdown(desk, "mill").text_at("arrives") == march("02T11:00")
  })
}

test "she has had to leave for where a trip begins, however long the rest of it is" with scenarios {
  with_server(() => {
    (desk, visit) = company_with_an_early_visit()
    set_clock("02T03:00")
    mill = breakdown(desk, "mill")
    expect mill.text_at("arrives") == march("02T11:00")
    expect desk.post("/visits/{visit}/postpone", "").status() == 200

    // The trip to the mill begins at the press, and she's ten minutes from there.
    set_clock("02T07:50")
    close_emergency(desk, mill)
    expect breakdown(desk, "mill").text_at("arrives") == march("02T11:00")
  })
}

test "she finishes the drive to a stopped visit while a callout waits for her shift"
    with scenarios {
  with_server(() => {
    (desk, visit) = company_with_an_early_visit()
    add_engineer(desk, "ada", "ulm", "09:00", "17:00")
    set_clock("02T07:00")
    expect desk.post("/visits/{visit}/postpone", "").status() == 200
    mill = breakdown(desk, "mill")
    set_clock("02T07:30")
    close_emergency(desk, mill)
    expect breakdown(desk, "mill").text_at("arrives") == march("02T11:00")
  })
}

test "a visit that she took up while a callout was waiting has begun" with scenarios {
  with_server(() => {
    desk = small_company()
    visit = desk.post("/visits", visit_body("ada", "press", "02T16:30", "03T12:00", 30))
    put_on_days(desk)
    set_clock("02T13:00")
    press = breakdown(desk, "press", 300)
    mill = breakdown(desk, "mill")
    set_clock("02T20:00")
    close_emergency(desk, press)

    // She has been working on it since the repair, so she has to pack up before she drives home.
    set_clock("02T23:00")
    stopped = desk.post("/visits/{visit.text_at("id")}/postpone", "")
    close_emergency(desk, mill)
    named = call_ada(desk, "mill")
    expect named.text_at("arrives") == march("03T02:30")
    expect stopped.text_at("visit.status") == "abandoned"
  })
}

test "a repair that ends early doesn't make her late for a callout further down the queue"
    with scenarios {
  with_server(() => {
    desk = small_company()
    add_factory(desk, "forge", "bonn", 240)
    put_on_days(desk)
    set_clock("01T14:00")
    long_repair = breakdown(desk, "press", 900)
    set_clock("01T22:00")
    expect breakdown(desk, "press", 30).text_at("arrives") == march("02T10:00")

    // The first repair has overrun into her shift, so she'll go straight on to the second.
    set_clock("02T07:45")
    expect breakdown(desk, "forge").text_at("arrives") == march("02T09:15")
    set_clock("02T07:50")
    close_emergency(desk, long_repair)
    expect response_at(desk, "forge") == 30
  })
}

test "a repair that ended early has still done so when a distant date is asked about"
    with scenarios {
  with_server(() => {
    desk = small_company()
    set_clock("01T10:00")
    false_alarm = breakdown(desk, "press", 9000)
    _ = breakdown(desk, "mill", 8000)
    set_clock("01T13:00")
    close_emergency(desk, false_alarm)
    _ = breakdown(desk, "press", 8000)

    // She'll be home on the 13th.
    offers = desk.get("/offers?factory=press&model=tx5&minutes=60&days=17&limit=17")
    expect offers.contains(march("17T08:00"))
    expect desk.post("/visits", visit_body("ada", "press", "17T08:00", "17T09:00")).status() == 201
    expect exposed_in(desk.get("/coverage?from={march("17T00:00")}")) == ""
  })
}

test "a callout from during one visit doesn't take her from the next, once that has begun"
    with scenarios {
  with_server(() => {
    desk = small_company()
    add_factory(desk, "forge", "ulm", 1440)
    for (from, until) in [("02T09:00", "02T12:00"), ("02T12:00", "02T17:00")] {
      expect desk.post("/visits", visit_body("ada", "press", from, until)).status() == 201
    }

    add_engineer(desk, "ada", "ulm", "13:00", "00:00")
    set_clock("02T10:00")
    mill = breakdown(desk, "mill", 30)
    expect mill.text_at("arrives") == march("02T20:00")

    // This repair will outlast the second visit, so the mill comes to follow it.
    set_clock("02T13:00")
    press = breakdown(desk, "press", 300)
    _ = breakdown(desk, "forge")
    set_clock("02T14:00")
    close_emergency(desk, press)
    expect latest(desk, mill).text_at("expected") == march("02T20:00")
  })
}
