// Scenes in which a travel time, Ada's base or a factory's place changes while a callout waits.
import server/scenarios { Reply, TestClient, power_loss, start }
import ./scenes {
  add_engineer, add_factory, add_leg, at_risk, breakdown, expected, latest, march, response_at,
  set_clock, small_company, visit_body, with_server,
}

fn put_on_days(desk: TestClient, base: Str = "ulm") {
  add_engineer(desk, "ada", base, "08:00", "17:00")
}

// It's 21:00 on the 1st, and she's to leave for the mill at 08:00.
fn mill_in_the_morning() -> (TestClient, Reply) {
  desk = small_company()
  put_on_days(desk)
  set_clock("01T20:00")
  mill = breakdown(desk, "mill")
  set_clock("01T21:00")
  (desk, mill)
}

fn check_mill(desk: TestClient, mill: Reply, arrives: Str, listed: Str) {
  power_loss()
  start([])
  expect at_risk(desk) == listed
  (was, moved) = ("\"expected\":\"{march("02T09:00")}", "\"expected\":\"{march(arrives)}")
  expect mill.body.contains(was) and latest(desk, mill).body == mill.body.replace(was, moved)
}

test "a new travel time moves a callout that she has yet to start for" with scenarios {
  with_server(() => {
    (desk, mill) = mill_in_the_morning()
    (minutes, arrives, listed) =
      each((900, "02T23:00", "mill late"), (720, "02T20:00", ""), (30, "02T08:30", ""))
    add_leg(desk, "ulm", "graz", minutes)
    check_mill(desk, mill, arrives, listed)
    add_leg(desk, "ulm", "graz", 60)
    check_mill(desk, mill, "02T09:00", "")
  })
}

test "a new base moves a callout that she has yet to start for" with scenarios {
  with_server(() => {
    (desk, mill) = mill_in_the_morning()
    (base, arrives, listed) = each(("bonn", "02T11:00", ""), ("kiel", "04T08:00", "mill late"))
    put_on_days(desk, base)
    check_mill(desk, mill, arrives, listed)
  })
}

test "a factory's new place moves a callout that she has yet to start for" with scenarios {
  with_server(() => {
    (desk, mill) = mill_in_the_morning()
    add_factory(desk, "mill", "bonn", 1440)
    check_mill(desk, mill, "02T10:00", "")
  })
}

test "a callout that she has started for keeps its time" with scenarios {
  with_server(() => {
    (desk, mill) = mill_in_the_morning()
    set_clock(each("02T08:00", "02T08:30"))
    add_leg(desk, "ulm", "graz", 900)
    check_mill(desk, mill, "02T09:00", "")
  })
}

test "reach and bookings go by a callout's new time" with scenarios {
  with_server(() => {
    (desk, _) = mill_in_the_morning()
    add_leg(desk, "ulm", "graz", 420)
    expect response_at(desk, "mill") == 11 * 60 + 420
    visit = desk.post("/visits", visit_body("ada", "mill", "02T14:00", "02T15:00", 0))
    expect visit.text_at("error") == "busy"
  })
}
