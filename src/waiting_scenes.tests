// Scenes in which a callout is waiting for Ada: when she's expected, and whether it's at risk.
import random
import server/scenarios { Reply, TestClient }
import ./scenes {
  add_engineer, add_factory, add_leg, at_risk, breakdown, call_ada, close_emergency,
  company_on_days, estimate, expected, latest, log_in, march, put_on_days, response_at, set_clock,
  small_company, visit_body, when, with_server,
}

test "a longer estimate puts a waiting callout at risk, and its record stays" with scenarios {
  with_server(() => {
    desk = small_company()
    set_clock("02T10:00")
    (press, mill) = (breakdown(desk, "press", 60), breakdown(desk, "mill"))
    expect press.text_at("expected") == march("02T12:00")
    expect mill.text_at("expected") == march("02T16:00") and at_risk(desk) == ""

    set_clock("02T12:30")
    estimate(desk, press, 1200)
    expect expected(desk, press) == march("02T12:00") and expected(desk, mill) == march("03T11:00")
    expect at_risk(desk, each("/coverage", "/coverage?from=2028-01-01T00:00:00Z")) == "mill late"
    expect latest(desk, mill).text_at("arrives") == march("02T16:00")
    expect latest(desk, mill).json_at("in_time") == "true"
    expect desk.get("/emergencies").text_at("emergencies.0.expected") == march("03T11:00")

    estimate(desk, press, 1140)
    expect expected(desk, mill) == march("03T10:00") and at_risk(desk) == ""
  })
}

test "a callout is at risk if she would leave for it on leave or off duty" with scenarios {
  with_server(() => {
    desk = company_on_days()
    set_clock("02T20:00")
    mill = breakdown(desk, "mill")
    expect mill.text_at("arrives") == march("03T09:00") and at_risk(desk) == ""

    reason = each("on_leave", "off_duty")
    if reason == "on_leave" {
      put_on_days(desk, leave: [("03T00:00", "04T00:00")])
    } else {
      add_engineer(desk, "ada", "ulm", "10:00", "17:00")
    }

    expect latest(desk, mill).text_at("engineer") == "ada"
    expect expected(desk, mill) == march("03T09:00")
    set_clock("03T07:59")
    expect at_risk(desk) == "mill {reason}"
    set_clock("03T08:00")
    expect at_risk(desk) == ""
  })
}

test "a callout is listed with its first reason, oldest first, until she arrives" with scenarios {
  with_server(() => {
    desk = company_on_days()
    add_factory(desk, "forge", "ulm", 60)
    set_clock("02T20:00")
    for factory in ["press", "forge", "press"] { _ = breakdown(desk, factory, 30) }
    expect at_risk(desk) == "press late, forge late, press late"

    // The other two follow a repair. She leaves for the press only once, and from there at 11:00.
    add_engineer(desk, "ada", "ulm", "12:00", "17:00")
    expect at_risk(desk) == "press off_duty, forge late, press late"
    add_engineer(desk, "ada", "ulm", "12:00", "17:00", leave: [("03T08:00", "03T11:00")])
    expect at_risk(desk) == "press on_leave, forge late, press on_leave"
    add_engineer(desk, "ada", "ulm", "12:00", "17:00", leave: [("03T11:00", "03T11:01")])
    expect at_risk(desk) == "press off_duty, forge on_leave, press late"

    set_clock("03T09:59")
    expect at_risk(desk) == "press late, forge on_leave, press late"
    set_clock("03T10:00")
    expect at_risk(desk) == "forge on_leave"
  })
}

test "nobody is expected at an emergency that's closed or unanswered" with scenarios {
  with_server(() => {
    desk = company_on_days()
    set_clock("02T20:00")
    expect breakdown(desk, "nowhere").json_at("expected") == "null"
    press = breakdown(desk, "press")
    close_emergency(desk, press)
    expect latest(desk, press).json_at("expected") == "null" and at_risk(desk) == ""
  })
}

test "a second breakdown is answered once she's in the factory" with scenarios {
  with_server(() => {
    desk = small_company()
    set_clock("02T10:00")
    (first, early) = (breakdown(desk, "press", 600), breakdown(desk, "press"))
    set_clock("02T13:00")
    later = breakdown(desk, "press")
    expect expected(desk, early) == march("02T12:00") and at_risk(desk) == ""

    set_clock("02T14:00")
    close_emergency(desk, each(first, early))
    expect expected(desk, later) == march("02T13:00") and at_risk(desk) == ""
  })
}

test "a second breakdown that has to wait for her shift is expected then" with scenarios {
  with_server(() => {
    desk = company_on_days()
    set_clock("02T10:00")
    first = breakdown(desk, "press", 1440)
    set_clock("02T22:00")
    second = breakdown(desk, "press")
    expect second.text_at("arrives") == march("03T08:00")
    expect expected(desk, second) == march("03T08:00") and at_risk(desk) == "press late"

    // It follows the first repair, whenever that ends.
    set_clock("02T23:00")
    close_emergency(desk, first)
    expect expected(desk, second) == march("02T23:00") and at_risk(desk) == ""
  })
}

// Ada is at the press from 18:00 until 22:00 on the 1st, after her shift, and is to come back for
// its second breakdown in the morning.
fn press_twice_in_an_evening() -> (TestClient, Reply, Reply) {
  desk = company_on_days()
  set_clock("01T16:00")
  first = breakdown(desk, "press")
  set_clock("01T19:00")
  second = breakdown(desk, "press")
  expect expected(desk, second) == march("02T10:00") and at_risk(desk) == "press late"
  set_clock("01T19:30")
  (desk, first, second)
}

test "a second breakdown waits for her shift if the first repair comes to run into it"
    with scenarios {
  with_server(() => {
    (desk, first, second) = press_twice_in_an_evening()
    estimate(desk, first, each(1000, 840))
    for time in ["01T19:30", "02T01:00", "02T07:59"] {
      set_clock(time)
      expect expected(desk, second) == march("02T08:00") and at_risk(desk) == "press late"
    }

    set_clock("02T08:00")
    expect expected(desk, second) == march("02T08:00") and at_risk(desk) == ""
    set_clock("28T12:00")
    expect expected(log_in(), second) == march("02T08:00")
  })
}

test "a second breakdown waits for her shift if the first is just left open" with scenarios {
  with_server(() => {
    (desk, _, second) = press_twice_in_an_evening()
    set_clock("02T07:30")
    expect expected(desk, second) == march("02T08:00") and at_risk(desk) == "press late"
  })
}

test "naming her for a third breakdown answers that one, and not the second" with scenarios {
  with_server(() => {
    (desk, _, second) = press_twice_in_an_evening()
    expect call_ada(desk, "press", 1000).text_at("expected") == march("01T19:30")
    expect expected(desk, second) == march("02T08:00") and at_risk(desk) == "press late"
  })
}

test "a second breakdown waits for her shift once a callout between the two is closed"
    with scenarios {
  with_server(() => {
    desk = company_on_days()
    set_clock("01T16:00")
    (first, mill) = (breakdown(desk, "press"), breakdown(desk, "mill"))
    set_clock("01T19:00")
    second = breakdown(desk, "press")
    set_clock("01T19:30")
    estimate(desk, first, 1000)
    expect expected(desk, second) == march("02T20:40")
    close_emergency(desk, mill)
    expect expected(desk, second) == march("02T08:00") and at_risk(desk) == "press late"
  })
}

test "new hours don't alter when a second breakdown was answered" with scenarios {
  with_server(() => {
    (desk, first, second) = press_twice_in_an_evening()
    estimate(desk, first, 1000)
    set_clock("02T09:00")
    add_engineer(desk, "ada", "ulm", each("00:00", "10:00"), "00:00")
    expect expected(desk, second) == march("02T08:00") and at_risk(desk) == ""
  })
}

test "a second breakdown is listed if only her old hours would answer it in time" with scenarios {
  with_server(() => {
    desk = company_on_days()
    set_clock("01T16:00")
    _ = breakdown(desk, "mill", 3000)
    set_clock("01T19:00")
    second = breakdown(desk, "mill")
    (from, back, listed) = each(
      ("19:00", "02T01:00", ""),
      ("19:01", "02T01:00", "mill off_duty"),
      ("08:00", "03T00:00", "mill on_leave"),
    )

    add_engineer(desk, "ada", "ulm", from, "00:00", leave: [("01T19:00", back)])
    expect expected(desk, second) == march("02T08:00") and at_risk(desk) == listed
  })
}

test "a second breakdown is answered by her shift, however long the queue" with scenarios {
  with_server(() => {
    desk = company_on_days()
    set_clock("01T10:00")
    mills = List.filled_by(8, _ => breakdown(desk, "mill", 1))
    (first, second) = (breakdown(desk, "press"), breakdown(desk, "press"))
    for mill in mills { estimate(desk, mill, 10_080) }
    expect expected(desk, first) == "2027-04-26T14:00:00Z"
    expect expected(desk, second) == expected(desk, first)
  })
}

test "a callout isn't off duty for going on from a visit or a repair that ends after her shift"
    with scenarios {
  with_server(() => {
    desk = company_on_days()
    add_factory(desk, "forge", "ulm", 10_080)
    add_factory(desk, "press", "bonn", 10_080)
    expect desk.post("/visits", visit_body("ada", "mill", "02T09:00", "02T17:00", 30)).status()
      == 201
    set_clock("02T16:50")
    forge = breakdown(desk, "forge")
    press = breakdown(desk, "press")
    expect press.text_at("expected") == march("03T10:00") and at_risk(desk) == ""

    estimate(desk, forge, 1440)
    expect expected(desk, press) == march("03T20:20") and at_risk(desk) == ""
  })
}

test "a callout is late if it loses its route" with scenarios {
  with_server(() => {
    desk = log_in()
    add_factory(desk, "mill", "graz", 1440)
    add_factory(desk, "forge", "oslo", 1440)
    add_engineer(desk, "ada", "ulm")
    add_leg(desk, "ulm", "graz", 60)
    add_leg(desk, "graz", "oslo", 30)
    set_clock("02T10:00")
    _ = breakdown(desk, "mill")
    forge = breakdown(desk, "forge")
    expect forge.text_at("expected") == march("02T15:30") and at_risk(desk) == ""

    add_factory(desk, "forge", "kiel", 1440)
    expect expected(desk, forge) == march("04T16:00") and at_risk(desk) == "forge late"
  })
}

test "when she did arrive is still known weeks later" with scenarios {
  with_server(() => {
    desk = small_company()
    set_clock("02T10:00")
    (mill, press) = (breakdown(desk, "mill"), breakdown(desk, "press"))
    set_clock("02T12:00")
    close_emergency(desk, mill)
    set_clock("28T12:00")
    expect expected(log_in(), press) == march("02T15:00")
  })
}

// She's always on duty, so a factory's response time says when she'll next be there.
fn check_late_ones(desk: TestClient, open: [Reply], now: Int) {
  var late = List<Text>()
  for reported in open {
    factory = reported.text_at("factory")
    (present, there) = (march(when(now)), march(when(now + response_at(desk, factory))))
    arrives = expected(desk, reported)
    expect if there > present { arrives == there } else { arrives <= present }
    if there > present and there > reported.text_at("promised_by") { late.push("{factory} late") }
  }

  expect at_risk(desk) == late.join(", ")
}

test "whatever holds her up, a callout is listed exactly if she'll miss its promise" (seed: u32)
    with scenarios {
  set_time_limit(5m)
  with_server(() => {
    desk = small_company()
    add_factory(desk, "forge", "ulm", 600)
    var rng = random.new(seed), open = List<Reply>(), now = 0
    for _ in 0..12 {
      now += rng.below(300)
      set_clock(when(now))
      (step, repair) = (rng.below(6), 1 + rng.below(600))
      if step < 3 or open.is_empty() {
        open.push(breakdown(desk, ["press", "mill", "forge"][rng.below(3)], repair))
      } else if step == 3 {
        estimate(desk, open[rng.below(open.size)], repair)
      } else if step == 4 {
        close_emergency(desk, open.remove(rng.below(open.size)))
      }

      check_late_ones(desk, open, now)
    }
  })
}
