// Contracts whose clocks run only in their hours of cover.
import server/scenarios { Reply, TestClient }
import ./scenes {
  add_engineer, add_factory, add_leg, add_office_engineer, at_risk, breakdown, cover, exposed_in,
  holiday, latest, log_in, march, put_contract, set_clock, visit_body, with_server,
}

// The small company, in which Ada and both contracts keep office hours. The press is promised four
// of them, and the mill nine.
fn office_company(press: Str = cover()) -> TestClient {
  desk = log_in()
  expect put_contract(desk, "press", "bonn", "240", press) == 204
  expect put_contract(desk, "mill", "graz", "540", cover()) == 204
  add_office_engineer(desk)
  add_leg(desk, "ulm", "bonn", 120)
  add_leg(desk, "ulm", "graz", 60)
  add_leg(desk, "bonn", "graz", 180)
  desk
}

// Reports a breakdown of the press, which has to be due when its reach said beforehand.
fn break_press(desk: TestClient, reported: Str) -> Reply {
  owed = desk.get("/factories/press/reach?from={march(reported)}").text_at("promised_by")
  set_clock(reported)
  reply = breakdown(desk, "press")
  expect reply.text_at("promised_by") == owed
  reply
}

fn press_is_due(desk: TestClient, reported: Str) -> Text {
  break_press(desk, reported).text_at("promised_by")
}

fn gaps(desk: TestClient, from: Str, until: Str) -> Text {
  exposed_in(desk.get("/coverage?from={march(from)}&until={march(until)}"))
}

test "a breakdown is due once its working hours have passed" with scenarios {
  with_server(() => {
    (reported, arrives, due) = each(
      ("02T10:00", "02T12:00", "02T14:00"),
      ("02T13:00", "02T15:00", "02T17:00"),
      ("02T13:01", "02T15:01", "03T08:01"),
      ("02T20:00", "03T10:00", "03T12:00"),
      ("05T16:00", "05T18:00", "08T11:00"),
    )
    desk = office_company()

    reply = break_press(desk, reported)
    expect reply.text_at("arrives") == march(arrives) and reply.text_at("promised_by") == march(due)
    expect reply.json_at("in_time") == "true" and at_risk(desk) == ""
  })
}

test "reach gives a deadline only with a contract, and a response in elapsed time" with scenarios {
  with_server(() => {
    desk = office_company()
    path = "/factories/press/reach?from={march("05T20:00")}"
    expect desk.get(path).text_at("promised_by") == march("08T12:00")
    expect desk.get(path).int_at("models.0.engineers.0.response_minutes") == 62 * 60
    expect desk.get(path).int_at("models.0.engineers.0.in_reach.size") == 1

    add_factory(desk, "press", "bonn", 240)
    expect desk.get(path).text_at("promised_by") == march("06T00:00")
    expect put_contract(desk, "press", "bonn", "null", "null") == 204
    expect desk.get(path).json_at("promised_by") == "null"
  })
}

test "nights and weekends aren't gaps, so a two-day job can be booked" with scenarios {
  with_server(() => {
    desk = office_company()
    expect exposed_in(desk.get("/coverage")) == "" and gaps(desk, "01T10:00", "31T23:00") == ""

    refused = desk.post("/visits", visit_body("ada", "mill", "08T08:00", "09T17:00", 61))
    expect refused.status() == 409
    expect exposed_in(refused) == "press tx5 08T08:01 08T13:01, press tx5 08T17:00 09T13:01"
    expect desk.post("/visits", visit_body("ada", "mill", "08T08:00", "09T17:00", 60)).status()
      == 201
  })
}

test "a visit that can't be abandoned fits where the clock will stop for the night" with scenarios {
  with_server(() => {
    desk = office_company()
    for (from, until, exposed) in [
      ("02T09:00", "02T15:00", "press tx5 02T09:01 02T13:01"),
      ("02T13:00", "02T17:00", "press tx5 02T13:01 02T15:00"),
    ] {
      refused = desk.post("/visits", visit_body("ada", "mill", from, until))
      expect refused.status() == 409 and exposed_in(refused) == exposed
    }

    offers = desk.get("/offers?factory=mill&model=tx5&minutes=210&from=2027-03-02&days=1")
    expect offers.text_at("offers.0.from") == march("02T13:00")
    expect desk.post("/visits", visit_body("ada", "mill", "02T13:00", "02T16:30")).status() == 201
  })
}

test "a holiday stops only its own factory's clock" with scenarios {
  with_server(() => {
    desk = office_company(cover(more: holiday("08T00:00", "09T00:00")))
    add_office_engineer(desk, `[{"from":"2027-03-08T00:00:00Z","until":"2027-03-09T00:00:00Z"}]`)
    expect gaps(desk, "01T10:00", "31T23:00") == "mill tx5 05T17:00 08T09:00"
    expect press_is_due(desk, "05T16:00") == march("09T11:00")
  })
}

test "a limit in elapsed time runs through the weekend" with scenarios {
  with_server(() => {
    desk = office_company(cover(more: `,"at_most_minutes":1440`))
    expect gaps(desk, "01T10:00", "15T10:00")
      == "press tx5 05T17:00 07T10:00, press tx5 12T17:00 14T10:00"
    expect press_is_due(desk, "05T16:00") == march("06T16:00")
  })
}

test "the limit may be as short as the promise, and is a week by default" with scenarios {
  with_server(() => {
    (more, due) =
      each((`,"at_most_minutes":240`, "05T20:00"), (holiday("08T00:00", "22T00:00"), "12T16:00"))
    desk = office_company(cover(more: more))
    expect press_is_due(desk, "05T16:00") == march(due)
  })
}

test "the hours follow the factory's clocks, and a minute that really passes counts once"
    with scenarios {
  with_server(() => {
    if each(true, false) {
      desk = office_company(cover("Europe/Berlin"))
      expect press_is_due(desk, "26T15:00") == march("29T09:00")
    } else {
      days = `"days":["mon","tue","wed","thu","fri","sat","sun"]`
      nights = """
        [\{{days},"from":"22:00","until":"06:00"},\{{days},"from":"04:00","until":"05:00"}]
        """
      desk = office_company(cover("Europe/Berlin", nights))
      expect press_is_due(desk, "28T00:30") == march("28T20:30")
    }
  })
}

test "a change of contract doesn't move the deadline once someone has been sent" with scenarios {
  with_server(() => {
    desk = office_company()
    set_clock("02T10:00")
    mill = breakdown(desk, "mill")
    expect mill.text_at("arrives") == march("02T11:00")
    expect exposed_in(mill) == "press tx5 02T10:00 02T13:01"

    set_clock("02T13:30")
    press = breakdown(desk, "press")
    expect press.text_at("arrives") == march("02T18:00") and press.json_at("in_time") == "true"
    expect press.text_at("promised_by") == march("03T08:30")

    add_factory(desk, "press", "bonn", 240)
    expect latest(desk, press).text_at("promised_by") == march("03T08:30") and at_risk(desk) == ""
  })
}

test "a dispatch counts from the report, however long ago that was" with scenarios {
  with_server(() => {
    desk = office_company()
    set_clock("05T16:00")
    unanswered = breakdown(desk, "press", engineer: "nobody")
    expect unanswered.text_at("promised_by") == march("08T11:00")

    set_clock("30T09:00")
    sent = desk.post("/emergencies/{unanswered.text_at("id")}/dispatch", `{}`)
    expect sent.text_at("promised_by") == march("08T11:00") and sent.json_at("in_time") == "false"
    expect at_risk(desk) == "press late"
  })
}

test "a suggestion may free someone on Monday for a breakdown on Friday" with scenarios {
  with_server(() => {
    desk = office_company()
    add_engineer(desk, "bo", "ulm", leave: [("01T00:00", "08T08:00")])
    visit = desk.post("/visits", visit_body("bo", "mill", "08T08:00", "08T17:00")).text_at("id")

    set_clock("05T15:00")
    mill = breakdown(desk, "mill", 4 * 24 * 60)
    exposed = "press tx5 05T15:00 05T16:00, press tx5 08T08:01 08T13:01"
    expect exposed_in(mill) == exposed
    advice = desk.get("/emergencies/{mill.text_at("id")}/suggestions")
    expect advice.text_at("suggestions.0.postpone.0.id") == visit
    expect exposed_in(advice, "suggestions.0.restores") == exposed
    expect exposed_in(advice, "still_exposed") == ""
  })
}

test "a visit is booked for the morning when her leave and a factory's holiday both end"
    with scenarios {
  with_server(() => {
    desk = office_company(cover(more: holiday("09T00:00", "15T00:00")))
    add_office_engineer(desk, `[{"from":"2027-03-09T00:00:00Z","until":"2027-03-15T00:00:00Z"}]`)
    expect desk.post("/visits", visit_body("ada", "mill", "15T08:00", "15T12:00", 30)).status()
      == 201
  })
}
