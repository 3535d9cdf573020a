import server/scenarios { anonymous, kill, start }
import ../scenes {
  add_factory, add_office_engineer, cover, holiday, log_in, office_hours, put_contract, with_server,
}

test "a factory survives a crash, and is shown only to those who are signed in" with scenarios {
  with_server(() => {
    desk = log_in()
    add_factory(desk, "press", "ulm", 240)
    kill()
    start([])
    expect desk.get("/factories").json_at("factories")
      == `[{"id":"press","place":"ulm","models":["tx5"],"response_minutes":240,"cover":null}]`
    expect anonymous().get("/factories").status() == 401
  })
}

test "a contract ends only by an explicit null" with scenarios {
  with_server(() => {
    desk = log_in()
    for bad in [
      `{"place":"ulm","models":["tx5"]}`,
      `{"place":"ulm","models":[],"response_minutes":240}`,
      `{"place":"ulm","models":["tx5"],"response_minutes":0}`,
      `{"place":"ulm","models":["TX5"],"response_minutes":240}`,
      `{"place":"ulm","models":["tx5","tx5"],"response_minutes":240}`,
    ] {
      expect desk.put("/factories/press", bad).status() == 400
    }

    ended = `{"place":"ulm","models":["tx5"],"response_minutes":null}`
    expect desk.put("/factories/press", ended).status() == 204
    expect desk.get("/factories").json_at("factories.0.response_minutes") == "null"
  })
}

test "cover is shown with its defaults, survives a crash, and ends if it's left out"
    with scenarios {
  with_server(() => {
    desk = log_in()
    expect put_contract(desk, "press", "bonn", "240", cover()) == 204

    // Hours are shown as an engineer's duty is.
    add_office_engineer(desk)
    hours = desk.get("/engineers").json_at("engineers.0.duty")
    expect desk.get("/factories").json_at("factories.0.cover")
      == cover(hours: hours, more: `,"holidays":[],"at_most_minutes":10080`)

    full = cover("Europe/Berlin", hours, holiday("08T00:00", "09T00:00") + `,"at_most_minutes":240`)
    expect put_contract(desk, "press", "bonn", "240", full) == 204
    kill()
    start([])
    expect desk.get("/factories").json_at("factories.0.cover") == full

    if each(true, false) {
      add_factory(desk, "press", "bonn", 240)
    } else {
      expect put_contract(desk, "press", "bonn", "240", "null") == 204
    }

    expect desk.get("/factories").json_at("factories.0.cover") == "null"
  })
}

fn shifts(count: Int) -> Text {
  "[{List.filled(count, office_hours.trim_prefix("[").trim_suffix("]")).join(",")}]"
}

fn holidays(count: Int) -> Text {
  one = `{"from":"2027-03-08T00:00:00Z","until":"2027-03-09T00:00:00Z"}`
  ",\"holidays\":[{List.filled(count, one).join(",")}]"
}

test "a bad cover, or one with no contract, is refused and changes nothing" with scenarios {
  with_server(() => {
    desk = log_in()
    largest = cover(hours: shifts(28), more: holidays(200) + `,"at_most_minutes":10080`)
    expect put_contract(desk, "press", "bonn", "240", largest) == 204
    before = desk.get("/factories").body

    expect put_contract(desk, "press", "graz", "null", cover()) == 400
    for bad in [
      cover("Europe/Ulm"),
      cover(hours: "[]"),
      cover(hours: shifts(29)),
      cover(hours: office_hours.replace("17:00", "17:00:30")),
      cover(more: holiday("09T00:00", "08T00:00")),
      cover(more: holiday("08T00:00", "08T00:00")),
      cover(more: holidays(201)),
      cover(more: `,"at_most_minutes":239`),
      cover(more: `,"at_most_minutes":10081`),
      cover(more: `,"at_most":240`),
      `{"zone":"UTC"}`,
      "\{\"hours\":{office_hours}}",
    ] {
      expect put_contract(desk, "press", "graz", "240", bad) == 400
    }

    expect desk.get("/factories").body == before
  })
}
