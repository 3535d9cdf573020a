import server/scenarios { anonymous, kill, start }
import ../scenes { add_factory, log_in, with_server }

test "a factory survives a crash, and is shown only to those who are signed in" with scenarios {
  with_server(() => {
    desk = log_in()
    add_factory(desk, "press", "ulm", 240)
    kill()
    start([])
    expect desk.get("/factories").json_at("factories")
      == `[{"id":"press","place":"ulm","models":["tx5"],"response_minutes":240}]`
    expect anonymous().get("/factories").status() == 401
  })
}

test "a contract ends only by an explicit null" with scenarios {
  with_server(() => {
    desk = log_in()
    for bad in [
      `{"place":"ulm","models":["tx5"]}`,
      `{"place":"ulm","models":[],"response_minutes":240}`,
      `{"place":"ulm","models":["tx5"],"response_minutes":0}`,
      `{"place":"ulm","models":["TX5"],"response_minutes":240}`,
      `{"place":"ulm","models":["tx5","tx5"],"response_minutes":240}`,
    ] {
      expect desk.put("/factories/press", bad).status() == 400
    }

    ended = `{"place":"ulm","models":["tx5"],"response_minutes":null}`
    expect desk.put("/factories/press", ended).status() == 204
    expect desk.get("/factories").json_at("factories.0.response_minutes") == "null"
  })
}
