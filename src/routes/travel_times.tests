import server/scenarios
import ../scenes { add_leg, log_in, with_server }

test "a travel time holds both ways, and isn't guessed from others" with scenarios {
  with_server(() => {
    desk = log_in()
    add_leg(desk, "ulm", "bonn", 200)
    add_leg(desk, "bonn", "ulm", 210)
    add_leg(desk, "bonn", "kiel", 300)
    expect desk.get("/travel/ulm/bonn").int_at("minutes") == 210
    expect desk.get("/travel/ulm/ulm").int_at("minutes") == 0
    expect desk.get("/travel/ulm/kiel").status() == 404
  })
}

test "a batch with a bad leg saves nothing" with scenarios {
  with_server(() => {
    desk = log_in()
    legs = `{"legs":[{"from":"a","to":"b","minutes":5},{"from":"a","to":"a","minutes":5}]}`
    expect desk.post("/travel", legs).status() == 400
    expect desk.get("/travel/a/b").status() == 404
  })
}

test "there are at most 2,000 places" with scenarios {
  with_server(() => {
    desk = log_in()
    legs = List.filled_by(1_999, i => Leg { from: "hub", to: "p{i}", minutes: 5 })
    expect desk.post("/travel", json.encode(NewLegs { legs })).status() == 204
    expect desk.post("/travel", `{"legs":[{"from":"hub","to":"new","minutes":5}]}`).status() == 409
    add_leg(desk, "p1", "p2", 7)
  })
}
