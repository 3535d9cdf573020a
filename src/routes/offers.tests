import server/scenarios { Reply }
import ../scenes { add_engineer, small_company, visit_body, with_server }

fn offered(reply: Reply) -> Text {
  found = json.try_decode<Offers>(reply.body) else panic("no offers")
  found.offers
    .map(offer => "{offer.engineer} {offer.from}")
    .join(", ")
    .replace("2027-03-", "")
    .replace(":00Z", "")
}

test "dates are offered only when a colleague can cover, and can then be booked" with scenarios {
  with_server(() => {
    desk = small_company()
    ask = "/offers?factory=mill&model=tx5&minutes=360&limit=3"
    expect offered(desk.get(ask)) == ""
    expect offered(desk.get("{ask}&can_abandon=true&pack_up_minutes=30"))
      == "ada 01T10:30, ada 02T08:00, ada 03T08:00"

    // Bo is tied up all Tuesday, and can reach the press again for a breakdown at 11:00 on
    // Wednesday.
    add_engineer(desk, "bo", "bonn")
    expect desk.post("/visits", visit_body("bo", "mill", "02T08:00", "03T12:00")).status() == 201
    expect offered(desk.get(ask)) == "ada 01T10:30, ada 03T11:00, ada 04T08:00"
    expect offered(desk.get("{ask}&engineer=bo&from=2027-03-04&days=1")) == "bo 04T08:00"
    expect desk.post("/visits", visit_body("ada", "mill", "03T10:30", "03T16:30")).status() == 409
    expect desk.post("/visits", visit_body("ada", "mill", "03T11:00", "03T17:00")).status() == 201
  })
}

test "offers keep to the engineer's own clocks, duty hours and leave" with scenarios {
  with_server(() => {
    desk = small_company()
    kenji = """
      \{"base":"graz","models":["tx5"],"zone":"Asia/Tokyo",
      "duty":[\{"days":["tue","wed","fri"],"from":"08:30","until":"17:00"}],
      "leave":[\{"from":"2027-03-03T00:00:00+09:00","until":"2027-03-04T00:00:00+09:00"}]}
      """
    expect desk.put("/engineers/kenji", kenji).status() == 204
    reply = desk.get("/offers?factory=mill&model=tx5&minutes=360&engineer=kenji&days=7")
    expect offered(reply) == "kenji 01T23:30, kenji 04T23:30"
    expect reply.text_at("offers.0.date") == "2027-03-02"
  })
}
