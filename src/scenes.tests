// What the scenes share. Each begins on Monday 2027-03-01, just after 09:00 UTC.
import json
import time
import server/scenarios { Reply, TestClient, anonymous, as_user, checkpoint, move_clock }
import ./main

pub fn with_server(scene: fn()) {
  scenarios.run(main.main, settings: ["ADMIN_NAME=boss", "ADMIN_PASSWORD=boss password"], scene)
}

pub fn log_in(name: Str = "boss") -> TestClient {
  as_user(name)
    .with_login(anonymous().post("/login", "name={name}&password={name}+password", :form))
}

pub fn add_coordinator(admin: TestClient, name: Str) -> Reply {
  body = json.object().put("name", name).put("password", "{name} password")
  admin.post("/coordinators", body.finish())
}

// Adds a factory that has one laser, a tx5.
pub fn add_factory(desk: TestClient, id: Str, place: Str, promise: Int) {
  body = json.object().put("place", place).put("models", ["tx5"]).put("response_minutes", promise)
  expect desk.put("/factories/{id}", body.finish()).status() == 204
}

pub const office_hours = `[{"days":["mon","tue","wed","thu","fri"],"from":"08:00","until":"17:00"}]`

// Ada keeps office hours, in ulm. `leave` is JSON.
pub fn add_office_engineer(desk: TestClient, leave: Str = "[]") {
  body = """
    \{"base":"ulm","models":["tx5"],"zone":"UTC","duty":{office_hours},"leave":{leave}}
    """
  expect desk.put("/engineers/ada", body).status() == 204
}

// A contract's `cover`. `more` has any other fields, each after a comma.
pub fn cover(zone: Str = "UTC", hours: Str = office_hours, more: Str = "") -> Text {
  "\{\"zone\":\"{zone}\",\"hours\":{hours}{more}}"
}

// The field of a `cover` that gives it one holiday.
pub fn holiday(from: Str, until: Str) -> Text {
  ",\"holidays\":[{json.object().put("from", march(from)).put("until", march(until)).finish()}]"
}

// Saves a factory that has one laser, a tx5. `promise` and `terms` are JSON.
pub fn put_contract(desk: TestClient, id: Str, place: Str, promise: Str, terms: Str) -> Int {
  body = """
    \{"place":"{place}","models":["tx5"],"response_minutes":{promise},"cover":{terms}}
    """
  desk.put("/factories/{id}", body).status()
}

pub fn add_leg(desk: TestClient, from: Str, to: Str, minutes: Int) {
  leg = json.object().put("from", from).put("to", to).put("minutes", minutes).finish()
  expect desk.post("/travel", "\{\"legs\":[{leg}]}").status() == 204
}

// Adds an engineer who by default is trained on the tx5, and is always on duty.
pub fn add_engineer(
  desk: TestClient,
  id: Str,
  base: Str,
  from: Str = "00:00",
  until: Str = "00:00",
  leave: List<(Text, Text)> = [],
  zone: Str = "UTC",
  models: List<Text> = ["tx5"],
) {
  away = leave.map(((starts, ends)) => {
    json.object().put("from", march(starts)).put("until", march(ends)).finish()
  })

  body = """
    \{"base":"{base}","models":{json.encode(models)},"zone":"{zone}","leave":[{away.join(",")}],
    "duty":[\{"days":["mon","tue","wed","thu","fri","sat","sun"],"from":"{from}","until":"{until}"}]}
    """
  expect desk.put("/engineers/{id}", body).status() == 204
}

// Ada is on duty every day from 08:00 to 17:00.
pub fn put_on_days(
  desk: TestClient,
  base: Str = "ulm",
  leave: List<(Text, Text)> = [],
  zone: Str = "UTC",
) {
  add_engineer(desk, "ada", base, "08:00", "17:00", leave, zone)
}

// Returns a reply's exposures in short, as in "press tx5 02T10:00 02T11:30", for times in March.
pub fn exposed_in(reply: Reply, field: Str = "exposed") -> Text {
  lines = List.filled_by(reply.int_at("{field}.size"), i => {
    (factory, model) = (reply.text_at("{field}.{i}.factory"), reply.text_at("{field}.{i}.model"))
    (from, until) = (reply.text_at("{field}.{i}.from"), reply.text_at("{field}.{i}.until"))
    "{factory} {model} {from} {until}".replace("2027-03-", "").replace(":00Z", "")
  })

  lines.join(", ")
}

// Ada is the only engineer. The press is promised four hours, and the mill a day.
//
//     bonn (press) --- 120 --- ulm (ada) --- 60 --- graz (mill)
pub fn small_company() -> TestClient {
  desk = log_in()
  add_factory(desk, "press", "bonn", 240)
  add_factory(desk, "mill", "graz", 1440)
  add_engineer(desk, "ada", "ulm")
  add_leg(desk, "ulm", "bonn", 120)
  add_leg(desk, "ulm", "graz", 60)
  add_leg(desk, "bonn", "graz", 180)
  desk
}

pub fn company_on_days() -> TestClient {
  desk = small_company()
  put_on_days(desk)
  desk
}

// Takes a time in March, such as "02T09:00".
pub fn march(when: Str) -> Text { "2027-03-{when}:00Z" }

// Takes the minutes since the start of the 2nd.
pub fn when(minute: Int) -> Text {
  "{(2 + minute / 1440).zero_pad(2)}T{(minute / 60 % 24).zero_pad(2)}:{(minute % 60).zero_pad(2)}"
}

// The service rounds its clock up, so it reads as `when` for the next half minute.
pub fn set_clock(when: Str) {
  target = time.parse(march(when)) else panic("not a time")
  move_clock(target - 30s - Moment.from_ms(checkpoint().at))
}

pub fn visit_body(
  engineer: Str,
  factory: Str,
  from: Str,
  until: Str,
  pack_up: Int? = none,
) -> Text {
  json.object()
    .put("kind", "routine")
    .put("factory", factory)
    .put("model", "tx5")
    .put("engineer", engineer)
    .put("from", march(from))
    .put("until", march(until))
    .put("can_abandon", pack_up is not none)
    .put("pack_up_minutes", pack_up)
    .finish()
}

// Puts Ada on a visit from 09:00 on the 2nd, and the clock at 10:00. Returns the visit's id.
pub fn begin_visit(desk: TestClient, factory: Str, until: Str, pack_up: Int? = none) -> Text {
  visit = desk.post("/visits", visit_body("ada", factory, "02T09:00", until, pack_up))
  set_clock("02T10:00")
  visit.text_at("id")
}

pub fn breakdown(
  desk: TestClient,
  factory: Str,
  repair: Int? = none,
  engineer: Str? = none,
) -> Reply {
  var body = json.object().put("factory", factory).put("model", "tx5")
  if engineer is some(name) { body = body.put("engineer", name) }
  if repair is some(minutes) { body = body.put("repair_minutes", minutes) }
  desk.post("/emergencies", body.finish())
}

// Reports a breakdown, and names Ada for it.
pub fn call_ada(desk: TestClient, factory: Str, repair: Int? = none) -> Reply {
  breakdown(desk, factory, repair, engineer: "ada")
}

pub fn close_emergency(desk: TestClient, reported: Reply) {
  expect desk.post("/emergencies/{reported.text_at("id")}/close", "").status() == 200
}

pub fn estimate(desk: TestClient, reported: Reply, repair: Int) {
  body = json.object().put("repair_minutes", repair).finish()
  expect desk.post("/emergencies/{reported.text_at("id")}/estimate", body).status() == 200
}

// An emergency as it now stands.
pub fn latest(desk: TestClient, reported: Reply) -> Reply {
  desk.get("/emergencies/{reported.text_at("id")}")
}

// All of an emergency but when its engineer is now expected.
pub fn as_recorded(reply: Reply) -> Text {
  reply.body.replace("\"expected\":{reply.json_at("expected")},", "")
}

pub fn expected(desk: TestClient, reported: Reply) -> Text {
  latest(desk, reported).text_at("expected")
}

// Returns the callouts at risk in short, by their factories, as in "press late, mill on_leave".
pub fn at_risk(desk: TestClient, path: Str = "/coverage") -> Text {
  reply = desk.get(path)
  lines = List.filled_by(reply.int_at("callouts_at_risk.size"), i => {
    emergency = desk.get("/emergencies/{reply.text_at("callouts_at_risk.{i}.emergency")}")
    "{emergency.text_at("factory")} {reply.text_at("callouts_at_risk.{i}.reason")}"
  })

  lines.join(", ")
}

// How long the first engineer would take to answer a breakdown now.
pub fn response_at(desk: TestClient, factory: Str) -> Int {
  desk.get("/factories/{factory}/reach").int_at("models.0.engineers.0.response_minutes")
}
