// Tests of the whole server. Each route's own scenes are beside it, in routes/.
import json
import server/access_test { Customer }
import server/request_search
import server/scenarios
import ./scenes {
  add_coordinator, add_engineer, add_factory, add_leg, log_in, march, visit_body, with_server,
}

// The next two tests find each route by themselves. If one of them can't make a request work, send
// that route one here.
fn set_up_desk(name: Str) -> Customer {
  admin = log_in()
  _ = add_coordinator(admin, name)
  desk = log_in(name)
  add_factory(desk, name, "ulm", 240)
  add_engineer(desk, name, "bonn")
  add_leg(desk, "ulm", "bonn", 60)
  _ = desk.get("/travel/ulm/bonn")
  _ = desk.get("/factories/{name}/reach")
  visit = desk.post("/visits", visit_body(name, name, "02T09:00", "02T15:00", 30)).text_at("id")
  _ = desk.get("/visits/{visit}")
  _ = desk.post("/visits/{visit}/extend", json.object().put("until", march("02T16:00")).finish())
  _ = desk.post("/visits/{visit}/postpone", "")
  new_date = json.object()
    .put("engineer", name)
    .put("from", march("03T09:00"))
    .put("until", march("03T15:00"))
  rebooked = desk.post("/visits/{visit}/rebook", new_date.finish()).text_at("id")
  _ = desk.post("/visits/{rebooked}/cancel", "")
  _ = desk.post("/visits", visit_body(name, name, "01T11:00", "01T15:00", 30))
  _ = desk.get("/offers?factory={name}&model=tx5&minutes=60")

  report = json.object().put("factory", name).put("model", "tx5").put("engineer", "nobody")
  emergency = "/emergencies/{desk.post("/emergencies", report.finish()).text_at("id")}"
  _ = desk.post("{emergency}/dispatch", `{}`)
  _ = desk.post("{emergency}/estimate", `{"repair_minutes":300}`)
  _ = desk.get(emergency)
  _ = desk.get("{emergency}/suggestions")
  Customer { people: [desk], staff: [admin], staff_only: ["/coordinators/*"] }
}

// Coordinators work for one company, and share everything.
test "no route lets a stranger in" with scenarios {
  set_time_limit(5m)
  access_test.run(with_server, set_up_desk, [:shared("/*")])
}

test "no sequence of requests breaks a rule" (seed: request_search.Seed) with scenarios {
  request_search.run(with_server, seed, set_up_desk)
}
