// Runs the built server as the largest company that it allows: 1,000 factories with ten models
// each, 200 engineers who know them all, and a travel time between every two of their places. Only
// one engineer works nights, so calling them out for a week exposes as much as anything can.
import exec
import json { Json }
import settings
import time
import web

const factory_count = 1_000
const engineer_count = 200
const models: List<Text> = List.filled_by(10, i => "m{i}")

data Session is Json { token: Text }
data Leg is Json { from: Text, to: Text, minutes: Int }
data Shift is Json { days: List<Text>, from: Text, until: Text }
data Offer { engineer: Text, from: Text, until: Text }
data Offers is Json { offers: List<Offer> }
data Exposure { factory: Text, model: Text, from: Text, until: Text }
data Coverage is Json { exposed: List<Exposure> }
data Emergency is Json { id: Text, arrives: Text, exposed: List<Exposure> }
data Advice is Json { still_exposed: List<Exposure> }

// Starts the server, and waits until it says that it's ready.
fn start() -> exec.Child {
  program = settings.program("PROGRAM") else panic("PROGRAM isn't set")
  options = exec.Start {
    output: :pipe,
    env: [
      exec.Variable { name: "ADMIN_NAME", value: "boss" },
      exec.Variable { name: "ADMIN_PASSWORD", value: "a long password" },
    ],
    overrides: exec.any_environment(),
  }

  :started(server) = exec.start(program, options) else panic("the server didn't start")
  if Exec.stream(server, :output)?.next() is none { panic("the server didn't start") }
  server
}

fn send(api: web.Client, method: Str, path: Url, take body: json.Writer) {
  _ = api.request(path, web.Request { method, body: :json(body.finish()) })
}

// The places lie on a grid, three minutes apart.
fn add_travel_times(api: web.Client) {
  for a in 1..factory_count + engineer_count {
    legs = List.filled_by(a, b => {
      blocks = (a / 35 - b / 35).abs() + (a % 35 - b % 35).abs()
      Leg { from: "p{a}", to: "p{b}", minutes: 3 * blocks }
    })

    send(api, "POST", "/travel", json.object().put("legs", legs))
  }
}

fn add_roster(api: web.Client) {
  for i in 0..factory_count {
    factory = json.object().put("place", "p{i}").put("models", models)
    send(api, "PUT", "/factories/f{i}", factory.put("response_minutes", [240, 1440][i % 2]))
  }

  for i in 0..engineer_count {
    days: List<Text> = ["mon", "tue", "wed", "thu", "fri", "sat", "sun"]
    shift = Shift { days, from: "06:00", until: if i == 0 { "06:00" } else { "20:00" } }
    engineer = json.object()
      .put("base", "p{factory_count + i}")
      .put("models", models)
      .put("zone", "UTC")
      .put("duty", [shift])
      .put("leave", List<Text>())
    send(api, "PUT", "/engineers/e{i}", engineer)
  }
}

fn book_a_month(api: web.Client) {
  first = time.date(Clock.now() + 48h)
  found =
    api.get_json<Offers>("/offers?factory=f1&model=m0&minutes=420&from={first}&days=31&limit=31")
  if found.offers.size != 31 { panic("a free date wasn't offered") }
  for offer in found.offers {
    visit = json.object().put("factory", "f1").put("model", "m0").put("engineer", offer.engineer)
    send(api, "POST", "/visits", visit.put("from", offer.from).put("until", offer.until))
  }
}

// The night engineer is given a queue, kept at the first factory for a week, and then stood down.
fn queue_and_stand_down(api: web.Client) {
  queue = [(5, 600), (6, 600), (5, 10_080)].map(((factory, repair)) => {
    report = json.object().put("factory", "f{factory}").put("model", "m0").put("engineer", "e0")
    api.post_json<Emergency>("/emergencies", report.put("repair_minutes", repair).finish())
  })

  if queue[2].arrives != queue[0].arrives { panic("the second repair had to wait for the queue") }
  for emergency in queue {
    _ = api.post_json<Emergency>("/emergencies/{emergency.id}/close", `{}`)
  }
}

fn main() {
  url = settings.url("URL") else panic("URL isn't set")
  var api = web.Client { site: web.site(url), timeout: 60s }, server = start()
  token = api.post_json<Session>("/login", `{"name":"boss","password":"a long password"}`).token
  api.auth = web.bearer_from_secret(copy token, url)
  add_travel_times(api)
  add_roster(api)
  book_a_month(api)
  if not api.get_json<Coverage>("/coverage").exposed.is_empty() { panic("a booking left a gap") }
  queue_and_stand_down(api)

  report = `{"factory":"f5","model":"m0","engineer":"e0","repair_minutes":10080}`
  emergency = api.post_json<Emergency>("/emergencies", report)
  if emergency.exposed.size < 30_000 { panic("the nights aren't exposed") }
  advice = api.get_json<Advice>("/emergencies/{emergency.id}/suggestions")
  if advice.still_exposed.is_empty() { panic("no postponement can cover the nights") }

  // The emergency is really on the disk.
  _ = exec.stop(server, :kill, 0s)
  server = start()
  if api.get_json<Emergency>("/emergencies/{emergency.id}") != emergency { panic("it was lost") }
  if exec.stop(server, :term, 10s) is not :exited(0) { panic("the server didn't stop cleanly") }
}
