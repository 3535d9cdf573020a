// The largest company that the server allows: 1,000 factories with ten models each, 200 engineers
// who know them all, and a travel time between every two of their places. Only e0 works nights.
import exec
import json { Json }
import settings
import web

pub const factory_count = 1_000
pub const engineer_count = 200
pub const models: List<Text> = List.filled_by(10, i => "m{i}")

data Session is Json { token: Text }
pub data Leg is Json { from: Text, to: Text, minutes: Int }
pub data Shift is Json { days: List<Text>, from: Text, until: Text }

// Starts the server, and waits until it says that it's ready.
pub fn start() -> exec.Child {
  program = settings.program("PROGRAM") else panic("PROGRAM isn't set")
  options = exec.Start {
    output: :pipe,
    env: [
      exec.Variable { name: "ADMIN_NAME", value: "boss" },
      exec.Variable { name: "ADMIN_PASSWORD", value: "a long password" },
    ],
    overrides: exec.any_environment(),
  }

  :started(server) = exec.start(program, options) else panic("the server didn't start")
  if Exec.stream(server, :output)?.next() is none { panic("the server didn't start") }
  server
}

pub fn send(api: web.Client, method: Str, path: Url, take body: json.Writer) {
  _ = api.request(path, web.Request { method, body: :json(body.finish()) })
}

// The places lie on a grid, three minutes apart.
fn add_travel_times(api: web.Client) {
  for a in 1..factory_count + engineer_count {
    legs = List.filled_by(a, b => {
      blocks = (a / 35 - b / 35).abs() + (a % 35 - b % 35).abs()
      Leg { from: "p{a}", to: "p{b}", minutes: 3 * blocks }
    })

    send(api, "POST", "/travel", json.object().put("legs", legs))
  }
}

fn add_roster(api: web.Client) {
  for i in 0..factory_count {
    factory = json.object().put("place", "p{i}").put("models", models)
    send(api, "PUT", "/factories/f{i}", factory.put("response_minutes", [240, 1440][i % 2]))
  }

  for i in 0..engineer_count {
    days: List<Text> = ["mon", "tue", "wed", "thu", "fri", "sat", "sun"]
    shift = Shift { days, from: "06:00", until: if i == 0 { "06:00" } else { "20:00" } }
    engineer = json.object()
      .put("base", "p{factory_count + i}")
      .put("models", models)
      .put("zone", "UTC")
      .put("duty", [shift])
      .put("leave", List<Text>())
    send(api, "PUT", "/engineers/e{i}", engineer)
  }
}

pub fn sign_in() -> web.Client {
  url = settings.url("URL") else panic("URL isn't set")
  var api = web.Client { site: web.site(url), timeout: 60s }
  token = api.post_json<Session>("/login", `{"name":"boss","password":"a long password"}`).token
  api.auth = web.bearer_from_secret(copy token, url)
  api
}

// Signs in to the server that has been started, and gives it the company.
pub fn set_up() -> web.Client {
  api = sign_in()
  add_travel_times(api)
  add_roster(api)
  api
}
