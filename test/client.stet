// What every script uses to start the built server and talk to it.
import exec
import json { Json }
import settings
import web

data Session is Json { token: Text }
pub data Leg is Json { from: Text, to: Text, minutes: Int }
pub data Shift is Json { days: List<Text>, from: Text, until: Text }

// An engineer's leave, or a factory's holiday.
pub data Absence is Json { from: Text, until: Text }

pub data Exposure { factory: Text, model: Text, from: Text, until: Text }

// One that an engineer was sent to.
pub data Emergency is Json {
  id: Text,
  arrives: Text,
  expected: Moment?,
  exposed: List<Exposure>,
  exposed_is_partial: Bool,
}

pub data Suggestion { reason: Text }
pub data Advice is Json { suggestions: List<Suggestion>, still_exposed: List<Exposure> }

// Starts the server, and waits until it says that it's ready.
pub fn start() -> exec.Child {
  program = settings.program("PROGRAM") else panic("PROGRAM isn't set")
  options = exec.Start {
    output: :pipe,
    env: [
      exec.Variable { name: "ADMIN_NAME", value: "boss" },
      exec.Variable { name: "ADMIN_PASSWORD", value: "a long password" },
    ],
    overrides: exec.any_environment(),
  }

  :started(server) = exec.start(program, options) else panic("the server didn't start")
  if Exec.stream(server, :output)?.next() is none { panic("the server didn't start") }
  server
}

pub fn send(api: web.Client, method: Str, path: Url, take body: json.Writer) {
  _ = api.request(path, web.Request { method, body: :json(body.finish()) })
}

pub fn sign_in() -> web.Client {
  url = settings.url("URL") else panic("URL isn't set")
  var api = web.Client { site: web.site(url), timeout: 60s }
  token = api.post_json<Session>("/login", `{"name":"boss","password":"a long password"}`).token
  api.auth = web.bearer_from_secret(copy token, url)
  api
}

fn clock(minute: Int) -> Text { "{(minute / 60).zero_pad(2)}:{(minute % 60).zero_pad(2)}" }

// A shift on every day of the week, between these minutes of the day.
pub fn daily(from: Int, until: Int) -> Shift {
  days: List<Text> = ["mon", "tue", "wed", "thu", "fri", "sat", "sun"]
  Shift { days, from: clock(from), until: clock(until) }
}

pub const always: List<Shift> = [daily(0, 0)]

pub fn put_engineer(
  api: web.Client,
  id: Str,
  base: Str,
  models: List<Text>,
  duty: List<Shift>,
  leave: List<Absence> = [],
) {
  engineer = json.object()
    .put("base", base)
    .put("models", models)
    .put("zone", "UTC")
    .put("duty", duty)
    .put("leave", leave)
  send(api, "PUT", "/engineers/{id}", engineer)
}
