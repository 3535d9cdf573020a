// Records and closes an emergency with a very long list of exposures. Every id is as long as it may
// be, and once e0 is called out for a week, the only cover is five short spells a day.
import exec
import json { Json }
import web
import ./company { Shift, factory_count, send, start }

data Exposure { factory: Text }
data Emergency is Json { id: Text, exposed: List<Exposure> }

fn long(id: Str) -> Text { id.pad_end(40, 'x') }

fn add_engineer(api: web.Client, id: Str, models: [Text], hours: [(Text, Text)]) {
  days: List<Text> = ["mon", "tue", "wed", "thu", "fri", "sat", "sun"]
  engineer = json.object()
    .put("base", "ulm")
    .put("models", models)
    .put("zone", "UTC")
    .put("duty", hours.map(((from, until)) => Shift { days, from, until }))
    .put("leave", List<Text>())
  send(api, "PUT", "/engineers/{id}", engineer)
}

fn post(api: web.Client, path: Url, take body: json.Writer) -> Emergency {
  request = web.Request { method: "POST", body: :json(body.finish()), max_body: 256 << 20 }
  json.decode<Emergency>(api.request(path, request).full_body())
}

fn main() {
  server = start()
  (api, models) = (company.sign_in(), List.filled_by(10, i => long("m{i}")))
  for i in 0..factory_count {
    factory = json.object().put("place", "ulm").put("models", models).put("response_minutes", 120)
    send(api, "PUT", "/factories/{long("f{i}")}", factory)
  }

  add_engineer(api, "e0", models, [("00:00", "00:00")])
  spells = ["01", "06", "11", "16", "21"].map(hour => ("{hour}:00", "{hour}:30"))
  add_engineer(api, "e1", models, spells)

  report = json.object().put("factory", long("f0")).put("model", models[0]).put("engineer", "e0")
  emergency = post(api, "/emergencies", report.put("repair_minutes", 10_080))
  if emergency.exposed.size < 340_000 { panic("the gaps between the spells aren't listed") }
  _ = post(api, "/emergencies/{emergency.id}/close", json.object())
  if exec.stop(server, :term, 10s) is not :exited(0) { panic("the server didn't stop cleanly") }
}
