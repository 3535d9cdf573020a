// A company whose emergencies have very long records. It has 1,000 factories in one place, with ten
// models each, and their ids are as long as they may be. Ada is always on duty, and Bo in spells.
import json
import web
import ./client { Emergency, Shift, always, daily, put_engineer, send }
import ./company { factory_count }

pub fn long(id: Str) -> Text { id.pad_end(40, 'x') }

pub const models: List<Text> = List.filled_by(10, i => long("m{i}"))

pub fn add_engineer(api: web.Client, id: Str, duty: List<Shift>) {
  put_engineer(api, id, "ulm", models, duty)
}

// Signs in to the server that has been started, and gives it the company. Bo is on duty for the
// first half of each of `hours`.
pub fn set_up(promise: Int, hours: [Int]) -> web.Client {
  api = client.sign_in()
  for i in 0..factory_count {
    factory = json.object().put("place", "ulm").put("models", models)
    send(api, "PUT", "/factories/{long("f{i}")}", factory.put("response_minutes", promise))
  }

  add_engineer(api, "ada", always)
  add_engineer(api, "bo", hours.map(hour => daily(60 * hour, 60 * hour + 30)))
  api
}

pub fn post(api: web.Client, path: Url, take body: json.Writer) -> Emergency {
  request = web.Request { method: "POST", body: :json(body.finish()), max_body: 256 << 20 }
  json.decode<Emergency>(api.request(path, request).full_body())
}

pub fn send_ada(api: web.Client, factory: Str, repair: Int) -> Emergency {
  report = json.object().put("factory", long(factory)).put("model", models[0])
  post(api, "/emergencies", report.put("engineer", "ada").put("repair_minutes", repair))
}

pub fn close(api: web.Client, emergency: Emergency) {
  _ = post(api, "/emergencies/{emergency.id}/close", json.object())
}
