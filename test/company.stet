// The largest company that the server allows: 1,000 factories with ten models each, 200 engineers
// who know them all, and a travel time between every two of their places. Only e0 works nights.
import json
import web
import ./client { Leg, daily, put_engineer, send, sign_in }

pub const factory_count = 1_000
pub const engineer_count = 200
pub const models: List<Text> = List.filled_by(10, i => "m{i}")

// The places lie on a grid, three minutes apart.
fn add_travel_times(api: web.Client) {
  for a in 1..factory_count + engineer_count {
    legs = List.filled_by(a, b => {
      blocks = (a / 35 - b / 35).abs() + (a % 35 - b % 35).abs()
      Leg { from: "p{a}", to: "p{b}", minutes: 3 * blocks }
    })

    send(api, "POST", "/travel", json.object().put("legs", legs))
  }
}

fn add_roster(api: web.Client) {
  for i in 0..factory_count {
    factory = json.object().put("place", "p{i}").put("models", models)
    send(api, "PUT", "/factories/f{i}", factory.put("response_minutes", [240, 1440][i % 2]))
  }

  for i in 0..engineer_count {
    shift = daily(6 * 60, if i == 0 { 6 * 60 } else { 20 * 60 })
    put_engineer(api, "e{i}", "p{factory_count + i}", models, [shift])
  }
}

// Signs in to the server that has been started, and gives it the company.
pub fn set_up() -> web.Client {
  api = sign_in()
  add_travel_times(api)
  add_roster(api)
  api
}
