// Records an emergency when every contract has 28 short shifts a day, and the only engineer who is
// near is called out for a week. The others are in time only where a clock will stop for long
// enough, so each of them has to be tried for each gap. README.md says how to run it.
import exec
import json
import ../test/client { Emergency, Leg, always, put_engineer, send, start }
import ../test/company { engineer_count, factory_count, models }
import ../test/cover

fn main() {
  server = start()
  api = client.sign_in()
  cover.give_to_all(api, 30, cover.largest(minutes: 11))
  for i in 0..engineer_count {
    minutes = if i == 0 { 10 } else { 130 + i }
    legs = List.filled_by(factory_count, place => Leg { from: "b{i}", to: "p{place}", minutes })
    send(api, "POST", "/travel", json.object().put("legs", legs))
    put_engineer(api, "e{i}", "b{i}", models, always)
  }

  report = `{"factory":"f5","model":"m0","repair_minutes":10080}`
  if not api.post_json<Emergency>("/emergencies", report).exposed_is_partial {
    panic("the exposures aren't split by the hours of cover")
  }

  if exec.stop(server, :term, 10s) is not :exited(0) { panic("the server didn't stop cleanly") }
}
