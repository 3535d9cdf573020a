// Asks for suggestions in the largest company, when all of its day staff are booked every day for a
// week. README.md says how to run it.
import exec
import json
import random
import time
import web
import ../test/client { Advice, Emergency, send, start }
import ../test/company { engineer_count, factory_count }

fn book_a_week(api: web.Client) {
  var rng = random.new(1)
  tomorrow = time.date(Clock.now() + 24h).start_of_day()
  for day in 0..7 {
    from = tomorrow + 24h * day + 9h
    for engineer in 1..engineer_count {
      visit = json.object()
        .put("factory", "f{rng.below(factory_count)}")
        .put("model", "m0")
        .put("engineer", "e{engineer}")
        .put("from", time.format(from))
        .put("until", time.format(from + 7h))
      send(api, "POST", "/visits", visit)
    }
  }
}

fn main() {
  server = start()
  api = company.set_up()
  book_a_week(api)

  report = `{"factory":"f5","model":"m0","engineer":"e0","repair_minutes":10080}`
  emergency = api.post_json<Emergency>("/emergencies", report)
  advice = api.get_json<Advice>("/emergencies/{emergency.id}/suggestions")
  if advice.suggestions.size < 6 { panic("some day's cover isn't restored") }
  if exec.stop(server, :term, 10s) is not :exited(0) { panic("the server didn't stop cleanly") }
}
