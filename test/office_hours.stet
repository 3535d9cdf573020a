// Runs the largest company with every factory on office hours, and then with the largest cover.
import exec
import json
import time
import web
import ./client { Emergency, Shift, send, start }
import ./company
import ./cover { Cover }

// It takes the quickest of a week's bookings, so that a busy machine doesn't fail the test.
fn book_a_week(api: web.Client, engineer: Str) {
  var quickest = 1h
  for day in 2..9 {
    from = time.date(Clock.now() + 24h * day).start_of_day() + 8h
    visit = json.object().put("factory", "f1").put("model", "m0").put("engineer", engineer)
    began = Clock.monotonic()
    send(
      api,
      "POST",
      "/visits",
      visit.put("from", time.format(from)).put("until", time.format(from + 8h)),
    )
    quickest = min(quickest, Clock.monotonic() - began)
  }

  if quickest >= 1s { panic("a day's booking took a second or more") }
}

fn main() {
  server = start()
  api = company.set_up()
  office = Shift { days: ["mon", "tue", "wed", "thu", "fri"], from: "08:00", until: "17:00" }
  cover.give_to_all(api, 240, Cover { hours: [office], holidays: [] })
  book_a_week(api, "e1")

  // Nobody needs the only engineer who works nights.
  report = `{"factory":"f5","model":"m0","engineer":"e0","repair_minutes":10080}`
  emergency = api.post_json<Emergency>("/emergencies", report)
  if not emergency.exposed.is_empty() { panic("the nights are exposed") }
  _ = api.post_json<Emergency>("/emergencies/{emergency.id}/close", `{}`)

  cover.give_to_all(api, 240, cover.largest(minutes: 40))
  book_a_week(api, "e2")
  if api.post_json<Emergency>("/emergencies", report).exposed.size < 50_000 {
    panic("the nights aren't exposed, though the clocks now run in them")
  }

  if exec.stop(server, :term, 10s) is not :exited(0) { panic("the server didn't stop cleanly") }
}
