// Runs the built server as the largest company that it allows. Only one engineer works nights, so
// calling them out for a week exposes half of its factories every night.
import exec
import json { Json }
import time
import web
import ./client { Advice, Emergency, Exposure, send, start }
import ./company

data Offer { engineer: Text, from: Text, until: Text }
data Offers is Json { offers: List<Offer> }
data Coverage is Json { exposed: List<Exposure> }
data Visit is Json { id: Text }

fn book_a_month(api: web.Client) {
  first = time.date(Clock.now() + 48h)
  found =
    api.get_json<Offers>("/offers?factory=f1&model=m0&minutes=420&from={first}&days=31&limit=31")
  if found.offers.size != 31 { panic("a free date wasn't offered") }
  for offer in found.offers {
    visit = json.object().put("factory", "f1").put("model", "m0").put("engineer", offer.engineer)
    send(api, "POST", "/visits", visit.put("from", offer.from).put("until", offer.until))
  }
}

// An hour's visit is made as long as it can be. That's too long to do without the night engineer.
fn extend_to_a_month(api: web.Client) {
  from = time.date(Clock.now() + 24h * 40).start_of_day() + 9h
  longest = json.object().put("until", time.format(from + 24h * 30)).finish()
  for (engineer, status) in [("e1", 200), ("e0", 409)] {
    new = json.object().put("factory", "f1").put("model", "m0").put("engineer", engineer)
    hour = new.put("from", time.format(from)).put("until", time.format(from + 1h))
    visit = api.post_json<Visit>("/visits", hour.finish())
    reply =
      api.send("/visits/{visit.id}/extend", web.Request { method: "POST", body: :json(longest) })
    if reply.status() != status { panic("a month's extension got the wrong answer") }
  }
}

// The night engineer is given a queue, kept at the first factory for a week, and then stood down.
fn queue_and_stand_down(api: web.Client) {
  queue = [(5, 600), (6, 600), (5, 10_080)].map(((factory, repair)) => {
    report = json.object().put("factory", "f{factory}").put("model", "m0").put("engineer", "e0")
    api.post_json<Emergency>("/emergencies", report.put("repair_minutes", repair).finish())
  })

  if queue[2].arrives != queue[0].arrives { panic("the second repair had to wait for the queue") }
  for emergency in queue {
    _ = api.post_json<Emergency>("/emergencies/{emergency.id}/close", `{}`)
  }
}

fn main() {
  var server = start()
  api = company.set_up()
  book_a_month(api)
  if not api.get_json<Coverage>("/coverage").exposed.is_empty() { panic("a booking left a gap") }
  extend_to_a_month(api)
  queue_and_stand_down(api)

  report = `{"factory":"f5","model":"m0","engineer":"e0","repair_minutes":10080}`
  emergency = api.post_json<Emergency>("/emergencies", report)
  if emergency.exposed.size < 30_000 { panic("the nights aren't exposed") }
  advice = api.get_json<Advice>("/emergencies/{emergency.id}/suggestions")
  if advice.still_exposed.is_empty() { panic("no postponement can cover the nights") }

  // The emergency is really on the disk.
  _ = exec.stop(server, :kill, 0s)
  server = start()
  if api.get_json<Emergency>("/emergencies/{emergency.id}") != emergency { panic("it was lost") }
  if exec.stop(server, :term, 10s) is not :exited(0) { panic("the server didn't stop cleanly") }
}
