// Changes the largest company while each of its engineers has a callout waiting for their leave to
// end. The contracts are ended first, so that the reports are quick to record.
import exec
import json { Json }
import time
import web
import ./client { Absence, Emergency, Leg, always, send, start }
import ./company { engineer_count, factory_count, models }

data Uncontracted { place: Text, models: List<Text>, response_minutes: Int? = none }
Uncontracted is Json { writes_null = true }

fn put_engineer(api: web.Client, number: Int, base: Int, leave: List<Absence>) {
  client.put_engineer(api, "e{number}", "p{base}", ["only{number}"], always, leave)
}

fn put_factory(api: web.Client, number: Int, place: Int) {
  body = json.encode(Uncontracted { place: "p{place}", models })
  _ = api.request("/factories/f{number}", web.Request { method: "PUT", body: :json(body) })
}

fn check(api: web.Client, emergency: Emergency, from: Moment, until: Moment) {
  expected =
    api.get_json<Emergency>("/emergencies/{emergency.id}").expected else panic("nobody is expected")
  if not (from <= expected <= until) { panic("a callout didn't move as it should") }
}

fn main() {
  server = start()
  api = company.set_up()
  for number in 0..factory_count { put_factory(api, number, number) }

  today = time.date(Clock.now()).start_of_day()
  back = today + 72h
  leave: List<Absence> = [Absence { from: time.format(today), until: time.format(back) }]
  waiting = List.filled_by(engineer_count, number => {
    put_engineer(api, number, factory_count + number, leave)
    report = json.object().put("factory", "f0").put("model", "only{number}")
    api.post_json<Emergency>("/emergencies", report.finish())
  })

  // This is the most that one request can set: from every base to each of 25 places.
  legs = List.filled_by(5_000, i => {
    (place, base) = (i / engineer_count, factory_count + i % engineer_count)
    Leg { from: "p{base}", to: "p{place}", minutes: 900 + place }
  })

  send(api, "POST", "/travel", json.object().put("legs", legs))
  for emergency in waiting { check(api, emergency, back + 900m, back + 900m) }
  put_factory(api, 0, 24)
  for emergency in waiting { check(api, emergency, back + 924m, back + 924m) }

  called_off = Clock.now()
  put_engineer(api, 0, 24, [])
  check(api, waiting[0], called_off, Clock.now() + 1m)
  if exec.stop(server, :term, 10s) is not :exited(0) { panic("the server didn't stop cleanly") }
}
