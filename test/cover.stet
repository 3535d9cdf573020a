// Contracts with hours of cover, for the largest company.
import json { Json }
import time
import web
import ./client { Absence, Shift, daily, send }
import ./company { factory_count, models }

pub data Cover is Json { zone: Text = "Europe/Berlin", hours: List<Shift>, holidays: List<Absence> }

// The most that a contract can have: 28 shifts of `minutes` every day, and 200 holidays this month.
pub fn largest(minutes: Int) -> Cover {
  today = time.date(Clock.now()).start_of_day()
  Cover {
    hours: List.filled_by(28, i => daily(51 * i, 51 * i + minutes)),
    holidays: List.filled_by(200, i => {
      Absence { from: time.format(today + 200m * i), until: time.format(today + 200m * i + 7m) }
    }),
  }
}

pub fn give_to_all(api: web.Client, promise: Int, cover: Cover) {
  for i in 0..factory_count {
    factory = json.object().put("place", "p{i}").put("models", models).put("cover", cover)
    send(api, "PUT", "/factories/f{i}", factory.put("response_minutes", promise))
  }
}
