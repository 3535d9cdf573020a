// Contracts with hours of cover, for the largest company.
import json { Json }
import time
import web
import ./company { Shift, factory_count, models, send }

pub data Holiday { from: Text, until: Text }
pub data Cover is Json { zone: Text = "Europe/Berlin", hours: List<Shift>, holidays: List<Holiday> }

fn clock(minute: Int) -> Text { "{(minute / 60).zero_pad(2)}:{(minute % 60).zero_pad(2)}" }

// The most that a contract can have: 28 shifts of `minutes` every day, and 200 holidays this month.
pub fn largest(minutes: Int) -> Cover {
  days: List<Text> = ["mon", "tue", "wed", "thu", "fri", "sat", "sun"]
  today = time.date(Clock.now()).start_of_day()
  Cover {
    hours: List.filled_by(28, i => Shift {
      days,
      from: clock(51 * i),
      until: clock(51 * i + minutes),
    }),
    holidays: List.filled_by(200, i => {
      Holiday { from: time.format(today + 200m * i), until: time.format(today + 200m * i + 7m) }
    }),
  }
}

pub fn give_to_all(api: web.Client, promise: Int, cover: Cover) {
  for i in 0..factory_count {
    factory = json.object().put("place", "p{i}").put("models", models).put("cover", cover)
    send(api, "PUT", "/factories/f{i}", factory.put("response_minutes", promise))
  }
}
