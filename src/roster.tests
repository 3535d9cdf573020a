import time
import ./duty { Weekday }
import ./helpers { o_clock }

fn at(text: Str) -> Int {
  duty.minute_of(time.parse("2027-{text}:00Z") else panic("not a time"))
}

fn span(from: Str, until: Str) -> Span { Span { from: at(from), until: at(until) } }

fn shift(day: Weekday, from: Int, until: Int) -> Shift {
  Shift { days: [day], from: o_clock(from), until: o_clock(until) }
}

fn berliner(shifts: Shifts, leave: List<Span> = []) -> Engineer {
  Engineer { base: "berlin", models: [], zone: "Europe/Berlin", shifts, leave }
}

test "duty hours follow the local clocks" {
  engineer = berliner([shift(:fri, 8, 17), shift(:mon, 8, 17)])
  expect engineer.on_duty(span("03-26T00:00", "03-30T00:00"))
    == [span("03-26T07:00", "03-26T16:00"), span("03-29T06:00", "03-29T15:00")]
}

test "a night shift that began the day before counts, apart from leave" {
  engineer = berliner([shift(:sun, 22, 6)], [span("03-01T02:00", "03-01T03:00")])
  expect engineer.on_duty(span("03-01T01:00", "03-02T00:00"))
    == [span("03-01T01:00", "03-01T02:00"), span("03-01T03:00", "03-01T05:00")]
}

test "shifts that meet leave no gap when the clocks change" {
  night = each(span("03-27T22:00", "03-28T04:00"), span("10-30T22:00", "10-31T04:00"))
  expect berliner([shift(:sat, 2, 2), shift(:sun, 2, 9)]).on_duty(night) == [night]
}
