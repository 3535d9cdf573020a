type Small = Int where 0 <= it <= 60
type Short = Int where 1 <= it <= 25

fn clock_of(paused: [Span], minutes: Promise, at_most: Promise) -> ContractClock {
  ContractClock { minutes, at_most, cover: Frozen.of(Stopwatch(spans.merged(paused))) }
}

test "minutes that run out at closing time are due then, and one more waits for the opening" {
  clock = clock_of([Span { from: 100, until: 200 }], 30, 1_000)
  expect [0, 70, 71, 100, 150, 200].map(minute => clock.due(minute))
    == [30, 100, 201, 230, 230, 230]
}

test "the limit in elapsed time comes first if it's sooner" {
  clock = clock_of([Span { from: 100, until: 200 }], 30, 50)
  expect [70, 71, 179, 180, 181].map(minute => clock.due(minute)) == [100, 121, 229, 230, 230]
}

test "round the clock, every minute counts" {
  expect round_the_clock(240).due(1_000) == 1_240
  expect round_the_clock(240).earliest_served(1_240) == 1_000
}

fn slow_due(paused: [Span], minutes: Int, at_most: Int, breakdown: Int) -> Int {
  var now = breakdown, counted = 0
  while counted < minutes and now < breakdown + at_most {
    if not paused.any(span => span.has(now)) { counted += 1 }
    now += 1
  }

  now
}

test "deadlines agree with counting each minute" (
  pauses: List<(Small, Short)>,
  minutes: Short,
  extra: Small,
  delay: Small,
) {
  paused = pauses.first_items(6).map(((from, length)) => Span { from, until: from + length / 2 })
  clock = clock_of(paused, minutes, minutes + extra)
  span = Span { from: -10, until: 65 }
  patient = clock.can_wait(span, delay)
  for minute in -20..100 {
    due = slow_due(paused, minutes, minutes + extra, minute)
    expect clock.due(minute) == due
    expect clock.earliest_served(due) <= minute < clock.earliest_served(due + 1)
    expect patient.any(part => part.has(minute)) == (span.has(minute) and minute + delay <= due)
  }
}
