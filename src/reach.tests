import ./contract_clock { round_the_clock }
import ./stopwatch { Stopwatch }

type Small = Int where 0 <= it <= 20

fn chances_of(drawn: [(Small, Small, Small)]) -> List<Chance> {
  drawn.map(((from, extra, delay)) => Chance {
    span: Span { from, until: from + extra + 1 },
    delay,
  })
}

// Tries every minute at which the engineer could leave.
fn slow_arrival(chances: [Chance], breakdown: Int) -> Int {
  var soonest = Int.max_value()
  for leaves in breakdown..50 {
    for chance in chances {
      if chance.span.from <= leaves < chance.span.until {
        soonest = min(soonest, leaves + chance.delay)
      }
    }
  }

  soonest
}

test "a promise is kept to the minute, and waiting counts" {
  var breakdowns: List<Span> = [Span { from: 0, until: 1000 }]
  clock = round_the_clock(240)
  cut_in_reach(edit breakdowns, [Chance { span: Span { from: 0, until: 1000 }, delay: 241 }], clock)
  cut_in_reach(
    edit breakdowns,
    [Chance { span: Span { from: 500, until: 600 }, delay: 200 }],
    clock,
  )
  cut_in_reach(
    edit breakdowns,
    [Chance { span: Span { from: 900, until: 1000 }, delay: 240 }],
    clock,
  )
  expect breakdowns == [Span { from: 0, until: 460 }, Span { from: 600, until: 900 }]
}

test "with hours of cover, reach by spans agrees with trying each minute" (
  drawn: List<(Small, Small, Small)>,
  pauses: List<(Small, Small)>,
  minutes: Small,
  extra: Small,
) {
  paused =
    pauses.first_items(4).map(((at, length)) => Span { from: 2 * at, until: 2 * at + length })
  cover = Frozen.of(Stopwatch(spans.merged(paused)))
  clock = ContractClock { minutes: 1 + minutes / 2, at_most: 1 + minutes / 2 + extra, cover }
  chances = chances_of(drawn.first_items(4))
  var gaps: List<Span> = [Span { from: -20, until: 50 }]
  cut_in_reach(edit gaps, chances, clock)
  for minute in -20..50 {
    expect gaps.any(span => span.has(minute)) == (slow_arrival(chances, minute) > clock.due(minute))
  }
}

test "comparing by spans agrees with trying each minute" (
  now: List<(Small, Small, Small)>,
  earlier: List<(Small, Small, Small)>,
) {
  (chances, former) = (chances_of(now), chances_of(earlier))
  var slower: List<Span> = [Span { from: 0, until: 50 }]
  cut_as_soon(edit slower, chances, former)
  for minute in 0..50 {
    is_slower = slow_arrival(chances, minute) > slow_arrival(former, minute)
    expect slower.any(span => span.has(minute)) == is_slower
  }
}
